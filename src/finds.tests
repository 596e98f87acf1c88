import keys { KeyChecks }
import tasks
import server/scenarios
import server/test_db
import ./scenes { open_estate, with_server }

with scenarios, Keys, KeyChecks = scenes.fake_keys()

test "each estate numbers its own bottles and cases" {
  with_server(() => {
    for estate in [open_estate(), open_estate("otto")] {
      wine = estate.add_wine("Latour")
      first = estate.find(wine, [2, 3], loose: 1)
      expect first.json_at("cases.1") == `{"case_number":2,"bottles":[3,4,5]}`
      expect first.json_at("loose") == "[6]"
      expect estate.find(wine, [2]).json_at("cases") == `[{"case_number":3,"bottles":[7,8]}]`
    }
  })
}

test "a find needs a clerk, some bottles and one of the estate's wines" {
  with_server(() => {
    estate = open_estate()
    wine = estate.add_wine("Latour")
    expect estate.executor.post("{estate.path}/finds", `{"wine_id":1,"loose":1}`).status() == 403
    expect estate.find(wine, []).status() == 400
    expect estate.find(wine, [1]).status() == 400
    expect estate.find(wine, [10_000], loose: 1).status() == 400
    expect open_estate("otto").find(wine, [6]).status() == 404
  })
}

test "finds at the same time get different numbers" {
  with_server(() => {
    estate = open_estate()
    wine = estate.add_wine("Latour")
    numbers = tasks.map_index(3, _ => estate.find(wine, [], loose: 1).int_at("loose.0"))
    expect numbers.sorted() == [1, 2, 3]
  })
}

test "a retry doesn't add the bottles twice, even if a reply is lost" {
  with_server(() => {
    var estate = open_estate()
    wine = estate.add_wine("Latour")
    estate.clerk = estate.clerk.with_header("idempotency-key", "k")
    _ = simulate(only: [:lost_reply], () => estate.find(wine, [], loose: 2))
    expect estate.find(wine, [], loose: 2).json_at("loose") == "[1,2]"
    expect test_db.rows("select 1 from bottle").size == 2
  })
}

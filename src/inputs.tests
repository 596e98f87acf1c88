import json { Json }
import keys { KeyChecks }
import server/scenarios { Reply }
import ./scenes { Estate, open_estate, with_red_and_white }

with scenarios, Keys, KeyChecks = scenes.fake_keys()

data SeenBottle is Json { number: Int, state: Text, fixed_to: Int? }

fn bottles_in(reply: Reply) -> List<SeenBottle> {
  json.decode<List<SeenBottle>>(reply.json_at("items"))
}

fn held_and_fixed(estate: Estate) -> Int {
  bottles_in(estate.clerk.get("{estate.path}/bottles"))
    .count(bottle => bottle.state == "held" and bottle.fixed_to is not none)
}

test "a request to fix, release or lose isn't carried out with part of it ignored" {
  with_red_and_white(estate => {
    (allotment, one) = ("{estate.path}/allotment", `{"bottles": [1]}`)
    expect estate.executor.post(allotment, one).status() == 400 and held_and_fixed(estate) == 0
    expect estate.executor.post(allotment, `{}`).body == `{"fixed":15}`

    stranger = open_estate("otto").executor
    for (client, status) in [
      (copy estate.executor, 400),
      (copy estate.clerk, 403),
      (stranger, 404),
    ] {
      expect client.call("DELETE", allotment, one).status() == status
      expect client.delete("{allotment}?heir_id=1").status() == status
    }

    expect estate.clerk.post("{estate.path}/losses?dry_run=1", one).status() == 400
    expect held_and_fixed(estate) == 15
  })
}

test "a filter that the bottles don't have is refused by name" {
  with_red_and_white(estate => {
    refusal = estate.executor.get("{estate.path}/bottles?wine=2")
    expect refusal.status() == 400 and refusal.text_at("field") == "wine"

    white = "{estate.path}/bottles?wine_id=2&limit=2"
    first = estate.executor.get(white)
    second = estate.executor.get("{white}&after={first.text_at("next")}")
    expect bottles_in(first).map(bottle => bottle.number) == [13, 14]
    expect bottles_in(second).map(bottle => bottle.number) == [15]
  })
}

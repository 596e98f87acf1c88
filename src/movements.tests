import keys { KeyChecks }
import tasks
import server/db { Db }
import server/scenarios
import server/test_db
import ./scenes { Estate, open_estate, with_server }

with scenarios, Keys, KeyChecks = scenes.fake_keys()

fn estate_with_a_case() -> Estate {
  estate = open_estate()
  expect estate.find(estate.add_wine("Latour"), [6]).status() == 201
  estate
}

test "the journal has each movement, and who recorded it" {
  with_server(() => {
    estate = estate_with_a_case()
    ann = estate.add_heir("ann", 1)
    expect estate.sell([1, 2]).int_at("proceeds_cents") == 5000
    expect estate.lose([3]).status() == 201
    expect estate.hand_over(ann.id, [4]).int_at("heir_id") == ann.id

    journal = estate.executor.get("{estate.path}/movements")
    for i, kind in ["found", "sold", "lost", "handed_over"] {
      expect journal.text_at("items.{i}.kind") == kind
      expect journal.int_at("items.{i}.recorded_by") == 3
    }
  })
}

test "a movement with one bad bottle moves none" {
  with_server(() => {
    estate = estate_with_a_case()
    expect estate.lose([1]).status() == 201
    refusal = estate.sell([2, 1])
    expect refusal.status() == 409 and refusal.contains("bottle 1 has already left")
    expect estate.sell([2, 7]).status() == 404
    expect estate.sell([2, 2]).status() == 400
    expect estate.sell([]).status() == 400
    expect estate.hand_over(open_estate("otto").add_heir("cy", 1).id, [2]).status() == 404
    expect estate.sell([2]).status() == 201
  })
}

test "when a bottle is sold, lost and handed over at once, only one of those happens" {
  with_server(() => {
    estate = estate_with_a_case()
    ann = estate.add_heir("ann", 1)
    statuses = simulate(only: [], () => tasks.map_index(3, i => match i {
      0 => estate.sell([1, 2]).status()
      1 => estate.lose([2, 3]).status()
      else => estate.hand_over(ann.id, [4, 2]).status()
    }))

    expect statuses.sorted() == [201, 409, 409]
    expect test_db.rows("select 1 from bottle where left_by is not null").size == 2
  })
}

test "the database itself keeps a bottle from leaving twice, or from vanishing" {
  with_server(() => {
    estate = estate_with_a_case()
    _ = (estate.sell([1]), estate.lose([2]))
    with db.Pool = db.new_pool(), Db = test_db.of_scene() {
      expect db.transaction(
        tx => tx.execute("update bottle set left_by = 3 where number = 1")
      ) fails _
      expect db.transaction(
        tx => tx.execute("update bottle set left_by = null where number = 1")
      ) fails _
      expect db.transaction(
        tx => tx.execute("update bottle set left_by = 3 where number = 5")
      ) fails _
      expect db.transaction(tx => tx.execute("delete from bottle where number = 5")) fails _
      expect db.transaction(tx => tx.execute("update wine set name = 'Margaux'")) succeeds
    }
  })
}

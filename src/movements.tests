import keys { KeyChecks }
import tasks
import server/db { Db }
import server/scenarios
import server/test_db
import ./scenes { Estate, open_estate, with_server }

with scenarios, Keys, KeyChecks = scenes.fake_keys()

fn estate_with_a_case() -> Estate {
  estate = open_estate()
  expect estate.find(estate.add_wine("Latour"), [6]).status() == 201
  estate
}

test "the journal has each movement, and who recorded it" {
  with_server(() => {
    estate = estate_with_a_case()
    ann = estate.add_heir("ann", 1)
    expect estate.sell([1, 2]).int_at("proceeds_cents") == 5000
    expect estate.lose([3]).status() == 201
    expect estate.hand_over(ann.id, [4]).int_at("heir_id") == ann.id

    journal = estate.executor.get("{estate.path}/movements")
    for i, kind in ["found", "sold", "lost", "handed_over"] {
      expect journal.text_at("items.{i}.kind") == kind
      expect journal.int_at("items.{i}.recorded_by") == 3
    }
  })
}

test "a movement with one bad bottle moves none" {
  with_server(() => {
    estate = estate_with_a_case()
    expect estate.lose([1]).status() == 201
    refusal = estate.sell([2, 1])
    expect refusal.status() == 409 and refusal.contains("bottle 1 has already left")
    expect estate.sell([2, 7]).status() == 404
    expect estate.sell([2, 2]).status() == 400
    expect estate.sell([]).status() == 400
    expect estate.hand_over(open_estate("otto").add_heir("cy", 1).id, [2]).status() == 404
    expect estate.sell([2]).status() == 201
  })
}

test "when a bottle is sold, lost and handed over at once, only one of those happens" {
  with_server(() => {
    estate = estate_with_a_case()
    ann = estate.add_heir("ann", 1)
    statuses = simulate(only: [], () => tasks.map_index(3, i => match i {
      0 => estate.sell([1, 2]).status()
      1 => estate.lose([2, 3]).status()
      else => estate.hand_over(ann.id, [4, 2]).status()
    }))

    expect statuses.sorted() == [201, 409, 409]
    expect test_db.rows("select 1 from bottle where left_by is not null").size == 2
  })
}

test "the database itself keeps a bottle from leaving twice, or from vanishing" {
  with_server(() => {
    estate = estate_with_a_case()
    _ = (estate.sell([1]), estate.lose([2]))
    with db.Pool = db.new_pool(), Db = test_db.of_scene() {
      expect db.transaction(
        tx => tx.execute("update bottle set left_by = 3 where number = 1")
      ) fails _
      expect db.transaction(
        tx => tx.execute("update bottle set left_by = null where number = 1")
      ) fails _
      expect db.transaction(
        tx => tx.execute("update bottle set left_by = 3 where number = 5")
      ) fails _
      expect db.transaction(tx => tx.execute("delete from bottle where number = 5")) fails _
      expect db.transaction(tx => tx.execute("update wine set name = 'Margaux'")) succeeds
    }
  })
}

test "voiding a departure puts its bottles back, once" {
  with_server(() => {
    estate = estate_with_a_case()
    loss = estate.lose([1, 2]).int_at("id")
    expect estate.void(loss).text_at("void_reason") == "a slip"
    expect estate.sell([1]).status() == 201
    expect estate.void(loss).status() == 409

    stock = estate.clerk.get("{estate.path}/stock")
    expect (stock.int_at("items.0.held"), stock.int_at("items.0.sold")) == (5, 1)
    expect estate.clerk.get("{estate.path}/movements").int_at("items.size") == 3
  })
}

test "a find can only be voided while its bottles are held, and its numbers aren't used again" {
  with_server(() => {
    estate = open_estate()
    wine = estate.add_wine("Latour")
    find = estate.find(wine, [6]).int_at("id")
    sale = estate.sell([6]).int_at("id")
    expect estate.void(find).status() == 409
    expect estate.void(sale).status() == 200 and estate.void(find).status() == 200

    expect estate.sell([1]).status() == 404
    expect estate.clerk.get("{estate.path}/stock").int_at("items.0.found") == 0
    expect estate.find(wine, [], loose: 1).int_at("loose.0") == 7
  })
}

test "a find that's voided as its bottle is sold ends one way or the other" {
  with_server(() => {
    estate = estate_with_a_case()
    statuses = simulate(only: [], () => {
      tasks.map_index(2, i => if i == 0 {
        estate.void(1).status()
      } else {
        estate.sell([1]).status()
      })
    })

    expect statuses == [200, 404] or statuses == [409, 201]
  })
}

test "only a clerk records or voids a movement" {
  with_server(() => {
    var estate = estate_with_a_case()
    ann = estate.add_heir("ann", 1)
    for client in [copy estate.executor, ann.client] {
      estate.clerk = client
      replies = [estate.sell([1]), estate.lose([1]), estate.hand_over(ann.id, [1]), estate.void(1)]
      expect replies.all(reply => reply.status() == 403)
    }
  })
}

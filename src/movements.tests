import keys { KeyChecks }
import sim
import tasks
import server/db { Db }
import server/scenarios { Reply, move_clock }
import server/test_db
import ./scenes { Estate, open_estate, with_server, with_three_clerks }
import ./seen { bottles_of }

with scenarios, Keys, KeyChecks = scenes.fake_keys()

fn estate_with_a_case() -> Estate {
  estate = open_estate()
  expect estate.find(estate.add_wine("Latour"), [6]).status() == 201
  estate
}

test "the journal has each movement, and who recorded it" {
  with_server(() => {
    estate = estate_with_a_case()
    ann = estate.add_heir("ann", 1)
    expect estate.sell([1, 2]).int_at("proceeds_cents") == 5000
    expect estate.lose([3]).status() == 201
    expect estate.hand_over(ann.id, [4]).int_at("heir_id") == ann.id

    journal = estate.executor.get("{estate.path}/movements")
    for i, kind in ["found", "sold", "lost", "handed_over"] {
      expect journal.text_at("items.{i}.kind") == kind
      expect journal.int_at("items.{i}.recorded_by") == 3
    }
  })
}

test "a movement with one bad bottle moves none" {
  with_server(() => {
    estate = estate_with_a_case()
    expect estate.lose([1]).status() == 201
    refusal = estate.sell([2, 1])
    expect refusal.status() == 409 and refusal.contains("bottle 1 has already left")
    expect estate.sell([2, 7]).status() == 404
    expect estate.sell([2, 2]).status() == 400
    expect estate.sell([]).status() == 400
    expect estate.hand_over(open_estate("otto").add_heir("cy", 1).id, [2]).status() == 404
    expect estate.sell([2]).status() == 201
  })
}

test "the database itself keeps a bottle from leaving twice, or from vanishing" {
  with_server(() => {
    estate = estate_with_a_case()
    _ = (estate.sell([1]), estate.lose([2]))
    with db.Pool = db.new_pool(), Db = test_db.of_scene() {
      expect db.transaction(
        tx => tx.execute("update bottle set left_by = 3 where number = 1")
      ) fails _
      expect db.transaction(
        tx => tx.execute("update bottle set left_by = null where number = 1")
      ) fails _
      expect db.transaction(
        tx => tx.execute("update bottle set left_by = 3 where number = 5")
      ) fails _
      expect db.transaction(tx => tx.execute("delete from bottle where number = 5")) fails _
      expect db.transaction(tx => tx.execute("update wine set name = 'Margaux'")) succeeds
    }
  })
}

test "voiding a departure puts its bottles back, once" {
  with_server(() => {
    estate = estate_with_a_case()
    loss = estate.lose([1, 2]).int_at("id")
    expect estate.void(loss).text_at("void_reason") == "a slip"
    expect estate.sell([1]).status() == 201
    expect estate.void(loss).status() == 409

    stock = estate.clerk.get("{estate.path}/stock")
    expect (stock.int_at("items.0.held"), stock.int_at("items.0.sold")) == (5, 1)
    expect estate.clerk.get("{estate.path}/movements").int_at("items.size") == 3
  })
}

test "a find can only be voided while its bottles are held, and its numbers aren't used again" {
  with_server(() => {
    estate = open_estate()
    wine = estate.add_wine("Latour")
    find = estate.find(wine, [6]).int_at("id")
    sale = estate.sell([6]).int_at("id")
    expect estate.void(find).status() == 409
    expect estate.void(sale).status() == 200 and estate.void(find).status() == 200

    expect estate.sell([1]).status() == 404
    expect estate.clerk.get("{estate.path}/stock").int_at("items.0.found") == 0
    expect estate.find(wine, [], loose: 1).int_at("loose.0") == 7
  })
}

test "only a clerk records or voids a movement" {
  with_server(() => {
    var estate = estate_with_a_case()
    ann = estate.add_heir("ann", 1)
    for client in [copy estate.executor, ann.client] {
      estate.clerk = client
      replies = [estate.sell([1]), estate.lose([1]), estate.hand_over(ann.id, [1]), estate.void(1)]
      expect replies.all(reply => reply.status() == 403)
    }
  })
}

// ## A long journal

// Finds of 399,998 bottles were voided an hour ago, which is two short of a day's quota.
const voided_finds: Sql = """
  insert into movement (estate_id, kind, bottles, wine_id, note, recorded_by, voided_at)
  select 1, 'found', array_agg(number), 1, '', 3, now()
  from generate_series(7, 400004) number group by (number - 7) / 10000 order by min(number);
  update estate set last_bottle = 400004
  """

test "a clerk can't get around the quota of bottles by voiding finds" {
  with_three_clerks(voided_finds, desks => {
    estate = desks[0]
    expect estate.void(estate.find(1, [], loose: 2).int_at("id")).status() == 200
    refusal = estate.void(estate.find(1, [], loose: 1).int_at("id"))
    expect refusal.status() == 409 and refusal.contains("over_quota")
  })
}

// A bottle is found once and leaves once, so only voids let the journal outgrow the cellar.
test "each kind of void counts toward the day's quota, which holds up nothing else" {
  kind = each(Kind.all)
  with_three_clerks(voided_finds, desks => {
    estate = desks[0]
    recorded = match kind {
      :found => estate.find(1, [3])
      :sold => estate.sell([1, 2, 3])
      :lost => estate.lose([1, 2, 3])
      :handed_over => estate.hand_over(1, [1, 2, 3])
    }

    for desk in desks {
      expect desk.void(recorded.int_at("id")).contains("over_quota")
    }

    expect estate.hand_over(1, [4]).status() == 201
    other = open_estate("otto")
    expect other.void(other.find(other.add_wine("Port"), [6]).int_at("id")).status() == 200

    move_clock(22h)
    expect estate.void(recorded.int_at("id")).status() == 409
    move_clock(2h)
    expect estate.void(recorded.int_at("id")).status() == 200
  })
}

test "a page of large movements is cut short" {
  with_three_clerks(voided_finds, desks => {
    reply = desks[0].clerk.get("{desks[0].path}/movements")
    expect reply.status() == 200 and reply.body.size < 1_000_000
  })
}

data SeenMovement is Json { id: Int, bottles: List<Int> }
data SeenPage is Json { items: List<SeenMovement>, next: Text? }

test "whatever the limit, the journal's pages have each movement once, and 100,000 bottles at most" {
  limit = each(1, 10, 11, 1000)
  with_three_clerks(voided_finds, desks => {
    estate = desks[0]
    _ = (estate.sell([1]), estate.lose([2, 3]))

    var seen = List<SeenMovement>(), after = ""
    loop {
      reply = estate.clerk.get("{estate.path}/movements?limit={limit}&after={after}")
      page = json.decode<SeenPage>(reply.body)
      expect 1 <= page.items.size <= limit
      expect page.items.sum(movement => movement.bottles.size) <= 100_000
      seen.extend(page.items)
      after = page.next else break
    }

    expect seen.map(movement => movement.id) == List.filled_by(43, i => i + 1)
    expect seen.sum(movement => movement.bottles.size) == 400_007
  })
}

// ## Races
// A simulation gets only about 15 orders, so each race is simulated once for each lag between its
// requests. A request takes about 85 ms of simulated time, so the lags cover each way that two can
// overlap, with either one first.

fn each_lag() -> Int { each(-10..=10) * 9 }

// Sends each request `lag_ms` after the last, or before it if that's negative.
fn race(count: Size, lag_ms: Int, send: concurrent fn(Int) -> Reply) -> List<Reply> {
  simulate(only: [], () => tasks.map_index(count, i => {
    turn = if lag_ms < 0 { count - 1 - i } else { i }
    sim.sleep(1ms * (turn * lag_ms.abs()))
    send(i)
  }))
}

// The state of each bottle that isn't held, by its number.
fn departed(estate: Estate) -> List<(Int, Text)> {
  bottles_of(estate)
    .filter(bottle => bottle.state != "held")
    .map(bottle => (bottle.number, copy bottle.state))
}

test "when a bottle is sold, lost and handed over at once, only one of those happens" {
  lag = each_lag()
  with_three_clerks(desks => {
    statuses = race(3, lag, i => match i {
      0 => desks[0].sell([1, 2])
      1 => desks[1].lose([2, 3])
      else => desks[2].hand_over(1, [4, 2])
    }).map(reply => reply.status())

    expect statuses.sorted() == [201, 409, 409]
    winners: List<List<(Int, Text)>> = [
      [(1, "sold"), (2, "sold")],
      [(2, "lost"), (3, "lost")],
      [(2, "handed_over"), (4, "handed_over")],
    ]
    expect winners.find(departed(desks[0])) == statuses.find(201)
  })
}

test "a find that's voided as its bottle is sold ends one way or the other" {
  lag = each_lag()
  with_three_clerks(desks => {
    replies = race(2, lag, i => if i == 0 { desks[0].void(1) } else { desks[1].sell([1]) })
    stock = desks[0].clerk.get("{desks[0].path}/stock")
    ending = (
      replies[0].status(),
      replies[1].status(),
      stock.int_at("items.0.held"),
      stock.int_at("items.0.sold"),
    )
    expect ending == (200, 404, 0, 0) or ending == (409, 201, 5, 1)
  })
}

test "a loss that two clerks void as its bottle is sold is voided once, and the sale isn't undone" {
  lag = each_lag()
  with_three_clerks(desks => {
    loss = desks[0].lose([1]).int_at("id")
    statuses = race(3, lag, i => if i == 1 { desks[i].sell([1]) } else { desks[i].void(loss) })
      .map(reply => reply.status())
    expect [statuses[0], statuses[2]].sorted() == [200, 409]
    gone = departed(desks[0])
    expect (statuses[1] == 201 and gone == [(1, "sold")])
      or (statuses[1] == 409 and gone.is_empty())
  })
}

test "a proposal that's read during a handover counts each bottle once" {
  lag = each_lag()
  with_three_clerks(desks => {
    estate = desks[0]
    replies = race(2, lag, i => if i == 0 {
      estate.hand_over(1, [1, 2])
    } else {
      estate.executor.get("{estate.path}/proposal")
    })

    expect replies[0].status() == 201
    seen = (
      replies[1].int_at("accounts.0.collected_cents"),
      replies[1].int_at("accounts.0.to_collect_cents"),
    )
    expect seen == (0, 600) or seen == (200, 400)
  })
}

const second_heir: Sql = "insert into heir (estate_id, name, share) values (1, 'bo', 1)"

// The heir that each bottle is fixed to, or 0.
fn fixings(estate: Estate) -> List<Int> { bottles_of(estate).map(bottle => bottle.fixed_to else 0) }

test "lists that are fixed during a loss are those from before it, or those from after" {
  lag = each_lag() * 2  // Fixing the lists takes longer than a movement.
  with_three_clerks(second_heir, desks => {
    estate = desks[0]
    replies = race(2, lag, i => if i == 0 { estate.fix_lists() } else { estate.lose([1, 2]) })
    expect replies[1].status() == 201
    ending = (replies[0].int_at("fixed"), fixings(estate))
    expect ending == (6, [1, 1, 1, 2, 2, 2]) or ending == (4, [0, 0, 1, 1, 2, 2])
  })
}

test "a bottle that's fixed to one heir as it's handed to another goes to just one of them" {
  lag = each_lag()
  with_three_clerks(second_heir, desks => {
    estate = desks[0]
    replies = race(2, lag, i => if i == 0 { estate.fix(2, [1]) } else { estate.hand_over(1, [1]) })
    ending = (replies[0].status(), replies[1].status(), fixings(estate)[0], departed(estate).size)
    expect ending == (200, 409, 2, 0) or ending == (409, 201, 0, 1)
  })
}

const all_fixed: Sql = "insert into fixing select 1, generate_series(1, 6), 1"

test "a list that's read during a loss has the bottle to collect, or else withdrawn" {
  lag = each_lag()
  with_three_clerks(all_fixed, desks => {
    estate = desks[0]
    replies = race(2, lag, i => if i == 0 {
      estate.lose([1])
    } else {
      estate.collection(estate.executor, 1)
    })

    seen = (replies[1].int_at("to_collect.0.bottles.size"), replies[1].int_at("withdrawn.size"))
    expect seen == (6, 0) or seen == (5, 1)
  })
}

test "a valuation that's taken back as bottles are fixed leaves none fixed and off the lists" {
  (lag, is_every_list) = (each_lag() * 2, each(false, true))
  with_three_clerks(desks => {
    estate = desks[0]
    replies = race(2, lag, i => match i {
      0 => estate.take_back(1)
      else => if is_every_list { estate.fix_lists() } else { estate.fix(1, [1, 2, 3, 4, 5, 6]) }
    })

    ending = (
      replies[0].status(),
      replies[1].status(),
      fixings(estate).count(heir => heir == 1),
      estate.collection(estate.executor, 1).int_at("account.to_collect_cents"),
    )
    expect ending == (409, 200, 6, 600)
      or ending == (204, if is_every_list { 200 } else { 409 }, 0, 0)
  })
}

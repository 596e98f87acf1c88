import keys { KeyChecks }
import random
import server/scenarios
import ./scenes { Estate, open_estate, red, white, with_red, with_red_and_white, with_server }
import ./seen { SeenLine, accounts, bottles_listed, counts_by_case, lines_of, list_of, payments }

with scenarios, Keys, KeyChecks = scenes.fake_keys()

test "the proposal follows each movement and valuation" {
  with_server(() => {
    estate = open_estate()
    (ann, bo) = (estate.add_heir("ann", 1), estate.add_heir("bo", 1))
    (latour, port_wine) = (estate.add_wine("Latour"), estate.add_wine("Port"))
    _ = (estate.value(latour, 1000), estate.value(port_wine, 100))
    _ = (estate.find(latour, [6]), estate.find(port_wine, [12, 12]))
    _ = (
      estate.give(ann.id, latour, 4, shrink_order: 2),
      estate.give(bo.id, latour, 2, shrink_order: 1),
    )
    expect accounts(estate) == [[4000, 1200, 0, 5200, 0], [2000, 1200, 0, 3200, 0]]

    // Bo's gift shrinks, and Ann's case is the fuller one.
    _ = (estate.lose([1]), estate.sell([30]))
    expect accounts(estate) == [[4000, 1150, 0, 5200, -50], [1000, 1150, 0, 2100, 50]]

    // Bo collects the fuller case, so Ann gets the other.
    handover = estate.hand_over(bo.id, List.filled_by(12, i => 7 + i)).int_at("id")
    expect accounts(estate) == [[4000, 1150, 0, 5100, 50], [1000, 1150, 1200, 1000, -50]]

    _ = estate.value(port_wine, 200)
    expect accounts(estate) == [[4000, 2300, 0, 6200, 100], [1000, 2300, 2400, 1000, -100]]

    _ = estate.void(handover)
    expect accounts(estate) == [[4000, 2300, 0, 6400, -100], [1000, 2300, 0, 3200, 100]]
  })
}

test "a proposal needs a share, and names the wines that it had to leave out" {
  with_server(() => {
    estate = open_estate()
    path = "{estate.path}/proposal"
    expect estate.executor.get(path).status() == 409
    ann = estate.add_heir("ann", 0)
    expect estate.executor.get(path).status() == 409
    expect ann.client.get(path).status() == 403

    _ = (estate.add_heir("bo", 1), estate.add_wine("Never found"))
    wine = estate.add_wine("Latour")
    _ = estate.find(wine, [6])
    expect estate.clerk.get(path).json_at("awaiting_valuation") == `[{"wine_id":2,"name":"Latour"}]`
    expect accounts(estate) == [[0, 0, 0, 0, 0], [0, 0, 0, 0, 0]]

    _ = estate.value(wine, 100)
    expect estate.clerk.get(path).int_at("awaiting_valuation.size") == 0
    expect accounts(estate) == [[0, 0, 0, 0, 0], [0, 600, 0, 600, 0]]
  })
}

test "an heir sees their own list, and nobody else's" {
  with_server(() => {
    estate = open_estate()
    (ann, bo, wine) = (estate.add_heir("ann", 0), estate.add_heir("bo", 1), estate.add_wine("Port"))
    _ = (estate.value(wine, 100), estate.find(wine, [3, 4], loose: 1))
    _ = (estate.give(ann.id, wine, 4, shrink_order: 1), estate.hand_over(ann.id, [8]))

    list = estate.collection(ann.client, ann.id)
    port_wine = `{"id":1,"name":"Port","value_cents":100}`
    expect list.json_at("to_collect")
      == `[{"wine":`
        + port_wine
        + `,"basis":"gift","case_number":1,"fixed":false,"bottles":[1,2,3]}]`
    expect list.json_at("gifts") == `[{"wine":` + port_wine + `,"promised":4,"awarded":4}]`
    expect list.json_at("collected") == `[{"wine":` + port_wine + `,"count":1}]`
    expect estate.collection(estate.clerk, ann.id).body == list.body

    expect estate.collection(bo.client, bo.id).json_at("to_collect.0.bottles") == "[4,5,6,7]"
    expect estate.collection(bo.client, bo.id).int_at("gifts.size") == 0
    expect estate.collection(bo.client, ann.id).status() == 403
    expect estate.collection(estate.executor, 99).status() == 404
  })
}

test "once the lists are collected, only the cash is left" {
  with_server(() => {
    estate = open_estate()
    (ann, bo, wine) = (estate.add_heir("ann", 1), estate.add_heir("bo", 1), estate.add_wine("Port"))
    _ = (estate.value(wine, 101), estate.find(wine, [], loose: 3))
    expect accounts(estate) == [[0, 152, 0, 202, -50], [0, 151, 0, 101, 50]]

    expect estate.collection(ann.client, ann.id).json_at("to_collect.0.bottles") == "[1,3]"
    _ = estate.hand_over(ann.id, [1, 3])
    expect estate.collection(ann.client, ann.id).int_at("to_collect.size") == 0
    expect estate.collection(bo.client, bo.id).json_at("to_collect.0.bottles") == "[2]"
    _ = estate.hand_over(bo.id, [2])
    expect accounts(estate) == [[0, 152, 202, 0, -50], [0, 151, 101, 0, 50]]
  })
}

test "two heirs who each have a gift from two cases get a case each" {
  (to_ann, to_bo) = each((6, 6), (1, 1), (3, 0))
  with_server(() => {
    estate = open_estate()
    (ann, bo, wine) = (estate.add_heir("ann", 1), estate.add_heir("bo", 1), estate.add_wine("Port"))
    _ = (estate.value(wine, 100), estate.find(wine, [12, 12]))
    _ = estate.give(ann.id, wine, to_ann, shrink_order: 1)
    if to_bo > 0 { _ = estate.give(bo.id, wine, to_bo, shrink_order: 1) }

    for (heir, more_given) in [(ann, to_ann - to_bo), (bo, to_bo - to_ann)] {
      list = estate.collection(heir.client, heir.id)
      lines = json.decode<List<SeenLine>>(list.json_at("to_collect"))
      expect Set.of(lines.map(line => line.case_number)).size == 1
      expect lines.sum(line => line.bottles.size) == 12
      expect list.int_at("account.payment_cents") == 50 * more_given
    }
  })
}

// ## Which cases a gift comes from
// Ann is heir 1, and Bo is heir 2.

test "a gift takes two small cases, if they make it up and a larger one doesn't" {
  with_red(shares: [0, 1], cases: [12, 6, 6], scene: estate => {
    _ = (estate.lose([1]), estate.give(1, red, 12, shrink_order: 1))
    expect counts_by_case(estate, 1) == [(2, 6), (3, 6)]
    expect counts_by_case(estate, 2) == [(1, 11)]
    expect payments(estate) == [0, 0]
  })
}

test "a gift is made up of cases and a loose bottle" {
  with_red(shares: [0, 1], cases: [6, 4, 4], loose: 1, scene: estate => {
    _ = estate.give(1, red, 9, shrink_order: 1)
    expect counts_by_case(estate, 1) == [(2, 4), (3, 4), (0, 1)]
    expect counts_by_case(estate, 2) == [(1, 6)]
    expect payments(estate) == [0, 0]
  })
}

test "a small gift comes from the opened case, and not the whole one" {
  with_red(shares: [0, 1], cases: [12, 12], scene: estate => {
    _ = (estate.lose([1, 2]), estate.give(1, red, 3, shrink_order: 1))
    expect counts_by_case(estate, 1) == [(1, 3)]
    expect counts_by_case(estate, 2) == [(1, 7), (2, 12)]
    expect payments(estate) == [0, 0]
  })
}

test "a gift takes whole cases entire, and its odd bottle from the opened one" {
  with_red(shares: [0, 1], cases: [12, 6, 6], scene: estate => {
    _ = (estate.lose([1]), estate.give(1, red, 13, shrink_order: 1))
    expect counts_by_case(estate, 1) == [(1, 1), (2, 6), (3, 6)]
    expect counts_by_case(estate, 2) == [(1, 10)]
    expect payments(estate) == [0, 0]
  })
}

test "a handover opens a case, and voiding a loss makes one whole again" {
  with_red(shares: [0, 1], cases: [12, 12], scene: estate => {
    _ = estate.give(1, red, 3, shrink_order: 1)
    _ = (estate.void(estate.lose([1]).int_at("id")), estate.hand_over(2, [13]))
    expect counts_by_case(estate, 1) == [(2, 3)]
    expect counts_by_case(estate, 2) == [(1, 12), (2, 8)]
    expect payments(estate) == [0, 0]
  })
}

test "two small gifts share the opened case" {
  with_red(shares: [0, 1], cases: [12, 12], scene: estate => {
    cy = estate.add_heir("cy", 0)
    _ = estate.lose([1])
    _ = (estate.give(1, red, 3, shrink_order: 1), estate.give(cy.id, red, 4, shrink_order: 1))
    expect counts_by_case(estate, 1) == [(1, 3)] and counts_by_case(estate, cy.id) == [(1, 4)]
    expect counts_by_case(estate, 2) == [(1, 4), (2, 12)]
    expect payments(estate) == [0, 0, 0]
  })
}

test "an heir who owes for a shrunken gift doesn't open a whole case that they can't keep" {
  with_server(() => {
    estate = open_estate()
    (ann, bo) = (estate.add_heir("ann", 1), estate.add_heir("bo", 1))
    (latour, port_wine) = (estate.add_wine("Latour"), estate.add_wine("Port"))
    _ = (estate.value(latour, 100), estate.find(latour, [12, 6]), estate.lose([1]))
    _ = estate.give(ann.id, latour, 3, shrink_order: 1)

    // Her part of the remainder is 7 bottles, but she has collected 6 that go to Bo's gift.
    _ = (estate.value(port_wine, 100), estate.find(port_wine, [6]))
    _ = (estate.give(ann.id, port_wine, 6, 1), estate.give(bo.id, port_wine, 6, 2))
    _ = estate.hand_over(ann.id, [19, 20, 21, 22, 23, 24])
    expect counts_by_case(estate, ann.id).all(line => line.0 == 1)
    expect counts_by_case(estate, bo.id).has((2, 6))
  })
}

// ## Wines that are valued at 0

test "three equal heirs each get a third of a wine that's valued at 0" {
  with_server(() => {
    estate = open_estate()
    _ = (estate.add_heir("ann", 1), estate.add_heir("bo", 1), estate.add_heir("cy", 1))
    wine = estate.add_wine("Vin de table")
    _ = (estate.value(wine, 0), estate.find(wine, List.filled(10, 12)))
    for heir in 1..=3 {
      expect counts_by_case(estate, heir) == [(heir, 12), (heir + 3, 12), (heir + 6, 12), (10, 4)]
    }

    expect accounts(estate).all(figures => figures == [0, 0, 0, 0, 0])
  })
}

test "wines at 0 are divided together, apart from the others, and early bottles count" {
  with_server(() => {
    estate = open_estate()
    _ = (estate.add_heir("ann", 2), estate.add_heir("bo", 1), estate.add_heir("cy", 0))
    for n in 1..=7 {
      wine = estate.add_wine("Wine {n}")
      _ = (estate.value(wine, if n == 7 { 10_000 } else { 0 }), estate.find(wine, [], loose: 1))
    }

    _ = estate.hand_over(2, [1])
    expect [1, 2, 3].map(heir => lines_of(estate, heir).map(line => line.wine.value_cents))
      == [[0, 0, 0, 0, 10_000], [0], []]
    expect accounts(estate) == [[0, 6667, 0, 10_000, -3333], [0, 3333, 0, 0, 3333], [0, 0, 0, 0, 0]]
  })
}

test "a wine at 0 keeps its place among the others in each part of a list, and shows as 0" {
  with_red_and_white(estate => {
    (ann, bo) = (scenes.ann, scenes.bo)
    _ = (estate.value(red, 0), estate.give(ann, red, 6, 1), estate.give(ann, white, 2, 1))
    _ = (estate.hand_over(ann, [1, 13]), estate.fix(ann, [2, 15]), estate.lose([2, 15]))

    list = list_of(estate, ann)
    for wines in [
      list.to_collect.map(line => line.wine),
      list.gifts.map(line => line.wine),
      list.collected.map(line => line.wine),
      list.withdrawn.map(line => line.wine),
    ] {
      in_order = wines.chunks_by(wine => wine).map(run => (run[0].id, run[0].value_cents))
      expect in_order == [(red, 0), (white, 4000)]
    }

    expect bottles_listed(estate, ann) == [3, 4, 7, 8, 9, 10, 11, 12, 14]
    expect bottles_listed(estate, bo) == [5, 6]
    expect accounts(estate)[0] == [8000, 0, 4000, 4000, 0]
  })
}

// Enters the same four wines, heirs, gifts and movements for any one seed. `values` has the
// valuations, and the result has each heir's list.
fn lists_with(name: Str, seed: u64, values: [Int?]) -> List<Collection> {
  var rng = random.new(seed)
  estate = open_estate(name)
  heirs = [rng.below(3), rng.below(3), 1].map(share => estate.add_heir(name, share).id)
  for n, value in values {
    wine = estate.add_wine("Wine {n}")
    if value is some(cents) { _ = estate.value(wine, cents) }
    cases = List.filled_by(rng.between(1, 3), _ => rng.between(2, 12))
    first = estate.find(wine, cases, rng.below(3)).int_at("cases.0.bottles.0")
    if rng.chance(0.5) { _ = estate.lose([first]) }
    if rng.chance(0.5) { _ = estate.hand_over(heirs[rng.below(3)], [first + 1]) }
    for heir in heirs {
      if rng.chance(0.3) {
        _ = estate.give(heir, wine, rng.between(1, 12), rng.between(1, 2))
      }
    }
  }

  heirs.map(heir => json.decode<Collection>(estate.collection(estate.executor, heir).body))
}

// Each line of a list, with its wine's name. The ids differ between estates.
fn entries(list: Collection) -> List<(Text, Text)> {
  list.to_collect.map(line => (copy line.wine.name, "{line.basis} {line.bottles}"))
    + list.gifts.map(line => (copy line.wine.name, "{line.awarded} of {line.promised}"))
    + list.collected.map(line => (copy line.wine.name, "collected {line.count}"))
}

test "wines at 0 go out as they would alone at one cent, and change nothing else" (seed: u64) {
  set_time_limit(120s)
  with_server(() => {
    together = lists_with("both", seed, [0, 3, 0, 700])
    at_one_cent = lists_with("everyday", seed, [1, none, 1, none])
    others = lists_with("fine", seed, [none, 3, none, 700])
    for heir, list in together {
      expect entries(list).sorted() == (entries(at_one_cent[heir]) + entries(others[heir])).sorted()
      expect list.account
        == Account { ..others[heir].account, heir_id: list.account.heir_id, name: "both" }
      expect list.to_collect.map(line => line.wine.id).is_sorted()
    }
  })
}

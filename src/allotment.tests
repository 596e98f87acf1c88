import keys { KeyChecks }
import sql
import server/scenarios { Reply, kill, start }
import ./scenes { Estate, ann, bo, open_estate, red, white, with_red, with_red_and_white }
import ./seen {
  SeenBottle, accounts, bottles_listed, bottles_of, fixed_and_not, lines_of, payments, withdrawn,
}

with scenarios, Keys, KeyChecks = scenes.fake_keys()

fn span(first: Int, last: Int) -> List<Int> { List.filled_by(last - first + 1, i => first + i) }

fn bottle(estate: Estate, number: Int) -> SeenBottle {
  bottles_of(estate).first_where(each => each.number == number)
    else panic("the estate has that bottle")
}

fn is_conflict(reply: Reply, code: Str) -> Bool { reply.status() == 409 and reply.contains(code) }

test "fixed lists stay put through a loss, a void and a new share" {
  with_red(estate => {
    reply = estate.fix_lists()
    expect reply.status() == 200 and reply.int_at("fixed") == 12
    loss = estate.lose([1]).int_at("id")
    expect fixed_and_not(estate, ann) == (span(2, 6), [])
      and fixed_and_not(estate, bo) == (span(7, 12), [])
    expect payments(estate) == [5000, -5000]
    expect withdrawn(estate, ann) == ["lost [1]"] and withdrawn(estate, bo).is_empty()

    _ = estate.void(loss)
    expect fixed_and_not(estate, ann) == (span(1, 6), []) and withdrawn(estate, ann).is_empty()

    _ = estate.executor.put("{estate.path}/heirs/{bo}", `{"name":"bo","share":3}`)
    expect fixed_and_not(estate, ann) == (span(1, 6), [])
      and fixed_and_not(estate, bo) == (span(7, 12), [])
    expect payments(estate) == [-30_000, 30_000]
  })
}

test "later finds even out fixed lists, and releasing them starts afresh" {
  with_red(estate => {
    _ = (estate.fix_lists(), estate.lose([1]), estate.find(red, [], loose: 3))
    expect fixed_and_not(estate, ann) == (span(2, 6), [13, 14])
      and fixed_and_not(estate, bo) == (span(7, 12), [15])
    expect payments(estate) == [0, 0]
    expect estate.fix_lists().int_at("fixed") == 14

    reply = estate.release_all()
    expect reply.status() == 200 and reply.int_at("fixed") == 0
    expect fixed_and_not(estate, ann) == ([], span(7, 12) + [14])
    expect fixed_and_not(estate, bo) == ([], span(2, 6) + [13, 15])
    expect withdrawn(estate, ann).is_empty() and withdrawn(estate, bo).is_empty()
  })
}

test "a bottle is fixed to the heir who asked for it, and then released" {
  with_red(estate => {
    wine = estate.add_wine("Port")
    _ = (estate.value(wine, 20_000), estate.find(wine, [], loose: 1))
    at_first = [ann, bo].map(heir => estate.collection(estate.executor, heir).body)
    expect fixed_and_not(estate, ann).1.has(13) and payments(estate) == [-10_000, 10_000]

    reply = estate.fix(bo, [13])
    expect reply.status() == 200 and reply.body == `{"fixed":1}`
    kill()
    start([])
    expect fixed_and_not(estate, ann) == ([], span(1, 6))
      and fixed_and_not(estate, bo) == ([13], span(7, 12))
    expect payments(estate) == [10_000, -10_000] and bottle(estate, 13).fixed_to == bo

    expect estate.release([12, 13]).body == `{"fixed":0}`
    expect [ann, bo].map(heir => estate.collection(estate.executor, heir).body) == at_first
  })
}

test "a gift takes another heir's loose bottle, until one is found" {
  with_red(shares: [0, 1], loose: 1, scene: estate => {
    _ = estate.give(ann, red, 6, shrink_order: 1)
    _ = (estate.fix(ann, span(1, 6)), estate.fix(bo, span(7, 13)), estate.lose([1]))
    expect fixed_and_not(estate, ann) == (span(2, 6), [13])
      and fixed_and_not(estate, bo) == (span(7, 12), [])
    expect lines_of(estate, ann).all(line => line.basis == "gift")
    expect withdrawn(estate, bo) == ["gift [13]"]
    expect is_conflict(estate.hand_over(bo, [13]), "not_theirs")
    expect payments(estate) == [0, 0]

    _ = estate.find(red, [], loose: 1)
    expect fixed_and_not(estate, ann) == (span(2, 6), [14])
      and fixed_and_not(estate, bo) == (span(7, 13), [])
    expect withdrawn(estate, bo).is_empty()
    expect payments(estate) == [0, 0]
  })
}

test "a gift takes the bottle that another gift has shrunk by" {
  with_red(estate => {
    _ = (estate.give(ann, red, 6, shrink_order: 2), estate.give(bo, red, 6, shrink_order: 1))
    _ = (estate.fix(ann, span(1, 6)), estate.fix(bo, span(7, 12)), estate.sell([1]))
    expect estate.collection(estate.executor, bo).int_at("gifts.0.awarded") == 5
    expect fixed_and_not(estate, ann) == (span(2, 6), [12])

    expect estate.hand_over(ann, span(2, 6) + [12]).status() == 201
    expect fixed_and_not(estate, ann) == ([], []) and fixed_and_not(estate, bo) == (span(7, 11), [])
    expect withdrawn(estate, bo) == ["gift [12]"] and withdrawn(estate, ann) == ["sold [1]"]
    expect payments(estate) == [0, 0]
  })
}

test "collecting from fixed lists takes nothing from another short gift" {
  with_red(shares: [0, 0, 1], cases: [], loose: 10, scene: estate => {
    _ = (estate.give(ann, red, 5, shrink_order: 1), estate.give(bo, red, 5, shrink_order: 1))
    _ = estate.hand_over(3, span(1, 6))
    expect fixed_and_not(estate, ann) == ([], [7, 8]) and fixed_and_not(estate, bo) == ([], [9, 10])
    expect payments(estate) == [30_000, 30_000, -60_000]

    _ = estate.fix_lists()
    expect estate.hand_over(ann, [7, 8]).status() == 201
    expect fixed_and_not(estate, ann) == ([], []) and fixed_and_not(estate, bo) == ([9, 10], [])
    expect payments(estate) == [30_000, 30_000, -60_000]
  })
}

test "fixed bottles that are valued at 0 count by number, with no cash" {
  with_red(cases: [], loose: 6, scene: estate => {
    _ = (estate.value(red, 0), estate.fix(bo, span(1, 4)))
    expect fixed_and_not(estate, ann) == ([], [5, 6])
    expect accounts(estate) == [[0, 0, 0, 0, 0], [0, 0, 0, 0, 0]]

    _ = estate.value(red, 1000)
    expect fixed_and_not(estate, ann) == ([], [5, 6])
      and fixed_and_not(estate, bo) == (span(1, 4), [])
    expect payments(estate) == [1000, -1000]
  })
}

test "only the executor fixes or releases bottles" {
  with_red(estate => {
    (heir, stranger) = (estate.add_heir("cy", 0).client, open_estate("otto").executor)
    for (client, status) in [(copy estate.clerk, 403), (heir, 403), (stranger, 404)] {
      desk = Estate { ..copy estate, executor: client }
      replies = [desk.fix_lists(), desk.fix(3, [1]), desk.release([1]), desk.release_all()]
      expect replies.all(reply => reply.status() == status)
    }
  })
}

test "one bad bottle stops a fixing or a handover" {
  with_red(estate => {
    _ = estate.find(estate.add_wine("Port"), [], loose: 1)
    expect is_conflict(estate.fix(bo, [1, 13]), "no_valuation")
    expect bottle(estate, 1).fixed_to is none

    expect estate.fix_lists().int_at("fixed") == 12
    expect is_conflict(estate.hand_over(ann, [1, 7]), "not_theirs")
    expect bottle(estate, 1).state == "held" and bottle(estate, 7).state == "held"

    _ = estate.lose([2])
    expect is_conflict(estate.fix(bo, [1, 2]), "not_held")
    expect bottle(estate, 1).fixed_to == ann
  })
}

test "an unfixed bottle can still go to anyone, beside a fixed one" {
  with_red(estate => {
    _ = estate.fix(ann, [1])
    expect fixed_and_not(estate, bo).1.has(7) and estate.hand_over(ann, [1, 7]).status() == 201
  })
}

test "the lists can't be fixed without shares, but chosen bottles can, and be handed over" {
  with_red(shares: [0, 0], scene: estate => {
    expect is_conflict(estate.fix_lists(), "no_shares")
    expect estate.fix(bo, [1]).int_at("fixed") == 1
    expect is_conflict(estate.hand_over(ann, [1]), "not_theirs")
    expect estate.hand_over(bo, [1]).status() == 201
  })
}

test "fixing the lists gives a gift's heir the bottle that it took from another" {
  with_red(shares: [0, 1], scene: estate => {
    _ = (estate.fix_lists(), estate.give(ann, red, 1, shrink_order: 1))
    expect fixed_and_not(estate, ann) == ([], [1]) and bottle(estate, 1).fixed_to == bo
    _ = (estate.fix_lists(), estate.find(red, [], loose: 1))
    expect fixed_and_not(estate, ann) == ([1], []) and bottle(estate, 1).fixed_to == ann
  })
}

test "bottles are fixed or released all together, or not at all" {
  with_red(estate => {
    _ = (estate.fix(ann, [1]), estate.lose([2]))
    for (bottles, status) in [(span(1, 2), 409), ([1, 13], 404), ([1, 1], 400), ([], 400)] {
      expect estate.fix(bo, bottles).status() == status
      expect estate.release(bottles).status() == status
    }

    expect estate.fix(open_estate("otto").add_heir("cy", 1).id, [1]).status() == 404
    expect bottle(estate, 1).fixed_to == ann
    expect estate.fix(bo, [1, 3]).int_at("fixed") == 2 and bottle(estate, 1).fixed_to == bo
  })
}

test "a bottle stays fixed when it leaves, until every bottle is released" {
  with_red(estate => {
    _ = estate.fix(bo, [1, 2])
    sale = estate.sell([1]).int_at("id")
    expect estate.fix(bo, [3]).int_at("fixed") == 2 and bottle(estate, 1).fixed_to == bo
    _ = estate.void(sale)
    expect fixed_and_not(estate, bo) == ([1, 2, 3], [4, 5, 6])

    loss = estate.lose([1]).int_at("id")
    expect estate.release_all().body == `{"fixed":0}`
    _ = estate.void(loss)
    expect fixed_and_not(estate, ann) == ([], span(1, 6))
  })
}

test "voiding a find strikes off its fixed bottles too" {
  with_red(estate => {
    find = estate.find(red, [], loose: 2).int_at("id")
    _ = estate.fix(ann, [13, 14])
    expect estate.void(find).status() == 200
    expect fixed_and_not(estate, ann) == ([], span(1, 6))
    expect estate.fix(ann, [1]).int_at("fixed") == 1 and estate.release([13]).status() == 404
  })
}

test "a gift's loose bottles are one line, whichever other heirs they're fixed to" {
  with_red(shares: [0, 1, 1], cases: [], loose: 5, scene: estate => {
    _ = (estate.give(ann, red, 5, shrink_order: 1), estate.fix(ann, [2]))
    _ = (estate.fix(bo, [1, 5]), estate.fix(3, [3]))
    expect lines_of(estate, ann).map(line => (copy line.basis, line.fixed, copy line.bottles))
      == [("gift", false, [1, 3, 4, 5]), ("gift", true, [2])]
  })
}

test "what's withdrawn has a line for each wine and reason, and names no other heir" {
  cents = each(0, 700)
  with_red(shares: [0, 1], scene: estate => {
    _ = (estate.value(red, cents), estate.fix_lists(), estate.give(ann, red, 2, shrink_order: 1))
    _ = (estate.hand_over(ann, [2]), estate.hand_over(bo, [3]))
    _ = (estate.lose([6]), estate.sell([5]), estate.lose([4]))

    wine = json.object().int("id", 1).text("name", "Red").int("value_cents", cents).finish()
    lines = [("sold", "[5]"), ("lost", "[4,6]"), ("gift", "[1,2]")].map(((reason, bottles)) => {
      `{"wine":` + wine + `,"reason":"` + reason + `","bottles":` + bottles + `}`
    })

    list = estate.collection(estate.executor, bo)
    expect list.json_at("withdrawn") == "[{lines.join(",")}]" and not list.contains("ann")
  })
}

test "a wine is still named in what's withdrawn, once all of it has gone" {
  with_red(estate => {
    _ = (estate.fix_lists(), estate.sell(span(1, 12)))
    list = estate.collection(estate.executor, bo)
    expect list.json_at("withdrawn.0.wine") == `{"id":1,"name":"Red","value_cents":10000}`
    expect withdrawn(estate, bo) == ["sold {span(7, 12)}"]
  })
}

test "an estate from before there was fixing has nothing fixed, and can be fixed" {
  rows: Sql = """
    insert into estate (name, last_bottle) values ('vera', 2);
    insert into account (name, role, token_hash) values ('eve', 'member', sha256('eve'));
    insert into member (estate_id, account_id, part) values (1, 2, 'executor');
    insert into heir (estate_id, name, share) values (1, 'ann', 1);
    insert into wine (estate_id, name, value_cents) values (1, 'Latour', 100);
    insert into bottle (estate_id, number, wine_id) values (1, 1, 1), (1, 2, 1)
    """
  scenes.with_upgrade(:without_fixing, rows, () => {
    eve = scenes.with_token("eve", "eve")
    estate = Estate { path: "/estates/1", executor: eve, clerk: eve }
    expect fixed_and_not(estate, ann) == ([], [1, 2]) and estate.fix_lists().int_at("fixed") == 2
  })
}

// ## Fixed bottles whose find is voided

test "a voided find's fixed bottles are withdrawn, until every bottle is released" {
  with_red_and_white(estate => {
    _ = estate.fix_lists()
    expect fixed_and_not(estate, ann).0 == span(1, 6) + [13, 15]
      and fixed_and_not(estate, bo).0.has(14)
    expect estate.void(2).status() == 200
    expect withdrawn(estate, ann) == ["voided [13, 15]"]
      and withdrawn(estate, bo) == ["voided [14]"]
    expect payments(estate) == [0, 0] and [ann, bo].all(heir => {
      estate.collection(estate.executor, heir).int_at("account.remainder_cents") == 60_000
    })

    _ = estate.find(white, [], loose: 2)
    expect fixed_and_not(estate, ann) == (span(1, 6), [16])
      and fixed_and_not(estate, bo) == (span(7, 12), [17])
    expect estate.fix_lists().int_at("fixed") == 14
    expect withdrawn(estate, ann) == ["voided [13, 15]"]
      and withdrawn(estate, bo) == ["voided [14]"]

    _ = estate.release_all()
    expect withdrawn(estate, ann).is_empty() and withdrawn(estate, bo).is_empty()
  })
}

test "a voided bottle is struck off elsewhere, and only withdrawn while its wine has a valuation" {
  with_red_and_white(estate => {
    _ = (estate.fix(bo, [14]), estate.void(2))
    expect withdrawn(estate, bo) == ["voided [14]"] and withdrawn(estate, ann).is_empty()
    expect bottles_of(estate).map(each => each.number) == span(1, 12)
      and estate.release([14]).status() == 404

    expect estate.take_back(white).status() == 204 and withdrawn(estate, bo).is_empty()
    _ = estate.value(white, 4000)
    expect withdrawn(estate, bo) == ["voided [14]"]
  })
}

test "one wine can be withdrawn for all four reasons, which come in a set order" {
  with_red_and_white(estate => {
    find = estate.find(red, [], loose: 1).int_at("id")
    _ = (estate.fix(bo, span(1, 12) + [16]), estate.void(find))
    _ = (estate.lose([2]), estate.sell([3]), estate.give(ann, red, 1, shrink_order: 1))
    expect withdrawn(estate, bo) == ["sold [3]", "lost [2]", "gift [1]", "voided [16]"]
    expect bottles_listed(estate, ann) == [1, 13, 14, 15] and payments(estate) == [39_000, -39_000]
  })
}

test "an heir who is left out is listed for nothing, but is still told of a voided bottle" {
  with_red_and_white(estate => {
    _ = (estate.fix_lists(), estate.void(2))
    _ = estate.executor.put("{estate.path}/heirs/{bo}", `{"name":"bo","share":0}`)
    expect estate.release(span(7, 12)).int_at("fixed") == 6
    expect bottles_listed(estate, ann) == span(1, 12) and payments(estate) == [0, 0]
    expect bottles_listed(estate, bo).is_empty() and withdrawn(estate, bo) == ["voided [14]"]
  })
}

// ## A gift beside a bottle that's fixed to another heir

test "a gift takes an entire case and the loose bottles, and not the rest of another's case" {
  cents = each(10_000, 0)
  with_red(shares: [0, 1], cases: [12, 6], loose: 6, scene: estate => {
    _ = (estate.value(red, cents), estate.give(ann, red, 12, shrink_order: 1), estate.fix(bo, [1]))
    expect fixed_and_not(estate, ann) == ([], span(13, 24))
      and fixed_and_not(estate, bo) == ([1], span(2, 12))
    expect payments(estate) == [0, 0]
  })
}

test "a gift takes the rest of another's case, if it takes that to make it up of entire ones" {
  with_red(shares: [0, 1], cases: [12, 7, 4], scene: estate => {
    _ = (estate.give(ann, red, 10, shrink_order: 1), estate.fix(bo, [13]))
    expect bottles_listed(estate, ann) == span(14, 23) and bottles_listed(estate, bo) == span(1, 13)
    expect payments(estate) == [0, 0]
  })
}

test "a gift that no entire cases make up comes from the one that's partly fixed" {
  with_red(shares: [0, 1], cases: [12, 12], scene: estate => {
    _ = (estate.give(ann, red, 3, shrink_order: 1), estate.fix(bo, [13]))
    expect fixed_and_not(estate, ann) == ([], span(14, 16))
    expect fixed_and_not(estate, bo) == ([13], span(1, 12) + span(17, 24))
    expect payments(estate) == [0, 0]
  })
}

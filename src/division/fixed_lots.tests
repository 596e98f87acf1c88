import random { Rng }
import ./abatement { Demand }
import ./gifts { Stake }
import ./lots { Taker }
import ./plain { Gift }
import ./proposal { Proposal, propose }
import ./wine { Wine }

fn gift(heir: Size, bottles: Size, shrink_order: Int = 1, collected: Size = 0) -> Stake {
  Stake { heir, gift: Demand { bottles, shrink_order }, collected }
}

fn loose(take bottles: List<Int>, fixed_to: Size?) -> Lot {
  Lot(1, 100, none, bottles, has_gaps: false, fixed_to)
}

fn case(number: Int, take bottles: List<Int>, fixed_to: Size?, has_gaps: Bool = false) -> Lot {
  Lot(1, 100, number, bottles, has_gaps, fixed_to)
}

// The bottles that go to each of three heirs as a gift.
fn gifts_from(take stock: List<Lot>, take stakes: List<Stake>) -> List<List<Int>> {
  proposal = propose([1, 1, 1], [Wine { id: 1, value: 100, stakes, stock }])
  List.filled_by(3, heir => {
    proposal.stock.flat_map(lot => lot.bottles_for(Taker { heir, basis: :gift })).sorted()
  })
}

test "a gift takes its heir's fixed bottles, then unfixed ones, and then other heirs'" {
  stock: List<Lot> = [loose([1, 2], 1), loose([3, 4], none), loose([5, 6], 0)]
  expect gifts_from(stock, [gift(0, 1)])[0] == [5]
  expect gifts_from(stock, [gift(0, 3)])[0] == [3, 5, 6]
  expect gifts_from(stock, [gift(0, 5)])[0] == [1, 3, 4, 5, 6]
}

test "other heirs give up loose bottles, opened cases, split cases and whole ones, in that order" {
  stock: List<Lot> = [
    case(1, [1, 2], 1),
    case(2, [3], 2),
    case(2, [4], 1),
    case(3, [5], 1, has_gaps: true),
    loose([6], 2),
    loose([7], 1),
  ]
  order = [7, 6, 5, 4, 3, 1, 2]
  for n in 1..=7 {
    expect gifts_from(stock, [gift(0, n)])[0] == order[..n].sorted()
  }
}

test "an heir's own gift leaves their loose bottle for another's, to spare a whole case" {
  stock: List<Lot> = [case(1, [1, 2, 3], 1), loose([4], 1)]
  expect gifts_from(stock, [gift(0, 1), gift(1, 1)]) == [[4], [1], []]
}

test "a gift that shrinks first keeps its fixed bottles, when another heir has collected too many" {
  stakes: List<Stake> = [gift(0, 2, shrink_order: 1), gift(1, 2, 2), gift(2, 0, collected: 2)]
  expect gifts_from([loose([1, 2], 0)], stakes) == [[1, 2], [], []]
  expect gifts_from([loose([1, 2], 2)], stakes) == [[], [1, 2], []]
}

test "among an heir's own bottles, a gift is the cases that fit it and then the loose ones" {
  stock: List<Lot> = [case(1, [1, 2, 3, 4], 0), case(2, [5, 6], 0), loose([7], 0)]
  expect gifts_from(stock, [gift(0, 3)])[0] == [5, 6, 7]
}

// ## Partly fixed cases

// Takes the sizes of the cases, which are numbered from bottle 1, and the bottles to fix. Returns
// the bottles of two heirs with equal shares.
fn divided(cases: [Int], fixings: [(Int, Size)]) -> List<List<Int>> {
  var stock = List<Lot>()
  for at, size in cases {
    whole = case(at, List.filled_by(size, i => cases[..at].sum() + i + 1), none)
    stock.append(whole.parted(Map.of_pairs(fixings)))
  }

  all = lists(propose([1, 1], [Wine { id: 1, value: 100, stakes: [], stock }]))
  List.filled_by(2, heir => all.filter(each => each.1 == heir).map(each => each.0))
}

test "the rest of a case follows its fixed bottles, if their heir is owed its value" {
  expect divided([3, 3], [(1, 1), (4, 0)]) == [[4, 5, 6], [1, 2, 3]]
  expect divided([3, 3], [(1, 1), (4, 1)]) == [[2, 3, 5], [1, 4, 6]]
}

test "a partly fixed case counts as opened, so a gift spares the whole one" {
  stock = [case(1, [1, 2, 3, 4, 5, 6, 7, 8, 9], none)]
    + case(2, [10, 11, 12], none).parted(Map.of_pairs([(10, Size(1))]))
  others_get_all = propose([0, 1], [Wine { id: 1, value: 100, stakes: [gift(0, 1)], stock }])
  expect lists(others_get_all).filter(((_, heir)) => heir == 0) == [(11, 0)]
}

test "given a choice, a gift takes the rest of its heir's case, and not of another's" {
  stock = case(1, [1, 2, 3], none).parted(Map.of_pairs([(1, Size(1))]))
    + [case(2, [4, 5], none)]
    + case(3, [6, 7, 8], none).parted(Map.of_pairs([(6, Size(0))]))
  expect gifts_from(stock, [gift(0, 3)])[0] == [6, 7, 8]
  expect gifts_from(stock, [gift(0, 5)])[0] == [4, 5, 6, 7, 8]
}

test "a gift takes loose bottles before the rest of a case that's fixed to another, or to several" {
  second: Size = each(0, 1, 2)
  fixings = Map.of_pairs([(1, Size(1)), (2, second)])
  stock = case(1, [1, 2, 3, 4], none).parted(fixings) + [case(2, [5, 6], none), loose([7, 8], none)]
  expect gifts_from(stock, [gift(0, 4)])[0].filter(number => number > 2).first() == 5
}

// ## Drawn estates

const heirs = 3

// Each lot is a case of its own, or loose bottles. Some gifts shrink, and some heirs have collected
// more than they were left.
fn draw_wine(edit rng: Rng, id: Int) -> Wine {
  value = rng.between(1, 4)
  stock = List.filled_by(rng.below(7), at => {
    case_number: Int? = if rng.chance(0.7) { at } else { none }
    fixed_to: Size? = if rng.chance(0.7) { rng.below(heirs) } else { none }
    bottles = List.filled_by(rng.between(1, 6), i => 100 * id + 10 * at + i)
    Lot(id, value, case_number, bottles, has_gaps: rng.chance(0.4), fixed_to)
  })

  stakes = List.filled_by(heirs, heir => {
    bottles = if rng.chance(0.5) { rng.between(1, 12) } else { 0 }
    gift(
      heir,
      bottles,
      rng.below(2),
      collected: if rng.chance(0.3) { rng.between(1, 8) } else { 0 },
    )
  })

  Wine { id, value, stakes, stock }
}

fn for_drawn_estates(seed: u64, check: fn([Int], [Wine], Proposal)) {
  var rng = random.new(seed)
  for _ in 0..100 {
    wines = List.filled_by(rng.between(1, 3), id => draw_wine(edit rng, id))
    shares: List<Int> = [rng.below(3), rng.below(3), 1]
    check(shares, wines, propose(shares, wines))
  }
}

data Placed { number: Int, wine_id: Int, is_in_whole_case: Bool, fixed_to: Size?, taker: Taker }

fn Placed.is_taken(self) -> Bool { @fixed_to is some(owner) and owner != @taker.heir }

fn placed(proposal: Proposal) -> List<Placed> {
  proposal.stock.flat_map(lot => List.filled_by(lot.bottles.size, i => Placed {
    number: lot.bottles[i],
    wine_id: lot.wine_id,
    is_in_whole_case: lot.is_whole_case(),
    fixed_to: lot.fixed_to,
    taker: lot.takers[i],
  }))
}

test "gifts take just the bottles that they do in the plain version" (seed: u64) {
  for_drawn_estates(seed, (_, wines, proposal) => {
    for wine in wines {
      bottles = placed(proposal).filter(bottle => bottle.wine_id == wine.id)
      promised = wine.stakes.map(stake => Gift {
        bottles: stake.gift.bottles,
        order: stake.gift.shrink_order,
      })

      awards = plain.award(bottles.size + wine.stakes.sum(stake => stake.collected), promised)
      needs = List.filled_by(heirs, heir => {
        Gift { ..promised[heir], bottles: max(awards[heir] - wine.stakes[heir].collected, 0) }
      })

      fixed = List.filled_by(heirs, heir => bottles.count(bottle => bottle.fixed_to == heir))
      expected = plain.sources(needs, fixed, unfixed: bottles.size - fixed.sum())
      var within_reach = 0  // What other gifts may take, without breaking into a whole case.
      for heir, sources in expected {
        given = bottles.filter(bottle => bottle.taker == Taker { heir, basis: :gift })
        expect sources == plain.Sources {
          own: given.count(bottle => bottle.fixed_to == heir),
          unfixed: given.count(bottle => bottle.fixed_to is none),
          others: given.count(bottle => bottle.is_taken()),
        }

        odd = bottles.count(bottle => bottle.fixed_to == heir and not bottle.is_in_whole_case)
        within_reach += min(odd, fixed[heir] - sources.own)
      }

      taken = bottles.filter(bottle => bottle.is_taken())
      expect taken.size == expected.sum(sources => sources.others)
      expect taken.count(bottle => not bottle.is_in_whole_case) == min(taken.size, within_reach)
    }
  })
}

// Fixes each bottle to the heir whose list it's on, and hands them the ones in `collected`.
fn fix_lists(take wines: List<Wine>, proposal: Proposal, collected: [Int]) -> List<Wine> {
  for edit wine in wines {
    wine.stock.clear()
    for lot in proposal.stock.filter(each => each.wine_id == wine.id) {
      for heir in 0..heirs {
        theirs = lot.bottles_for(Taker { heir, basis: :gift })
          + lot.bottles_for(Taker { heir, basis: :remainder })
        held = theirs.filter(number => not collected.has(number))
        wine.stakes[heir].collected += theirs.size - held.size
        wine.stock.push(Lot(wine.id, wine.value, lot.case_number, held, lot.has_gaps, heir))
      }
    }
  }

  wines
}

fn lists(proposal: Proposal) -> List<(Int, Int)> {
  placed(proposal).map(bottle => (bottle.number, Int(bottle.taker.heir))).sorted()
}

test "fixing the lists, and then collecting from them, moves no bottle and changes no payment" (
  seed: u64,
) {
  for_drawn_estates(seed, (shares, wines, before) => {
    for step in [1000, 3, 2, 1] {
      collected =
        lists(before).map(((number, _)) => number).filter(number => (number + 1) % step == 0)
      after = propose(shares, fix_lists(wines, before, collected))
      expect lists(after) == lists(before).filter(((number, _)) => not collected.has(number))
      expect after.accounts.map(account => (account.gifts, account.remainder, account.payment))
        == before.accounts.map(account => (account.gifts, account.remainder, account.payment))
    }
  })
}

test "whose list a fixed bottle is on depends on no share, and on no other wine" (seed: u64) {
  for_drawn_estates(seed, (_, wines, proposal) => {
    alone = wines.flat_map(wine => placed(propose([1, 0, 0], [wine])))
    expect Set.of(alone.filter(bottle => bottle.fixed_to is not none))
      == Set.of(placed(proposal).filter(bottle => bottle.fixed_to is not none))
  })
}

test "whose list a fixed bottle is on doesn't depend on its wine's value" (seed: u64) {
  for_drawn_estates(seed, (shares, wines, proposal) => {
    at_one_cent = wines.map(wine => Wine {
      id: wine.id,
      value: 1,
      stakes: wine.stakes,
      stock: wine.stock.map(lot => {
        Lot(wine.id, 1, lot.case_number, lot.bottles, lot.has_gaps, lot.fixed_to)
      }),
    })

    expect Set.of(placed(propose(shares, at_one_cent)).filter(each => each.fixed_to is not none))
      == Set.of(placed(proposal).filter(each => each.fixed_to is not none))
  })
}

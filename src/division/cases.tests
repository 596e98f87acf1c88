// Which cases the gifts split, in drawn estates and once the remainder has gone out too.
import random { Rng }
import ./abatement { Demand }
import ./gifts { Stake }
import ./lots { Lot, Taker }
import ./plain
import ./proposal { propose }
import ./wine { Wine }

const heirs = 3

// Some gifts shrink, and some heirs have collected more than they were left.
fn draw_wine(edit rng: Rng, id: Int) -> Wine {
  value = rng.between(1, 4)
  var stock = List.filled_by(rng.below(6), number => {
    Lot(id, value, number, List.filled(rng.between(1, 12), 0), has_gaps: rng.chance(0.4))
  })

  stock.push(Lot(id, value, none, List.filled(rng.below(3), 0)))
  stakes = List.filled_by(heirs, heir => {
    bottles = if rng.chance(0.4) { rng.between(1, 24) } else { 0 }
    collected = if rng.chance(0.2) { rng.between(1, 12) } else { 0 }
    Stake { heir, gift: Demand { bottles, shrink_order: rng.below(2) }, collected }
  })

  Wine { id, value, stakes, stock }
}

// Fixes a few bottles of some lots, and all of some others. Most of a lot's go to one heir.
fn fix_some(edit rng: Rng, edit wine: Wine) {
  wine.stock = wine.stock.flat_map(lot => {
    count = if rng.chance(0.5) { rng.between(1, 6) } else { 0 }
    heir: Size = rng.below(heirs)
    numbers = List.filled_by(lot.bottles.size, i => i)
    var fixings = Map<Int, Size>()
    for number in numbers.first_items(count) {
      fixings[number] = if rng.chance(0.2) { rng.below(heirs) } else { heir }
    }

    Lot(wine.id, wine.value, lot.case_number, numbers, lot.has_gaps).parted(fixings)
  })
}

// Calls `check` with the unfixed lots of each wine in 400 estates, and what its gifts need of
// those. Half of the estates have nothing fixed.
fn for_drawn_wines(seed: u64, check: fn([Lot], [Int])) {
  for_drawn_stock(seed, (stock, needs) => {
    check(stock.filter(lot => lot.fixed_to is none), needs.map(need => need.bottles))
  })
}

data Need { heir: Size, bottles: Int }

// As above, but with the fixed lots too, and whose each gift is.
fn for_drawn_stock(seed: u64, check: fn([Lot], [Need])) {
  var rng = random.new(seed)
  for n in 0..400 {
    var wines = List.filled_by(rng.between(1, 4), id => draw_wine(edit rng, id))
    if n >= 200 {
      for edit wine in wines { fix_some(edit rng, edit wine) }
    }

    proposal = propose([rng.below(3), rng.below(3), 1], wines)
    for id, outcomes in proposal.outcomes {
      stock = proposal.stock.filter(lot => lot.wine_id == id)
      fixed = stock.filter(lot => lot.fixed_to is not none)
      needs = outcomes.map(outcome => {
        taker = Taker { heir: outcome.stake.heir, basis: :gift }
        bottles = outcome.filling.reserved - fixed.sum(lot => lot.bottles_for(taker).size)
        Need { heir: taker.heir, bottles }
      })

      check(stock, needs.filter(need => need.bottles > 0))
    }
  }
}

fn is_split_by_gift(lot: Lot) -> Bool {
  lot.is_case()
    and lot.takers.any(taker => taker.basis is :gift)
    and lot.takers.any(taker => taker.heir != lot.takers[0].heir)
}

fn sizes(stock: [Lot], is_wanted: fn(Lot) -> Bool) -> List<Int> {
  stock.filter(lot => is_wanted(lot)).map(lot => lot.bottles.size)
}

test "a wine's only gift splits no case, if cases and loose bottles make it up" (seed: u64) {
  for_drawn_wines(seed, (stock, needs) => {
    [need] = needs else return
    loose = sizes(stock, lot => not lot.is_case()).sum()
    if plain.make_up(need, sizes(stock, lot => lot.is_case()), loose) {
      expect not stock.any(lot => is_split_by_gift(lot))
    }
  })
}

test "a wine's only gift shares no case with anyone, if it can do without other heirs' cases" (
  seed: u64,
) {
  for_drawn_stock(seed, (stock, needs) => {
    [need] = needs else return
    unfixed = stock.filter(lot => lot.fixed_to is none)
    cases = sizes(
      unfixed,
      lot => lot.is_case() and stock.all(part => {
        part.case_number != lot.case_number or (part.fixed_to else need.heir) == need.heir
      }),
    )

    if not plain.make_up(need.bottles, cases, sizes(unfixed, lot => not lot.is_case()).sum()) {
      return
    }

    for lot in unfixed {
      if not lot.is_case() or not lot.takers.any(taker => taker.basis is :gift) { continue }
      for part in stock.filter(each => each.case_number == lot.case_number) {
        expect part.takers.all(taker => taker.heir == need.heir)
      }
    }
  })
}

test "a wine's only gift splits no whole case, if an opened one would do" (seed: u64) {
  for_drawn_wines(seed, (stock, needs) => {
    [need] = needs else return
    others = sizes(stock, lot => not lot.is_whole_case()).sum()
    if plain.make_up(need, sizes(stock, lot => lot.is_whole_case()), others) {
      expect not stock.any(lot => lot.is_whole_case() and is_split_by_gift(lot))
    }
  })
}

test "gifts share no whole case, if the opened ones and loose bottles are enough" (seed: u64) {
  for_drawn_wines(seed, (stock, needs) => {
    taken_entire = sizes(stock, lot => {
      lot.is_whole_case()
        and lot.takers.all(taker => taker == lot.takers[0] and taker.basis is :gift)
    })

    if needs.sum() - taken_entire.sum() <= sizes(stock, lot => not lot.is_whole_case()).sum() {
      expect not stock.any(lot => lot.is_whole_case() and is_split_by_gift(lot))
    }
  })
}

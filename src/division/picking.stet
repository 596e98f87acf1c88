// Chooses which of a wine's unfixed bottles go to its gifts.
import ./lots { Bottle, Lot, Taker, copies, diverted, free, only_gives, taken_by, total_value }
import ./totals { Totals }

pub data Pick { heir: Size, bottles: Size }

// If there's only one gift to fill, a search chooses its cases. Otherwise entire cases go first,
// from the largest down. If the loose bottles can't cover what's still needed, an heir opens a case
// of their own when they have room for the rest of it. The others get the loose bottles, and then
// share the opened cases if those are enough, or else the largest, so that few are split.
//
// `room` is the value that each heir can still take from the remainder. It goes down by what
// they'll keep of this wine, just as what they're owed will when `remainder.divide` begins.
pub fn pick(edit stock: List<Lot>, take picks: List<Pick>, edit room: List<Int>) {
  proved require total(picks) <= free(stock)
  claim free(stock) == free(old stock) - total(old picks)
  claim every heir: Int {
    taken_by(stock, heir) == taken_by(old stock, heir) + wanted(old picks, heir)
  }

  claim every bottle: Bottle { copies(stock, bottle) == copies(old stock, bottle) }
  claim total_value(stock) == total_value(old stock)
  claim only_gives(old stock, stock)

  stock.sort_by(lot => (lot.is_case(), -lot.free(), not lot.is_whole_case()))
  if only_unfilled(picks) is some(at) { start_only_gift(edit stock, edit picks, at, room) }

  for edit lot in stock {
    invariant is_moved(old stock, old picks, stock, picks) and only_gives(old stock, stock)

    if lot.is_case() and closest_fit(picks, lot.free()) is some(at) {
      fill(edit picks[at], edit lot)
    }
  }

  loose = loose_bottles(stock)
  for at in 0..picks.size {
    invariant is_moved(old stock, old picks, stock, picks) and only_gives(old stock, stock)

    if picks.sum(each => each.bottles) <= loose { break }
    Pick { heir, bottles } = picks[at]
    if bottles > 0 and case_to_keep(stock, bottles, room[heir]) is some(i) {
      fill(edit picks[at], edit stock[i])
    }
  }

  // Sparing a whole case matters more than letting an heir keep an opened one.
  can_spare_whole_cases = picks.sum(each => each.bottles)
    <= stock.sum(lot => if lot.is_whole_case() { 0 } else { lot.free() })
  stock.sort_by(lot => (can_spare_whole_cases and lot.is_whole_case(), not lot.takers.is_empty()))
  fill_in_order(edit stock, edit picks)

  for lot in stock {
    if lot.keeper(room) is some(heir) { room[heir] -= lot.value * lot.free() }
  }
}

// Uses up each lot in turn, until the picks are filled.
pub fn fill_in_order(edit stock: List<Lot>, edit picks: List<Pick>) {
  proved require total(picks) <= free(stock)
  claim total(picks) == 0 and every heir: Int { wanted(picks, heir) == 0 }
  claim is_moved(old stock, old picks, stock, picks) and only_gives(old stock, stock)
  claim if total(old picks) == 0 {
    every id: Int { diverted(stock, id) == diverted(old stock, id) }
  }

  for i in 0..stock.size {
    invariant if total(old picks) == 0 {
      total(picks) == 0 and every id: Int { diverted(stock, id) == diverted(old stock, id) }
    }

    invariant is_moved(old stock, old picks, stock, picks) and only_gives(old stock, stock)
    invariant total(picks) == 0 or every j in 0..i { stock[j].free() == 0 }

    for at in 0..picks.size {
      invariant is_moved(old stock, old picks, stock, picks) and only_gives(old stock, stock)
      invariant total(picks) == 0 or every j in 0..i { stock[j].free() == 0 }
      invariant stock[i].free() == 0 or total(picks[..at]) == 0
      invariant if total(old picks) == 0 {
        total(picks) == 0 and every id: Int { diverted(stock, id) == diverted(old stock, id) }
      }

      fill(edit picks[at], edit stock[i])
    }
  }

  prove total(picks) == 0
  prove every each in picks { each.bottles == 0 }
  prove every heir: Int { wanted(picks, heir) == 0 }
}

pub spec fn total(picks: [Pick]) -> Int { picks.sum(each => each.bottles) }

pub spec fn wanted(picks: [Pick], heir: Int) -> Int {
  picks.sum(each => if each.heir == heir { each.bottles } else { 0 })
}

// Whatever the picks no longer want has been allotted to their heirs, and nothing else has changed.
pub spec fn is_moved(old_stock: [Lot], old_picks: [Pick], stock: [Lot], picks: [Pick]) -> Bool {
  free(stock) - total(picks) == free(old_stock) - total(old_picks)
    and every heir: Int {
      taken_by(stock, heir) + wanted(picks, heir)
        == taken_by(old_stock, heir) + wanted(old_picks, heir)
    }
    and every bottle: Bottle { copies(stock, bottle) == copies(old_stock, bottle) }
    and total_value(stock) == total_value(old_stock)
}

fn only_unfilled(picks: [Pick]) -> Int? {
  if picks.count(each => each.bottles > 0) != 1 { return none }
  picks.find_where(each => each.bottles > 0)
}

// Gives the pick at this position the lots that a search chooses for it.
fn start_only_gift(edit stock: List<Lot>, edit picks: List<Pick>, at: Int, room: [Int]) {
  claim is_moved(old stock, old picks, stock, picks) and only_gives(old stock, stock)

  // Given a choice, it takes the rest of its own heir's partly fixed case, and not another's.
  Pick { heir, bottles } = picks[at]
  stock.sort_by(lot => {
    only = lot.partly_fixed_only_to()
    (lot.is_case(), only != heir, only is not none)
  })

  chosen =
    lots_sparing_others(stock, picks[at]) else cases_for_only_gift(stock, bottles, room[heir])
  for i in chosen {
    invariant is_moved(old stock, old picks, stock, picks) and only_gives(old stock, stock)

    fill(edit picks[at], edit stock[i])
  }
}

// If some cases are partly fixed to other heirs, looks for entire other cases and then loose lots
// that fill a wine's only gift, and returns their positions.
fn lots_sparing_others(stock: [Lot], gift: Pick) -> List<Int>? {
  if not stock.any(lot => lot.is_partly_fixed_to_another(gift.heir)) { return none }

  positions = List.filled_by(stock.size, i => i)
  cases =
    positions.filter(i => stock[i].is_case() and not stock[i].is_partly_fixed_to_another(gift.heir))
  totals = Totals(cases.map(i => stock[i].free()), limit: gift.bottles)
  in_cases = totals.largest_up_to(gift.bottles)
  if gift.bottles - in_cases > loose_bottles(stock) { return none }
  totals.cases_for(in_cases).map(at => cases[at]) + positions.filter(i => not stock[i].is_case())
}

// Returns the positions of the cases that a wine's only gift starts with.
fn cases_for_only_gift(stock: [Lot], bottles: Int, room: Int) -> List<Int> {
  sizes = stock.map(lot => if lot.is_case() { lot.free() } else { 0 })
  totals = Totals(sizes, limit: bottles + (sizes.max() else 0))

  // No case is split if loose bottles cover the rest, or if the heir can keep what's over.
  under = totals.largest_up_to(bottles)
  if bottles - under <= loose_bottles(stock) { return totals.cases_for(under) }
  if totals.smallest_above(bottles) is some(over) and stock[0].value * (over - bottles) <= room {
    return totals.cases_for(over)
  }

  // The more that whole cases cover, the likelier it is that opened ones can cover the rest.
  of_whole = Totals(stock.map(lot => if lot.is_whole_case() { lot.free() } else { 0 }), bottles)
  of_whole.cases_for(of_whole.largest_up_to(bottles))
}

fn loose_bottles(stock: [Lot]) -> Int {
  stock.sum(lot => if lot.is_case() { 0 } else { lot.free() })
}

// Finds the smallest pick that can take all of a case.
fn closest_fit(picks: [Pick], case_size: Int) -> Int? {
  at = try picks.find_min_by(each => (each.bottles < case_size, each.bottles))
  if picks[at].bottles >= case_size { at } else { none }
}

// Finds the smallest untouched case that has this many bottles, if the rest of it fits in `room`.
// The cases are in order from the largest down.
fn case_to_keep(stock: [Lot], bottles: Int, room: Int) -> Int? {
  stock.find_last_where(lot => {
    lot.is_case() and lot.takers.is_empty() and 0 < lot.value * (lot.free() - bottles) <= room
  })
}

pub fn fill(edit pick: Pick, edit lot: Lot) {
  count = min(pick.bottles, lot.free())
  lot.allot(Taker { heir: pick.heir, basis: :gift }, count)
  pick.bottles -= count
}

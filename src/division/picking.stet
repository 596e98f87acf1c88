// Chooses which of a wine's unfixed bottles go to its gifts, by the steps that README.md gives.
//
// Each step takes the first lot that suits it, so the stock is sorted for the steps that follow.
// The sorts are stable, and the order that they leave also breaks the remainder's ties. So changing
// one can move bottles that no gift takes.
import ./lots { Bottle, Lot, Taker, copies, diverted, free, only_gives, taken_by, total_value }
import ./totals { Totals }

pub data Pick { heir: Size, bottles: Size }

// `room` is the value that each heir can still take from the remainder. It goes down by what
// they'll keep of this wine, just as what they're owed will when `remainder.divide` begins.
pub fn pick(edit stock: List<Lot>, take picks: List<Pick>, edit room: List<Int>) {
  proved require total(picks) <= free(stock)
  claim free(stock) == free(old stock) - total(old picks)
  claim every heir: Int {
    taken_by(stock, heir) == taken_by(old stock, heir) + wanted(old picks, heir)
  }

  claim every bottle: Bottle { copies(stock, bottle) == copies(old stock, bottle) }
  claim total_value(stock) == total_value(old stock)
  claim only_gives(old stock, stock)

  if only_unfilled(picks) is some(at) {
    fill_only_gift(edit stock, edit picks, at, room)
  } else {
    fill_several_gifts(edit stock, edit picks, room)
  }

  for lot in stock {
    if lot.keeper(room) is some(heir) { room[heir] -= lot.value * lot.free() }
  }
}

pub spec fn total(picks: [Pick]) -> Int { picks.sum(each => each.bottles) }

pub spec fn wanted(picks: [Pick], heir: Int) -> Int {
  picks.sum(each => if each.heir == heir { each.bottles } else { 0 })
}

// Whatever the picks no longer want has been allotted to their heirs, and nothing else has changed.
pub spec fn is_moved(old_stock: [Lot], old_picks: [Pick], stock: [Lot], picks: [Pick]) -> Bool {
  free(stock) - total(picks) == free(old_stock) - total(old_picks)
    and every heir: Int {
      taken_by(stock, heir) + wanted(picks, heir)
        == taken_by(old_stock, heir) + wanted(old_picks, heir)
    }
    and every bottle: Bottle { copies(stock, bottle) == copies(old_stock, bottle) }
    and total_value(stock) == total_value(old_stock)
}

// The picks have been allotted all that they wanted, as gifts.
spec fn are_filled(old_stock: [Lot], old_picks: [Pick], stock: [Lot], picks: [Pick]) -> Bool {
  total(picks) == 0
    and (every heir: Int { wanted(picks, heir) == 0 })
    and is_moved(old_stock, old_picks, stock, picks)
    and only_gives(old_stock, stock)
}

fn only_unfilled(picks: [Pick]) -> Int? {
  if picks.count(each => each.bottles > 0) != 1 { return none }
  picks.find_where(each => each.bottles > 0)
}

// ## A wine's only gift

fn fill_only_gift(edit stock: List<Lot>, edit picks: List<Pick>, at: Int, room: [Int]) {
  proved require total(picks) <= free(stock)
  claim are_filled(old stock, old picks, stock, picks)

  // Given a choice, a search takes the earlier cases. So the rest of the heir's own partly fixed
  // case comes first, and the rest of another heir's comes last.
  gift = picks[at]
  stock.sort_by(lot => {
    only = lot.partly_fixed_only_to()
    (lot.is_case(), only != gift.heir, only is not none, largest_first(lot))
  })

  cases = cases_for_only_gift(stock, gift, room[gift.heir])
  fill_from(edit stock, edit picks, at, cases + loose_lots(stock))

  // Steps 1 to 3 have filled it. Step 4 ends in an opened case, and step 5 in a whole one.
  share_what_is_left(edit stock, edit picks)
}

// Returns the positions of the cases that the gift's heir gets all of, by the first of the five
// steps that's possible.
fn cases_for_only_gift(stock: [Lot], gift: Pick, room: Int) -> List<Int> {
  Pick { heir, bottles } = gift
  loose = loose_bottles(stock)

  // Step 1: entire cases that hold no bottle fixed to another heir, with loose bottles. If no case
  // holds one, step 2 is the same search.
  if stock.any(lot => lot.is_partly_fixed_to_another(heir)) {
    of_theirs = totals_of(stock, bottles, lot => not lot.is_partly_fixed_to_another(heir))
    if of_theirs.cases_making_up(bottles, loose) is some(cases) { return cases }
  }

  // Step 2: the same, from all of the cases. The search goes one case further, for step 3.
  of_all = totals_of(stock, bottles + largest_case(stock), _ => true)
  if of_all.cases_making_up(bottles, loose) is some(cases) { return cases }

  // Step 3: cases that hold more than the gift, if its heir is owed the difference.
  if of_all.smallest_above(bottles) is some(over) and stock[0].value * (over - bottles) <= room {
    return of_all.cases_for(over)
  }

  // Steps 4 and 5: a case has to be split. The more that whole cases cover, the likelier it is that
  // opened ones can cover the rest.
  of_whole = totals_of(stock, bottles, lot => lot.is_whole_case())
  in_whole = of_whole.largest_up_to(bottles)
  of_whole.cases_for(in_whole) + opened_cases_within(stock, bottles - in_whole)
}

// Searches the cases that may be used. They keep their positions in the stock.
fn totals_of(stock: [Lot], limit: Int, may_use: fn(Lot) -> Bool) -> Totals {
  Totals(stock.map(lot => if lot.is_case() and may_use(lot) { lot.free() } else { 0 }), limit)
}

fn largest_case(stock: [Lot]) -> Int {
  stock.map(lot => if lot.is_case() { lot.free() } else { 0 }).max() else 0
}

// Takes each opened case in turn, if all of it still fits in `bottles`, and returns the positions.
fn opened_cases_within(stock: [Lot], bottles: Int) -> List<Int> {
  var cases = List<Int>(), left = bottles
  for i, lot in stock {
    if lot.is_case() and not lot.is_whole_case() and lot.free() <= left {
      cases.push(i)
      left -= lot.free()
    }
  }

  cases
}

fn loose_lots(stock: [Lot]) -> List<Int> {
  List.filled_by(stock.size, i => i).filter(i => not stock[i].is_case())
}

// Fills the pick at `at` from the lots at these positions, in turn.
fn fill_from(edit stock: List<Lot>, edit picks: List<Pick>, at: Int, positions: [Int]) {
  claim is_moved(old stock, old picks, stock, picks) and only_gives(old stock, stock)

  for i in positions { fill(edit picks[at], edit stock[i]) }
}

// ## Several gifts, or none

fn fill_several_gifts(edit stock: List<Lot>, edit picks: List<Pick>, room: [Int]) {
  proved require total(picks) <= free(stock)
  claim are_filled(old stock, old picks, stock, picks)

  // All three stages rely on the loose bottles coming first, and then the largest cases.
  stock.sort_by(lot => (lot.is_case(), largest_first(lot)))
  give_entire_cases(edit stock, edit picks)
  open_cases_to_keep(edit stock, edit picks, room)
  share_what_is_left(edit stock, edit picks)
}

// Each case in turn goes to the smallest gift that can take all of it.
fn give_entire_cases(edit stock: List<Lot>, edit picks: List<Pick>) {
  claim is_moved(old stock, old picks, stock, picks) and only_gives(old stock, stock)

  for edit lot in stock {
    invariant is_moved(old stock, old picks, stock, picks) and only_gives(old stock, stock)

    if lot.is_case() and closest_fit(picks, lot.free()) is some(at) {
      fill(edit picks[at], edit lot)
    }
  }
}

// Finds the smallest pick that can take all of a case.
fn closest_fit(picks: [Pick], case_size: Int) -> Int? {
  at = try picks.find_min_by(each => (each.bottles < case_size, each.bottles))
  if picks[at].bottles >= case_size { at } else { none }
}

// Until the loose bottles can cover what's needed, each heir who has room for the rest of a case
// opens one of their own.
fn open_cases_to_keep(edit stock: List<Lot>, edit picks: List<Pick>, room: [Int]) {
  claim is_moved(old stock, old picks, stock, picks) and only_gives(old stock, stock)

  loose = loose_bottles(stock)
  for at in 0..picks.size {
    invariant is_moved(old stock, old picks, stock, picks) and only_gives(old stock, stock)

    if picks.sum(each => each.bottles) <= loose { break }
    Pick { heir, bottles } = picks[at]
    if bottles > 0 and case_to_keep(stock, bottles, room[heir]) is some(i) {
      fill(edit picks[at], edit stock[i])
    }
  }
}

// Finds the smallest untouched case that has this many bottles, if the rest of it fits in `room`.
// The cases are in order from the largest down.
fn case_to_keep(stock: [Lot], bottles: Int, room: Int) -> Int? {
  stock.find_last_where(lot => {
    lot.is_case() and lot.takers.is_empty() and 0 < lot.value * (lot.free() - bottles) <= room
  })
}

// ## What both use

// A key to sort by. A whole case comes before an opened one of its size.
fn largest_first(lot: Lot) -> (Int, Bool) { (-lot.free(), not lot.is_whole_case()) }

fn loose_bottles(stock: [Lot]) -> Int {
  stock.sum(lot => if lot.is_case() { 0 } else { lot.free() })
}

// Fills the picks from the loose bottles and the opened cases if those are enough, and otherwise
// from the loose bottles and the largest cases. It relies on the stock being in that order.
fn share_what_is_left(edit stock: List<Lot>, edit picks: List<Pick>) {
  proved require total(picks) <= free(stock)
  claim are_filled(old stock, old picks, stock, picks)

  // A case that an heir has opened to keep comes last, but sparing a whole case matters more.
  can_spare_whole_cases = picks.sum(each => each.bottles)
    <= stock.sum(lot => if lot.is_whole_case() { 0 } else { lot.free() })
  stock.sort_by(lot => (can_spare_whole_cases and lot.is_whole_case(), not lot.takers.is_empty()))
  fill_in_order(edit stock, edit picks)
}

// Uses up each lot in turn, until the picks are filled.
pub fn fill_in_order(edit stock: List<Lot>, edit picks: List<Pick>) {
  proved require total(picks) <= free(stock)
  claim total(picks) == 0 and every heir: Int { wanted(picks, heir) == 0 }
  claim is_moved(old stock, old picks, stock, picks) and only_gives(old stock, stock)
  claim if total(old picks) == 0 {
    every id: Int { diverted(stock, id) == diverted(old stock, id) }
  }

  for i in 0..stock.size {
    invariant if total(old picks) == 0 {
      total(picks) == 0 and every id: Int { diverted(stock, id) == diverted(old stock, id) }
    }

    invariant is_moved(old stock, old picks, stock, picks) and only_gives(old stock, stock)
    invariant total(picks) == 0 or every j in 0..i { stock[j].free() == 0 }

    for at in 0..picks.size {
      invariant is_moved(old stock, old picks, stock, picks) and only_gives(old stock, stock)
      invariant total(picks) == 0 or every j in 0..i { stock[j].free() == 0 }
      invariant stock[i].free() == 0 or total(picks[..at]) == 0
      invariant if total(old picks) == 0 {
        total(picks) == 0 and every id: Int { diverted(stock, id) == diverted(old stock, id) }
      }

      fill(edit picks[at], edit stock[i])
    }
  }

  prove total(picks) == 0
  prove every each in picks { each.bottles == 0 }
  prove every heir: Int { wanted(picks, heir) == 0 }
}

pub fn fill(edit pick: Pick, edit lot: Lot) {
  count = min(pick.bottles, lot.free())
  lot.allot(Taker { heir: pick.heir, basis: :gift }, count)
  pick.bottles -= count
}

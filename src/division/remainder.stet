// Allots the bottles that the gifts have left.
import ./lots {
  Bottle, Lot, Taker, copies, diverted, free_value, given, has_only_gifts, spare, spare_unfixed,
  value_given, value_kept, value_taken_by,
}

// A fixed bottle that no gift has taken goes to its heir, whatever they're owed.
pub fn keep_fixed(edit stock: List<Lot>, edit owed: List<Int>) {
  proved require owed.sum() == free_value(stock) and has_only_gifts(stock)
  claim every bottle: Bottle { copies(stock, bottle) == copies(old stock, bottle) }
  claim owed.sum() == free_value(stock)
  claim keeps_gifts(old stock, stock)
  claim is_charged(old stock, old owed, stock, owed)
  claim has_placed_fixed(stock)
  claim every heir in 0..owed.size { owed[heir] == (old owed)[heir] - value_kept(old stock, heir) }

  for i in 0..stock.size {
    invariant every bottle: Bottle { copies(stock, bottle) == copies(old stock, bottle) }
    invariant owed.sum() == free_value(stock)
    invariant keeps_gifts(old stock, stock)
    invariant is_charged(old stock, old owed, stock, owed)
    invariant has_placed_fixed(stock[..i])
    invariant stock.size == (old stock).size
      and every j in i..stock.size { identical(stock[j], (old stock)[j]) }
    invariant every heir in 0..owed.size {
      owed[heir] == (old owed)[heir] - value_kept((old stock)[..i], heir)
    }

    if stock[i].fixed_to is some(heir) { give_rest(edit stock[i], heir, edit owed) }
  }
}

spec fn has_placed_fixed(stock: [Lot]) -> Bool {
  every lot in stock { lot.fixed_to is none or lot.free() == 0 }
}

// `owed` is the value that each heir should still get. What's left of it afterward is paid in cash.
//
// First, the rest of a case that one gift has opened goes to that heir, if they're owed its value.
// So does the rest of a case that's partly fixed to one heir. Then the most valuable cases and
// bottles go, each to whoever is owed most, so that the cheap ones are left to close the gaps.
pub fn divide(edit stock: List<Lot>, edit owed: List<Int>, shares: [Int]) {
  proved require owed.size == shares.size > 0 and owed.sum() == free_value(stock)
  proved require has_placed_fixed(stock)
  claim every lot in stock { lot.free() == 0 }
  claim every bottle: Bottle { copies(stock, bottle) == copies(old stock, bottle) }
  claim owed.sum() == 0
  claim keeps_gifts(old stock, stock)
  claim is_charged(old stock, old owed, stock, owed)
  claim spares_the_paid(old owed, owed)
  claim limits_debts(stock, old owed, owed)

  for i in 0..stock.size {
    invariant is_fair_so_far(old stock, old owed, stock, owed)

    complete_case(edit stock[i], edit owed)
  }

  // These come second, since a gift only opened its case because its heir had room for the rest.
  for i in 0..stock.size {
    invariant is_fair_so_far(old stock, old owed, stock, owed)

    complete_fixed_case(edit stock[i], edit owed)
  }

  stock.sort_by(lot => -piece_value(lot))
  for i in 0..stock.size {
    invariant every j in 0..i { stock[j].free() == 0 }
    invariant is_fair_so_far(old stock, old owed, stock, owed)

    prove every lot in stock { lot.value * lot.free() >= 0 }
    divide_lot(edit stock[i], edit owed, shares)
  }
}

// What holds after each lot that `divide` hands out.
spec fn is_fair_so_far(old_stock: [Lot], old_owed: [Int], stock: [Lot], owed: [Int]) -> Bool {
  (every bottle: Bottle { copies(stock, bottle) == copies(old_stock, bottle) })
    and owed.sum() == free_value(stock)
    and keeps_gifts(old_stock, stock)
    and is_charged(old_stock, old_owed, stock, owed)
    and spares_the_paid(old_owed, owed)
    and limits_debts(stock, old_owed, owed)
    and has_placed_fixed(stock)
}

pub spec fn keeps_gifts(old_stock: [Lot], stock: [Lot]) -> Bool {
  (every id: Int { spare(stock, id) == spare(old_stock, id) })
    and (every id: Int {
      every heir: Int { given(stock, id, heir) == given(old_stock, id, heir) }
    })
    and (every id: Int { diverted(stock, id) == diverted(old_stock, id) })
    and (every id: Int { spare_unfixed(stock, id) == spare_unfixed(old_stock, id) })
    and (every heir: Int { value_kept(stock, heir) == value_kept(old_stock, heir) })
    and every heir: Int { value_given(stock, heir) == value_given(old_stock, heir) }
}

// What each heir is owed has gone down by exactly the value that they've been allotted.
pub spec fn is_charged(old_stock: [Lot], old_owed: [Int], stock: [Lot], owed: [Int]) -> Bool {
  owed.size == old_owed.size and every heir in 0..owed.size {
    owed[heir] + value_taken_by(stock, heir) == old_owed[heir] + value_taken_by(old_stock, heir)
  }
}

// Whoever already had their entitlement has been allotted nothing more that they'd have to pay for.
pub spec fn spares_the_paid(old_owed: [Int], owed: [Int]) -> Bool {
  owed.size == old_owed.size and every heir in 0..owed.size {
    if old_owed[heir] <= 0 { owed[heir] == old_owed[heir] }
  }
}

// Nobody who was allotted something of value is left to pay more than one lot can put them over by.
spec fn limits_debts(stock: [Lot], old_owed: [Int], owed: [Int]) -> Bool {
  owed.size == old_owed.size and every heir in 0..owed.size {
    owed[heir] == old_owed[heir] or is_small_debt(-owed[heir], stock)
  }
}

pub spec fn is_small_debt(debt: Int, stock: [Lot]) -> Bool {
  any lot in stock { debt <= lot.most_overshoot() }
}

fn complete_case(edit lot: Lot, edit owed: List<Int>) {
  proved require has_placed_fixed([lot])

  if lot.keeper(owed) is some(heir) { give_rest(edit lot, heir, edit owed) }
}

fn complete_fixed_case(edit lot: Lot, edit owed: List<Int>) {
  proved require has_placed_fixed([lot])

  heir = lot.partly_fixed_only_to() else return
  if 0 < lot.value * lot.free() <= owed[heir] { give_rest(edit lot, heir, edit owed) }
}

fn give_rest(edit lot: Lot, heir: Size, edit owed: List<Int>) {
  proved require lot.free() == 0 or not lots.is_anothers(lot.fixed_to, heir)

  owed[heir] -= lot.value * lot.free()
  lot.allot(Taker { heir, basis: :remainder }, lot.free())
}

// The value of what's handed out at once: all that's free of a case, or one loose bottle.
fn piece_value(lot: Lot) -> Int {
  if lot.is_case() { lot.value * lot.free() } else { lot.value }
}

fn divide_lot(edit lot: Lot, edit owed: List<Int>, shares: [Int]) {
  proved require owed.size == shares.size > 0 and owed.sum() >= lot.value * lot.free()
  proved require has_placed_fixed([lot])
  claim lot.fixed_to == old lot.fixed_to and lot.diverted() == (old lot).diverted()
  claim lot.free() == 0 and lot.bottles == old lot.bottles and lot.value == old lot.value
  claim lot.wine_id == old lot.wine_id and lot.case_number == old lot.case_number
  claim lot.spare() == (old lot).spare()
  claim every heir: Int { lot.given(heir) == (old lot).given(heir) }
  claim owed.sum() == (old owed).sum() - lot.value * (old lot).free()
  claim is_charged([old lot], old owed, [lot], owed)
  claim spares_the_paid(old owed, owed)
  claim every heir in 0..owed.size {
    owed[heir] == (old owed)[heir] or -owed[heir] <= lot.most_overshoot()
  }

  while lot.free() > 0 {
    invariant owed.sum() - lot.value * lot.free() == (old owed).sum() - lot.value * (old lot).free()

    heir = most_owed(owed, shares)
    count = portion(lot, owed[heir])
    lot.allot(Taker { heir, basis: :remainder }, count)
    owed[heir] -= lot.value * count
  }
}

// A tie goes to the larger share, and then to the earlier heir.
fn most_owed(owed: [Int], shares: [Int]) -> Size {
  proved require owed.size == shares.size > 0
  claim result < owed.size and every amount in owed { amount <= owed[result] }

  var best = 0
  for heir in 1..owed.size {
    if (owed[heir], shares[heir]) > (owed[best], shares[best]) { best = heir }
  }

  best
}

// Returns how many of a lot's free bottles go to an heir who is owed this much.
fn portion(lot: Lot, owed: Int) -> Int {
  proved require lot.free() > 0
  claim 1 <= result <= lot.free()

  // A case that the heir can afford is never split.
  claim if lot.is_case() and lot.value * lot.free() <= owed { result == lot.free() }

  // Keeping bottles together never costs an heir more than a quarter of their value in cash.
  claim if result > 1 {
    4 * (lot.value * result - max(owed, 0)) <= lot.value * result
  }

  if not lot.is_case() { return 1 }
  if 4 * max(owed, 0) >= 3 * lot.value * lot.free() { return lot.free() }
  max(owed / lot.value, 1)
}

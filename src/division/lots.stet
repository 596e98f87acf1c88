// Held bottles, and who is to get each.

// What one bottle is worth, in cents.
pub type BottleValue = Int where 0 <= it <= 1_000_000_000

pub type Basis = gift | remainder

// Throughout the division, an heir is a position in the list of shares.
pub data Taker { heir: Size, basis: Basis }

// The held bottles of one case, or the loose bottles of one wine. Those that are fixed to an heir
// are a lot of their own. The bottle at each position goes to the taker at that position, so no
// bottle can go to two heirs.
pub type Lot {
  pub readonly wine_id: Int,
  pub readonly value: BottleValue,
  pub readonly case_number: Int?,
  pub readonly bottles: List<Int>,
  pub readonly has_gaps: Bool,  // Some of the case has left, or only some of it is fixed.
  pub readonly fixed_to: Size?,

  // For the unfixed part of a case, the heirs that its other bottles are fixed to.
  pub readonly partly_fixed_to: List<Size>,
  pub readonly takers: List<Taker> = [],
}
  claim @takers.size <= @bottles.size

  // A fixed bottle only goes to another heir as a gift.
  claim every taker in @takers {
    taker.basis is :gift or not is_anothers(@fixed_to, taker.heir)
  }

pub spec fn is_anothers(fixed_to: Size?, heir: Int) -> Bool {
  fixed_to is some(owner) and owner != heir
}

pub fn Lot.new(
  wine_id: Int,
  value: BottleValue,
  case_number: Int?,
  take bottles: List<Int>,
  has_gaps: Bool = false,
  fixed_to: Size? = none,
  take partly_fixed_to: List<Size> = [],
) -> Lot {
  Lot { wine_id, value, case_number, bottles, has_gaps, fixed_to, partly_fixed_to }
}

// Parts a lot that has no takers into one for each heir that its bottles are fixed to, and one for
// the others. `fixings` has the heir of each fixed bottle, by its number.
pub fn Lot.parted(take self, fixings: Map<Int, Size>) -> List<Lot> {
  if not @bottles.any(number => fixings.has(number)) { return [self] }

  parts = @bottles.group_by(number => fixings.get(number))
  heirs = parts.keys().filter_map(heir => heir)
  has_gaps = @has_gaps or parts.has(none)
  parts.map((fixed_to, bottles) => {
    partly_fixed_to: List<Size> = if @is_case() and fixed_to is none { copy heirs } else { [] }
    Lot(@wine_id, @value, @case_number, bottles, has_gaps, fixed_to, partly_fixed_to)
  })
}

// The same bottles and takers, with no value.
pub fn Lot.at_zero(take self) -> Lot { Lot { ..self, value: 0 } }

pub fn Lot.is_case(self) -> Bool { @case_number is not none }

// A case that isn't whole is called opened.
pub fn Lot.is_whole_case(self) -> Bool { @is_case() and not @has_gaps }

// Finds the heir who has all of this case's fixed bottles, if just one does.
pub fn Lot.partly_fixed_only_to(self) -> Size? {
  [heir] = @partly_fixed_to else return none
  heir
}

pub fn Lot.is_partly_fixed_to_another(self, heir: Size) -> Bool {
  @partly_fixed_to.any(each => each != heir)
}

// How many bottles have no taker yet.
pub fn Lot.free(self) -> Int { @bottles.size - @takers.size }

// Finds the heir who gets the rest of this case: the only one to have taken from it, if they're
// owed its value.
pub fn Lot.keeper(self, owed: [Int]) -> Size? {
  heir = try @takers.first()?.heir
  is_theirs = @is_case() and @takers.all(taker => taker.heir == heir)
  if is_theirs and 0 < @value * @free() <= owed[heir] { heir } else { none }
}

pub spec fn Lot.taken_by(self, heir: Int) -> Int { @takers.count(taker => taker.heir == heir) }

pub spec fn Lot.given(self, heir: Int) -> Int {
  @takers.count(taker => taker.heir == heir and taker.basis is :gift)
}

// How many bottles aren't set aside for a gift.
pub spec fn Lot.spare(self) -> Int { @bottles.size - @takers.count(taker => taker.basis is :gift) }

// How many bottles go to someone other than the heir that they're fixed to.
pub spec fn Lot.diverted(self) -> Int { @takers.count(taker => is_anothers(@fixed_to, taker.heir)) }

// The value of one bottle, or of a quarter of the case if that's more.
pub spec fn Lot.most_overshoot(self) -> Int {
  if @case_number is none { @value } else { max(@value, @value * @bottles.size / 4) }
}

pub fn Lot.allot(edit self, taker: Taker, count: Int) {
  require 0 <= count <= @free()
  proved require count == 0 or taker.basis is :gift or not is_anothers(@fixed_to, taker.heir)
  claim @diverted()
    == (old self).diverted() + if is_anothers(@fixed_to, taker.heir) { count } else { 0 }
  claim @free() == (old self).free() - count
  claim every heir: Int {
    @taken_by(heir) == (old self).taken_by(heir) + if heir == taker.heir { count } else { 0 }
  }

  claim @spare() == (old self).spare() - if taker.basis is :gift { count } else { 0 }
  claim every heir: Int {
    @given(heir)
      == (old self).given(heir)
        + if heir == taker.heir and taker.basis is :gift { count } else { 0 }
  }

  @takers.grow_by(count, taker)
}

pub fn Lot.bottles_for(self, taker: Taker) -> List<Int> {
  claim result.size == @takers.count(each => each == taker)
  claim every bottle: Int {
    result.has(bottle) == any i in 0..@takers.size { @takers[i] == taker and @bottles[i] == bottle }
  }

  var bottles = List<Int>()
  for i, each in @takers {
    if each == taker { bottles.push(@bottles[i]) }
  }

  bottles
}

pub spec fn free(lots: [Lot]) -> Int { lots.sum(lot => lot.free()) }

pub spec fn taken_by(lots: [Lot], heir: Int) -> Int { lots.sum(lot => lot.taken_by(heir)) }

// All that's known of a held bottle, apart from who is to get it.
pub spec data Bottle { number: Int, wine_id: Int, value: Int, case_number: Int?, fixed_to: Size? }

// How many times a bottle is in the lots.
pub spec fn copies(lots: [Lot], bottle: Bottle) -> Int { lots.sum(lot => lot.copies(bottle)) }

pub spec fn Lot.copies(self, bottle: Bottle) -> Int {
  if @wine_id == bottle.wine_id
      and @value == bottle.value
      and @case_number == bottle.case_number
      and @fixed_to == bottle.fixed_to {
    @bottles.count(number => number == bottle.number)
  } else {
    0
  }
}

pub spec fn free_value(lots: [Lot]) -> Int { lots.sum(lot => lot.value * lot.free()) }

pub spec fn value_taken_by(lots: [Lot], heir: Int) -> Int {
  lots.sum(lot => lot.value * lot.taken_by(heir))
}

pub spec fn total_value(lots: [Lot]) -> Int { lots.sum(lot => lot.value * lot.bottles.size) }

// The bottles of a wine that are set aside for an heir's gift.
pub spec fn given(lots: [Lot], wine_id: Int, heir: Int) -> Int {
  lots.sum(lot => if lot.wine_id == wine_id { lot.given(heir) } else { 0 })
}

pub spec fn value_given(lots: [Lot], heir: Int) -> Int {
  lots.sum(lot => lot.value * lot.given(heir))
}

// The value of an heir's fixed bottles that no gift has taken.
pub spec fn value_kept(lots: [Lot], heir: Int) -> Int {
  lots.sum(lot => if lot.fixed_to is some(owner) and owner == heir {
    lot.value * lot.spare()
  } else {
    0
  })
}

// The bottles of a wine that are left for the remainder.
pub spec fn spare(lots: [Lot], wine_id: Int) -> Int {
  lots.sum(lot => if lot.wine_id == wine_id { lot.spare() } else { 0 })
}

// The bottles of a wine that gifts have taken from the heirs that they're fixed to.
pub spec fn diverted(lots: [Lot], wine_id: Int) -> Int {
  lots.sum(lot => if lot.wine_id == wine_id { lot.diverted() } else { 0 })
}

pub spec fn spare_unfixed(lots: [Lot], wine_id: Int) -> Int {
  lots.sum(lot => if lot.wine_id == wine_id and lot.fixed_to is none { lot.spare() } else { 0 })
}

// No gift takes a bottle that's fixed to another heir, while an unfixed one goes to the remainder.
pub spec fn diverts_last(lots: [Lot], wine_id: Int) -> Bool {
  diverted(lots, wine_id) == 0 or spare_unfixed(lots, wine_id) == 0
}

pub spec fn are_fixed(lots: [Lot]) -> Bool {
  every lot in lots { lot.fixed_to is not none }
}

pub spec fn are_unfixed(lots: [Lot]) -> Bool {
  every lot in lots { lot.fixed_to is none }
}

// None of the remainder has been allotted yet.
pub spec fn has_only_gifts(lots: [Lot]) -> Bool {
  every lot in lots { lot.spare() == lot.free() }
}

pub spec fn are_of_wine(lots: [Lot], wine_id: Int) -> Bool {
  every lot in lots { lot.wine_id == wine_id }
}

pub proof fn all_taken_are_given(lots: [Lot]) {
  require has_only_gifts(lots)
  claim every lot in lots {
    every heir: Int { lot.given(heir) == lot.taken_by(heir) }
  }
}

// Some bottles may have been set aside for gifts, but that's all.
pub spec fn only_gives(old_lots: [Lot], lots: [Lot]) -> Bool {
  (not has_only_gifts(old_lots) or has_only_gifts(lots))
    and (not are_fixed(old_lots) or are_fixed(lots))
    and (not are_unfixed(old_lots) or are_unfixed(lots))
    and every id: Int { not are_of_wine(old_lots, id) or are_of_wine(lots, id) }
}

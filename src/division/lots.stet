// Held bottles, and who is to get each.

// What one bottle is worth, in cents.
pub type BottleValue = Int where 0 <= it <= 1_000_000_000

pub type Basis = gift | remainder

// Throughout the division, an heir is a position in the list of shares.
pub data Taker { heir: Size, basis: Basis }

// The held bottles of one case, or the loose bottles of one wine. The bottle at each position goes
// to the taker at that position, so no bottle can go to two heirs.
pub type Lot {
  pub readonly wine_id: Int,
  pub readonly value: BottleValue,
  pub readonly case_number: Int?,
  pub readonly bottles: List<Int>,
  pub readonly takers: List<Taker> = [],
}
  claim @takers.size <= @bottles.size

pub fn Lot.new(
  wine_id: Int,
  value: BottleValue,
  case_number: Int?,
  take bottles: List<Int>,
) -> Lot {
  Lot { wine_id, value, case_number, bottles }
}

pub fn Lot.is_case(self) -> Bool { @case_number is not none }

// How many bottles have no taker yet.
pub fn Lot.free(self) -> Int { @bottles.size - @takers.size }

pub spec fn Lot.taken_by(self, heir: Int) -> Int { @takers.count(taker => taker.heir == heir) }

pub fn Lot.allot(edit self, taker: Taker, count: Int) {
  require 0 <= count <= @free()
  claim @free() == (old self).free() - count
  claim every heir: Int {
    @taken_by(heir) == (old self).taken_by(heir) + if heir == taker.heir { count } else { 0 }
  }

  @takers.grow_by(count, taker)
}

pub fn Lot.bottles_for(self, taker: Taker) -> List<Int> {
  claim result.size == @takers.count(each => each == taker)
  claim every bottle: Int {
    result.has(bottle) == any i in 0..@takers.size { @takers[i] == taker and @bottles[i] == bottle }
  }

  var bottles = List<Int>()
  for i, each in @takers {
    if each == taker { bottles.push(@bottles[i]) }
  }

  bottles
}

pub spec fn free(lots: [Lot]) -> Int { lots.sum(lot => lot.free()) }

pub spec fn taken_by(lots: [Lot], heir: Int) -> Int { lots.sum(lot => lot.taken_by(heir)) }

// All that's known of a held bottle, apart from who is to get it.
pub spec data Bottle { number: Int, wine_id: Int, value: Int, case_number: Int? }

// How many times a bottle is in the lots.
pub spec fn copies(lots: [Lot], bottle: Bottle) -> Int { lots.sum(lot => lot.copies(bottle)) }

pub spec fn Lot.copies(self, bottle: Bottle) -> Int {
  if @wine_id == bottle.wine_id and @value == bottle.value and @case_number == bottle.case_number {
    @bottles.count(number => number == bottle.number)
  } else {
    0
  }
}

pub spec fn free_value(lots: [Lot]) -> Int { lots.sum(lot => lot.value * lot.free()) }

pub spec fn value_taken_by(lots: [Lot], heir: Int) -> Int {
  lots.sum(lot => lot.value * lot.taken_by(heir))
}

pub spec fn total_value(lots: [Lot]) -> Int { lots.sum(lot => lot.value * lot.bottles.size) }

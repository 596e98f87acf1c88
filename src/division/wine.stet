// One wine's part in a division.
import ./abatement { is_abated, keeps_order, keeps_proportion }
import ./gifts { Filling, Stake }
import ./lots {
  Bottle, BottleValue, Lot, are_of_wine, copies, diverted, diverts_last, free, given,
  has_only_gifts, spare, taken_by, total_value,
}

// `stock` has the wine's held bottles, none of which is allotted yet. It has to have some value, or
// nobody would be owed less for getting it, and one heir would get it all.
pub data Wine { id: Int, value: BottleValue, stakes: List<Stake>, stock: List<Lot> }
  where value > 0,
    stock.all(lot => lot.wine_id == id and lot.value == value and lot.takers.is_empty())

// The bottles that there are to divide, which include those that were collected early.
pub spec fn Wine.bottles(self) -> Int { free(@stock) + @stakes.sum(stake => stake.collected) }

pub spec fn Wine.promised(self) -> Int { @stakes.sum(stake => stake.gift.bottles) }

pub spec fn Wine.collected_value(self) -> Int { @value * @stakes.sum(stake => stake.collected) }

// The value of the bottles that nobody was promised.
pub spec fn Wine.remainder_value(self) -> Int { @value * max(@bottles() - @promised(), 0) }

pub spec fn Wine.gift_stakes(self) -> [Stake] { @stakes.filter(stake => stake.gift.bottles > 0) }

// What became of one heir's gift of a wine.
pub data Outcome { value: BottleValue, stake: Stake, filling: Filling }

pub spec fn Outcome.value_to(self, heir: Int) -> Int {
  if @stake.heir == heir { @value * @filling.awarded } else { 0 }
}

pub spec fn awarded_value(outcomes: [Outcome]) -> Int {
  outcomes.sum(outcome => outcome.value * outcome.filling.awarded)
}

pub spec fn collected_by(stakes: [Stake], heir: Int) -> Int {
  stakes.sum(stake => if stake.heir == heir { stake.collected } else { 0 })
}

// There's an outcome for each of the wine's gifts, at the wine's value.
pub spec fn are_outcomes_of(outcomes: [Outcome], wine: Wine) -> Bool {
  outcomes.map(outcome => outcome.stake) == wine.gift_stakes()
    and every outcome in outcomes { outcome.value == wine.value }
}

// No gift grows. They shrink only by as much as the wine is short, and then in the executor's
// order.
pub spec fn shrink_fairly(outcomes: [Outcome], wine: Wine) -> Bool {
  promised = outcomes.map(outcome => outcome.stake.gift)
  awarded = outcomes.map(outcome => outcome.filling.awarded)
  awarded.sum() == min(wine.bottles(), wine.promised())
    and is_abated(wine.bottles(), promised, awarded)
    and keeps_order(promised, awarded)
    and keeps_proportion(promised, awarded)
    and every outcome in outcomes { outcome.filling.awarded <= outcome.stake.gift.bottles }
}

// The stock has the bottles that each gift reserves, and leaves none of the wine for the remainder
// while an heir lacks any that they were promised.
pub spec fn come_first(outcomes: [Outcome], wine: Wine, stock: [Lot]) -> Bool {
  (every heir: Int { given(stock, wine.id, heir) == reserved_for(outcomes, heir) })
    and (spare(stock, wine.id) == 0 or every stake in wine.stakes {
      stake.collected + given(stock, wine.id, stake.heir) >= stake.gift.bottles
    })
}

pub spec fn reserved_for(outcomes: [Outcome], heir: Int) -> Int {
  outcomes.sum(outcome => if outcome.stake.heir == heir { outcome.filling.reserved } else { 0 })
}

// Bottles that were collected count toward the gift, and aren't set aside again.
pub spec fn count_collected(outcomes: [Outcome]) -> Bool {
  every outcome in outcomes {
    outcome.filling.reserved <= max(outcome.filling.awarded - outcome.stake.collected, 0)
  }
}

pub fn Wine.value_left_by_gifts(self) -> Int {
  claim result == @remainder_value()

  wanted = @stakes.sum(stake => stake.gift.bottles) - @stakes.sum(stake => stake.collected)
  @value * max(@stock.sum(lot => lot.free()) - wanted, 0)
}

// Returns the outcome of each gift, and the wine's lots with the gifts' bottles allotted.
pub fn Wine.fill_gifts(self, edit room: List<Int>) -> (List<Outcome>, List<Lot>) {
  claim are_outcomes_of(result.0, self)
  claim shrink_fairly(result.0, self)
  claim count_collected(result.0)
  claim come_first(result.0, self, result.1)
  claim diverts_last(result.1, @id)
  claim has_only_gifts(result.1) and are_of_wine(result.1, @id)
  claim every bottle: Bottle { copies(result.1, bottle) == copies(@stock, bottle) }
  claim total_value(result.1) + @collected_value() - awarded_value(result.0) == @remainder_value()

  // A handover can add a stake that has no gift. Those are left out, so that the same gifts are
  // shrunk whoever has collected.
  stakes = @stakes.filter(stake => stake.gift.bottles > 0)
  collected_by_others = @stakes.sum(stake => stake.collected) - stakes.sum(stake => stake.collected)

  var stock = @stock
  fillings = gifts.fill(edit stock, stakes, collected_by_others, edit room)
  outcomes = List.filled_by(stakes.size, i => {
    Outcome { value: @value, stake: stakes[i], filling: fillings[i] }
  })

  // What `fill` claims of its stakes holds of the outcomes.
  prove outcomes.map(outcome => outcome.stake.gift) == stakes.map(stake => stake.gift)
  prove outcomes.map(outcome => outcome.filling.awarded) == fillings.map(filling => filling.awarded)
  prove stakes.sum(stake => stake.gift.bottles) == @promised()

  // All of the bottles have one value, so a count of them gives their worth.
  proof sum_scaled(@stock, @value, lot => lot.free(), lot => lot.value * lot.bottles.size)
  prove total_value(@stock) == @value * free(@stock)
  prove awarded_value(outcomes) == @value * outcomes.sum(outcome => outcome.filling.awarded)
  prove outcomes.sum(outcome => outcome.filling.awarded) == min(@bottles(), @promised())

  // Only this wine's gifts have been allotted, so what's taken is given, and what's free is spare.
  prove has_only_gifts(@stock) and are_of_wine(@stock, @id)
  prove diverted(@stock, @id) == 0
  prove has_only_gifts(stock) and are_of_wine(stock, @id)
  proof lots.all_taken_are_given(stock)
  prove every heir: Int { taken_by(@stock, heir) == 0 }
  prove every heir: Int { given(stock, @id, heir) == taken_by(stock, heir) }
  prove every heir: Int { reserved_for(outcomes, heir) == taken_by(stock, heir) }
  prove every heir: Int { taken_by(stock, heir) >= 0 }
  prove spare(stock, @id) == free(stock) >= 0

  (outcomes, stock)
}

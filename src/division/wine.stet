// One wine's part in a division.
import ./gifts { Filling, Stake }
import ./lots { BottleValue, Lot }

// `stock` has the wine's held bottles, none of which is allotted yet.
pub data Wine { id: Int, value: BottleValue, stakes: List<Stake>, stock: List<Lot> }
  where stock.all(lot => lot.wine_id == id and lot.value == value and lot.takers.is_empty())

// What became of one heir's gift of a wine.
pub data Outcome { value: BottleValue, stake: Stake, filling: Filling }

pub spec fn Outcome.value_to(self, heir: Int) -> Int {
  if @stake.heir == heir { @value * @filling.awarded } else { 0 }
}

pub spec fn collected_by(stakes: [Stake], heir: Int) -> Int {
  stakes.sum(stake => if stake.heir == heir { stake.collected } else { 0 })
}

// Returns the outcome of each gift, and the wine's lots with the gifts' bottles allotted.
pub fn Wine.fill_gifts(self) -> (List<Outcome>, List<Lot>) {
  // A handover can add a stake that has no gift. Those are left out, so that the same gifts are
  // shrunk whoever has collected.
  stakes = @stakes.filter(stake => stake.gift.bottles > 0)
  collected_by_others = @stakes.sum(stake => stake.collected) - stakes.sum(stake => stake.collected)

  var stock = @stock
  fillings = gifts.fill(edit stock, stakes, collected_by_others)
  outcomes = List.filled_by(stakes.size, i => {
    Outcome { value: @value, stake: stakes[i], filling: fillings[i] }
  })

  (outcomes, stock)
}

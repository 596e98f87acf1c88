// The bottles that are fixed to an heir, but that they won't get.
import json { Json }
import sql { Row }
import server/db { Tx }
import ./access { Steward }
import ./cellar { Division, ValuedWine }
import ./plans

pub type Reason = sold | lost | gift | voided
pub Reason is Json
Reason is Row

// A line of an heir's `withdrawn`.
pub data Line is Json { wine: ValuedWine, reason: Reason, bottles: List<Int> }

pub data Withdrawal is Row { wine_id: Int, reason: Reason, bottles: List<Int> }

// Reads those that have left, or been struck off. A fixed bottle is only ever handed to another
// heir for their gift.
pub fn read_departed(steward: Steward, edit tx: Tx, heir_id: Int) -> List<Withdrawal> {
  tx.all<Withdrawal>("""
    select wine_id, array_agg(fixing.number) as bottles,
      case when is_struck_off then 'voided' else coalesce(nullif(kind, 'handed_over'), 'gift') end
        as reason
    from {steward.fixings()} cross join lateral (
      select wine_id, left_by, is_struck_off from {steward.bottles_and_struck_off()}
      where bottle.number = fixing.number {plans.one_by_one}
    ) known left join lateral (
      select kind, heir_id from {steward.movements()} where movement.id = known.left_by
      {plans.one_by_one}
    ) departure on true
    where fixing.heir_id = {heir_id} and (is_struck_off or left_by is not null)
      and departure.heir_id is distinct from {heir_id}
    group by wine_id, reason
    """)
}

// Returns one line for each wine and reason. `departed` is from `read_departed`.
pub fn lines_for(division: Division, heir: Size, take departed: List<Withdrawal>) -> List<Line> {
  var all = departed + held_for_others_gifts(division, heir)
  all.sort_by(each => (each.wine_id, Int(each.reason)))
  all.chunks_by(each => (each.wine_id, each.reason)).filter_map(group => {
    // If its valuation has been taken back, the wine is left out of here too.
    wine = try division.valued.get(group[0].wine_id)
    bottles = group.flat_map(each => copy each.bottles).sorted()
    Line { wine, reason: group[0].reason, bottles }
  })
}

// Finds an heir's fixed bottles that are still held, but are on other heirs' lists.
fn held_for_others_gifts(division: Division, heir: Size) -> List<Withdrawal> {
  division.stock.filter_map(lot => {
    if lot.fixed_to != heir { return none }
    var bottles = List<Int>()
    for i, taker in lot.takers {
      if taker.heir != heir { bottles.push(lot.bottles[i]) }
    }

    if bottles.is_empty() { return none }
    Withdrawal { wine_id: lot.wine_id, reason: :gift, bottles }
  })
}

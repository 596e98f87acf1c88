// Fills the specific gifts of one wine.
import ./abatement { Demand, is_abated, keeps_order, keeps_proportion }
import ./fixed_lots
import ./lots { Bottle, Lot, copies, free, only_gives, taken_by, total_value }
import ./picking { Pick }

// What one heir was promised of a wine, and how much of it they've collected. Either may be 0.
pub data Stake { heir: Size, gift: Demand, collected: Size }

pub data Filling {
  awarded: Size,  // The gift after any shrinking. The heir is entitled to this many bottles' value.
  reserved: Size,  // The held bottles that are set aside for it.
}

// Returns a filling for each stake, and allots the bottles that those reserve. Heirs who
// aren't in `stakes` have collected `collected_by_others` bottles between them. `room` is as for
// `pick`, and only affects which bottles are chosen.
pub fn fill(
  edit stock: List<Lot>,
  stakes: [Stake],
  collected_by_others: Size,
  edit room: List<Int>,
) -> List<Filling> {
  claim result.size == stakes.size
  claim every bottle: Bottle { copies(stock, bottle) == copies(old stock, bottle) }
  claim total_value(stock) == total_value(old stock)
  claim only_gives(old stock, stock)

  // No bottle is left for the remainder while a gift lacks one.
  claim if free(stock) > 0 {
    every stake in stakes {
      stake.collected + taken_by(stock, stake.heir) >= stake.gift.bottles
    }
  }

  // Nobody is given a bottle of their gift twice, or more than they were promised.
  claim every i in 0..stakes.size {
    result[i].awarded <= stakes[i].gift.bottles
      and result[i].reserved <= max(result[i].awarded - stakes[i].collected, 0)
  }

  claim free(stock) == free(old stock) - result.sum(filling => filling.reserved)
  claim every heir: Int {
    taken_by(stock, heir)
      == taken_by(old stock, heir) + range_list(0, stakes.size)
        .sum(i => if stakes[i].heir == heir { result[i].reserved } else { 0 })
  }

  // Gifts shrink in order, and only by as much as the wine is short.
  claim keeps_order(stakes.map(stake => stake.gift), result.map(filling => filling.awarded))
  claim keeps_proportion(stakes.map(stake => stake.gift), result.map(filling => filling.awarded))
  claim result.sum(filling => filling.awarded) == min(
    free(old stock) + stakes.sum(stake => stake.collected) + collected_by_others,
    stakes.sum(stake => stake.gift.bottles),
  )

  // The awards depend on how many bottles there are, and not on who has them.
  claim is_abated(
    free(old stock) + stakes.sum(stake => stake.collected) + collected_by_others,
    stakes.map(stake => stake.gift),
    result.map(filling => filling.awarded),
  )

  Plan { fillings, fixed, picks } = plan(stock, stakes, collected_by_others)
  stock.retain(lot => lot.fixed_to is none)
  picking.pick(edit stock, picks, edit room)
  stock.append(fixed)
  fillings
}

// What the gifts get, before any unfixed bottle is chosen.
pub data Plan {
  fillings: List<Filling>,
  fixed: List<Lot>,   // The fixed lots, with the gifts' bottles allotted.
  picks: List<Pick>,  // What the gifts are to get of the others.
}

// A gift takes its own heir's fixed bottles, then unfixed ones, and last those of other heirs.
pub fn plan(stock: [Lot], stakes: [Stake], collected_by_others: Size) -> Plan {
  // Collected bottles count as stock, so that a handover can't change what anyone is awarded.
  held = stock.sum(lot => lot.free())
  pool = held + stakes.sum(stake => stake.collected) + collected_by_others
  awarded = abatement.abate(pool, stakes.map(stake => stake.gift))
  needs = List.filled_by(stakes.size, i => max(awarded[i] - stakes[i].collected, 0))

  var fixed = stock.filter(lot => lot.fixed_to is not none), unfilled = picks_of(stakes, needs)
  unfixed = held - fixed.sum(lot => lot.free())
  fixed_lots.take_own(edit fixed, edit unfilled, unfixed)
  lacking = unfilled.map(pick => pick.bottles)

  // The other bottles only fall short of this if someone has collected more than their award.
  found = share_out(unfixed + fixed.sum(lot => lot.free()), stakes, lacking)
  of_unfixed = share_out(unfixed, stakes, found)
  of_others = List.filled_by(stakes.size, i => found[i] - of_unfixed[i])
  fixed_lots.take_others(edit fixed, picks_of(stakes, of_others))

  fillings = List.filled_by(stakes.size, i => {
    Filling { awarded: awarded[i], reserved: needs[i] - lacking[i] + found[i] }
  })

  Plan { fillings, fixed, picks: picks_of(stakes, of_unfixed) }
}

// Gives each stake what it wants. If the bottles are too few, the gifts' order decides.
fn share_out(bottles: Size, stakes: [Stake], wanted: [Int]) -> List<Int> {
  abatement.abate(bottles, List.filled_by(stakes.size, i => Demand {
    ..stakes[i].gift,
    bottles: wanted[i],
  }))
}

fn picks_of(stakes: [Stake], bottles: [Int]) -> List<Pick> {
  List.filled_by(stakes.size, i => Pick { heir: stakes[i].heir, bottles: bottles[i] })
}

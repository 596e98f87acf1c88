// Fills the specific gifts of one wine.
import ./abatement { Demand, is_abated, keeps_order, keeps_proportion }
import ./fixed_lots
import ./lots {
  Bottle, Lot, are_fixed, are_of_wine, are_unfixed, copies, diverted, diverts_last, free,
  has_only_gifts, only_gives, spare_unfixed, taken_by, total_value,
}
import ./picking { Pick, total, wanted }

// What one heir was promised of a wine, and how much of it they've collected. Either may be 0.
pub data Stake { heir: Size, gift: Demand, collected: Size }

pub data Filling {
  awarded: Size,  // The gift after any shrinking. The heir is entitled to this many bottles' value.
  reserved: Size,  // The held bottles that are set aside for it.
}

// Returns a filling for each stake, and allots the bottles that those reserve. Heirs who
// aren't in `stakes` have collected `collected_by_others` bottles between them. `room` is as for
// `pick`, and only affects which bottles are chosen.
pub fn fill(
  edit stock: List<Lot>,
  stakes: [Stake],
  collected_by_others: Size,
  edit room: List<Int>,
) -> List<Filling> {
  claim result.size == stakes.size
  claim every bottle: Bottle { copies(stock, bottle) == copies(old stock, bottle) }
  claim total_value(stock) == total_value(old stock)
  claim only_gives(old stock, stock)

  // No bottle is left for the remainder while a gift lacks one.
  claim if free(stock) > 0 {
    every stake in stakes {
      stake.collected + taken_by(stock, stake.heir) >= stake.gift.bottles
    }
  }

  // Another heir's bottle is the last resort.
  claim every id: Int {
    if diverted(old stock, id) == 0 and has_only_gifts(old stock) { diverts_last(stock, id) }
  }

  // Nobody is given a bottle of their gift twice, or more than they were promised.
  claim every i in 0..stakes.size {
    result[i].awarded <= stakes[i].gift.bottles
      and result[i].reserved <= max(result[i].awarded - stakes[i].collected, 0)
  }

  claim free(stock) == free(old stock) - result.sum(filling => filling.reserved)
  claim every heir: Int {
    taken_by(stock, heir)
      == taken_by(old stock, heir) + range_list(0, stakes.size)
        .sum(i => if stakes[i].heir == heir { result[i].reserved } else { 0 })
  }

  // Gifts shrink in order, and only by as much as the wine is short.
  claim keeps_order(stakes.map(stake => stake.gift), result.map(filling => filling.awarded))
  claim keeps_proportion(stakes.map(stake => stake.gift), result.map(filling => filling.awarded))
  claim result.sum(filling => filling.awarded) == min(
    free(old stock) + stakes.sum(stake => stake.collected) + collected_by_others,
    stakes.sum(stake => stake.gift.bottles),
  )

  // The awards depend on how many bottles there are, and not on who has them.
  claim is_abated(
    free(old stock) + stakes.sum(stake => stake.collected) + collected_by_others,
    stakes.map(stake => stake.gift),
    result.map(filling => filling.awarded),
  )

  var fixed = remove_fixed(edit stock)
  prove free(stock) + free(fixed) == free(old stock)
  (fillings, picks) = plan(edit fixed, stock.sum(lot => lot.free()), stakes, collected_by_others)
  picking.pick(edit stock, picks, edit room)

  // If a gift has taken another heir's bottle, the picks have used up the unfixed ones.
  prove are_unfixed(stock) and are_fixed(fixed)
  prove every id: Int { diverted(stock, id) == 0 and spare_unfixed(fixed, id) == 0 }
  prove if free(stock) == 0 {
    every lot in stock { lot.free() == 0 }
  }

  prove if free(stock) == 0 and has_only_gifts(stock) {
    every id: Int { spare_unfixed(stock, id) == 0 }
  }

  stock.append(fixed)

  spec reserved = fillings.map(filling => filling.reserved)
  prove every heir: Int {
    taken_by(stock, heir) == taken_by(old stock, heir) + count_for(stakes, reserved, heir)
  }

  prove every i in 0..stakes.size { count_for(stakes, reserved, stakes[i].heir) >= reserved[i] }
  prove every heir: Int { taken_by(old stock, heir) >= 0 }

  // This step saves a long search.
  prove every i in 0..stakes.size { taken_by(stock, stakes[i].heir) >= fillings[i].reserved }

  fillings
}

fn remove_fixed(edit stock: List<Lot>) -> List<Lot> {
  claim are_unfixed(stock) and are_fixed(result)
  claim picking.is_moved(old stock, [], stock + result, [])
  claim only_gives(old stock, stock) and only_gives(old stock, result)
  claim every id: Int { diverted(result, id) == diverted(old stock, id) }

  fixed = stock.filter(lot => lot.fixed_to is not none)
  stock.retain(lot => lot.fixed_to is none)
  fixed
}

// Works out how many bottles each stake gets, and allots those that come from the fixed lots. The
// picks are what it's to get of the wine's `unfixed` other bottles.
pub fn plan(
  edit fixed: List<Lot>,
  unfixed: Size,
  stakes: [Stake],
  collected_by_others: Size,
) -> (List<Filling>, List<Pick>) {
  claim result.0.size == stakes.size
  claim is_awarded(
    unfixed + free(old fixed) + stakes.sum(stake => stake.collected) + collected_by_others,
    stakes,
    result.0,
  )

  claim is_reserved(
    old fixed,
    fixed,
    unfixed,
    stakes,
    result.0.map(filling => filling.reserved),
    result.1,
  )
  claim if result.0.sum(filling => filling.reserved) < unfixed + free(old fixed) {
    every i, stake in stakes { stake.collected + result.0[i].reserved >= stake.gift.bottles }
  }

  // Collected bottles count as stock, so that a handover can't change what anyone is awarded.
  held = unfixed + fixed.sum(lot => lot.free())
  pool = held + stakes.sum(stake => stake.collected) + collected_by_others
  awarded = abatement.abate(pool, stakes.map(stake => stake.gift))
  needs = List.filled_by(stakes.size, i => max(awarded[i] - stakes[i].collected, 0))
  (reserved, picks) = reserve(edit fixed, unfixed, stakes, needs)

  // If a bottle is left, neither the reservations nor the awards can have been cut.
  prove if reserved.sum() < held {
    every i in 0..stakes.size { reserved[i] == needs[i] }
  }

  prove awarded.sum() <= needs.sum() + stakes.sum(stake => stake.collected)
  prove if reserved.sum() < held {
    every i in 0..stakes.size { awarded[i] == stakes[i].gift.bottles }
  }

  fillings =
    List.filled_by(stakes.size, i => Filling { awarded: awarded[i], reserved: reserved[i] })
  prove fillings.map(filling => filling.awarded) == awarded
  prove fillings.map(filling => filling.reserved) == reserved
  (fillings, picks)
}

// What `fill` claims of the awards, if there are `pool` bottles to divide.
spec fn is_awarded(pool: Int, stakes: [Stake], fillings: [Filling]) -> Bool {
  (promised, awarded) = (stakes.map(stake => stake.gift), fillings.map(filling => filling.awarded))
  fillings.size == stakes.size
    and is_abated(pool, promised, awarded)
    and keeps_order(promised, awarded)
    and keeps_proportion(promised, awarded)
    and fillings.sum(filling => filling.awarded)
      == min(pool, stakes.sum(stake => stake.gift.bottles))
    and every i, filling in fillings {
      filling.awarded <= stakes[i].gift.bottles
        and filling.reserved <= max(filling.awarded - stakes[i].collected, 0)
    }
}

// What's reserved has either been allotted from the fixed lots, or is there to be picked.
spec fn is_reserved(
  old_fixed: [Lot],
  fixed: [Lot],
  unfixed: Int,
  stakes: [Stake],
  reserved: [Int],
  picks: [Pick],
) -> Bool {
  reserved.size == stakes.size
    and total(picks) <= unfixed
    and free(old_fixed) - free(fixed) + total(picks) == reserved.sum()
    and (every heir: Int {
      taken_by(fixed, heir) + wanted(picks, heir)
        == taken_by(old_fixed, heir) + count_for(stakes, reserved, heir)
    })
    and (every bottle: Bottle { copies(fixed, bottle) == copies(old_fixed, bottle) })
    and total_value(fixed) == total_value(old_fixed)
    and only_gives(old_fixed, fixed)
    and (total(picks) == unfixed
      or every id: Int { diverted(fixed, id) == diverted(old_fixed, id) })
}

// A gift takes its own heir's fixed bottles, then unfixed ones, and last those of other heirs. They
// only fall short of its needs if someone has collected more than their award.
fn reserve(
  edit fixed: List<Lot>,
  unfixed: Size,
  stakes: [Stake],
  needs: [Int],
) -> (List<Int>, List<Pick>) {
  proved require needs.size == stakes.size
  claim result.0.size == stakes.size and every i in 0..stakes.size { 0 <= result.0[i] <= needs[i] }
  claim result.0.sum() == min(needs.sum(), unfixed + free(old fixed))
  claim is_reserved(old fixed, fixed, unfixed, stakes, result.0, result.1)

  var unfilled = picks_of(stakes, needs)
  fixed_lots.take_own(edit fixed, edit unfilled, unfixed)
  lacking = List.filled_by(stakes.size, i => unfilled[i].bottles)
  prove total(unfilled) == lacking.sum()
  prove every heir: Int { wanted(unfilled, heir) == count_for(stakes, lacking, heir) }

  found = share_out(unfixed + fixed.sum(lot => lot.free()), stakes, lacking)
  of_unfixed = share_out(unfixed, stakes, found)
  of_others = List.filled_by(stakes.size, i => found[i] - of_unfixed[i])
  prove of_others.sum() == found.sum() - of_unfixed.sum()
  fixed_lots.take_others(edit fixed, picks_of(stakes, of_others))

  reserved = List.filled_by(stakes.size, i => needs[i] - lacking[i] + found[i])
  prove reserved.sum() == needs.sum() - lacking.sum() + found.sum()
  prove every heir: Int {
    count_for(stakes, reserved, heir) + count_for(stakes, lacking, heir)
      == count_for(stakes, needs, heir)
        + count_for(stakes, of_unfixed, heir)
        + count_for(stakes, of_others, heir)
  }

  (reserved, picks_of(stakes, of_unfixed))
}

// Gives each stake what it wants. If the bottles are too few, the gifts' order decides.
fn share_out(bottles: Size, stakes: [Stake], wants: [Int]) -> List<Int> {
  proved require wants.size == stakes.size
  claim result.size == stakes.size and result.sum() == min(bottles, wants.sum())
  claim every i in 0..stakes.size { 0 <= result[i] <= wants[i] }

  demands = List.filled_by(stakes.size, i => Demand { ..stakes[i].gift, bottles: wants[i] })
  abatement.abate(bottles, demands)
}

fn picks_of(stakes: [Stake], counts: [Int]) -> List<Pick> {
  proved require counts.size == stakes.size
  claim total(result) == counts.sum()
  claim every heir: Int { wanted(result, heir) == count_for(stakes, counts, heir) }

  List.filled_by(stakes.size, i => Pick { heir: stakes[i].heir, bottles: counts[i] })
}

// Adds up the counts of an heir's stakes.
spec fn count_for(stakes: [Stake], counts: [Int], heir: Int) -> Int {
  require counts.size == stakes.size

  range_list(0, stakes.size).sum(i => if stakes[i].heir == heir { counts[i] } else { 0 })
}

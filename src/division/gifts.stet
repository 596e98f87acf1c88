// Fills the specific gifts of one wine.
import ./abatement { Demand, is_abated, keeps_order, keeps_proportion }
import ./lots { Bottle, Lot, copies, free, only_gives, taken_by, total_value }
import ./picking { Pick }

// What one heir was promised of a wine, and how much of it they've collected. Either may be 0.
pub data Stake { heir: Size, gift: Demand, collected: Size }

pub data Filling {
  awarded: Size,  // The gift after any shrinking. The heir is entitled to this many bottles' value.
  reserved: Size,  // The held bottles that are set aside for it.
}

// Returns a filling for each stake, and allots the bottles that those reserve. Heirs who
// aren't in `stakes` have collected `collected_by_others` bottles between them. `room` is as for
// `pick`, and only affects which bottles are chosen.
pub fn fill(
  edit stock: List<Lot>,
  stakes: [Stake],
  collected_by_others: Size,
  edit room: List<Int>,
) -> List<Filling> {
  claim result.size == stakes.size
  claim every bottle: Bottle { copies(stock, bottle) == copies(old stock, bottle) }
  claim total_value(stock) == total_value(old stock)
  claim only_gives(old stock, stock)

  // No bottle is left for the remainder while a gift lacks one.
  claim if free(stock) > 0 {
    every stake in stakes {
      stake.collected + taken_by(stock, stake.heir) >= stake.gift.bottles
    }
  }

  // Nobody is given a bottle of their gift twice, or more than they were promised.
  claim every i in 0..stakes.size {
    result[i].awarded <= stakes[i].gift.bottles
      and result[i].reserved <= max(result[i].awarded - stakes[i].collected, 0)
  }

  claim free(stock) == free(old stock) - result.sum(filling => filling.reserved)
  claim every heir: Int {
    taken_by(stock, heir)
      == taken_by(old stock, heir) + range_list(0, stakes.size)
        .sum(i => if stakes[i].heir == heir { result[i].reserved } else { 0 })
  }

  // Gifts shrink in order, and only by as much as the wine is short.
  claim keeps_order(stakes.map(stake => stake.gift), result.map(filling => filling.awarded))
  claim keeps_proportion(stakes.map(stake => stake.gift), result.map(filling => filling.awarded))
  claim result.sum(filling => filling.awarded) == min(
    free(old stock) + stakes.sum(stake => stake.collected) + collected_by_others,
    stakes.sum(stake => stake.gift.bottles),
  )

  // The awards depend on how many bottles there are, and not on who has them.
  claim is_abated(
    free(old stock) + stakes.sum(stake => stake.collected) + collected_by_others,
    stakes.map(stake => stake.gift),
    result.map(filling => filling.awarded),
  )

  fillings = fillings_from(stock.sum(lot => lot.free()), stakes, collected_by_others)
  picks = List.filled_by(stakes.size, i => {
    Pick { heir: stakes[i].heir, bottles: fillings[i].reserved }
  })

  prove every i in 0..stakes.size {
    picking.wanted(picks, stakes[i].heir) >= fillings[i].reserved
  } by {
    picking.each_is_wanted(picks, i)
  }

  picking.pick(edit stock, picks, edit room)

  prove every heir: Int { taken_by(old stock, heir) >= 0 }

  // This step saves a long search.
  prove every i in 0..stakes.size { taken_by(stock, stakes[i].heir) >= fillings[i].reserved }

  fillings
}

// Works out how many bottles each stake gets, before any are chosen.
pub fn fillings_from(held: Size, stakes: [Stake], collected_by_others: Size) -> List<Filling> {
  claim result.size == stakes.size
  claim if result.sum(filling => filling.reserved) < held {
    every i, stake in stakes { stake.collected + result[i].reserved >= stake.gift.bottles }
  }

  // Collected bottles count as stock, so that a handover can't change what anyone is awarded.
  pool = held + stakes.sum(stake => stake.collected) + collected_by_others
  awarded = abatement.abate(pool, stakes.map(stake => stake.gift))

  // The held bottles only fall short of this if someone has collected more than their award.
  outstanding = List.filled_by(stakes.size, i => {
    Demand { ..stakes[i].gift, bottles: max(awarded[i] - stakes[i].collected, 0) }
  })

  reserved = abatement.abate(held, outstanding)

  // If a bottle is left, neither the reservations nor the awards can have been cut.
  prove if reserved.sum() < held {
    every i in 0..stakes.size { reserved[i] == outstanding[i].bottles }
  }

  prove awarded.sum()
    <= outstanding.sum(demand => demand.bottles) + stakes.sum(stake => stake.collected)
  prove if reserved.sum() < held {
    every i in 0..stakes.size { awarded[i] == stakes[i].gift.bottles }
  }

  List.filled_by(stakes.size, i => Filling { awarded: awarded[i], reserved: reserved[i] })
}

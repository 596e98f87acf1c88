// Divides a cellar among its heirs: first the gifts, then the remainder, and last the cash.
part handovers

import ./gifts { Stake }
import ./lots {
  Bottle, BottleValue, Lot, are_of_wine, copies, diverted, diverts_last, free_value, is_anothers,
  spare_unfixed, given, has_only_gifts, spare, total_value, value_given, value_kept, value_taken_by,
}
import ./remainder
import ./shares
import ./wine {
  Outcome, Wine, are_outcomes_of, awarded_value, collected_by, come_first, count_collected,
  shrink_fairly,
}

// An heir's account, in cents. They're entitled to `gifts + remainder`, and get that as
// `collected + allotted + payment`. If the payment is negative, it's they who pay.
pub data Account { gifts: Int, remainder: Int, collected: Int, allotted: Int, payment: Int }

pub data Proposal {
  accounts: List<Account>,
  outcomes: List<List<Outcome>>,  // For each wine, those of its gifts.
  stock: List<Lot>,
}

// `weights` has each heir's share of the remainder, and the result has an account for each.
pub fn propose(weights: [Int], wines: [Wine]) -> Proposal {
  require weights.all(weight => weight >= 0), weights.sum() > 0
  require every at in 1..wines.size { wines[at - 1].id < wines[at].id }
  claim result.accounts.size == weights.size
  claim result.accounts.sum(account => account.payment) == 0

  // Every held bottle has a taker, and none is dropped, repeated, relabeled or revalued.
  claim every lot in result.stock { lot.free() == 0 }
  claim every bottle: Bottle {
    copies(result.stock, bottle) == wines.sum(wine => copies(wine.stock, bottle))
  }

  // No gift is ignored, or shrinks out of turn.
  claim honors_gifts(result.outcomes, wines)

  // Nobody gets a wine as part of the remainder while a gift of it lacks a bottle.
  claim every at, wine in wines { come_first(result.outcomes[at], wine, result.stock) }

  // A Lot only lets a gift take another heir's bottle. None does while an unfixed one is spare.
  claim every wine in wines { diverts_last(result.stock, wine.id) }

  // The remainder is the value of the bottles that nobody was promised, and it goes by the shares.
  claim result.accounts.sum(account => account.remainder) == remainder_value(wines)
  claim every heir, account in result.accounts {
    shares.is_fair(account.remainder, remainder_value(wines), weights[heir], weights.sum())
  }

  // Even the odd cents depend on nothing else.
  claim shares.is_apportioned(
    remainder_value(wines),
    weights,
    result.accounts.map(account => account.remainder),
  )

  // Each heir ends up with exactly their entitlement.
  claim every account in result.accounts {
    account.collected + account.allotted + account.payment == account.gifts + account.remainder
  }

  // Whoever already has their entitlement gets nothing of value from the unfixed remainder.
  claim every heir, account in result.accounts {
    if account.collected + value_set_aside(result.stock, heir)
        >= account.gifts + account.remainder {
      account.allotted == value_set_aside(result.stock, heir)
    }
  }

  // Nobody is made to buy more of the unfixed remainder than one bottle, or a quarter of one case.
  claim every heir, account in result.accounts {
    account.allotted == value_set_aside(result.stock, heir)
      or remainder.is_small_debt(-account.payment, result.stock)
  }

  // The accounts agree with the bottles.
  claim every heir, account in result.accounts {
    account.allotted == value_taken_by(result.stock, heir)
      and account.collected == collected_value(wines, heir)
      and account.gifts == gift_value(result.outcomes, heir)
  }

  heirs = weights.size
  remainders = shares.apportion(wines.sum(wine => wine.value_left_by_gifts()), weights)
  var (outcomes, stock) = fill_gifts(wines, room_in(remainders, wines))
  gift_values = tally_gifts(outcomes, heirs)
  collected = tally_collected(wines, heirs)
  reserved = tally_allotted(stock, heirs)

  // The entitlements come to the worth of all the bottles, including those that were collected.
  prove reserved.sum() + free_value(stock) == total_value(stock)
  prove gift_values.sum() + remainders.sum() == collected.sum() + total_value(stock)

  var owed = List.filled_by(heirs, heir => {
    gift_values[heir] + remainders[heir] - collected[heir] - reserved[heir]
  })

  proof lots.all_taken_are_given(stock)
  prove every heir: Int { value_given(stock, heir) == value_taken_by(stock, heir) }
  remainder.keep_fixed(edit stock, edit owed)
  remainder.divide(edit stock, edit owed, weights)

  allotted = tally_allotted(stock, heirs)
  accounts = List.filled_by(heirs, heir => {
    Account {
      gifts: gift_values[heir],
      remainder: remainders[heir],
      collected: collected[heir],
      allotted: allotted[heir],
      payment: owed[heir],
    }
  })

  Proposal { accounts, outcomes, stock }
}

spec fn remainder_value(wines: [Wine]) -> Int { wines.sum(wine => wine.remainder_value()) }

// What an heir is allotted whatever they're owed, which is their gifts and their fixed bottles.
spec fn value_set_aside(stock: [Lot], heir: Int) -> Int {
  value_given(stock, heir) + value_kept(stock, heir)
}

spec fn honors_gifts(outcomes: [List<Outcome>], wines: [Wine]) -> Bool {
  outcomes.size == wines.size and every at, wine in wines {
    are_outcomes_of(outcomes[at], wine)
      and shrink_fairly(outcomes[at], wine)
      and count_collected(outcomes[at])
  }
}

// Returns what each heir will still be owed once the gifts' bottles and the fixed ones are set
// aside. It has to be exact, or an heir could open a case and then not get the rest of it.
fn room_in(take remainders: List<Int>, wines: [Wine]) -> List<Int> {
  for wine in wines {
    var fixed = wine.stock.filter(lot => lot.fixed_to is not none)
    unfixed = wine.stock.sum(lot => lot.free()) - fixed.sum(lot => lot.free())
    (fillings, _) = gifts.plan(edit fixed, unfixed, wine.stakes, collected_by_others: 0)
    for lot in fixed {
      if lot.fixed_to is some(heir) { remainders[heir] -= wine.value * lot.free() }
    }

    for i, filling in fillings {
      Stake { heir, collected, .. } = wine.stakes[i]
      remainders[heir] += wine.value * (filling.awarded - filling.reserved - collected)
    }
  }

  remainders
}

// Returns the outcome of every gift, and all of the lots, with the gifts' bottles allotted.
fn fill_gifts(wines: [Wine], take room: List<Int>) -> (List<List<Outcome>>, List<Lot>) {
  proved require every j in 0..wines.size {
    every i in 0..j { wines[i].id < wines[j].id }
  }

  claim honors_gifts(result.0, wines)
  claim every at, wine in wines { come_first(result.0[at], wine, result.1) }
  claim every wine in wines { diverts_last(result.1, wine.id) }
  claim has_only_gifts(result.1)
  claim value_after_gifts(wines, result.0, result.1) == remainder_value(wines)
  claim every bottle: Bottle {
    copies(result.1, bottle) == wines.sum(wine => copies(wine.stock, bottle))
  }

  var outcomes = List<List<Outcome>>(), all_stock = List<Lot>()
  for at, wine in wines {
    // Each wine has an id of its own, so its lots can't disturb the gifts of those before it.
    invariant every i in 0..at { come_first(outcomes[i], wines[i], all_stock) }
    invariant every lot in all_stock { at > 0 and lot.wine_id <= wines[at - 1].id }
    invariant value_after_gifts(wines[..at], outcomes, all_stock) == remainder_value(wines[..at])

    (filled, stock) = wine.fill_gifts(edit room)
    proof other_wines_dont_matter(filled, wine, stock, all_stock)
    prove diverted(all_stock, wine.id) == 0 and spare_unfixed(all_stock, wine.id) == 0
    prove every i in 0..at {
      diverted(stock, wines[i].id) == 0 and spare_unfixed(stock, wines[i].id) == 0
    }

    outcomes.push(filled)
    all_stock.append(stock)
  }

  (outcomes, all_stock)
}

proof fn other_wines_dont_matter(outcomes: [Outcome], wine: Wine, stock: [Lot], others: [Lot]) {
  require come_first(outcomes, wine, stock), every lot in others { lot.wine_id != wine.id }
  claim come_first(outcomes, wine, stock + others) and come_first(outcomes, wine, others + stock)

  prove spare(others, wine.id) == 0
}

spec fn value_after_gifts(wines: [Wine], outcomes: [List<Outcome>], stock: [Lot]) -> Int {
  total_value(stock)
    + wines.sum(wine => wine.collected_value())
    - outcomes.sum(of_wine => awarded_value(of_wine))
}

spec fn gift_value(outcomes: [List<Outcome>], heir: Int) -> Int {
  outcomes.sum(of_wine => of_wine.sum(outcome => outcome.value_to(heir)))
}

spec fn collected_value(wines: [Wine], heir: Int) -> Int {
  wines.sum(wine => wine.value * collected_by(wine.stakes, heir))
}

fn tally_gifts(outcomes: [List<Outcome>], heirs: Size) -> List<Int> {
  claim result.size == heirs
    and every heir in 0..heirs { result[heir] == gift_value(outcomes, heir) }
  claim result.sum() == outcomes.sum(of_wine => awarded_value(of_wine))

  var values = List.filled(heirs, 0)
  for at, of_wine in outcomes {
    for i, outcome in of_wine {
      invariant values.sum()
        == outcomes[..at].sum(each => awarded_value(each)) + awarded_value(of_wine[..i])
      invariant values.size == heirs and every heir in 0..heirs {
        values[heir]
          == gift_value(outcomes[..at], heir) + of_wine[..i].sum(each => each.value_to(heir))
      }

      values[outcome.stake.heir] += outcome.value * outcome.filling.awarded
    }
  }

  values
}

fn tally_collected(wines: [Wine], heirs: Size) -> List<Int> {
  claim result.size == heirs
    and every heir in 0..heirs { result[heir] == collected_value(wines, heir) }
  claim result.sum() == wines.sum(wine => wine.collected_value())

  var values = List.filled(heirs, 0)
  for at, wine in wines {
    for i, stake in wine.stakes {
      invariant values.sum()
        == wines[..at].sum(each => each.collected_value())
          + wine.value * wine.stakes[..i].sum(each => each.collected)
      invariant values.size == heirs and every heir in 0..heirs {
        values[heir]
          == collected_value(wines[..at], heir) + wine.value * collected_by(wine.stakes[..i], heir)
      }

      values[stake.heir] += wine.value * stake.collected
    }
  }

  values
}

fn tally_allotted(stock: [Lot], heirs: Size) -> List<Int> {
  claim result.size == heirs
    and every heir in 0..heirs { result[heir] == value_taken_by(stock, heir) }
  claim result.sum() == stock.sum(lot => lot.value * lot.takers.size)

  var values = List.filled(heirs, 0)
  for at, lot in stock {
    for i, taker in lot.takers {
      invariant values.sum()
        == stock[..at].sum(each => each.value * each.takers.size) + lot.value * i
      invariant values.size == heirs and every heir in 0..heirs {
        values[heir]
          == value_taken_by(stock[..at], heir)
            + lot.value * lot.takers[..i].count(each => each.heir == heir)
      }

      values[taker.heir] += lot.value
    }
  }

  values
}

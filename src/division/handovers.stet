// Proves that who has collected what changes nobody's entitlement, by so much as a cent. Nor does
// which bottles are fixed, since the proof only asks how many there are.
part of proposal

pub proof fn handovers_change_no_entitlement(weights: [Int], before: [Wine], after: [Wine]) {
  require weights.all(weight => weight >= 0), weights.sum() > 0
  require every at in 1..before.size { before[at - 1].id < before[at].id }
  require before.size == after.size
  require every at, wine in before { differ_only_in_handovers(wine, after[at]) }
  claim if propose(weights, before) returns first and propose(weights, after) returns second {
    have_same_entitlements(first, second)
  }

  if propose(weights, before) returns first and propose(weights, after) returns second {
    compare_proposals(weights, before, first, after, second)
  }
}

// The two have the same value, gifts and number of bottles, whoever has collected those. Either may
// have stakes that the other lacks, for heirs who have no gift of it.
pub spec fn differ_only_in_handovers(before: Wine, after: Wine) -> Bool {
  (first, second) = (before.gift_stakes(), after.gift_stakes())
  before.id == after.id
    and before.value == after.value
    and before.bottles() == after.bottles()
    and first.map(stake => stake.heir) == second.map(stake => stake.heir)
    and first.map(stake => stake.gift) == second.map(stake => stake.gift)
}

pub spec fn have_same_entitlements(first: Proposal, second: Proposal) -> Bool {
  first.accounts.size == second.accounts.size and every heir, account in first.accounts {
    account.gifts == second.accounts[heir].gifts
      and account.remainder == second.accounts[heir].remainder
  }
}

// What `propose` claims of the entitlements.
spec fn follows_from(proposal: Proposal, weights: [Int], wines: [Wine]) -> Bool {
  remainders = proposal.accounts.map(account => account.remainder)
  proposal.accounts.size == weights.size
    and shares.is_apportioned(remainder_value(wines), weights, remainders)
    and honors_gifts(proposal.outcomes, wines)
    and every heir, account in proposal.accounts {
      account.gifts == gift_value(proposal.outcomes, heir)
    }
}

proof fn compare_proposals(
  weights: [Int],
  before: [Wine],
  first: Proposal,
  after: [Wine],
  second: Proposal,
) {
  require before.size == after.size
  require every at, wine in before { differ_only_in_handovers(wine, after[at]) }
  require follows_from(first, weights, before), follows_from(second, weights, after)
  claim have_same_entitlements(first, second)

  prove every heir in 0..weights.size {
    gift_value(first.outcomes, heir) == gift_value(second.outcomes, heir)
  } by {
    prove every at in 0..before.size {
      first.outcomes[at].sum(outcome => outcome.value_to(heir))
        == second.outcomes[at].sum(outcome => outcome.value_to(heir))
    } by {
      handovers_change_no_gift(before[at], first.outcomes[at], after[at], second.outcomes[at], heir)
    }
  }

  prove remainder_value(before) == remainder_value(after) by {
    prove every at in 0..before.size {
      before[at].remainder_value() == after[at].remainder_value()
    } by {
      handovers_change_no_remainder(before[at], after[at])
    }
  }
}

proof fn handovers_change_no_gift(
  before: Wine,
  first: [Outcome],
  after: Wine,
  second: [Outcome],
  heir: Int,
) {
  require differ_only_in_handovers(before, after)
  require are_outcomes_of(first, before), shrink_fairly(first, before)
  require are_outcomes_of(second, after), shrink_fairly(second, after)
  claim first.sum(outcome => outcome.value_to(heir))
    == second.sum(outcome => outcome.value_to(heir))

  prove first.size == second.size
  prove every i in 0..first.size {
    first[i].stake == before.gift_stakes()[i] and second[i].stake == after.gift_stakes()[i]
  }

  prove first.map(outcome => outcome.stake.gift) == second.map(outcome => outcome.stake.gift)
  prove every i in 0..first.size { first[i].value_to(heir) == second[i].value_to(heir) }
}

proof fn handovers_change_no_remainder(before: Wine, after: Wine) {
  require differ_only_in_handovers(before, after)
  claim before.remainder_value() == after.remainder_value()

  prove before.promised() == before.gift_stakes().map(stake => stake.gift).sum(gift => gift.bottles)
  prove after.promised() == after.gift_stakes().map(stake => stake.gift).sum(gift => gift.bottles)
}

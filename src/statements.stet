// What each heir should still receive.
import error
import json { Json }
import server/http
import server/verbs { Verbs }
import ./access { ListReader, Steward }
import ./cellar { Division, UnvaluedWine, ValuedWine }
import ./division/lots { Basis, Lot, Taker, value_taken_by }
import ./plans
import ./withdrawals

pub fn add_routes(edit router: http.Router<Text>) {
  router.with(cellar.limits, group => {
    group.read("GET /estates/:estate_id/proposal", show_proposal)
    group.read("GET /estates/:estate_id/heirs/:heir_id/collection", show_collection)
  })
}

// The heir receives `payment_cents` from the others, or pays it if it's negative.
data Account is Json {
  heir_id: Int,
  name: Text,
  gifts_cents: Int,
  remainder_cents: Int,
  collected_cents: Int,
  to_collect_cents: Int,
  payment_cents: Int,
}

spec fn Account.balances(self) -> Bool {
  @collected_cents + @to_collect_cents + @payment_cents == @gifts_cents + @remainder_cents
}

fn account_of(division: Division, heir: Size) -> Account {
  account = division.accounts[heir]
  Account {
    heir_id: division.heirs[heir].id,
    name: division.heirs[heir].name,
    gifts_cents: account.gifts,
    remainder_cents: account.remainder,
    collected_cents: account.collected,
    to_collect_cents: account.allotted,
    payment_cents: account.payment,
  }
}

data Summary is Json { accounts: List<Account>, awaiting_valuation: List<UnvaluedWine> }

fn show_proposal(steward: Steward, request: http.Request) -> Summary {
  claim if succeeds { result.accounts.sum(account => account.payment_cents) == 0 }
  claim if succeeds {
    every account in result.accounts { account.balances() }
  }

  records = plans.snapshot(tx => cellar.read_records(steward, edit tx))

  division = cellar.divide(records, request)
  Summary {
    accounts: List.filled_by(division.heirs.size, heir => account_of(division, heir)),
    awaiting_valuation: division.awaiting_valuation,
  }
}

// Bottles to collect from one case, or loose ones if there's no `case_number`. If `fixed` is true,
// they're fixed to the heir whose list this is.
data Line is Json {
  wine: ValuedWine,
  basis: Basis,
  case_number: Int?,
  fixed: Bool,
  bottles: List<Int>,
}

fn Line.key(self) -> (Int, Int, Int, Bool) { (@wine.id, @case_number else 0, Int(@basis), @fixed) }

spec fn value_of(lines: [Line]) -> Int {
  lines.sum(line => line.wine.value_cents * line.bottles.size)
}

data GiftLine is Json { wine: ValuedWine, promised: Int, awarded: Int }
data CollectedLine is Json { wine: ValuedWine, count: Int }

data Collection is Json {
  account: Account,
  to_collect: List<Line>,
  withdrawn: List<withdrawals.Line>,
  gifts: List<GiftLine>,
  collected: List<CollectedLine>,
  awaiting_valuation: List<UnvaluedWine>,
}

fn show_collection(reader: ListReader, request: http.Request) -> Collection {
  // It's the account of the heir who was asked for, and the listed bottles are worth what it says.
  claim if succeeds {
    result.account.heir_id == reader.heir_id
      and result.account.balances()
      and value_of(result.to_collect) == result.account.to_collect_cents
  }

  steward = reader.as_steward()
  (records, departed) = plans.snapshot(tx => {
    (
      cellar.read_records(steward, edit tx),
      withdrawals.read_departed(steward, edit tx, reader.heir_id),
    )
  })

  division = cellar.divide(records, request)
  heir = error.found(division.heirs.find_where(each => each.id == reader.heir_id))

  var to_collect = joined(lines_for(division, heir))
  to_collect.sort_by(line => (line.wine.id, line.bottles[0]))
  Collection {
    account: account_of(division, heir),
    to_collect,
    withdrawn: withdrawals.lines_for(division, heir, departed),
    gifts: gifts_of(division, heir),
    collected: collected_by(division, heir),
    awaiting_valuation: division.awaiting_valuation,
  }
}

fn gifts_of(division: Division, heir: Size) -> List<GiftLine> {
  division.holdings.filter_map(of_wine => {
    outcome = try of_wine.outcomes.first_where(each => each.stake.heir == heir)
    GiftLine {
      wine: division.wine(of_wine.wine_id),
      promised: outcome.stake.gift.bottles,
      awarded: outcome.filling.awarded,
    }
  })
}

fn collected_by(division: Division, heir: Size) -> List<CollectedLine> {
  division.holdings.filter_map(of_wine => {
    stake = try of_wine.stakes.first_where(each => each.heir == heir and each.collected > 0)
    CollectedLine { wine: division.wine(of_wine.wine_id), count: stake.collected }
  })
}

fn lines_for(division: Division, heir: Size) -> List<Line> {
  claim value_of(result) == value_taken_by(division.stock, heir)

  var lines = List<Line>()
  for lot in division.stock {
    prove lot.taken_by(heir)
      == lot.takers.count(each => each == Taker { heir, basis: :gift })
        + lot.takers.count(each => each == Taker { heir, basis: :remainder })
    add_line(edit lines, division, lot, Taker { heir, basis: :gift })
    add_line(edit lines, division, lot, Taker { heir, basis: :remainder })
  }

  lines
}

fn add_line(edit lines: List<Line>, division: Division, lot: Lot, taker: Taker) {
  claim value_of(lines) == value_of(old lines) + lot.value * lot.takers.count(each => each == taker)

  bottles = lot.bottles_for(taker)
  if bottles.is_empty() { return }

  // The value is the same, but the claim can only follow the lot's.
  wine = ValuedWine { ..division.wine(lot.wine_id), value_cents: lot.value }
  fixed = lot.fixed_to == taker.heir
  lines.push(Line { wine, basis: taker.basis, case_number: lot.case_number, fixed, bottles })
}

// A gift can take bottles of one case from several lots, and its heir needn't know whose they were.
fn joined(take lines: List<Line>) -> List<Line> {
  claim value_of(result) == value_of(old lines)

  lines.sort_by(line => line.key())
  var all = List<Line>()
  for at, line in lines {
    invariant value_of(all) == value_of(lines[..at])

    if all.last() is some(last) and last.key() == line.key() and last.wine == line.wine {
      both = Line { ..line, bottles: (last.bottles + line.bottles).sorted() }
      all[all.size - 1] = both
    } else {
      all.push(line)
    }
  }

  all
}

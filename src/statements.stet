// What each heir should still receive.
import json { Json }
import server/http
import server/verbs { Verbs }
import ./access { Steward }
import ./cellar { Division, UnvaluedWine }

pub fn add_routes(edit router: http.Router<Text>) {
  router.with(cellar.limits, group => {
    group.read("GET /estates/:estate_id/proposal", show_proposal)
  })
}

// The heir receives `payment_cents` from the others, or pays it if it's negative.
data Account is Json {
  heir_id: Int,
  name: Text,
  gifts_cents: Int,
  remainder_cents: Int,
  collected_cents: Int,
  to_collect_cents: Int,
  payment_cents: Int,
}

fn account_of(division: Division, heir: Size) -> Account {
  account = division.proposal.accounts[heir]
  Account {
    heir_id: division.heirs[heir].id,
    name: division.heirs[heir].name,
    gifts_cents: account.gifts,
    remainder_cents: account.remainder,
    collected_cents: account.collected,
    to_collect_cents: account.allotted,
    payment_cents: account.payment,
  }
}

data Summary is Json { accounts: List<Account>, awaiting_valuation: List<UnvaluedWine> }

fn show_proposal(steward: Steward, request: http.Request) -> Summary {
  division = cellar.divide(steward, request)
  Summary {
    accounts: List.filled_by(division.heirs.size, heir => account_of(division, heir)),
    awaiting_valuation: division.awaiting_valuation,
  }
}

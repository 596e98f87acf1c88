// Reads replies as a client would. The records here follow README.md and not the server's own
// types, so that one slip can't change both.
import json { Json }
import server/scenarios { Reply }
import ./scenes { Estate }

// ## Collection lists

pub data SeenWine is Json { id: Int, value_cents: Int }

pub data SeenLine is Json {
  wine: SeenWine,
  basis: Text,
  case_number: Int?,
  fixed: Bool,
  bottles: List<Int>,
}

pub data SeenWithdrawal is Json { wine: SeenWine, reason: Text, bottles: List<Int> }
pub data SeenGift is Json { wine: SeenWine, promised: Int, awarded: Int }
pub data SeenCollected is Json { wine: SeenWine, count: Int }

pub data SeenList is Json {
  to_collect: List<SeenLine>,
  withdrawn: List<SeenWithdrawal>,
  gifts: List<SeenGift>,
  collected: List<SeenCollected>,
}

pub fn list_of(estate: Estate, heir_id: Int) -> SeenList {
  json.decode<SeenList>(estate.collection(estate.executor, heir_id).body)
}

pub fn lines_of(estate: Estate, heir_id: Int) -> List<SeenLine> {
  list_of(estate, heir_id).to_collect
}

// All of the bottles on a list, in order.
pub fn bottles_listed(estate: Estate, heir_id: Int) -> List<Int> {
  lines_of(estate, heir_id).flat_map(line => copy line.bottles).sorted()
}

// The bottles on each line of a list.
pub fn bottles_by_line(estate: Estate, heir_id: Int) -> List<List<Int>> {
  lines_of(estate, heir_id).map(line => copy line.bottles)
}

// The case and the number of bottles on each line of a list. Loose bottles are case 0.
pub fn counts_by_case(estate: Estate, heir_id: Int) -> List<(Int, Int)> {
  lines_of(estate, heir_id).map(line => (line.case_number else 0, line.bottles.size))
}

// The bottles on an heir's list that are fixed to them, and the others.
pub fn fixed_and_not(estate: Estate, heir_id: Int) -> (List<Int>, List<Int>) {
  lines = lines_of(estate, heir_id)
  (
    lines.filter(line => line.fixed).flat_map(line => copy line.bottles).sorted(),
    lines.filter(line => not line.fixed).flat_map(line => copy line.bottles).sorted(),
  )
}

// Each line of an heir's `withdrawn`, as in "lost [1, 2]".
pub fn withdrawn(estate: Estate, heir_id: Int) -> List<Text> {
  list_of(estate, heir_id).withdrawn.map(line => "{line.reason} {line.bottles}")
}

// ## Accounts

pub type Figure = gifts | remainder | collected | to_collect | payment

// The figures of the account at this path in a reply, in the order above.
pub fn account_at(reply: Reply, path: Str) -> List<Int> {
  Figure.all.map(figure => reply.int_at("{path}.{figure.name}_cents"))
}

// Each heir's account in the proposal.
pub fn accounts(estate: Estate) -> List<List<Int>> {
  reply = estate.executor.get("{estate.path}/proposal")
  List.filled_by(reply.int_at("accounts.size"), i => account_at(reply, "accounts.{i}"))
}

// One figure from each heir's account.
pub fn cents(estate: Estate, figure: Figure) -> List<Int> {
  accounts(estate).map(account => account[Int(figure)])
}

pub fn payments(estate: Estate) -> List<Int> { cents(estate, :payment) }

// ## Bottles

pub data SeenBottle is Json { number: Int, state: Text, fixed_to: Int? }

pub fn bottles_in(page: Reply) -> List<SeenBottle> {
  json.decode<List<SeenBottle>>(page.json_at("items"))
}

pub fn bottles_of(estate: Estate) -> List<SeenBottle> {
  bottles_in(estate.clerk.get("{estate.path}/bottles"))
}

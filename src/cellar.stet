// Reads an estate's records as they are at one moment, and divides its cellar.
import error
import json { Json }
import sql { Row }
import server/db { Tx }
import server/http
import ./access { Steward }
import ./division/abatement { Demand }
import ./division/gifts { Stake }
import ./division/lots { BottleValue, Lot, value_taken_by }
import ./division/proposal { Proposal }
import ./division/wine { Wine }
import ./stock

pub data Heir is Row { id: Int, name: Text, share: Int }
pub data UnvaluedWine is Json { wine_id: Int, name: Text }

pub type Division {
  pub readonly heirs: List<Heir>,  // The proposal knows each by their position here.
  pub readonly wines: List<Wine>,  // Likewise.
  pub readonly wine_names: Map<Int, Text>,
  pub readonly awaiting_valuation: List<UnvaluedWine>,
  pub readonly proposal: Proposal,
}
  // What the claims about the replies rely on.
  claim @proposal.accounts.size == @heirs.size
  claim @proposal.accounts.sum(account => account.payment) == 0
  claim every heir, account in @proposal.accounts {
    account.allotted == value_taken_by(@proposal.stock, heir)
      and account.collected + account.allotted + account.payment
        == account.gifts + account.remainder
  }

// The routes that divide a cellar need these, since they read all of it.
pub const limits = http.Options { cpu: 10s }

// Nothing is saved, so a division is never out of date.
pub fn divide(steward: Steward, request: http.Request) -> Division {
  records = db.snapshot(tx => read_records(steward, edit tx))
  if records.heirs.all(heir => heir.share == 0) {
    fail error.conflict("no heir has a share of the remainder yet", code: "no_shares")
  }

  request.compute(() => records.divide())
}

data WineRow is Row { id: Int, name: Text, value_cents: BottleValue? }
data LotRow is Row { wine_id: Int, case_number: Int?, bottles: List<Int>, has_gaps: Bool }

data StakeRow is Row {
  wine_id: Int,
  heir_id: Int,
  promised: Size,
  shrink_order: Int,
  collected: Size,
}

data Records { heirs: List<Heir>, wines: List<WineRow>, lots: List<LotRow>, stakes: List<StakeRow> }

// Each list has a fixed order, since that's what breaks ties, and every heir has to see the same
// division.
fn read_records(steward: Steward, edit tx: Tx) -> Records {
  Records {
    heirs: tx.all<Heir>("select id, name, share from {steward.heirs()} order by id"),
    wines: tx.all<WineRow>("select id, name, value_cents from {steward.wines()} order by id"),
    lots: tx.all<LotRow>("""
      select wine_id, case_number, bool_or(left_by is not null) as has_gaps,
        coalesce(array_agg(number order by number) filter (where left_by is null), array[]::bigint[])
          as bottles
      from {steward.bottles()}
      group by wine_id, case_number having bool_or(left_by is null) order by wine_id, case_number
      """),
    stakes: tx.all<StakeRow>("""
      select wine_id, heir_id, sum(promised)::bigint as promised, max(shrink_order) as shrink_order,
        sum(collected)::bigint as collected
      from (
        select wine_id, heir_id, bottles as promised, shrink_order, 0 as collected from {steward.gifts()}
        union all
        select wine_id, heir_id, 0, 0, 1 from {stock.bottles(steward)} known where state = 'handed_over'
      ) stake
      group by wine_id, heir_id order by wine_id, heir_id
      """),
  }
}

fn Records.divide(self) -> Division {
  positions = Map.of(List.filled_by(@heirs.size, i => i), i => (@heirs[i].id, i))
  lots_by_wine = @lots.group_by(lot => lot.wine_id)
  stakes_by_wine = @stakes.group_by(stake => stake.wine_id)

  var wines = List<Wine>(), awaiting_valuation = List<UnvaluedWine>()
  for wine in @wines {
    lots = lots_by_wine.get(wine.id) else []
    stakes = stakes_by_wine.get(wine.id) else []
    if lots.is_empty() and stakes.is_empty() { continue }
    value = wine.value_cents else {
      awaiting_valuation.push(UnvaluedWine { wine_id: wine.id, name: wine.name })
      continue
    }

    wines.push(Wine {
      id: wine.id,
      value,
      stakes: stakes.map(stake => stake.with_heir_in(positions)),
      stock: lots.map(lot => Lot(wine.id, value, lot.case_number, lot.bottles, lot.has_gaps)),
    })
  }

  Division {
    heirs: @heirs,
    wine_names: Map.of(@wines, wine => (wine.id, copy wine.name)),
    awaiting_valuation,
    proposal: proposal.propose(@heirs.map(heir => heir.share), wines),
    wines,
  }
}

fn StakeRow.with_heir_in(self, positions: Map<Int, Int>) -> Stake {
  Stake {
    heir: positions.get(@heir_id) else panic("a foreign key keeps a stake's heir"),
    gift: Demand { bottles: @promised, shrink_order: @shrink_order },
    collected: @collected,
  }
}

// Reads an estate's records as they are at one moment, and divides its cellar.
import error
import json { Json }
import sql { Row }
import server/db { Tx }
import server/http
import ./access { Steward }
import ./division/abatement { Demand }
import ./division/gifts { Stake }
import ./division/lots { BottleValue, Lot, value_taken_by }
import ./division/proposal { Account, Proposal }
import ./division/wine { Outcome, Wine }
import ./plans { OfWine }
import ./stock

pub data Heir is Row { id: Int, name: Text, share: Int }
pub data ValuedWine is Json { id: Int, name: Text, value_cents: Int }
pub data UnvaluedWine is Json { wine_id: Int, name: Text }

// What the heirs were promised of one wine and have collected, and what became of their gifts.
pub data Holdings { wine_id: Int, stakes: List<Stake>, outcomes: List<Outcome> }

// Wines that are valued at 0 are divided apart from the others, but they're together again here.
pub type Division {
  pub readonly heirs: List<Heir>,  // The other fields know each by their position here.
  pub readonly accounts: List<Account>,
  pub readonly stock: List<Lot>,
  pub readonly holdings: List<Holdings>,  // In order of wine.
  pub readonly valued: Map<Int, ValuedWine>,
  pub readonly awaiting_valuation: List<UnvaluedWine>,
}
  // What the claims about the replies rely on.
  claim @accounts.size == @heirs.size
  claim @accounts.sum(account => account.payment) == 0
  claim every heir, account in @accounts {
    account.allotted == value_taken_by(@stock, heir)
      and account.collected + account.allotted + account.payment
        == account.gifts + account.remainder
  }

pub fn Division.wine(self, id: Int) -> ValuedWine {
  @valued.get(id) else panic("a wine that's divided has a valuation")
}

// A bottle, and the heir whose list it's on.
pub data Listing { number: Int, heir_id: Int, fixed_to: Int? }

pub fn Division.listings(self) -> List<Listing> {
  @stock.flat_map(lot => List.filled_by(lot.bottles.size, i => {
    fixed_to = lot.fixed_to.map(heir => @heirs[heir].id)
    Listing { number: lot.bottles[i], heir_id: @heirs[lot.takers[i].heir].id, fixed_to }
  }))
}

// The routes that divide a cellar need these, since they read all of it.
pub const limits = http.Options { cpu: 10s }

// A division isn't saved, so it's never out of date.
pub fn divide(records: Records, request: http.Request) -> Division {
  request.compute(() => records.divide())
}

// Returns whose list each of these wines' fixed bottles is on, or will be once it's valued. That
// depends on no other wine, no share and no value, so a handover needn't divide the whole cellar,
// or wait for the shares or a valuation to be entered.
pub fn fixed_listings(steward: Steward, edit tx: Tx, wine_ids: [Int]) -> List<Listing> {
  var records = read_records_where(steward, edit tx, plans.has_wine_in(wine_ids))
  for edit heir in records.heirs { heir.share = 1 }
  for edit wine in records.wines {
    if wine.value_cents is none { wine.value_cents = 1 }
  }

  records.divide().listings().filter(listing => listing.fixed_to is not none)
}

// ## Reading the records

data WineRow is Row { id: Int, name: Text, value_cents: BottleValue? }
data LotRow is Row { wine_id: Int, case_number: Int?, bottles: List<Int>, has_gaps: Bool }

data StakeRow is Row {
  wine_id: Int,
  heir_id: Int,
  promised: Size,
  shrink_order: Int,
  collected: Size,
}

data FixedRow is Row { heir_id: Int, bottles: List<Int> }

pub type Records {
  heirs: List<Heir>,
  wines: List<WineRow>,
  lots: List<LotRow>,
  stakes: List<StakeRow>,
  fixed: List<FixedRow>,
}

// The records agree with each other if `tx` is a snapshot, or a change that has locked the estate.
pub fn read_records(steward: Steward, edit tx: Tx) -> Records {
  read_records_where(steward, edit tx, "true")
}

// `is_wanted` says which wines' lots and stakes to read. Each list has a set order, since that's
// what breaks ties, and every heir has to see the same division.
fn read_records_where(steward: Steward, edit tx: Tx, is_wanted: sql.Fragment<OfWine>) -> Records {
  Records {
    heirs: tx.all<Heir>("select id, name, share from {steward.heirs()} order by id"),
    wines: tx.all<WineRow>("select id, name, value_cents from {steward.wines()} order by id"),
    lots: tx.all<LotRow>("""
      select wine_id, case_number, bool_or(left_by is not null) as has_gaps,
        coalesce(array_agg(number order by number) filter (where left_by is null), array[]::bigint[])
          as bottles
      from {steward.bottles()} where {is_wanted}
      group by wine_id, case_number having bool_or(left_by is null) order by wine_id, case_number
      """),
    stakes: tx.all<StakeRow>("""
      select wine_id, heir_id, sum(promised)::bigint as promised, max(shrink_order) as shrink_order,
        sum(collected)::bigint as collected
      from (
        select wine_id, heir_id, bottles as promised, shrink_order, 0 as collected from {steward.gifts()}
        union all
        select wine_id, heir_id, 0, 0, 1 from {stock.bottles(steward)} known where state = 'handed_over'
      ) stake where {is_wanted}
      group by wine_id, heir_id order by wine_id, heir_id
      """),
    fixed: tx.all<FixedRow>(
      "select heir_id, array_agg(number) as bottles from {steward.fixings()} group by heir_id"
    ),
  }
}

// ## Dividing

// A change can't use `request.compute`, so it calls this itself.
pub fn Records.divide(self) -> Division {
  shares = shares_of(@heirs)
  pools = pools_of(@wines, Index(self))
  by_value = proposal.propose(shares, pools.by_value)
  by_count = proposal.propose(shares, pools.by_count)
  var holdings = holdings_in(pools.by_value, by_value) + holdings_in(pools.by_count, by_count)
  holdings.sort_by(each => each.wine_id)
  Division {
    heirs: @heirs,
    accounts: by_value.accounts,  // Those by count are in bottles, and nobody pays them.
    stock: with_lots_at_zero(by_value.stock, by_count.stock),
    holdings,
    valued: valued_wines(@wines),
    awaiting_valuation: pools.awaiting_valuation,
  }
}

fn holdings_in(wines: [Wine], divided: Proposal) -> List<Holdings> {
  List.filled_by(wines.size, at => {
    Holdings { wine_id: wines[at].id, stakes: wines[at].stakes, outcomes: divided.outcomes[at] }
  })
}

// Adds the lots that were divided by count, at their real value.
fn with_lots_at_zero(take stock: List<Lot>, take by_count: List<Lot>) -> List<Lot> {
  claim every heir: Int {
    value_taken_by(result, heir) == value_taken_by(old stock, heir)
  }

  for lot in take by_count { stock.push(lot.at_zero()) }

  stock
}

fn valued_wines(wines: [WineRow]) -> Map<Int, ValuedWine> {
  var valued = Map<Int, ValuedWine>()
  for wine in wines {
    value_cents = wine.value_cents else continue
    valued[wine.id] = ValuedWine { id: wine.id, name: wine.name, value_cents }
  }

  valued
}

fn shares_of(heirs: [Heir]) -> List<Int> {
  if heirs.all(heir => heir.share == 0) {
    fail error.conflict("no heir has a share of the remainder yet", code: "no_shares")
  }

  heirs.map(heir => heir.share)
}

// The wines that have anything to divide, by how they're divided.
data Pools {
  by_value: List<Wine> = [],

  // Those that are valued at 0. Each bottle counts as 1 here, so that they go out by number.
  by_count: List<Wine> = [],
  awaiting_valuation: List<UnvaluedWine> = [],
}

fn pools_of(wines: [WineRow], index: Index) -> Pools {
  var pools = Pools {}
  for wine in wines {
    if not index.has_any_of(wine.id) { continue }
    match wine.value_cents {
      none => pools.awaiting_valuation.push(UnvaluedWine { wine_id: wine.id, name: wine.name })
      some(0) => pools.by_count.push(index.wine(wine.id, value: 1))
      some(cents) => pools.by_value.push(index.wine(wine.id, value: cents))
    }
  }

  pools
}

// The records, arranged for looking up one wine's.
type Index {
  lots: Map<Int, List<LotRow>>,      // By wine.
  stakes: Map<Int, List<StakeRow>>,  // By wine.
  positions: Map<Int, Size>,         // Of each heir, by their id.
  fixings: Map<Int, Size>,           // The position of each fixed bottle's heir, by its number.
}

fn Index.new(records: Records) -> Index {
  var positions = Map<Int, Size>(), fixings = Map<Int, Size>()
  for at, heir in records.heirs { positions[heir.id] = at }
  for row in records.fixed {
    heir = positions.get(row.heir_id) else panic("a foreign key keeps a fixed bottle's heir")
    for number in row.bottles { fixings[number] = heir }
  }

  Index {
    lots: records.lots.group_by(lot => lot.wine_id),
    stakes: records.stakes.group_by(stake => stake.wine_id),
    positions,
    fixings,
  }
}

// Whether a wine has a gift, or a bottle that's held or handed over.
fn Index.has_any_of(self, wine_id: Int) -> Bool { @lots.has(wine_id) or @stakes.has(wine_id) }

fn Index.wine(self, id: Int, value: BottleValue) -> Wine {
  lots = @lots.get(id) else []
  stakes = @stakes.get(id) else []
  Wine {
    id,
    value,
    stakes: stakes.map(stake => stake.with_heir_in(@positions)),
    stock: lots.flat_map(lot => {
      Lot(id, value, lot.case_number, lot.bottles, lot.has_gaps).parted(@fixings)
    }),
  }
}

fn StakeRow.with_heir_in(self, positions: Map<Int, Size>) -> Stake {
  Stake {
    heir: positions.get(@heir_id) else panic("a foreign key keeps a stake's heir"),
    gift: Demand { bottles: @promised, shrink_order: @shrink_order },
    collected: @collected,
  }
}

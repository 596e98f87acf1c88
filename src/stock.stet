// Where the bottles are now.
import json { Json }
import sql { Row }
import server/db { Page, Tx }
import server/http
import server/verbs { Verbs }
import ./access { Steward }
import ./fields { Paging }
import ./plans

pub fn add_routes(edit router: http.Router<Text>) {
  router.query("GET /estates/:estate_id/bottles", list_bottles)
  router.query("GET /estates/:estate_id/stock", list_stock)
}

type State = held | sold | lost | handed_over
State is Json
State is Row

pub data Bottle is Json, Row {
  number: Int,
  wine_id: Int,
  case_number: Int?,
  state: State,
  heir_id: Int?,
  fixed_to: Int?,
}

pub fn bottles(steward: Steward) -> sql.Rows<Bottle> {
  """
    select bottle.number, bottle.wine_id, bottle.case_number,
      coalesce(departure.kind, 'held') as state, departure.heir_id,
      (select heir_id from {steward.fixings()} where fixing.number = bottle.number) as fixed_to
    from {steward.bottles()} left join lateral (
      select kind, heir_id from {steward.movements()} where movement.id = bottle.left_by
      {plans.one_by_one}
    ) departure on true
    """
}

pub data Filter is http.Query {
  wine_id: Int? = none,
  case_number: Int? = none,
  state: State? = none,
}

fn list_bottles(steward: Steward, edit tx: Tx, filter: Filter, paging: Paging) -> Page<Bottle> {
  var rows = bottles(steward)
  if filter.wine_id is some(id) { rows = rows.where("wine_id = {id}") }
  if filter.case_number is some(number) { rows = rows.where("case_number = {number}") }
  if filter.state is some(state) { rows = rows.where("state = {state}") }
  tx.page<Bottle>(rows, "number", paging.page())
}

data Stock is Json {
  wine_id: Int,
  name: Text,
  found: Int,
  held: Int,
  sold: Int,
  lost: Int,
  handed_over: Int,
}

data Named is Row { wine_id: Int, name: Text }

fn list_stock(steward: Steward, edit tx: Tx, paging: Paging) -> Page<Stock> {
  wines: sql.Rows<Named> = "select id as wine_id, name from {steward.wines()}"
  page = tx.page<Named>(wines, "wine_id", paging.page())
  rows = tx.all<Count>("""
    select wine_id, state, count(*) as bottles from {bottles(steward)} known
    where {plans.has_wine_in(page.items.map(wine => wine.wine_id))} group by wine_id, state
    """)
  counts = rows.group_by(count => count.wine_id)
  Page {
    items: page.items.map(wine => stock_of(wine, counts.get(wine.wine_id) else [])),
    next: page.next,
  }
}

data Count is Row { wine_id: Int, state: State, bottles: Int }

fn stock_of(wine: Named, counts: [Count]) -> Stock {
  Stock {
    wine_id: wine.wine_id,
    name: wine.name,
    found: counts.sum(count => count.bottles),
    held: bottles_in(counts, :held),
    sold: bottles_in(counts, :sold),
    lost: bottles_in(counts, :lost),
    handed_over: bottles_in(counts, :handed_over),
  }
}

fn bottles_in(counts: [Count], state: State) -> Int {
  counts.sum(count => if count.state == state { count.bottles } else { 0 })
}

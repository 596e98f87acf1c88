// Where the bottles are now.
import json { Json }
import sql { Row }
import server/db { Page, Tx }
import server/http
import server/verbs { Verbs }
import ./access { Steward }
import ./fields { Paging }

pub fn add_routes(edit router: http.Router<Text>) {
  router.query("GET /estates/:estate_id/bottles", list_bottles)
  router.query("GET /estates/:estate_id/stock", list_stock)
}

type State = held | sold | lost | handed_over
State is Json
State is Row

pub data Bottle is Json, Row {
  number: Int,
  wine_id: Int,
  case_number: Int?,
  state: State,
  heir_id: Int?,
  fixed_to: Int?,
}

// The `limit` makes Postgres look up each bottle's movement by its id. Given a plain join, it
// compares every bottle with every movement, in an estate that's newer than its statistics.
pub fn bottles(steward: Steward) -> sql.Rows<Bottle> {
  """
    select bottle.number, bottle.wine_id, bottle.case_number,
      coalesce(departure.kind, 'held') as state, departure.heir_id,
      (select heir_id from {steward.fixings()} where fixing.number = bottle.number) as fixed_to
    from {steward.bottles()} left join lateral (
      select kind, heir_id from {steward.movements()} where movement.id = bottle.left_by limit 1
    ) departure on true
    """
}

data Filter is http.Query { wine_id: Int? = none, case_number: Int? = none, state: State? = none }

fn list_bottles(steward: Steward, edit tx: Tx, filter: Filter, paging: Paging) -> Page<Bottle> {
  var rows = bottles(steward)
  if filter.wine_id is some(id) { rows = rows.where("wine_id = {id}") }
  if filter.case_number is some(number) { rows = rows.where("case_number = {number}") }
  if filter.state is some(state) { rows = rows.where("state = {state}") }
  tx.page<Bottle>(rows, "number", paging.page())
}

data Stock is Json, Row {
  wine_id: Int,
  name: Text,
  found: Int,
  held: Int,
  sold: Int,
  lost: Int,
  handed_over: Int,
}

fn list_stock(steward: Steward, edit tx: Tx, paging: Paging) -> Page<Stock> {
  rows: sql.Rows<Stock> = """
    select wine.id as wine_id, wine.name, counts.*
    from {steward.wines()} cross join lateral (
      select count(*) as found,
        count(*) filter (where state = 'held') as held,
        count(*) filter (where state = 'sold') as sold,
        count(*) filter (where state = 'lost') as lost,
        count(*) filter (where state = 'handed_over') as handed_over
      from {bottles(steward)} known where known.wine_id = wine.id) counts
    """
  tx.page<Stock>(rows, "wine_id", paging.page())
}

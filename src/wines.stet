// An estate's catalog of wines, and the executor's valuations.
import error
import json { Json }
import sql { Row }
import server/db { Page, Tx }
import server/http { Created }
import server/row
import server/row_ids { Id }
import server/verbs { Verbs }
import ./access { Executor, Steward, Wines }
import ./division/lots { BottleValue }
import ./fields { Name, Paging }
import ./inputs { NoBody }
import ./stock

pub fn add_routes(edit router: http.Router<Text>) {
  router.change("POST /estates/:estate_id/wines", add_wine)
  router.query("GET /estates/:estate_id/wines", list_wines)
  router.change("PUT /estates/:estate_id/wines/:id", rename_wine)
  router.change("PUT /estates/:estate_id/wines/:id/valuation", value_wine)
  router.change("DELETE /estates/:estate_id/wines/:id/valuation", take_back_valuation)
}

// Bottles of one wine are interchangeable, so each vintage and bottle size is a wine of its own.
data Label is Json { name: Name }
data Wine is Json, Row { id: Id<Wines>, name: Text, value_cents: Int? }

// The executor may add one too, since a will can name a wine that nobody has found yet.
fn add_wine(steward: Steward, edit tx: Tx, label: Label) -> Created<Wine> {
  count = row.required(tx.one<Int>("select count(*) from {steward.wines()}"))
  fields.check_quota(count + 1, fields.max_wines, "wines")
  id = row.required(tx.execute_one<Int>(steward.add_wine(label.name)))
  Created(row.required(tx.find<Wine>(steward.wines(), id)))
}

fn list_wines(steward: Steward, edit tx: Tx, paging: Paging) -> Page<Wine> {
  tx.page<Wine>(steward.wines(), "id", paging.page())
}

fn rename_wine(steward: Steward, edit tx: Tx, id: Int, label: Label) {
  tx.must_change(steward.rename_wine(id, label.name))
}

data Valuation is Json { value_cents: BottleValue }

fn value_wine(executor: Executor, edit tx: Tx, id: Int, valuation: Valuation) {
  tx.must_change(
    "update {executor.wines()} set value_cents = {valuation.value_cents} where id = {id}"
  )
}

fn take_back_valuation(executor: Executor, edit tx: Tx, id: Int, _: NoBody) {
  wine = error.found(tx.find<Wine>(executor.wines(), id))
  if wine.value_cents is none { return }
  require_unfixed(executor.steward(), edit tx, id)
  tx.execute("update {executor.wines()} set value_cents = null where id = {id}")
}

// A wine with no valuation is on no list, and a fixed bottle has to stay on its heir's.
fn require_unfixed(steward: Steward, edit tx: Tx, wine_id: Int) {
  fixed = tx.one<Int>("""
    select number from {stock.bottles(steward)} known
    where wine_id = {wine_id} and state = 'held' and fixed_to is not null order by number limit 1
    """)
  if fixed is some(number) {
    fail error.conflict(
      "bottle {number} is fixed to an heir, so release this wine's bottles first",
      code: "still_fixed",
    )
  }
}

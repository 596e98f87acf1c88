// An estate's catalog of wines, and the executor's valuations.
import json { Json }
import sql { Row }
import server/db { Page, Tx }
import server/http { Created }
import server/row
import server/row_ids { Id }
import server/verbs { Verbs }
import ./access { Executor, Steward, Wines }
import ./division/lots { BottleValue }
import ./fields { Name, Paging }

pub fn add_routes(edit router: http.Router<Text>) {
  router.change("POST /estates/:estate_id/wines", add_wine)
  router.query("GET /estates/:estate_id/wines", list_wines)
  router.change("PUT /estates/:estate_id/wines/:id", rename_wine)
  router.change("PUT /estates/:estate_id/wines/:id/valuation", value_wine)
}

// Bottles of one wine are interchangeable, so each vintage and bottle size is a wine of its own.
data Label is Json { name: Name }
data Wine is Json, Row { id: Id<Wines>, name: Text, value_cents: Int? }

// The executor may add one too, since a will can name a wine that nobody has found yet.
fn add_wine(steward: Steward, edit tx: Tx, label: Label) -> Created<Wine> {
  count = row.required(tx.one<Int>("select count(*) from {steward.wines()}"))
  fields.check_quota(count + 1, fields.max_wines, "wines")
  id = row.required(tx.execute_one<Int>(steward.add_wine(label.name)))
  Created(row.required(tx.find<Wine>(steward.wines(), id)))
}

fn list_wines(steward: Steward, edit tx: Tx, paging: Paging) -> Page<Wine> {
  tx.page<Wine>(steward.wines(), "id", paging.page())
}

fn rename_wine(steward: Steward, edit tx: Tx, id: Int, label: Label) {
  tx.must_change(steward.rename_wine(id, label.name))
}

data Valuation is Json { value_cents: BottleValue }

fn value_wine(executor: Executor, edit tx: Tx, id: Int, valuation: Valuation) {
  tx.must_change(
    "update {executor.wines()} set value_cents = {valuation.value_cents} where id = {id}"
  )
}

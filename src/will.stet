// The executor enters the will's specific gifts, and the order in which they shrink.
import error
import json { Json }
import sql { Row }
import server/db { Page, Tx }
import server/http
import server/row
import server/verbs { Verbs }
import ./access { Executor, Steward }
import ./fields { Paging, max_bottles }
import ./inputs { NoBody }

pub fn add_routes(edit router: http.Router<Text>) {
  router.change("PUT /estates/:estate_id/heirs/:heir_id/gifts/:wine_id", set_gift)
  router.change("DELETE /estates/:estate_id/heirs/:heir_id/gifts/:wine_id", remove_gift)
  router.query("GET /estates/:estate_id/gifts", list_gifts)
}

type GiftSize = Int where 1 <= it <= max_bottles
type ShrinkOrder = Int where 1 <= it <= 1_000_000

data Terms is Json { bottles: GiftSize, shrink_order: ShrinkOrder }

// A gift may be for more bottles than there are, since more may yet be found.
fn set_gift(executor: Executor, edit tx: Tx, heir_id: Int, wine_id: Int, terms: Terms) {
  if not executor.steward().has_heir(edit tx, heir_id) { fail error.not_found() }
  if not executor.steward().has_wine(edit tx, wine_id) { fail error.not_found() }

  gifts = executor.gifts()
  tx.execute("""
    insert into {gifts} (heir_id, wine_id, bottles, shrink_order)
    values ({heir_id}, {wine_id}, {terms.bottles}, {terms.shrink_order})
    on conflict (estate_id, wine_id, heir_id)
    do update set bottles = excluded.bottles, shrink_order = excluded.shrink_order
    """)
  count = row.required(tx.one<Int>("select count(*) from {gifts}"))
  fields.check_quota(count, fields.max_gifts, "gifts")
}

fn remove_gift(executor: Executor, edit tx: Tx, heir_id: Int, wine_id: Int, _: NoBody) {
  tx.must_change("delete from {executor.gifts()} where heir_id = {heir_id} and wine_id = {wine_id}")
}

data Gift is Json, Row { heir_id: Int, wine_id: Int, bottles: Int, shrink_order: Int }

fn list_gifts(steward: Steward, edit tx: Tx, paging: Paging) -> Page<Gift> {
  tx.page<Gift>(steward.gifts(), "wine_id, heir_id", paging.page())
}

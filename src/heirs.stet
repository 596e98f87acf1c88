// The executor enters the heirs, and their shares of the remainder.
import json { Json }
import sql { Row }
import server/db { Page, Tx }
import server/http { Created }
import server/row
import server/row_ids { Id }
import server/verbs { Verbs }
import ./access { Executor, Heirs, Steward }
import ./fields { Name, Paging }

pub fn add_routes(edit router: http.Router<Text>) {
  router.change("POST /estates/:estate_id/heirs", add_heir)
  router.query("GET /estates/:estate_id/heirs", list_heirs)
  router.change("PUT /estates/:estate_id/heirs/:id", replace_heir)
}

// Shares are in parts, so 2, 1 and 1 are a half and two quarters. An heir who only has gifts has 0.
type Share = Int where 0 <= it <= 1_000_000

data NewHeir is Json { name: Name, share: Share }
pub data Heir is Json, Row { id: Id<Heirs>, name: Text, share: Int }

fn add_heir(executor: Executor, edit tx: Tx, new: NewHeir) -> Created<Heir> {
  heirs = executor.heirs()
  count = row.required(tx.one<Int>("select count(*) from {heirs}"))
  fields.check_quota(count + 1, fields.max_heirs, "heirs")
  Created(
    row.required(
      tx.execute_one<Heir>(
        "insert into {heirs} (name, share) values ({new.name}, {new.share}) returning *"
      )
    )
  )
}

fn list_heirs(steward: Steward, edit tx: Tx, paging: Paging) -> Page<Heir> {
  tx.page<Heir>(steward.heirs(), "id", paging.page())
}

fn replace_heir(executor: Executor, edit tx: Tx, id: Int, new: NewHeir) {
  tx.must_change(
    "update {executor.heirs()} set name = {new.name}, share = {new.share} where id = {id}"
  )
}

// The practice's staff open estates.
import json { Json }
import sql { Row }
import server/db { Tx }
import server/http { Created, Staff }
import server/row
import server/verbs { Verbs }
import ./access
import ./fields { Name }

pub fn add_routes(edit router: http.Router<Text>) { router.change("POST /estates", open_estate) }

data NewEstate is Json { name: Name }
data Opened is Json, Row { id: Int }

fn open_estate(staff: Staff<Text>, edit tx: Tx, new: NewEstate) -> Created<Opened> {
  estates = access.estates_for_staff(staff)
  Created(
    row.required(
      tx.execute_one<Opened>("insert into {estates} (name) values ({new.name}) returning *")
    )
  )
}

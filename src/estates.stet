// The practice's staff open estates, and appoint the people who act in each.
import error
import json { Json }
import sql { Row }
import server/db { Page, Tx }
import server/http { Created }
import server/row
import server/verbs { Verbs }
import ./access { Part, Staff, User }
import ./fields { Name, Paging }
import ./inputs { NoBody }

pub fn add_routes(edit router: http.Router<Text>) {
  router.change("POST /estates", open_estate)
  router.read("GET /estates", list_estates)
  router.read("GET /estates/:estate_id/members", list_members)
  router.change("PUT /estates/:estate_id/members/:account_id", appoint)
  router.change("DELETE /estates/:estate_id/members/:account_id", dismiss)
  router.read("GET /my/estates", list_own_estates)
}

data NewEstate is Json { name: Name }
data Opened is Json, Row { id: Int }

fn open_estate(staff: Staff, edit tx: Tx, new: NewEstate) -> Created<Opened> {
  estates = access.estates_for_staff(staff)
  Created(
    row.required(
      tx.execute_one<Opened>("insert into {estates} (name) values ({new.name}) returning *")
    )
  )
}

data Estate is Json, Row { id: Int, name: Text }

fn list_estates(staff: Staff, paging: Paging) -> Page<Estate> {
  db.page<Estate>(access.estates_for_staff(staff), "id", paging.page())
}

data Member is Json, Row { account_id: Int, part: Part, heir_id: Int? }

fn list_members(staff: Staff, estate_id: Int, paging: Paging) -> Page<Member> {
  members = access.members_for_staff(staff).where("estate_id = {estate_id}")
  db.page<Member>(members, "account_id", paging.page())
}

// An heir needn't have an account. One who does is appointed with the id that the executor gave
// them.
data Appointment is Json { part: Part, heir_id: Int? }

// An account has one part in an estate, so this replaces any that it had.
fn appoint(staff: Staff, edit tx: Tx, estate_id: Int, account_id: Int, new: Appointment) {
  error.check(
    (new.part is :heir) == (new.heir_id is not none),
    "send heir_id for an heir, and only then",
  )
  _ = error.found(tx.find<Estate>(access.estates_for_staff(staff), estate_id))
  _ = error.found(
    tx.one<Int>("select id from {access.accounts_for_staff(staff)} where id = {account_id}")
  )
  tx.execute("""
    insert into {access.members_for_staff(staff)} (estate_id, account_id, part, heir_id)
    values ({estate_id}, {account_id}, {new.part}, {new.heir_id})
    on conflict (estate_id, account_id) do update set part = excluded.part, heir_id = excluded.heir_id
    """)
}

fn dismiss(staff: Staff, edit tx: Tx, estate_id: Int, account_id: Int, _: NoBody) {
  tx.must_change("""
    delete from {access.members_for_staff(staff)}
    where estate_id = {estate_id} and account_id = {account_id}
    """)
}

data OwnEstate is Json, Row { id: Int, name: Text, part: Part, heir_id: Int? }

fn list_own_estates(user: User, paging: Paging) -> Page<OwnEstate> {
  rows: sql.Rows<OwnEstate> = """
    select estate.id, estate.name, member.part, member.heir_id
    from {access.own_estates(user)} join {access.own_memberships(user)} on member.estate_id = estate.id
    """
  db.page<OwnEstate>(rows, "id", paging.page())
}

// Who is calling, and which rows they may reach. A statement takes each table from one of these
// functions, and the library adds the owner's condition, so a handler can't forget it.

import error
import json { Json }
import keys
import sql { Row }
import unicode
import server/auth
import server/db { Tx }
import server/http { SignedIn }
import server/owned
import server/row_ids
import server/tables { Admits }
import server/verbs { NoDatabase }
import ./inputs
import ./plans

// ## Accounts

// In order of rank, since the library knows a role by its number.
pub type Role = member | staff
pub Role is Json
pub Role is Row

// The first migration adds this account, which is staff.
pub const admin_id = 1

data TokenOwner is Row { id: Int, role: Role }

// The admin's token is a setting. Every other is stored, as its hash.
pub fn sign_in(request: http.SignInRequest, admin_token: keys.Key) -> auth.SignIn<Text> {
  proof = auth.verify_key("ADMIN_TOKEN", request.bearer(), admin_token) catch e {
    return auth.key_unavailable(e)
  }

  if proof is not none {
    return auth.by_proof_lookup(proof, _ => :found("{admin_id}", Int(Role.staff)))
  }

  auth.by_hash(request.bearer(), hash => {
    owner = Accounts.whole().find_by_token<TokenOwner>("token_hash", hash) else return :unknown
    :found("{owner.id}", Int(owner.role))
  })
}

data Asked { request: http.Request }

// Anyone who's signed in.
pub check User { by: SignedIn<Text> }

pub User is verbs.Caller<Text> {
  checks = []
  fn admit(take by: SignedIn<Text>, given: Asked, edit _tx: NoDatabase) -> User {
    inputs.check_query(given.request)
    User { by }
  }
}

pub check Staff { by: http.Staff<Text> }

pub Staff is verbs.Caller<Text> {
  checks = []
  fn admit(take by: http.Staff<Text>, given: Asked, edit _tx: NoDatabase) -> Staff {
    inputs.check_query(given.request)
    Staff { by }
  }
}

pub type Accounts {}

Accounts is tables.OfMember {
  name = "account"
  member_column = "id"
}

pub fn accounts_for_staff(staff: Staff) -> sql.Writable<Accounts, sql.Everyone> {
  Accounts.whole().for_staff(staff.by)
}

// ## Estates

pub type Estate {}
pub Estate is auth.TenantKind { name = "estate" }

pub type Estates {}

Estates is tables.OfTenant {
  Tenant = Estate
  name = "estate"
  tenant_column = "id"
}

pub fn estates_for_staff(staff: Staff) -> sql.Writable<Estates, sql.Everyone> {
  Estates.whole().for_staff(staff.by)
}

// ## Members

// What an account is to one estate.
pub type Part = executor | clerk | heir
pub Part is Json
pub Part is Row

data Membership is Row { part: Part, heir_id: Int? }

pub type Members {}

Members is tables.OfTenant {
  Tenant = Estate
  name = "member"
  tenant_column = "estate_id"
}

Members is tables.Admits {
  Row = Membership
  member_column = "account_id"
}

pub fn members_for_staff(staff: Staff) -> sql.Writable<Members, sql.Everyone> {
  Members.whole().for_staff(staff.by)
}

pub fn own_memberships(user: User) -> sql.Rows<Members> { Members.rows_naming(user.by.owner()) }

pub fn own_estates(user: User) -> sql.Rows<Estates> {
  Estates.readable_in(Members.tenants_of(user.by.owner()))
}

// ## Callers within an estate
// Whoever has no part in the path's estate gets 404, and whoever has the wrong part gets 403.

data InEstate { estate_id: Int, request: http.Request }

// In a change, this also locks the estate until the commit.
fn admit_if(
  by: SignedIn<Text>,
  given: InEstate,
  edit tx: Tx,
  is_allowed: fn(Membership) -> Bool,
) -> owned.TenantOf<Estate> {
  (estate, membership) = Members.admit_in(edit tx, by.owner(), "{given.estate_id}")
  if not is_allowed(membership) { fail error.forbidden() }
  inputs.check_query(given.request)
  estate
}

// Admits a steward, whose handler may go on to use this transaction.
fn admit_as(
  parts: [Part],
  by: SignedIn<Text>,
  given: InEstate,
  edit tx: Tx,
) -> owned.TenantOf<Estate> {
  estate = admit_if(by, given, edit tx, membership => parts.has(membership.part))
  plans.use_indexes(edit tx)
  estate
}

// The executor or a clerk. Either may read all of the estate's records.
pub check Steward { estate: owned.TenantOf<Estate> }

pub Steward is verbs.Caller<Text> {
  checks = ["member"]
  fn admit(take by: SignedIn<Text>, given: InEstate, edit tx: Tx) -> Steward {
    Steward { estate: admit_as([:executor, :clerk], by, given, edit tx) }
  }
}

pub check Executor { estate: owned.TenantOf<Estate> }

pub Executor is verbs.Caller<Text> {
  checks = ["member", "executor"]
  fn admit(take by: SignedIn<Text>, given: InEstate, edit tx: Tx) -> Executor {
    Executor { estate: admit_as([:executor], by, given, edit tx) }
  }
}

pub fn Executor.steward(self) -> Steward { Steward { estate: @estate } }

pub check Clerk { estate: owned.TenantOf<Estate>, pub readonly account_id: Int }

pub Clerk is verbs.Caller<Text> {
  checks = ["member", "clerk"]
  fn admit(take by: SignedIn<Text>, given: InEstate, edit tx: Tx) -> Clerk {
    account_id = by.id.to_int() else panic("sign_in gives an account's id")
    Clerk { estate: admit_as([:clerk], by, given, edit tx), account_id }
  }
}

pub fn Clerk.steward(self) -> Steward { Steward { estate: @estate } }

// Someone who may see the collection list of the heir in the path: that heir, or a steward.
pub check ListReader { estate: owned.TenantOf<Estate>, pub readonly heir_id: Int }

data OfHeir { estate_id: Int, heir_id: Int, request: http.Request }

pub ListReader is verbs.Caller<Text> {
  checks = ["member", "that heir or a steward"]
  fn admit(take by: SignedIn<Text>, given: OfHeir, edit tx: Tx) -> ListReader {
    in_estate = InEstate { estate_id: given.estate_id, request: given.request }
    estate = admit_if(by, in_estate, edit tx, membership => match membership.part {
      :executor | :clerk => true
      :heir => membership.heir_id == given.heir_id
    })

    ListReader { estate, heir_id: given.heir_id }
  }
}

// One heir's list depends on all of the estate's records. package.stet lets only statements.stet
// call this, which shows that heir's part of the result.
pub fn ListReader.as_steward(self) -> Steward { Steward { estate: @estate } }

// ## Wines

pub type Wines {}

Wines is tables.OfTenant {
  Tenant = Estate
  name = "wine"
  tenant_column = "estate_id"
}

pub Wines is row_ids.Table {
  Key = Int
  fn column() -> row_ids.Column { Wines.whole().ids_in("id") }
}

pub fn Steward.wines(self) -> sql.Rows<Wines> { Wines.readable(@estate) }
pub fn Executor.wines(self) -> sql.Writable<Wines> { Wines.writable(@estate) }

pub fn Steward.has_wine(self, edit tx: Tx, id: Int) -> Bool {
  tx.one<Int>("select id from {@wines()} where id = {id}") is not none
}

// These two return statements and not rows, so that a clerk can't write a valuation.
pub fn Steward.add_wine(self, name: Str) -> sql.Statement<sql.Returning<Int>> {
  key = unicode.name_key(name)
  "insert into {Wines.writable(@estate)} (name, name_key) values ({name}, {key}) returning id"
}

pub fn Steward.rename_wine(self, id: Int, name: Str) -> sql.Statement {
  key = unicode.name_key(name)
  "update {Wines.writable(@estate)} set name = {name}, name_key = {key} where id = {id}"
}

// ## Heirs and their gifts

pub type Heirs {}

Heirs is tables.OfTenant {
  Tenant = Estate
  name = "heir"
  tenant_column = "estate_id"
}

pub Heirs is row_ids.Table {
  Key = Int
  fn column() -> row_ids.Column { Heirs.whole().ids_in("id") }
}

pub fn Steward.heirs(self) -> sql.Rows<Heirs> { Heirs.readable(@estate) }
pub fn Executor.heirs(self) -> sql.Writable<Heirs> { Heirs.writable(@estate) }

pub fn Steward.has_heir(self, edit tx: Tx, id: Int) -> Bool {
  tx.one<Int>("select id from {@heirs()} where id = {id}") is not none
}

pub type Gifts {}

Gifts is tables.OfTenant {
  Tenant = Estate
  name = "gift"
  tenant_column = "estate_id"
}

pub fn Steward.gifts(self) -> sql.Rows<Gifts> { Gifts.readable(@estate) }
pub fn Executor.gifts(self) -> sql.Writable<Gifts> { Gifts.writable(@estate) }

// ## Bottles and their movements

pub type Bottles {}

Bottles is tables.OfTenant {
  Tenant = Estate
  name = "bottle"
  tenant_column = "estate_id"
  shown_if = "not is_struck_off"  // Its find was void, so it never existed.
  fixed = ["number", "wine_id", "case_number"]
}

pub type Movements {}

Movements is tables.OfTenant {
  Tenant = Estate
  name = "movement"
  tenant_column = "estate_id"
}

pub Movements is row_ids.Table {
  Key = Int
  fn column() -> row_ids.Column { Movements.whole().ids_in("id") }
}

pub fn Steward.bottles(self) -> sql.Rows<Bottles> { Bottles.readable(@estate) }

pub fn Steward.bottles_and_struck_off(self) -> sql.Rows<Bottles> {
  Bottles.readable(@estate, hidden: :included)
}

pub fn Steward.movements(self) -> sql.Rows<Movements> { Movements.readable(@estate) }
pub fn Clerk.bottles(self) -> sql.Writable<Bottles> { Bottles.writable(@estate) }
pub fn Clerk.movements(self) -> sql.Writable<Movements> { Movements.writable(@estate) }
pub fn Clerk.counters(self) -> sql.Writable<Estates> { Estates.writable(@estate) }

// ## Bottles that are fixed to heirs

pub type Fixings {}

Fixings is tables.OfTenant {
  Tenant = Estate
  name = "fixing"
  tenant_column = "estate_id"
  outlives = ["number"]  // A struck-off bottle stays fixed, so that its heir is told of it.
}

pub fn Steward.fixings(self) -> sql.Rows<Fixings> { Fixings.readable(@estate) }
pub fn Executor.fixings(self) -> sql.Writable<Fixings> { Fixings.writable(@estate) }

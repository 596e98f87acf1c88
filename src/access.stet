// Who is calling, and which rows they may reach. A statement takes each table from one of these
// functions, and the library adds the owner's condition, so a handler can't forget it.

import json { Json }
import keys
import sql { Row }
import server/auth
import server/http { SignedIn, Staff }
import server/tables { Admits }

// ## Accounts

// In order of rank, since the library knows a role by its number.
pub type Role = member | staff
pub Role is Json
pub Role is Row

// The first migration adds this account, which is staff.
const admin_id: Str = "1"

data TokenOwner is Row { id: Int, role: Role }

// The admin's token is a setting. Every other is stored, as its hash.
pub fn sign_in(request: http.SignInRequest, admin_token: keys.Key) -> auth.SignIn<Text> {
  proof = auth.verify_key("ADMIN_TOKEN", request.bearer(), admin_token) catch e {
    return auth.key_unavailable(e)
  }

  if proof is not none {
    return auth.by_proof_lookup(proof, _ => :found(copy admin_id, Int(Role.staff)))
  }

  auth.by_hash(request.bearer(), hash => {
    owner = Accounts.whole().find_by_token<TokenOwner>("token_hash", hash) else return :unknown
    :found("{owner.id}", Int(owner.role))
  })
}

pub type Accounts {}

Accounts is tables.OfMember {
  name = "account"
  member_column = "id"
}

pub fn accounts_for_staff(staff: Staff<Text>) -> sql.Writable<Accounts, sql.Everyone> {
  Accounts.whole().for_staff(staff)
}

// ## Estates

pub type Estate {}
pub Estate is auth.TenantKind { name = "estate" }

pub type Estates {}

Estates is tables.OfTenant {
  Tenant = Estate
  name = "estate"
  tenant_column = "id"
}

pub fn estates_for_staff(staff: Staff<Text>) -> sql.Writable<Estates, sql.Everyone> {
  Estates.whole().for_staff(staff)
}

// ## Members

// What an account is to one estate.
pub type Part = executor | clerk
pub Part is Json
pub Part is Row

data Membership is Row { part: Part }

pub type Members {}

Members is tables.OfTenant {
  Tenant = Estate
  name = "member"
  tenant_column = "estate_id"
}

Members is tables.Admits {
  Row = Membership
  member_column = "account_id"
}

pub fn members_for_staff(staff: Staff<Text>) -> sql.Writable<Members, sql.Everyone> {
  Members.whole().for_staff(staff)
}

pub fn own_memberships(user: SignedIn<Text>) -> sql.Rows<Members> {
  Members.rows_naming(user.owner())
}

pub fn own_estates(user: SignedIn<Text>) -> sql.Rows<Estates> {
  Estates.readable_in(Members.tenants_of(user.owner()))
}

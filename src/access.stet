// Who is calling, and what they may write. Everyone who's signed in works for the one company, and
// may read every design and unit. A statement takes each table from one of these functions.

import json { Json }
import keys
import sql { Row }
import server/auth
import server/http { SignedIn, Staff }
import server/row_ids
import server/tables
import server/verbs

// ## Callers

// In order of rank, since the library knows a role by its number. Each may do all that those before
// it may.
pub type Role = technician | designer | admin
pub Role is Json
pub Role is Row

pub check Designer { pub readonly caller: SignedIn<Text> }

pub Designer is verbs.Caller<Text> {
  checks = ["designer"]
  role = Int(Role.designer)
  fn admit(take by: SignedIn<Text>, _given: (), edit _tx: verbs.NoDatabase) -> Designer {
    Designer { caller: by }
  }
}

// A migration adds this account. Its only token is the setting ADMIN_TOKEN.
pub const first_admin_id = 1

data TokenOwner is Row { id: Int, role: Role }

// The admin's token is a setting. Every other is stored, as its hash.
pub fn sign_in(request: http.SignInRequest, admin_token: keys.Key) -> auth.SignIn<Text> {
  proof = auth.verify_key("ADMIN_TOKEN", request.bearer(), admin_token) catch e {
    return auth.key_unavailable(e)
  }

  if proof is not none {
    return auth.by_proof_lookup(proof, _ => :found("{first_admin_id}", Int(Role.admin)))
  }

  auth.by_hash(request.bearer(), hash => {
    owner = Accounts.whole().find_by_token<TokenOwner>("token_hash", hash) else return :unknown
    :found("{owner.id}", Int(owner.role))
  })
}

pub fn account_id(caller: SignedIn<Text>) -> Int {
  caller.id.to_int() else panic("sign_in only gives out accounts' ids")
}

// ## Tables

pub type Accounts {}

Accounts is tables.OfMember {
  name = "account"
  member_column = "id"
}

pub fn accounts_for_admin(admin: Staff<Text>) -> sql.Writable<Accounts, sql.Everyone> {
  Accounts.whole().for_staff(admin)
}

// Everyone may see who logged a change, but nothing else about their account.
pub data Author is Row { id: Int, name: Text }

pub fn authors() -> sql.Rows<Author> {
  "select id, name from {Accounts.whole().shared().read_only()}"
}

pub type Designs {}
Designs is tables.Shared { name = "design" }

pub Designs is row_ids.Table {
  Key = Int
  fn column() -> row_ids.Column { Designs.whole().ids_in("id") }
}

pub fn designs() -> sql.Rows<Designs> { Designs.rows().read_only() }
pub fn designs_to_edit(_: Designer) -> sql.Writable<Designs, sql.Everyone> { Designs.rows() }

pub type Units {}

Units is tables.Shared {
  name = "unit"
  fixed = ["serial"]
}

pub Units is row_ids.Table {
  Key = Int
  fn column() -> row_ids.Column { Units.whole().ids_in("id") }
}

pub fn units() -> sql.Rows<Units> { Units.rows().read_only() }
pub fn units_to_add(_: SignedIn<Text>) -> sql.Writable<Units, sql.Everyone> { Units.rows() }
pub fn units_to_move(_: Designer) -> sql.Writable<Units, sql.Everyone> { Units.rows() }

pub type Changes {}
Changes is tables.Shared { name = "change" }

pub fn changes() -> sql.Rows<Changes> { Changes.rows().read_only() }
pub fn changes_to_add(_: SignedIn<Text>) -> sql.Writable<Changes, sql.Everyone> { Changes.rows() }

pub type Marks {}
Marks is tables.Shared { name = "ready_mark" }

pub fn marks() -> sql.Rows<Marks> { Marks.rows().read_only() }

// package.stet lets only ready.stet call this.
pub fn marks_to_edit(_: SignedIn<Text>) -> sql.Writable<Marks, sql.Everyone> { Marks.rows() }

pub type Reworks {}
Reworks is tables.Shared { name = "rework" }

pub Reworks is row_ids.Table {
  Key = Int
  fn column() -> row_ids.Column { Reworks.whole().ids_in("id") }
}

pub fn reworks() -> sql.Rows<Reworks> { Reworks.rows().read_only() }
pub fn reworks_to_add(_: Designer) -> sql.Writable<Reworks, sql.Everyone> { Reworks.rows() }

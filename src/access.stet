// Who is calling, and what they may write. Everyone who's signed in works for the one company, and
// may read every design and unit. A statement takes each table from one of these functions.

import error
import json { Json }
import keys
import sql { Row }
import server/auth
import server/db { Tx }
import server/http { SignedIn, Staff }
import server/row_ids
import server/tables
import server/verbs

// ## Callers

// In order of rank, since the library knows a role by its number. Each may do all that those before
// it may.
pub type Role = technician | designer | admin
pub Role is Json
pub Role is Row

// An account, and the token that a request came with. The first admin's isn't stored, so has no
// hash.
pub type Identity { account_id: Int, token_hash: [u8; 32]? }

// The library knows a caller by their account alone, so their idempotency keys outlast a token.
fn Identity.name(self) -> Text { "{@account_id}" }

// A migration adds this account. Its only token is the setting ADMIN_TOKEN.
pub const first_admin_id = 1

data TokenOwner is Row { id: Int, role: Role }

// The admin's token is a setting. Every other is stored, as its hash.
pub fn sign_in(request: http.SignInRequest, admin_token: keys.Key) -> auth.SignIn<Identity> {
  proof = auth.verify_key("ADMIN_TOKEN", request.bearer(), admin_token) catch e {
    return auth.key_unavailable(e)
  }

  if proof is not none {
    first = Identity { account_id: first_admin_id, token_hash: none }
    return auth.by_proof_lookup_with_id(proof, _ => :found(first, Int(Role.admin)), Identity.name)
  }

  auth.by_hash_with_id(request.bearer(), find_by_token, Identity.name)
}

fn find_by_token(take hash: [u8; 32]) -> auth.LookupResult<Identity> {
  owner = Accounts.whole().find_by_token<TokenOwner>("token_hash", hash) else return :unknown
  :found(Identity { account_id: owner.id, token_hash: hash }, Int(owner.role))
}

// ## Callers who write
// A token may be replaced after `sign_in` has seen it. So writing to a table takes one of these,
// whose token is still its account's, and stays so until their transaction ends.

pub check Writer { pub readonly account_id: Int }

pub Writer is verbs.Caller<Identity> {
  checks = ["token"]
  fn admit(take by: SignedIn<Identity>, _given: (), edit tx: Tx) -> Writer {
    hold_token(by, edit tx)
  }
}

pub check Designer { pub readonly writer: Writer }

pub Designer is verbs.Caller<Identity> {
  checks = ["token", "designer"]
  role = Int(Role.designer)
  fn admit(take by: SignedIn<Identity>, _given: (), edit tx: Tx) -> Designer {
    Designer { writer: hold_token(by, edit tx) }
  }
}

pub check Admin { staff: Staff<Identity> }

pub Admin is verbs.Caller<Identity> {
  checks = ["token"]
  fn admit(take by: Staff<Identity>, _given: (), edit tx: Tx) -> Admin {
    _ = hold_token(http.caller_of_staff(by), edit tx)
    Admin { staff: by }
  }
}

// Fails with 401 if the caller's token has been replaced, and otherwise makes a replacement wait.
fn hold_token(caller: SignedIn<Identity>, edit tx: Tx) -> Writer {
  writer = Writer { account_id: caller.id.account_id }
  hash = caller.id.token_hash else return writer

  // The library also admits callers in snapshots, as it does ahead of a large body. Those can't
  // lock a row, but nor can they save.
  turn = tx.one<Text>("""
    select pg_advisory_xact_lock_shared({writer.account_id})
    where current_setting('transaction_read_only') = 'off'
    """)
  if turn is none { return writer }

  // Without `for share`, this would miss a replacement that's newer than the transaction.
  own = Accounts.writable(caller.owner())
  if tx.one<Int>("select id from {own} where token_hash = {hash} for share") is none {
    fail error.new(401, "sign in to do this")
  }

  writer
}

// Waits for an account's writes to end, and makes any later ones wait. The lock on its row wouldn't
// do, since Postgres lets each new write share that ahead of a replacement that's waiting.
pub fn wait_for_writes(_: Admin, edit tx: Tx, account_id: Int) {
  _ = tx.one<Text>("select pg_advisory_xact_lock({account_id})")
}

// ## Tables

pub type Accounts {}

Accounts is tables.OfMember {
  name = "account"
  member_column = "id"
}

pub fn accounts_for_admin(admin: Admin) -> sql.Writable<Accounts, sql.Everyone> {
  Accounts.whole().for_staff(admin.staff)
}

// Everyone may see who logged a change, but nothing else about their account.
pub data Author is Row { id: Int, name: Text }

pub fn authors() -> sql.Rows<Author> {
  "select id, name from {Accounts.whole().shared().read_only()}"
}

pub type Designs {}
Designs is tables.Shared { name = "design" }

pub Designs is row_ids.Table {
  Key = Int
  fn column() -> row_ids.Column { Designs.whole().ids_in("id") }
}

pub fn designs() -> sql.Rows<Designs> { Designs.rows().read_only() }
pub fn designs_to_edit(_: Designer) -> sql.Writable<Designs, sql.Everyone> { Designs.rows() }

pub type Units {}

Units is tables.Shared {
  name = "unit"
  fixed = ["serial"]
}

pub Units is row_ids.Table {
  Key = Int
  fn column() -> row_ids.Column { Units.whole().ids_in("id") }
}

pub fn units() -> sql.Rows<Units> { Units.rows().read_only() }
pub fn units_to_add(_: Writer) -> sql.Writable<Units, sql.Everyone> { Units.rows() }
pub fn units_to_move(_: Designer) -> sql.Writable<Units, sql.Everyone> { Units.rows() }

pub type Changes {}
Changes is tables.Shared { name = "change" }

pub fn changes() -> sql.Rows<Changes> { Changes.rows().read_only() }
pub fn changes_to_add(_: Writer) -> sql.Writable<Changes, sql.Everyone> { Changes.rows() }

pub type Marks {}
Marks is tables.Shared { name = "ready_mark" }

pub fn marks() -> sql.Rows<Marks> { Marks.rows().read_only() }

// package.stet lets only ready.stet call this.
pub fn marks_to_edit(_: Writer) -> sql.Writable<Marks, sql.Everyone> { Marks.rows() }

pub type Reworks {}
Reworks is tables.Shared { name = "rework" }

pub Reworks is row_ids.Table {
  Key = Int
  fn column() -> row_ids.Column { Reworks.whole().ids_in("id") }
}

pub fn reworks() -> sql.Rows<Reworks> { Reworks.rows().read_only() }
pub fn reworks_to_add(_: Designer) -> sql.Writable<Reworks, sql.Everyone> { Reworks.rows() }

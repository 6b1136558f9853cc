// Who is calling, and which rows they may reach. A statement can't name a table, and takes each
// from one of these functions, so a handler can't forget whose the rows are.

import error
import json { Json }
import keys
import sql { Row }
import time { Date }
import server/auth
import server/db { Tx }
import server/http { SignedIn }
import server/row_ids
import server/tables
import server/verbs
import ./calendar

// ## Callers

// In order of rank, since the library knows a role by its number.
pub type Role = operator | reception | manager
pub Role is Json
pub Role is Row

// The first migration adds this account, which is a manager's.
pub const admin_id = 1

data Account is Row { id: Int, role: Role, operator_id: Int? }

pub type Identity {
  account_id: Int,
  token_hash: [u8; 32]?,         // None for the admin, whose token isn't stored.
  pub readonly works_for: Int?,  // Their tour operator, or none for the hotel's own staff.
}

pub type Router = http.Router<Identity>

fn account_name(identity: Identity) -> Text { "{identity.account_id}" }

// The admin's token is a setting. Every other is stored, as its hash.
pub fn sign_in(request: http.SignInRequest, admin_token: keys.Key) -> auth.SignIn<Identity> {
  proof = auth.verify_key("ADMIN_TOKEN", request.bearer(), admin_token) catch e {
    return auth.key_unavailable(e)
  }

  if proof is not none {
    admin = Identity { account_id: admin_id, token_hash: none, works_for: none }
    return auth.by_proof_lookup_with_id(proof, _ => :found(admin, Int(Role.manager)), account_name)
  }

  auth.by_hash_with_id(request.bearer(), hash => {
    owner = Accounts.whole().find_by_token<Account>("token_hash", hash) else return :unknown
    identity = Identity { account_id: owner.id, token_hash: hash, works_for: owner.operator_id }
    :found(identity, Int(owner.role))
  }, account_name)
}

// Anyone who is signed in. With `works_for`, they reach only that operator's rows.
pub check User { identity: Identity, works_for: Int? }

pub User is verbs.Caller<Identity> {
  checks = ["account"]

  fn admit(take by: SignedIn<Identity>, _: (), edit _tx: verbs.NoDatabase) -> User { user_of(by) }
}

// Reception, or a manager.
pub check Desk { pub user: User }

pub Desk is verbs.Caller<Identity> {
  checks = ["account", "hotel staff"]
  role = Int(Role.reception)

  fn admit(take by: SignedIn<Identity>, _: (), edit _tx: verbs.NoDatabase) -> Desk {
    Desk { user: user_of(by) }
  }
}

pub check Manager { pub user: User }

pub Manager is verbs.Caller<Identity> {
  checks = ["account", "hotel staff", "manager"]
  role = Int(Role.manager)

  fn admit(take by: SignedIn<Identity>, _: (), edit _tx: verbs.NoDatabase) -> Manager {
    Manager { user: user_of(by) }
  }
}

fn user_of(by: SignedIn<Identity>) -> User { User { identity: by.id, works_for: by.id.works_for } }

// Each account's token has an advisory lock in this class. Unlike a row's locks, those are granted
// in order, so a stream of writes can't hold off a revocation.
const token_locks = 4010

// Fails with 401 if the user's token has ended since they signed in, and otherwise keeps it from
// ending until the transaction has. No rows are handed out to be written without this.
fn User.hold_token(self, edit tx: Tx) {
  hash = @identity.token_hash else return
  tx.execute("select pg_advisory_xact_lock_shared({token_locks}::int, {@identity.account_id}::int)")
  if tx.one<Int>("select id from {Accounts.rows()} where token_hash = {hash}") is none {
    fail error.new(401, "the token has been revoked or replaced", "token_ended")
  }
}

// ## The hotel's own tables

// A manager whose token this transaction holds.
pub check Writing {}

pub fn Manager.writing(self, edit tx: Tx) -> Writing {
  @user.hold_token(edit tx)
  Writing {}
}

pub type Accounts {}

Accounts is tables.Shared {
  name = "account"
  fixed = ["role", "operator_id"]
}

pub fn Manager.accounts(self) -> sql.Rows<Accounts> { Accounts.rows().read_only() }
pub fn Writing.accounts(self) -> sql.Writable<Accounts, sql.Everyone> { Accounts.rows() }

// Ends the account's last token, once the writes that hold it are done.
pub fn Writing.set_token(self, edit tx: Tx, id: Int, hash: [u8; 32]?) {
  _ = error.found(tx.find<Account>(Accounts.rows(), id))
  tx.execute("select pg_advisory_xact_lock({token_locks}::int, {id}::int)")
  tx.must_change("update {Accounts.rows()} set token_hash = {hash} where id = {id}")
}

pub type RoomTypes {}
RoomTypes is tables.Shared { name = "room_type" }

pub RoomTypes is row_ids.Table {
  fn column() -> row_ids.Column { RoomTypes.whole().ids_in("code") }
}

pub fn room_types() -> sql.Rows<RoomTypes> { RoomTypes.rows().read_only() }
pub fn Writing.room_types(self) -> sql.Writable<RoomTypes, sql.Everyone> { RoomTypes.rows() }

// ## Each operator's tables

pub type Operators {}

Operators is tables.Shared {
  name = "tour_operator"
  fixed = ["currency"]
}

pub Operators is row_ids.Table {
  Key = Int
  fn column() -> row_ids.Column { Operators.whole().ids_in("id") }
}

pub fn User.operators(self) -> sql.Rows<Operators> {
  rows = Operators.rows().read_only()
  if @works_for is some(own) { rows.where("id = {own}") } else { rows }
}

pub fn Writing.operators(self) -> sql.Writable<Operators, sql.Everyone> { Operators.rows() }

// An operator whose row this transaction has locked. Its rows can only be written through one of
// these, so its changes take turns, across all copies of the server.
pub check Locked {
  pub id: Int,
  pub view: User,  // Reads this operator's rows, and no other's.
  pub today: Date,  // As of taking the lock, so that a request that waited can't beat a cutoff.
  pub is_by_hotel: Bool,  // False if the operator's own token took the lock.
}

// Fails with 404 unless the user may see this operator.
pub fn User.lock(self, edit tx: Tx, operator_id: Int) -> Locked {
  claim if succeeds { result.is_by_hotel == (@works_for is none) }

  if @works_for is some(own) and own != operator_id { fail error.not_found() }
  id = error.found(
    tx.one<Int>("select id from {Operators.rows()} where id = {operator_id} for update")
  )

  // This comes after the wait, so that a revocation doesn't have to wait too.
  @hold_token(edit tx)
  keep_to_indexes(edit tx)
  Locked {
    id,
    view: User { identity: @identity, works_for: id },
    today: calendar.today(),
    is_by_hotel: @works_for is none,
  }
}

// Postgres scans the whole of a table that its statistics show to be tiny, and keeps that plan,
// though one change can add 183,000 rows. A plan that has to scan now looks costly enough to be
// compiled, which would only slow it. Both settings last through the commit's checks.
fn keep_to_indexes(edit tx: Tx) {
  tx.execute("select set_config('enable_seqscan', 'off', true), set_config('jit', 'off', true)")
}

fn User.visible<T: sql.Named>(self, rows: sql.Writable<T, sql.Everyone>) -> sql.Rows<T> {
  all = rows.read_only()
  if @works_for is some(own) { all.where("operator_id = {own}") } else { all }
}

fn Locked.own<T: sql.Named>(
  self,
  take rows: sql.Writable<T, sql.Everyone>,
) -> sql.Writable<T, sql.Everyone> {
  rows.restrict_to("operator_id = {@id}")
}

pub type Blocks {}

Blocks is tables.Shared {
  name = "block"
  fixed = ["operator_id", "room_type", "night"]
}

pub Blocks is row_ids.Table {
  Key = Int
  fn column() -> row_ids.Column { Blocks.whole().ids_in("id") }
}

pub fn User.blocks(self) -> sql.Rows<Blocks> { @visible(Blocks.rows()) }
pub fn Locked.blocks(self) -> sql.Writable<Blocks, sql.Everyone> { @own(Blocks.rows()) }

pub type Bookings {}

Bookings is tables.Shared {
  name = "booking"
  fixed = ["operator_id", "reference"]
}

pub Bookings is row_ids.Table {
  Key = Int
  fn column() -> row_ids.Column { Bookings.whole().ids_in("id") }
}

pub fn User.bookings(self) -> sql.Rows<Bookings> { @visible(Bookings.rows()) }
pub fn Locked.bookings(self) -> sql.Writable<Bookings, sql.Everyone> { @own(Bookings.rows()) }

pub type Resales {}
Resales is tables.Shared { name = "resale" }

pub Resales is row_ids.Table {
  Key = Int
  fn column() -> row_ids.Column { Resales.whole().ids_in("id") }
}

// An operator sees how many of its rooms were resold, but not to whom.
pub fn Desk.resales(self) -> sql.Rows<Resales> { Resales.rows().read_only() }
pub fn Locked.resales(self) -> sql.Writable<Resales, sql.Everyone> { @own(Resales.rows()) }

pub type RoomNights {}
RoomNights is tables.Shared { name = "room_night" }

pub fn User.room_nights(self) -> sql.Rows<RoomNights> { @visible(RoomNights.rows()) }

pub fn Locked.room_nights(self) -> sql.Writable<RoomNights, sql.Everyone> {
  @own(RoomNights.rows())
}

pub type Invoices {}
Invoices is tables.Shared { name = "invoice" }

pub Invoices is row_ids.Table {
  Key = Int
  fn column() -> row_ids.Column { Invoices.whole().ids_in("id") }
}

pub fn User.invoices(self) -> sql.Rows<Invoices> { @visible(Invoices.rows()) }
pub fn Locked.invoices(self) -> sql.Writable<Invoices, sql.Everyone> { @own(Invoices.rows()) }

pub type InvoiceLines {}
InvoiceLines is tables.Shared { name = "invoice_line" }

pub fn User.invoice_lines(self) -> sql.Rows<InvoiceLines> { @visible(InvoiceLines.rows()) }

pub fn Locked.invoice_lines(self) -> sql.Writable<InvoiceLines, sql.Everyone> {
  @own(InvoiceLines.rows())
}

pub type CreditNotes {}
CreditNotes is tables.Shared { name = "credit_note" }

pub CreditNotes is row_ids.Table {
  Key = Int
  fn column() -> row_ids.Column { CreditNotes.whole().ids_in("id") }
}

pub fn User.credit_notes(self) -> sql.Rows<CreditNotes> { @visible(CreditNotes.rows()) }

pub fn Locked.credit_notes(self) -> sql.Writable<CreditNotes, sql.Everyone> {
  @own(CreditNotes.rows())
}

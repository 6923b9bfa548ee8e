// Who is calling, and which tables they may reach. A statement can't name a table, and has to take
// it from one of these functions, each of which asks for a caller in the right role.

import error
import json { Json }
import keys
import sql { Row }
import server/auth
import server/db { Tx }
import server/http { SignedIn }
import server/row_ids
import server/tables
import server/verbs

// ## Callers

// In order of rank, since the library knows a role by its number. Each may do what those before it
// may.
pub type Role = investor | bookkeeper | founder
pub Role is Json
pub Role is Row

// Who signed in, and with which stored token. ADMIN_TOKEN has no hash.
pub type User { account_id: Int, token_hash: [u8; 32]? }

// An investor, or anyone else who's signed in.
pub check Investor {}

pub Investor is verbs.Caller<User> {
  checks = ["token"]
  fn admit(take by: SignedIn<User>, _given: (), edit tx: Tx) -> Investor {
    by.id.check_token(edit tx)
    Investor {}
  }
}

// A bookkeeper, or a founder.
pub check Bookkeeper {}

pub Bookkeeper is verbs.Caller<User> {
  checks = ["token", "bookkeeper"]
  role = Int(Role.bookkeeper)
  fn admit(take by: SignedIn<User>, _given: (), edit tx: Tx) -> Bookkeeper {
    by.id.check_token(edit tx)
    Bookkeeper {}
  }
}

pub check Founder {}

pub Founder is verbs.Caller<User> {
  checks = ["token", "bookkeeper", "founder"]
  role = Int(Role.founder)
  fn admit(take by: SignedIn<User>, _given: (), edit tx: Tx) -> Founder {
    by.id.check_token(edit tx)
    Founder {}
  }
}

pub fn Founder.as_bookkeeper(self) -> Bookkeeper { Bookkeeper {} }

// A job has no caller. package.stet lets only reviews.stet call this.
pub fn founder_for_job() -> Founder { Founder {} }

// The first migration adds this account, which is a founder's.
const admin = User { account_id: 1, token_hash: none }

data TokenOwner is Row { id: Int, role: Role }

fn id_as_text(user: User) -> Text { "{user.account_id}" }

// The admin's token is a setting. Every other is stored, as its hash.
pub fn sign_in(request: http.SignInRequest, admin_token: keys.Key) -> auth.SignIn<User> {
  proof = auth.verify_key("ADMIN_TOKEN", request.bearer(), admin_token) catch e {
    return auth.key_unavailable(e)
  }

  if proof is not none {
    return auth.by_proof_lookup_with_id(proof, _ => :found(admin, Int(Role.founder)), id_as_text)
  }

  auth.by_hash_with_id(request.bearer(), find_user, id_as_text)
}

fn find_user(take hash: [u8; 32]) -> auth.LookupResult<User> {
  owner = Accounts.whole().find_by_token<TokenOwner>("token_hash", hash) else return :unknown
  :found(User { account_id: owner.id, token_hash: hash }, Int(owner.role))
}

// A token can be revoked after its request has signed in, so the transaction looks for it again.
fn User.check_token(self, edit tx: Tx) {
  hash = @token_hash else return
  if tx.one<Int>("select id from {Accounts.rows()} where token_hash = {hash}") is none {
    fail error.new(401, "that token has been revoked or replaced")
  }
}

// ## Accounts

pub type Accounts {}
Accounts is tables.Shared { name = "account" }

pub Accounts is row_ids.Table {
  Key = Int
  fn column() -> row_ids.Column { Accounts.whole().ids_in("id") }
}

pub fn accounts(_: Founder) -> sql.Writable<Accounts, sql.Everyone> { Accounts.rows() }

// ## The books

pub type Parties {}
Parties is tables.Shared { name = "party" }

pub Parties is row_ids.Table {
  Key = Int
  fn column() -> row_ids.Column { Parties.whole().ids_in("id") }
}

pub fn parties(_: Bookkeeper) -> sql.Writable<Parties, sql.Everyone> { Parties.rows() }

pub type Invoices {}
Invoices is tables.Shared { name = "invoice" }

pub Invoices is row_ids.Table {
  Key = Int
  fn column() -> row_ids.Column { Invoices.whole().ids_in("id") }
}

pub fn invoices(_: Bookkeeper) -> sql.Writable<Invoices, sql.Everyone> { Invoices.rows() }

pub type Payments {}
Payments is tables.Shared { name = "payment" }

pub fn payments(_: Bookkeeper) -> sql.Writable<Payments, sql.Everyone> { Payments.rows() }

pub type CashCounts {}
CashCounts is tables.Shared { name = "cash_count" }

pub fn cash_counts(_: Bookkeeper) -> sql.Writable<CashCounts, sql.Everyone> { CashCounts.rows() }

pub type Movements {}
Movements is tables.Shared { name = "movement" }

pub Movements is row_ids.Table {
  Key = Int
  fn column() -> row_ids.Column { Movements.whole().ids_in("id") }
}

pub fn movements(_: Bookkeeper) -> sql.Writable<Movements, sql.Everyone> { Movements.rows() }

pub type RecurringBills {}
RecurringBills is tables.Shared { name = "recurring" }

pub RecurringBills is row_ids.Table {
  Key = Int
  fn column() -> row_ids.Column { RecurringBills.whole().ids_in("id") }
}

pub fn recurring_bills(_: Bookkeeper) -> sql.Writable<RecurringBills, sql.Everyone> {
  RecurringBills.rows()
}

// ## The founders' plans

pub type Scenarios {}
Scenarios is tables.Shared { name = "scenario" }

pub Scenarios is row_ids.Table {
  Key = Int
  fn column() -> row_ids.Column { Scenarios.whole().ids_in("id") }
}

pub fn scenarios(_: Founder) -> sql.Writable<Scenarios, sql.Everyone> { Scenarios.rows() }

pub type ScenarioRates {}
ScenarioRates is tables.Shared { name = "scenario_rate" }

pub fn scenario_rates(_: Founder) -> sql.Writable<ScenarioRates, sql.Everyone> {
  ScenarioRates.rows()
}

pub type Snapshots {}
Snapshots is tables.Shared { name = "snapshot" }

pub fn snapshots(_: Founder) -> sql.Writable<Snapshots, sql.Everyone> { Snapshots.rows() }

// ## What's published

pub type Summaries {}
Summaries is tables.Shared { name = "summary" }

pub Summaries is row_ids.Table {
  Key = Int
  fn column() -> row_ids.Column { Summaries.whole().ids_in("id") }
}

pub fn summaries(_: Founder) -> sql.Writable<Summaries, sql.Everyone> { Summaries.rows() }

// This is all that an investor can reach.
pub fn published(_: Investor) -> sql.Rows<Summaries> { Summaries.rows().read_only() }

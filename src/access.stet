// Who is calling, and which tables they may reach. A statement can't name a table, and has to take
// it from one of these functions, each of which asks for a caller in the right role.

import json { Json }
import keys
import sql { Row }
import server/auth
import server/http { SignedIn }
import server/row_ids
import server/tables
import server/verbs

// ## Callers

// In order of rank, since the library knows a role by its number. Each may do what those before it
// may.
pub type Role = investor | bookkeeper | founder
pub Role is Json
pub Role is Row

// A bookkeeper, or a founder.
pub check Bookkeeper {}

pub Bookkeeper is verbs.Caller<Text> {
  checks = ["bookkeeper"]
  role = Int(Role.bookkeeper)
  fn admit(take _by: SignedIn<Text>, _given: (), edit _tx: verbs.NoDatabase) -> Bookkeeper {
    Bookkeeper {}
  }
}

pub check Founder {}

pub Founder is verbs.Caller<Text> {
  checks = ["bookkeeper", "founder"]
  role = Int(Role.founder)
  fn admit(take _by: SignedIn<Text>, _given: (), edit _tx: verbs.NoDatabase) -> Founder {
    Founder {}
  }
}

pub fn Founder.as_bookkeeper(self) -> Bookkeeper { Bookkeeper {} }

// A job has no caller. package.stet lets only reviews.stet call this.
pub fn founder_for_job() -> Founder { Founder {} }

// The first migration adds this account, which is a founder's.
const admin_id: Str = "1"

data TokenOwner is Row { id: Int, role: Role }

// The admin's token is a setting. Every other is stored, as its hash.
pub fn sign_in(request: http.SignInRequest, admin_token: keys.Key) -> auth.SignIn<Text> {
  proof = auth.verify_key("ADMIN_TOKEN", request.bearer(), admin_token) catch e {
    return auth.key_unavailable(e)
  }

  if proof is not none {
    return auth.by_proof_lookup(proof, _ => :found(copy admin_id, Int(Role.founder)))
  }

  auth.by_hash(request.bearer(), hash => {
    owner = Accounts.whole().find_by_token<TokenOwner>("token_hash", hash) else return :unknown
    :found("{owner.id}", Int(owner.role))
  })
}

// ## Accounts

pub type Accounts {}
Accounts is tables.Shared { name = "account" }

pub Accounts is row_ids.Table {
  Key = Int
  fn column() -> row_ids.Column { Accounts.whole().ids_in("id") }
}

pub fn accounts(_: Founder) -> sql.Writable<Accounts, sql.Everyone> { Accounts.rows() }

// ## The books

pub type Parties {}
Parties is tables.Shared { name = "party" }

pub Parties is row_ids.Table {
  Key = Int
  fn column() -> row_ids.Column { Parties.whole().ids_in("id") }
}

pub fn parties(_: Bookkeeper) -> sql.Writable<Parties, sql.Everyone> { Parties.rows() }

pub type Invoices {}
Invoices is tables.Shared { name = "invoice" }

pub Invoices is row_ids.Table {
  Key = Int
  fn column() -> row_ids.Column { Invoices.whole().ids_in("id") }
}

pub fn invoices(_: Bookkeeper) -> sql.Writable<Invoices, sql.Everyone> { Invoices.rows() }

pub type Payments {}
Payments is tables.Shared { name = "payment" }

pub fn payments(_: Bookkeeper) -> sql.Writable<Payments, sql.Everyone> { Payments.rows() }

pub type CashCounts {}
CashCounts is tables.Shared { name = "cash_count" }

pub fn cash_counts(_: Bookkeeper) -> sql.Writable<CashCounts, sql.Everyone> { CashCounts.rows() }

pub type Movements {}
Movements is tables.Shared { name = "movement" }

pub Movements is row_ids.Table {
  Key = Int
  fn column() -> row_ids.Column { Movements.whole().ids_in("id") }
}

pub fn movements(_: Bookkeeper) -> sql.Writable<Movements, sql.Everyone> { Movements.rows() }

pub type RecurringBills {}
RecurringBills is tables.Shared { name = "recurring" }

pub RecurringBills is row_ids.Table {
  Key = Int
  fn column() -> row_ids.Column { RecurringBills.whole().ids_in("id") }
}

pub fn recurring_bills(_: Bookkeeper) -> sql.Writable<RecurringBills, sql.Everyone> {
  RecurringBills.rows()
}

// ## The founders' plans

pub type Scenarios {}
Scenarios is tables.Shared { name = "scenario" }

pub Scenarios is row_ids.Table {
  Key = Int
  fn column() -> row_ids.Column { Scenarios.whole().ids_in("id") }
}

pub fn scenarios(_: Founder) -> sql.Writable<Scenarios, sql.Everyone> { Scenarios.rows() }

pub type ScenarioRates {}
ScenarioRates is tables.Shared { name = "scenario_rate" }

pub fn scenario_rates(_: Founder) -> sql.Writable<ScenarioRates, sql.Everyone> {
  ScenarioRates.rows()
}

pub type Snapshots {}
Snapshots is tables.Shared { name = "snapshot" }

pub fn snapshots(_: Founder) -> sql.Writable<Snapshots, sql.Everyone> { Snapshots.rows() }

// ## What's published

pub type Summaries {}
Summaries is tables.Shared { name = "summary" }

pub Summaries is row_ids.Table {
  Key = Int
  fn column() -> row_ids.Column { Summaries.whole().ids_in("id") }
}

pub fn summaries(_: Founder) -> sql.Writable<Summaries, sql.Everyone> { Summaries.rows() }

// This is all that an investor can reach.
pub fn published(_: SignedIn<Text>) -> sql.Rows<Summaries> { Summaries.rows().read_only() }

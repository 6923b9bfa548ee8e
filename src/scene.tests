// Helpers for tests that run the real server beside an empty database, on a simulated network and
// clock. The clock starts on Monday 2027-03-01, at 06:00 in Buenos Aires.
import json
import keys { FakeKeys }
import sql
import time
import server/db { Schema }
import server/scenarios { Reply, TestClient, as_user, checkpoint, kill, move_clock, start, wait }
import server/test_db
import ./access { Role }
import ./core/flows { PartyKind }
import ./core/money { Currency, Money }
import ./core/periods { Period }
import ./core/rates { PesosPerDollar }
import ./core/samples { date }
import ./core/schedules { Schedule }
import ./database
import ./main

const admin_token: Str = "the admin's token for tests"

// The test database accepts any client, so its password is empty.
pub fn test_keys() -> FakeKeys {
  FakeKeys.with_keys([("DATABASE_URL", "".bytes), ("ADMIN_TOKEN", admin_token.bytes)])
}

pub fn with_server(scene: fn()) { test_db.run(main.main, database.Migrations.steps, scene) }

// The server starts on books that already have these rows.
pub fn with_saved(inserts: [Sql], scene: fn()) {
  test_db.run(main.main, database.Migrations.steps, inserts: inserts, scene)
}

// Changes the server's date, and keeps its time of day.
pub fn set_today(day: Str) {
  in_buenos_aires = Moment.from_ms(checkpoint().at) - 3h
  today = date(time.format(in_buenos_aires)[..10])
  move_clock(24h * time.days_between(today, date(day)))
}

// Time passes quickest while the server is off.
pub fn skip_days(days: Int) {
  kill()
  wait(24h * days)
  start([])
}

pub fn with_token(name: Str, token: Str) -> TestClient {
  as_user(name).with_header("authorization", "Bearer {token}")
}

pub fn admin() -> TestClient { with_token("admin", admin_token) }

// Posts a new row, which has to be accepted, and returns its id.
pub fn add(client: TestClient, path: Str, body: Str) -> Int {
  reply = client.post(path, body)
  expect reply.status() == 201
  reply.int_at("id")
}

pub fn expect_refused(reply: Reply, field: Str) {
  expect reply.status() == 400 and reply.text_at("field") == field
}

pub fn join(name: Str, role: Role) -> TestClient {
  id = add(admin(), "/accounts", json.object().put("name", name).put("role", role).finish())
  with_token(name, admin().post("/accounts/{id}/token", "").text_at("token"))
}

pub fn add_party(name: Str, kind: PartyKind) -> Int {
  add(admin(), "/parties", json.object().put("name", name).put("kind", kind).finish())
}

pub fn invoice(
  party_id: Int,
  number: Str,
  currency: Currency,
  amount: Money,
  due_on: Str,
) -> json.Writer {
  json.object()
    .put("party_id", party_id)
    .put("number", number)
    .put("currency", currency)
    .put("amount", amount)
    .put("due_on", due_on)
}

pub fn enter(take body: json.Writer) -> Reply { admin().post("/invoices", body.finish()) }

// Enters an invoice, which has to be accepted, and returns its id.
pub fn add_invoice(take body: json.Writer) -> Int { add(admin(), "/invoices", body.finish()) }

pub fn pay(invoice_id: Int, amount: Money, paid_on: Str) -> Reply {
  body = json.object().put("amount", amount).put("paid_on", paid_on).finish()
  admin().post("/invoices/{invoice_id}/payments", body)
}

pub fn count_cash(day: Str, ars: Money, usd: Money) {
  body = json.object().put("ars", ars).put("usd", usd).finish()
  expect admin().put("/cash/counts/{day}", body).status() == 204
}

// Returns the body of a bill or a sale, whose title says how often it repeats.
pub fn repeating(
  repeats: Period,
  party_id: Int,
  currency: Currency,
  amount: Money,
  first_due_on: Str,
  ends_on: Str? = none,
) -> json.Writer {
  json.object()
    .put("party_id", party_id)
    .put("title", repeats)
    .put("repeats", repeats)
    .put("currency", currency)
    .put("amount", amount)
    .put("first_due_on", first_due_on)
    .put("ends_on", ends_on)
}

pub fn monthly(
  party_id: Int,
  currency: Currency,
  amount: Money,
  first_due_on: Str,
  ends_on: Str? = none,
) -> json.Writer {
  repeating(:monthly, party_id, currency, amount, first_due_on, ends_on)
}

// Returns the body of a bill in pesos that has these due dates.
pub fn scheduled(schedule: Schedule, party_id: Int, pesos: Money) -> json.Writer {
  ends_on = schedule.ends_on.map(day => "{day}")
  repeating(schedule.repeats, party_id, :ars, pesos, "{schedule.first_due_on}", ends_on)
}

data SentRaise is json.Json { starts_on: Text, amount: Money }

pub fn with_raises(take body: json.Writer, raises: [(Str, Money)]) -> json.Writer {
  body.put("raises", raises.map(((starts_on, amount)) => SentRaise { starts_on, amount }))
}

pub fn enter_bill(take body: json.Writer) -> Reply { admin().post("/recurring", body.finish()) }

// Enters a bill or a sale, which has to be accepted, and returns its id.
pub fn add_bill(take body: json.Writer) -> Int { add(admin(), "/recurring", body.finish()) }

pub fn change_bill(id: Int, take body: json.Writer) -> Reply {
  admin().patch("/recurring/{id}", body.finish())
}

data SentRate is json.Json { starts_on: Text, rate: PesosPerDollar }

pub fn scenario(name: Str, points: [(Str, PesosPerDollar)]) -> Text {
  sent = points.map(((starts_on, rate)) => SentRate { starts_on, rate })
  json.object().put("name", name).put("rates", sent).finish()
}

// It's 2027-01-08, we have just these pesos, and dollars cost 1,500 in the only scenario.
pub fn in_january(pesos: Money, steps: fn()) {
  with_server(() => {
    set_today("2027-01-08")
    count_cash("2027-01-08", pesos, 0)
    _ = add(admin(), "/scenarios", scenario("steady", [("2027-01-08", 1500)]))
    steps()
  })
}

// Acme paid three invoices last November, each 10 days late.
pub fn add_acme() -> Int {
  acme = add_party("Acme", :customer)
  for day in 1..=3 {
    paid = invoice(acme, "Nov {day}", :ars, 10, "2026-11-0{day}").put("paid_on", "2026-11-1{day}")
    _ = add_invoice(paid)
  }

  acme
}

pub fn shown() -> Reply { admin().get("/forecast") }

pub fn is_estimate(flow: json.Node) -> Bool { flow.at("label").text().ends_with("(estimate)") }

// Returns a line for each flow that the forecast expects.
pub fn expected_flows() -> List<Text> {
  json.parse(shown().body).at("expected").items().map(flow => {
    kind = if is_estimate(flow) { "estimate" } else { "invoice" }
    "{flow.at("day").text()} {flow.at("amount").at("ars").json()} {kind}"
  })
}

pub fn shortfall() -> Text { shown().json_at("scenarios.0.shortfall") }

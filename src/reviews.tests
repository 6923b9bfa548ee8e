import json
import keys
import server/scenarios { Reply, wait }
import ./core/calendar { days_after }
import ./core/flows { PartyKind }
import ./core/money { Currency, Money }
import ./core/samples { date }
import ./scene {
  add, add_bill, add_invoice, add_party, admin, count_cash, invoice, monthly, pay, set_today, shown,
  skip_days, with_server,
}

with scenarios
with Keys, keys.KeyChecks = scene.test_keys()

fn reasons(reply: Reply) -> List<Text> {
  List.filled_by(reply.int_at("causes.size"), i => reply.text_at("causes.{i}.reason"))
}

test "last week's forecast is saved unasked, and its miss is explained" {
  with_server(() => {
    count_cash("2027-03-01", 500_000, 0)
    (acme, cloud) = (add_party("Acme", :customer), add_party("Cloud", :supplier))
    _ = add_invoice(invoice(acme, "A-1", :ars, 80_000, "2027-03-03"))
    bill = add_bill(monthly(cloud, :usd, 100, "2027-03-05"))
    steady = add(admin(), "/scenarios", scene.scenario("steady", [("2027-03-01", 1000)]))
    wait(61m)

    // Acme doesn't pay, the bill and the dollar are both dearer, and a fee goes unrecorded.
    skip_days(5)
    real = invoice(cloud, "C-1", :usd, 110, "2027-03-05").put("recurring_id", bill)
    _ = add_invoice(real.put("paid_on", "2027-03-05"))
    _ = add(
      admin(),
      "/cash/movements",
      `{"day":"2027-03-05","note":"Bought","ars":-132000,"usd":110}`,
    )
    _ = admin().delete("/scenarios/{steady}")
    wait(61m)
    skip_days(2)
    count_cash("2027-03-08", 367_500, 0)

    found = admin().get("/forecast/review?scenario_id={steady}")
    expect found.json_at("forecast.closing") == `{"ars":480000.00,"usd":0.00}`
    expect found.json_at("miss") == `{"ars":-112500.00,"usd":0.00}`
    expect reasons(found)
      == ["not_received", "different_amount", "exchange_differed", "cash_count_differed"]
    expect found.json_at("causes.2.difference") == `{"ars":-32000.00,"usd":10.00}`
    expect found.json_at("causes.2.actual_rate") == "1200.0000"
    expect found.json_at("actual.closing") == shown().json_at("weeks.0.opening")

    expect admin().get("/forecast/review").json_at("miss") == `{"ars":-212500.00,"usd":100.00}`
    expect admin().get("/forecast/review?scenario_id=99").status() == 400
  })
}

test "a payment that's entered late corrects the opening, and isn't called missing" {
  with_server(() => {
    count_cash("2027-02-22", 1000, 0)
    expect admin().post("/forecast/snapshot", "").status() == 204
    receipt = add_invoice(invoice(add_party("Acme", :customer), "A-1", :ars, 70, "2027-03-03"))
    expect admin().post("/forecast/snapshot", "").status() == 204
    _ = pay(receipt, 70, "2027-02-26")

    skip_days(6)
    expect admin().get("/forecast/review?week=2027-03-03").status() == 400
    expect admin().get("/forecast/review").status() == 404

    skip_days(1)
    found = admin().get("/forecast/review?week=2027-03-03")
    expect reasons(found) == ["settled_before_the_week"]
    expect found.json_at("opening_difference.ars") == "70.00"
      and found.json_at("miss.ars") == "0.00"
  })
}

test "a debt that turns out to have been paid over a year ago isn't called unpaid" {
  with_server(() => {
    count_cash("2027-03-01", 1000, 0)
    forgotten = invoice(add_party("Cloud", :supplier), "C-1", :ars, 70, "2026-01-05")
    id = add_invoice(forgotten)
    expect admin().post("/forecast/snapshot", "").status() == 204
    expect pay(id, 70, "2026-01-05").status() == 201
    set_today("2027-03-08")
    expect reasons(admin().get("/forecast/review")) == ["settled_before_the_week"]
  })
}

// Returns its id. The customer has the same, since each has one sale.
fn add_sale(customer: Str, amount: Money, first_due_on: Str) -> Int {
  add_bill(monthly(add_party(customer, :customer), :ars, amount, first_due_on))
}

fn invoice_sale(sale: Int, amount: Money, due_on: Str) -> Int {
  body = invoice(sale, "1", :ars, amount, due_on).put("recurring_id", sale)
  add_invoice(body)
}

fn causes(reply: Reply) -> List<Text> {
  json.parse(reply.body).at("causes").items().map(cause => {
    (customer, _) = cause.at("label").text().cut(':')
    "{customer} {cause.at("reason").text()} {cause.at("difference").at("ars").json()}"
  })
}

test "a sale's due date, its invoice and its payments are one source" {
  with_server(() => {
    set_today("2027-01-04")
    count_cash("2027-01-04", 0, 0)
    (a, b) = (add_sale("A", 100, "2027-01-05"), add_sale("B", 200, "2027-01-06"))
    (c, d) = (add_sale("C", 300, "2027-01-01"), add_sale("D", 400, "2026-12-28"))
    _ = add_sale("E", 500, "2027-01-07")
    overdue = invoice_sale(d, 400, "2026-12-28")
    expect admin().post("/forecast/snapshot", "").status() == 204

    set_today("2027-01-08")
    expect pay(invoice_sale(a, 100, "2027-01-05"), 100, "2027-01-08").status() == 201
    expect pay(invoice_sale(b, 220, "2027-01-06"), 220, "2027-01-08").status() == 201
    expect pay(invoice_sale(c, 300, "2027-01-01"), 300, "2027-01-08").status() == 201
    expect pay(overdue, 400, "2027-01-08").status() == 201

    set_today("2027-01-11")
    found = admin().get("/forecast/review")
    expect found.json_at("miss.ars") == "220.00"
    expect causes(found) == [
      "B different_amount 20.00",
      "E not_received -500.00",
      "C overdue_collected 300.00",
      "D overdue_collected 400.00",
    ]
  })
}

test "a sale that was expected in a later week comes early, even if its invoice was overdue" {
  with_server(() => {
    count_cash("2027-03-01", 0, 0)
    (a, b) = (add_sale("A", 100, "2027-02-28"), add_sale("B", 200, "2027-03-02"))
    _ = scene.add_acme()
    overdue = invoice_sale(a, 100, "2027-02-28")
    expect admin().post("/forecast/snapshot", "").status() == 204
    expect pay(overdue, 100, "2027-03-01").status() == 201
    expect pay(invoice_sale(b, 200, "2027-03-02"), 200, "2027-03-01").status() == 201
    set_today("2027-03-08")
    expect causes(admin().get("/forecast/review"))
      == ["A earlier_than_forecast 100.00", "B earlier_than_forecast 200.00"]
  })
}

type DaysAgo = Int where 1 <= it <= 9921  // As far as 2000-01-01.
data OldPayment { kind: PartyKind, days_ago: DaysAgo, is_in_full: Bool }
type OldPayments = List<OldPayment> where it.size <= 5

test "an invoice is called unpaid just if some of it is, however long ago it was paid" (
  payments: OldPayments,
) {
  set_time_limit(120s)
  with_server(() => {
    count_cash("2027-03-01", 1000, 0)
    var ids = List<Int>()
    for i, paid in payments {
      body = invoice(add_party("{i}", paid.kind), "1", :ars, 70, "2027-03-03")
      ids.push(add_invoice(body))
    }

    expect admin().post("/forecast/snapshot", "").status() == 204
    var wanted = List<Text>()
    for i, paid in payments {
      paid_on = days_after(date("2027-03-01"), -paid.days_ago)
      expect pay(ids[i], if paid.is_in_full { 70 } else { 69 }, "{paid_on}").status() == 201
      unpaid = if paid.kind == :customer { "not_received" } else { "not_paid" }
      wanted.push(if paid.is_in_full { "settled_before_the_week" } else { unpaid })
    }

    set_today("2027-03-08")
    expect reasons(admin().get("/forecast/review")) == wanted
  })
}

// ## Part payments

// It's Friday 2027-01-08, and cash was counted on the Monday of the week before.
fn in_a_counted_week(steps: fn()) {
  with_server(() => {
    set_today("2027-01-08")
    count_cash("2026-12-28", 0, 0)
    steps()
  })
}

// Returns the reason, forecast, actual and difference of last week's cause, which has to be alone.
fn only_cause() -> Text {
  found = admin().get("/forecast/review")
  expect found.int_at("causes.size") == 1
  amounts = ["forecast", "actual", "difference"].map(side => found.json_at("causes.0.{side}.ars"))
  "{found.text_at("causes.0.reason")} {amounts.join(" ")}"
}

// Returns the only cause for an invoice of 1,000, of which 100 is paid before the forecast is
// saved, and `more` on the next day.
fn cause_after_part(kind: PartyKind, due_on: Str, paid_on: Str, more: Money) -> Text {
  var told = ""
  in_a_counted_week(() => {
    id = add_invoice(invoice(add_party("A", kind), "1", :ars, 1000, due_on))
    expect pay(id, 100, paid_on).status() == 201
    expect admin().post("/forecast/snapshot", "").status() == 204
    set_today("2027-01-11")
    if more > 0 { expect pay(id, more, "2027-01-09").status() == 201 }
    told = only_cause()
  })

  told
}

test "a part that was paid before the forecast was saved doesn't spoil the reason for the rest" {
  cases: List<(PartyKind, Text, Money, Text)> = [
    (:customer, "2026-12-09", 900, "overdue_collected 100.00 1000.00 900.00"),
    (:customer, "2027-01-18", 900, "earlier_than_forecast 100.00 1000.00 900.00"),
    (:customer, "2027-01-10", 0, "not_received 1000.00 100.00 -900.00"),
    (:supplier, "2027-01-10", 0, "not_paid -1000.00 -100.00 900.00"),
    (:customer, "2027-01-10", 400, "different_amount 1000.00 500.00 -500.00"),
  ]
  (kind, due_on, more, wanted) = each(cases)
  expect cause_after_part(kind, due_on, each("2027-01-04", "2027-01-08"), more) == wanted
}

test "a partly paid invoice whose rest is written off is called settled" {
  in_a_counted_week(() => {
    id = add_invoice(invoice(add_party("A", :customer), "1", :ars, 1000, "2027-01-10"))
    expect pay(id, 100, "2027-01-04").status() == 201
    expect admin().post("/forecast/snapshot", "").status() == 204
    expect admin().patch("/invoices/{id}", `{"amount":100}`).status() == 200
    set_today("2027-01-11")
    expect only_cause() == "settled_before_the_week 1000.00 100.00 -900.00"
  })
}

test "only a part that the forecast knew of, and that's still in the books, is set aside" {
  in_a_counted_week(() => {
    var ids = List<Int>()
    for name in ["Whole", "Deleted", "Afterward"] {
      body = invoice(add_party(name, :customer), "1", :ars, 1000, "2027-01-10")
      ids.push(add_invoice(body))
    }

    expect pay(ids[0], 1000, "2027-01-04").status() == 201
    mistake = pay(ids[1], 100, "2027-01-04").int_at("id")
    expect admin().post("/forecast/snapshot", "").status() == 204
    expect admin().patch("/invoices/{ids[0]}", `{"amount":1200}`).status() == 200
    expect pay(ids[0], 200, "2027-01-08").status() == 201
    expect admin().delete("/payments/{mistake}").status() == 204
    expect pay(ids[2], 100, "2027-01-04").status() == 201

    set_today("2027-01-11")
    expect causes(admin().get("/forecast/review")) == [
      "Whole different_amount 200.00",
      "Deleted not_received -1000.00",
      "Afterward different_amount -900.00",
    ]
  })
}

type Workday = Int where 0 <= it <= 4
type Parts = List<Workday> where 1 <= it.size <= 2

table Due            | days_ahead: Int {
  long_ago           | -30
  this_week          | 1
  later              | 10
  after_the_forecast | 120
}

// What's entered after the forecast is saved, with the day that a payment is dated.
table Dated   | day: Str {
  week_before | "2027-01-03"
  saved_on    | "2027-01-08"
  sunday      | "2027-01-10"
  week_after  | "2027-01-11"
}

type Sequel = pay_some(Dated) | pay_rest(Dated) | write_off | add_charge
type Sequels = List<Sequel> where it.size <= 3
data Story { kind: PartyKind, currency: Currency, due: Due, is_for_bill: Bool, parts: Parts }

// Enters an invoice for 1,000 with a party of its own, and pays 100 for each part.
fn Story.begin(self, name: Str, monday: Str) -> Int {
  (party, due_on) = (add_party(name, @kind), "{days_after(date("2027-01-08"), @due.days_ahead)}")
  var body = invoice(party, "1", @currency, 1000, due_on)
  if @is_for_bill {
    bill = add_bill(monthly(party, @currency, 900, due_on, ends_on: due_on))
    body = body.put("recurring_id", bill)
  }

  id = add_invoice(body)
  for day in @parts {
    expect pay(id, 100, "{days_after(date(monday), day)}").status() == 201
  }

  id
}

// A payment is refused if nothing is left to pay.
fn Sequel.enter(self, id: Int) {
  before = admin().get("/invoices/{id}")
  (amount, paid) =
    (json.decode<Money>(before.json_at("amount")), json.decode<Money>(before.json_at("paid")))
  _ = match self {
    :pay_some(dated) => pay(id, 100, dated.day)
    :pay_rest(dated) => pay(id, amount - paid, dated.day)
    :write_off => admin().patch("/invoices/{id}", json.object().put("amount", paid).finish())
    :add_charge =>
      admin().patch("/invoices/{id}", json.object().put("amount", amount + 50).finish())
  }
}

fn reasons_for(party: Str, review: Reply) -> List<Text> {
  own = json.parse(review.body)
    .at("causes")
    .items()
    .filter(cause => cause.at("label").text().starts_with(party))
  own.map(cause => "{cause.at("reason").text()} {cause.at("difference").json()}")
}

test "an invoice gets the same reason whether its first parts came that week or the week before" (
  story: Story,
  sequels: Sequels,
) {
  set_time_limit(120s)
  in_a_counted_week(() => {
    twins = [story.begin("This", "2027-01-04"), story.begin("Last", "2026-12-28")]
    expect admin().post("/forecast/snapshot", "").status() == 204
    set_today("2027-01-11")
    for sequel in sequels {
      for id in twins { sequel.enter(id) }
    }

    found = admin().get("/forecast/review")
    expect reasons_for("This", found) == reasons_for("Last", found)
  })
}

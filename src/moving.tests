// Moving the day on which a bill falls due.
import json
import keys
import tasks
import time { Date }
import server/scenarios { Reply }
import ./core/calendar { days_after }
import ./core/flows { PartyKind }
import ./core/money { Money }
import ./core/periods { Period }
import ./core/samples { date }
import ./core/schedules { Schedule }
import ./scene {
  add, add_acme, add_bill, add_invoice, add_party, admin, change_bill, enter, enter_bill,
  expect_refused, expected_flows, in_january, invoice, join, monthly, repeating, scheduled,
  set_today, shortfall, shown, with_raises,
}

with scenarios
with Keys, keys.KeyChecks = scene.test_keys()

fn to(first_due_on: Str?) -> json.Writer { json.object().put("first_due_on", first_due_on) }

// The due dates that this move drops aren't owed.
fn corrected_to(first_due_on: Str) -> json.Writer { to(first_due_on).put("is_correction", true) }

// Returns the reply, after checking that nothing was saved.
fn refused(id: Int, take body: json.Writer, status: Int) -> Reply {
  before = admin().get("/recurring").body
  reply = change_bill(id, body.put("title", "new"))
  expect reply.status() == status and admin().get("/recurring").body == before
  reply
}

// Returns its id. The landlord is party 1.
fn add_rent(amount: Money, first_due_on: Str, ends_on: Str? = none) -> Int {
  landlord = add_party("Landlord", :supplier)
  add_bill(monthly(landlord, :ars, amount, first_due_on, ends_on))
}

fn invoice_for(bill: Int, due_on: Str, amount: Money = 110) -> json.Writer {
  invoice(1, due_on, :ars, amount, due_on).put("recurring_id", bill)
}

// The days on which this amount is expected, without their year.
fn days_of(amount: Money) -> Text {
  expected_flows()
    .filter(line => line.contains(" {amount} "))
    .map(line => "{line[5..10]}")
    .join(" ")
}

test "moving the rent moves the shortfall, but not a summary's" {
  in_january(1_000_000, () => {
    rent = add_rent(400_000, "2027-01-10")
    expect shortfall() == `{"day":"2027-03-10","week":10,"missing_ars":200000.00}`
    summary = add(admin(), "/summaries", `{"scenario_id":1}`)

    moved = change_bill(rent, to("2027-01-20"))
    expect moved.int_at("id") == rent and moved.text_at("first_due_on") == "2027-01-20"
    expect admin().get("/recurring").json_at("items.0") == moved.body
    expect days_of(-400_000) == "01-20 02-20 03-20"
    expect shortfall() == `{"day":"2027-03-20","week":11,"missing_ars":200000.00}`
    expect admin().get("/summaries/{summary}").text_at("figures.shortfall.day") == "2027-03-10"
  })
}

test "a payroll and a weekly bill are each moved alone" {
  in_january(0, () => {
    (team, cleaner) = (add_party("Team", :payroll), add_party("Cleaner", :supplier))
    wages = add_bill(monthly(team, :ars, 900, "2027-01-25"))
    cleaning = add_bill(repeating(:weekly, cleaner, :ars, 5, "2027-03-15"))

    expect change_bill(wages, to("2027-01-31")).status() == 200
    expect days_of(-900) == "01-31 02-28 03-31" and days_of(-5) == "03-15 03-22 03-29"
    expect change_bill(cleaning, corrected_to("2027-03-24")).status() == 200
    expect days_of(-900) == "01-31 02-28 03-31" and days_of(-5) == "03-24 03-31"
  })
}

test "a raise stays on its own day, and applies to the new dates" {
  in_january(0, () => {
    plain = monthly(add_party("Landlord", :supplier), :ars, 100, "2027-01-10")
    added = enter_bill(with_raises(plain, [("2027-02-15", 120)]))
    expect days_of(-100) == "01-10 02-10" and days_of(-120) == "03-10"
    for _ in 0..2 {
      expect change_bill(1, to("2027-01-20")).body == added.body.replace("2027-01-10", "2027-01-20")
      expect days_of(-100) == "01-20" and days_of(-120) == "02-20 03-20"
    }
  })
}

test "a sale that's moved into the past is unbilled" {
  in_january(0, () => {
    sale = add_bill(monthly(add_acme(), :ars, 100, "2027-01-15"))
    keeper = join("kim", :bookkeeper)
    expect keeper.patch("/recurring/{sale}", to("2027-01-05").finish()).status() == 200

    expect shown().int_at("unbilled.size") == 1
      and shown().text_at("unbilled.0.due_on") == "2027-01-05"
    expect expected_flows() == ["2027-02-15 100.00 estimate", "2027-03-15 100.00 estimate"]
    listed = json.parse(keeper.get("/unbilled?through=2027-02-28").body)
    expect listed.at("items").items().map(item => "{item.at("due_on").text()}")
      == ["2027-01-05", "2027-02-05"]
  })
}

test "a move is checked against the end that's sent, or else the one that's saved" {
  in_january(0, () => {
    rent = add_rent(100, "2027-01-10", ends_on: "2027-03-25")
    expect refused(rent, to("2027-03-26"), 400).text_at("field") == "ends_on"
    expect refused(rent, to("2027-02-02").put("ends_on", "2027-02-01"), 400).text_at("field")
      == "ends_on"
    expect change_bill(rent, corrected_to("2027-03-25")).text_at("ends_on") == "2027-03-25"
    no_end: Str? = none
    expect change_bill(rent, to("2027-03-26").put("ends_on", no_end)).status() == 200
    expect expected_flows() == ["2027-03-26 -100.00 estimate"]
    expect change_bill(rent, to("2027-02-01").put("ends_on", "2027-02-01")).status() == 200
    expect expected_flows() == ["2027-02-01 -100.00 estimate"]
  })
}

test "a new date has the same limits as on entry, and the one that it has is always fine" {
  in_january(0, () => {
    rent = add_rent(100, "2027-01-10")
    for wrong in [to("2026-01-07"), to(none), to("2100-01-01"), to("2027-02-30")] {
      expect refused(rent, wrong, 400).text_at("field") == "first_due_on"
    }

    investor = join("ivo", :investor)
    expect investor.patch("/recurring/{rent}", to("2027-01-20").finish()).status() == 403
    expect change_bill(rent, to("2026-01-08")).status() == 200
    expect days_of(-100) == "01-08 ".repeat(13) + "02-08 03-08"

    set_today("2027-02-07")
    expect change_bill(rent, to("2026-01-08").put("title", "rent")).text_at("title") == "rent"
    expect change_bill(rent, json.object().put("amount", 5)).text_at("first_due_on") == "2026-01-08"
    expect refused(rent, to("2026-01-09"), 400).text_at("field") == "first_due_on"
  })
}

test "a move can't change the party, the currency or how often it repeats" {
  in_january(0, () => {
    (rent, body) = (add_rent(100, "2027-01-10"), to("2027-01-20"))
    other = add_party("Other", :supplier)
    expect refused(rent, body.put("party_id", other), 400).text_at("field") == "party_id"
    expect refused(rent, body.put("currency", "usd"), 400).text_at("field") == "currency"
    expect refused(rent, body.put("repeats", "weekly"), 400).text_at("field") == "repeats"
  })
}

// ## Bills that have invoices

test "an invoice that comes after a move replaces one of the new dates" {
  in_january(0, () => {
    rent = add_rent(100, "2027-01-10")
    expect change_bill(rent, to("2027-01-20")).status() == 200
    for_old_date = enter(invoice_for(rent, "2027-01-10"))
    expect_refused(for_old_date, "replaces")
    expect enter(invoice_for(rent, "2027-01-21")).text_at("replaces") == "2027-01-20"
    expect days_of(-110) == "01-21" and days_of(-100) == "02-20 03-20"
  })
}

test "a month that has its invoice isn't counted again, so the move starts with the next" {
  kind = each(PartyKind.all)
  in_january(0, () => {
    bill = add_bill(monthly(add_party("Them", kind), :ars, 100, "2027-01-10"))
    january = enter(invoice_for(bill, "2027-01-10"))
    for is_additional in [false, true] {
      reply = refused(bill, to("2027-01-20").put("is_additional", is_additional), 409)
      expect reply.text_at("code") == "period_invoiced"
      expect reply.text_at("error").contains("2027-01-20 is in the same period as invoice 1,")
    }

    expect change_bill(bill, to("2027-02-20")).status() == 200
    sign = if kind == :customer { 1 } else { -1 }
    expect days_of(Money(110 * sign)) == "01-10" and days_of(Money(100 * sign)) == "02-20 03-20"
    expect admin().get("/invoices/1").body == january.body

    // The invoice still counts, though the bill no longer has its date.
    expect refused(bill, to("2027-01-20"), 409).text_at("code") == "period_invoiced"
    expect change_bill(bill, to("2027-02-05")).status() == 200
    expect change_bill(bill, to("2027-01-10")).status() == 200
    expect days_of(Money(100 * sign)) == "02-10 03-10"
  })
}

test "a change that's wrong in several ways is refused for its end, start, raises and period" {
  in_january(0, () => {
    rent = add_rent(100, "2027-01-10")
    _ = add_invoice(invoice_for(rent, "2027-01-10"))
    twice: List<(Str, Money)> = [("2027-02-01", 110), ("2027-02-01", 120)]
    too_old = with_raises(to("2025-06-01"), twice)
    expect refused(rent, too_old.put("ends_on", "2025-05-01"), 400).text_at("field") == "ends_on"
    expect refused(rent, too_old, 400).text_at("field") == "first_due_on"
    expect refused(rent, with_raises(to("2027-01-20"), twice), 400).text_at("field") == "raises"
    expect refused(rent, to("2027-01-20"), 409).text_at("code") == "period_invoiced"
  })
}

test "a value that can't be read or saved is refused before a flag, an unknown name or a 409" {
  in_january(0, () => {
    rent = add_rent(100, "2027-01-10")
    _ = add_invoice(invoice_for(rent, "2027-01-10"))
    for extra in ["is_correction", "unknown"] {
      expect_refused(change_bill(rent, to("soon").put(extra, "yes")), "first_due_on")
    }

    with_nul = to("2027-01-20").put("title", "a\u{0}")
    expect refused(rent, with_nul, 400).text_at("error") == "a value is invalid"
  })
}

// README.md warns of this.
test "an invoice that's deleted after a move leaves no estimate, and comes back as a one-off" {
  in_january(0, () => {
    rent = add_rent(100, "2027-01-10")
    january = add_invoice(invoice_for(rent, "2027-01-10"))
    expect change_bill(rent, to("2027-02-20")).status() == 200
    expect admin().delete("/invoices/{january}").status() == 204
    later: List<Text> = ["2027-02-20 -100.00 estimate", "2027-03-20 -100.00 estimate"]
    expect expected_flows() == later

    expect_refused(enter(invoice_for(rent, "2027-01-10").put("replaces", "2027-01-10")), "replaces")
    _ = add_invoice(invoice(1, "Jan", :ars, 110, "2027-01-10").put("is_one_off", true))
    expect expected_flows() == ["2027-01-10 -110.00 invoice"] + later
  })
}

test "a later end can't take a bill that was moved into a month that has its invoice" {
  in_january(0, () => {
    rent = add_rent(100, "2027-01-10")
    march = add_invoice(invoice_for(rent, "2027-03-10"))
    expect scene.pay(march, 110, "2027-01-08").status() == 201
    expect change_bill(rent, to("2027-01-20").put("ends_on", "2027-03-19")).status() == 200
    longer = json.object().put("ends_on", "2027-03-20")
    expect refused(rent, longer, 409).text_at("code") == "period_invoiced"
  })
}

test "a bill is moved next to another invoice of its party only if it's additional" {
  in_january(0, () => {
    rent = add_rent(100, "2027-01-10")
    repairs = invoice(1, "Repairs", :ars, 7, "2027-03-23").put("is_one_off", true)
    _ = add_invoice(repairs)
    expect refused(rent, to("2027-01-20"), 409).text_at("code") == "invoice_nearby"
    expect change_bill(rent, to("2027-01-20").put("is_additional", true)).status() == 200
    expect change_bill(rent, corrected_to("2027-02-20")).status() == 200  // It gains no date.
  })
}

test "a review after a move still adds up, against the dates that were forecast" {
  in_january(1000, () => {
    rent = add_rent(100, "2027-01-10")
    expect admin().post("/forecast/snapshot", "").status() == 204
    expect change_bill(rent, to("2027-01-08")).status() == 200
    january = add_invoice(invoice_for(rent, "2027-01-08"))
    expect scene.pay(january, 110, "2027-01-08").status() == 201

    set_today("2027-01-11")
    found = admin().get("/forecast/review")
    expect found.json_at("miss.ars") == "-10.00"
    causes = json.parse(found.body).at("causes").items().map(cause => {
      due_on = cause.at("source").at("due_on").text()
      "{due_on} {cause.at("reason").text()} {cause.at("difference").at("ars").json()}"
    })

    expect causes == ["2027-01-10 not_paid 100.00", "2027-01-08 not_in_forecast -110.00"]
  })
}

// ## Dates that have no invoice

// Checks that nothing was saved, and returns the due date that the refusal names.
fn dropped(id: Int, take body: json.Writer) -> Text {
  reply = refused(id, body, 409)
  expect reply.text_at("code") == "due_date_dropped"
  "{reply.text_at("error").trim_prefix("the due date ")[..10]}"
}

test "rent that's late isn't erased by a move" {
  in_january(1_300_000, () => {
    rent = add_rent(400_000, "2026-12-10")
    expect shortfall() == `{"day":"2027-03-10","week":10,"missing_ars":300000.00}`
    before = shown().body
    expect dropped(rent, to("2027-01-20")) == "2026-12-10"
    expect dropped(rent, to("2027-01-20").put("is_additional", true)) == "2026-12-10"
    expect shown().body == before

    expect change_bill(rent, to("2026-12-20")).status() == 200
    expect shortfall() == `{"day":"2027-03-20","week":11,"missing_ars":300000.00}`

    expect change_bill(rent, corrected_to("2027-01-20")).status() == 200 and shortfall() == "null"
    expect refused(rent, to("2027-02-20"), 409).text_at("error")
      == "the due date 2027-01-20 would be dropped, so enter its invoice, move ends_on, "
        + `or send "is_correction": true if it isn't owed`
  })
}

test "a move past an invoiced month waits for the invoice of the month before" {
  kind = each(PartyKind.all)
  in_january(0, () => {
    bill = add_bill(monthly(add_party("Them", kind), :ars, 100, "2027-01-10"))
    _ = add_invoice(invoice_for(bill, "2027-02-10"))
    for body in [to("2027-01-20"), corrected_to("2027-01-20")] {
      expect refused(bill, body, 409).text_at("code") == "period_invoiced"
    }

    expect dropped(bill, to("2027-03-20")) == "2027-01-10"
    _ = add_invoice(invoice_for(bill, "2027-01-10", amount: 105))
    expect change_bill(bill, to("2027-03-20")).status() == 200
    sign = if kind == :customer { "" } else { "-" }
    expect expected_flows() == [
      "2027-01-10 {sign}105.00 invoice",
      "2027-02-10 {sign}110.00 invoice",
      "2027-03-20 {sign}100.00 estimate",
    ]
  })
}

test "a last instalment isn't moved past the end, unless an end is sent that leaves it out" {
  (end, days) = each(("2027-03-20", "01-20 02-20 03-20"), ("2027-02-25", "01-20 02-20"))
  in_january(0, () => {
    loan = add_rent(100, "2027-01-10", ends_on: "2027-03-10")
    expect dropped(loan, to("2027-01-20")) == "2027-03-10"
    expect dropped(loan, to("2027-01-20").put("ends_on", "2027-03-10")) == "2027-03-10"
    expect change_bill(loan, to("2027-01-20").put("ends_on", end)).status() == 200
    expect days_of(-100) == days
  })
}

test "a payroll reaches the month's end once February has its invoice" {
  in_january(0, () => {
    wages = add_bill(monthly(add_party("Us", :payroll), :ars, 100, "2027-01-25"))
    _ = add_invoice(invoice_for(wages, "2027-01-25"))
    expect dropped(wages, to("2027-03-31")) == "2027-02-25"
    _ = add_invoice(invoice_for(wages, "2027-02-28"))
    expect change_bill(wages, to("2027-03-31")).status() == 200
    expect days_of(-110) == "01-25 02-28" and days_of(-100) == "03-31"
  })
}

test "a weekly bill may move within its week" {
  in_january(0, () => {
    cleaning = add_bill(repeating(:weekly, add_party("Cleaner", :supplier), :ars, 5, "2027-03-15"))
    expect dropped(cleaning, to("2027-03-24")) == "2027-03-15"
    expect change_bill(cleaning, to("2027-03-17")).status() == 200
  })
}

test "a dropped date is the last refusal, and a correction skips no other" {
  in_january(0, () => {
    rent = add_rent(100, "2027-01-10", ends_on: "2027-06-30")
    repairs = invoice(1, "Repairs", :ars, 7, "2027-03-23").put("is_one_off", true)
    _ = add_invoice(repairs)
    for is_correction in [false, true] {
      (late, near) = (to("2027-07-01"), to("2027-02-20"))
      expect refused(rent, late.put("is_correction", is_correction), 400).text_at("field")
        == "ends_on"
      expect refused(rent, near.put("is_correction", is_correction), 409).text_at("code")
        == "invoice_nearby"
    }

    expect dropped(rent, to("2027-02-20").put("is_additional", true)) == "2027-01-10"
    expect change_bill(rent, corrected_to("2027-02-20").put("is_additional", true)).status() == 200
  })
}

// README.md warns of this.
test "two instalments can share one new date" {
  in_january(0, () => {
    loan = add_rent(100, "2027-01-25", ends_on: "2027-03-25")
    expect change_bill(loan, to("2027-02-05")).status() == 200 and days_of(-100) == "02-05 03-05"
  })
}

// README.md's rule, written apart from the code's.
fn is_same_period(repeats: Period, a: Date, b: Date) -> Bool {
  (half, months) = match repeats {
    :weekly => (3, 0)
    :every_two_weeks => (7, 0)
    :monthly => (15, 1)
    :quarterly => (46, 3)
    :twice_a_year => (92, 6)
    :yearly => (183, 12)
  }

  if time.days_between(a, b).abs() <= half { return true }
  if months == 0 { return a.monday() == b.monday() }
  a.year == b.year and Int(a.month).ceil_div(months) == Int(b.month).ceil_div(months)
}

// A draw counts in sevenths of the bill's period, so that it's as likely to matter for each.
type Sevenths = Int where -7 <= it <= 24
type Length = Int where 0 <= it <= 30
type Index = Int where 0 <= it <= 2
type End = kept | cleared | sent(Length)
data Move { by: Sevenths, end: End }
type Moves = List<Move> where 1 <= it.size <= 4
type Indexes = List<Index> where it.size <= 2

fn Schedule.later(self, day: Date, sevenths: Int) -> Date {
  days_after(day, time.days_between(@first_due_on, @due_date(1)) * sevenths / 7)
}

// Tries the move, and returns the schedule that the bill then has.
fn expect_no_period_emptied(before: Schedule, invoiced: [Date], drawn: Move) -> Schedule {
  first_due_on = max(before.later(before.first_due_on, drawn.by), date("2026-01-08"))
  ends_on = match drawn.end {
    :kept => before.ends_on
    :cleared => none
    :sent(length) => before.later(first_due_on, length)
  }

  if ends_on is some(end) and end < first_due_on { return before }
  moved = Schedule { ..before, first_due_on, ends_on }
  new_dates = moved.due_dates_through(moved.due_date(8))
  emptied = before.due_dates_through(ends_on else moved.due_date(6)).first_where(due => {
    not invoiced.has(due) and not new_dates.any(new => is_same_period(moved.repeats, due, new))
  })

  body = to("{first_due_on}")
  reply = change_bill(1, if drawn.end == :kept { body } else { body.put("ends_on", ends_on) })
  if reply.status() == 200 {
    expect emptied is none
    return moved
  }

  is_doubled = invoiced.any(day => {
    new_dates.any(new => new != day and is_same_period(moved.repeats, day, new))
  })

  if not is_doubled {
    expect reply.text_at("code") == "due_date_dropped"
    expect emptied is some(due) and reply.text_at("error").contains("{due}")
  }

  before
}

test "no move leaves the period of a due date that has no invoice empty" (
  kind: PartyKind,
  repeats: Period,
  starts_in: Sevenths,
  length: Length?,
  invoiced: Indexes,
  moves: Moves,
) {
  set_time_limit(120s)
  in_january(0, () => {
    first_due_on = days_after(date("2027-01-08"), starts_in)
    var schedule = Schedule { repeats, first_due_on }
    schedule.ends_on = length.map(sevenths => schedule.later(first_due_on, sevenths))
    bill = add_bill(scheduled(schedule, add_party("Them", kind), 100))

    var replaced = List<Date>()
    for index, due in schedule.due_dates_through(schedule.due_date(2)) {
      if not invoiced.any(chosen => chosen == index) { continue }
      _ = add_invoice(invoice_for(bill, "{due}"))
      replaced.push(due)
    }

    for drawn in moves {
      schedule = expect_no_period_emptied(schedule, replaced, drawn)
    }
  })
}

// ## At the same time

test "of a move and an invoice for the old date that are sent at once, one is refused" {
  set_time_limit(120s)
  in_january(0, () => {
    rent = add_rent(100, "2027-01-10")
    (moved, january) = simulate(only: [], () => {
      tasks.all(
        () => change_bill(rent, to("2027-01-20")),
        () => enter(invoice_for(rent, "2027-01-10")),
      )
    })

    expect (moved.status(), january.status()) is (200, 400) | (409, 201)
    expect expected_flows().size == 3
  })
}

test "a move and a new amount that are sent at once are both kept" {
  set_time_limit(120s)
  in_january(0, () => {
    rent = add_rent(100, "2027-01-10")
    _ = simulate(only: [], () => {
      tasks.all(
        () => change_bill(rent, to("2027-01-20")),
        () => change_bill(rent, json.object().put("amount", 120)),
      )
    })

    expect days_of(-120) == "01-20 02-20 03-20"
  })
}

// A bill's new due dates keep clear of the invoices that its party already has.
import json
import keys
import tasks
import time { Date }
import server/scenarios { Reply }
import ./core/calendar { days_after }
import ./core/money { Currency }
import ./core/periods { Period }
import ./core/samples { date }
import ./core/schedules { Schedule }
import ./scene {
  add_bill, add_invoice, add_party, admin, change_bill, enter, enter_bill, expected_flows,
  in_january, invoice, monthly, scheduled, shortfall, with_server,
}

with scenarios
with Keys, keys.KeyChecks = scene.test_keys()

fn ending(ends_on: Str?) -> json.Writer { json.object().put("ends_on", ends_on) }

fn expect_nearby(reply: Reply, due: Str, invoice_id: Int) {
  expect reply.status() == 409
  expect reply.text_at("code") == "invoice_nearby"
  for words in [due, "invoice {invoice_id},", "start a bill after", `"is_additional": true`] {
    expect reply.text_at("error").contains(words)
  }
}

// The landlord is party 1, and has invoice 1 for January's rent.
fn with_rent_invoice(steps: fn()) {
  in_january(1_000_000, () => {
    landlord = add_party("Landlord", :supplier)
    _ = add_invoice(invoice(landlord, "Jan", :ars, 400_000, "2027-01-15"))
    steps()
  })
}

test "rent that's entered after its first invoice doesn't count January twice" {
  with_rent_invoice(() => {
    refused = enter_bill(monthly(1, :ars, 400_000, "2027-01-15"))
    expect_nearby(refused, "2027-01-15", 1)
    expect admin().get("/recurring").int_at("items.size") == 0

    _ = add_bill(monthly(1, :ars, 400_000, "2027-02-15"))
    expect expected_flows() == [
      "2027-01-15 -400000.00 invoice",
      "2027-02-15 -400000.00 estimate",
      "2027-03-15 -400000.00 estimate",
    ]
    expect shortfall() == `{"day":"2027-03-15","week":11,"missing_ars":200000.00}`
  })
}

test "a bill that's said to be additional is counted on top of the invoice" {
  with_rent_invoice(() => {
    _ = add_bill(monthly(1, :ars, 400_000, "2027-01-15").put("is_additional", true))
    expect shortfall() == `{"day":"2027-02-15","week":7,"missing_ars":200000.00}`
  })
}

test "a bill that's wrong in another way is refused for that first" {
  with_rent_invoice(() => {
    expect enter_bill(monthly(1, :ars, 5, "2025-01-15")).text_at("field") == "first_due_on"
    backward = monthly(1, :ars, 5, "2027-01-15", ends_on: "2027-01-14")
    expect enter_bill(backward).text_at("field") == "ends_on"
  })
}

test "a paid invoice in dollars stops a later due date, whether a bill is new or goes on longer" {
  in_january(0, () => {
    (cloud, other) = (add_party("Cloud", :supplier), add_party("Other", :supplier))
    paid = invoice(cloud, "C-1", :usd, 50, "2027-03-18").put("paid_on", "2027-01-08")
    id = add_invoice(paid)
    endless = enter_bill(monthly(cloud, :ars, 5, "2027-01-15"))
    expect_nearby(endless, "2027-03-15", id)

    bill = add_bill(monthly(cloud, :ars, 5, "2027-01-15", ends_on: "2027-02-15"))
    expect change_bill(bill, json.object().put("title", "hosting")).status() == 200
    expect_nearby(change_bill(bill, ending(none)), "2027-03-15", id)
    expect admin().get("/recurring").text_at("items.0.ends_on") == "2027-02-15"
    expect change_bill(bill, ending(none).put("is_additional", true)).status() == 200
    expect not admin().get("/recurring").contains("2027-02-15")

    _ = add_invoice(invoice(other, "O-1", :usd, 50, "2027-03-19"))
    _ = add_bill(monthly(other, :ars, 5, "2027-01-15"))
  })
}

test "a raise doesn't count a payroll run that's already invoiced twice" {
  in_january(10_000_000, () => {
    team = add_party("Team", :payroll)
    wages = add_bill(monthly(team, :ars, 3_000_000, "2027-01-25"))
    february = invoice(team, "Feb", :ars, 3_300_000, "2027-03-04").put("recurring_id", wages)
    id = add_invoice(february.put("replaces", "2027-02-25"))
    for body in [ending("2027-01-31"), ending(none), ending("2027-01-31")] {
      expect change_bill(wages, body).status() == 200
    }

    too_soon = enter_bill(monthly(team, :ars, 3_300_000, "2027-02-25"))
    expect_nearby(too_soon, "2027-02-25", id)
    _ = add_bill(monthly(team, :ars, 3_300_000, "2027-03-25"))
    expect expected_flows() == [
      "2027-01-25 -3000000.00 estimate",
      "2027-03-04 -3300000.00 invoice",
      "2027-03-25 -3300000.00 estimate",
    ]
    expect shortfall() == "null"
  })
}

test "of a bill and an unmarked invoice for its date that are entered at once, one is refused" {
  with_server(() => {
    landlord = add_party("Landlord", :supplier)
    (bill, march) = simulate(only: [], () => {
      tasks.all(
        () => enter_bill(monthly(landlord, :ars, 5, "2027-03-15")),
        () => enter(invoice(landlord, "Mar", :ars, 5, "2027-03-15")),
      )
    })

    expect (bill.status(), march.status()) is (201, 400) | (409, 201)
  })
}

// ## Any bills and invoices, in any order, against plain lists

type Days = Int where 0 <= it <= 45  // after 2027-03-01
type Index = Int where 0 <= it <= 3  // Of a bill's due date.
type OffBy = Int where -4 <= it <= 4

data OneOff { is_for_other_party: Bool, due_in: Days, currency: Currency, is_paid: Bool }
data NewBill { repeats: Period, starts_in: Days, lasts: Days?, is_additional: Bool }

// Those that need a bill take the latest.
type Step =
  | add_bill(NewBill)
  | end_bill(lasts: Days?, is_additional: Bool)
  | add_one_off(near: Index, off_by: OffBy)
  | add_own_invoice(replaces: Index, due_in: Days)

type OneOffs = List<OneOff> where it.size <= 3
type Steps = List<Step> where it.size <= 8

data Entered { id: Int, day: Date, bill_id: Int? = none }
data Bill { id: Int, schedule: Schedule }
data Model { party_id: Int, invoices: List<Entered> = [], latest: Bill? = none }

fn day_after(days: Int) -> Date { days_after(date("2027-03-01"), days) }

// Only the calendar is shared with the server. Four years reach past every invoice.
fn due_dates(schedule: Schedule) -> List<Date> { schedule.due_dates_through(day_after(4 * 366)) }

// Adds a bill or changes one, so that it would gain these due dates. Returns its id if that's
// saved.
fn Model.expect_checked(
  self,
  bill_id: Int?,
  take body: json.Writer,
  is_additional: Bool,
  gained: [Date],
) -> Int? {
  before = admin().get("/recurring").body
  sent = if is_additional { body.put("is_additional", true) } else { body }
  reply = if bill_id is some(id) { change_bill(id, sent) } else { enter_bill(sent) }
  for due in gained {
    for entered in @invoices {
      is_own = bill_id is not none and entered.bill_id == bill_id
      if not is_additional and not is_own and time.days_between(due, entered.day).abs() <= 3 {
        expect_nearby(reply, "{due}", entered.id)
        expect admin().get("/recurring").body == before
        return none
      }
    }
  }

  expect reply.status() == if bill_id is none { 201 } else { 200 }
  reply.int_at("id")
}

fn Model.add_bill(edit self, new: NewBill) {
  first_due_on = day_after(new.starts_in)
  ends_on = new.lasts.map(days => days_after(first_due_on, days))
  schedule = Schedule { repeats: new.repeats, first_due_on, ends_on }
  body = scheduled(schedule, @party_id, 5)
  id = @expect_checked(none, body, new.is_additional, due_dates(schedule)) else return
  @latest = Bill { id, schedule }
}

fn Model.end_bill(edit self, lasts: Days?, is_additional: Bool) {
  bill = @latest else return
  ends_on = lasts.map(days => days_after(bill.schedule.first_due_on, days))
  schedule = Schedule { ..bill.schedule, ends_on }
  had = due_dates(bill.schedule)
  gained = due_dates(schedule).filter(due => not had.has(due))
  body = json.object().put("ends_on", ends_on)
  id = @expect_checked(bill.id, body, is_additional, gained) else return
  @latest = Bill { id, schedule }
}

fn Model.add_one_off(edit self, party_id: Int, due_on: Date, currency: Currency, is_paid: Bool) {
  number = "{admin().get("/invoices").int_at("items.size")}"
  var body = invoice(party_id, number, currency, 5, "{due_on}").put("is_one_off", true)
  if is_paid { body = body.put("paid_on", "2027-03-01") }
  id = add_invoice(body)
  if party_id == @party_id { @invoices.push(Entered { id, day: due_on }) }
}

fn Model.add_own_invoice(edit self, index: Index, due_on: Date) {
  bill = @latest else return
  day = due_dates(bill.schedule).get(index) else return
  if @invoices.any(entered => entered.bill_id == bill.id and entered.day == day) { return }
  body = invoice(@party_id, "{bill.id} for {day}", :ars, 5, "{due_on}").put("recurring_id", bill.id)
  id = add_invoice(body.put("replaces", day))
  @invoices.push(Entered { id, day, bill_id: bill.id })
}

test "a bill is refused just if it would gain a date within three days of another invoice" (
  one_offs: OneOffs,
  first: NewBill,
  steps: Steps,
) {
  set_time_limit(120s)
  with_server(() => {
    var model = Model { party_id: add_party("Supplier", :supplier) }
    other = add_party("Other", :supplier)
    for one_off in one_offs {
      party_id = if one_off.is_for_other_party { other } else { model.party_id }
      model.add_one_off(party_id, day_after(one_off.due_in), one_off.currency, one_off.is_paid)
    }

    model.add_bill(first)
    for step in steps {
      match step {
        :add_bill(new) => model.add_bill(new)
        :end_bill(lasts, is_additional) => model.end_bill(lasts, is_additional)
        :add_one_off(near, off_by) => if model.latest is some(bill) {
          due_on = days_after(bill.schedule.due_date(near), off_by)
          model.add_one_off(model.party_id, due_on, :ars, is_paid: false)
        }
        :add_own_invoice(index, due_in) => model.add_own_invoice(index, day_after(due_in))
      }
    }

    model.end_bill(none, is_additional: false)
  })
}

// Which due date of a recurring bill an invoice replaces, and what the forecast then expects.
import json
import keys
import time { Date }
import server/scenarios { Reply }
import ./core/calendar { days_after }
import ./core/money { Currency, Money }
import ./core/periods { Period }
import ./core/samples { date }
import ./core/schedules { Schedule }
import ./scene {
  add_bill, add_party, admin, count_cash, enter, expect_refused, expected_flows, in_january,
  invoice, is_estimate, monthly, scheduled, shortfall, shown, with_server,
}

with scenarios
with Keys, keys.KeyChecks = scene.test_keys()

data Bill { party_id: Int, id: Int }

fn add_supplier(name: Str, schedule: Schedule) -> Bill {
  party_id = add_party(name, :supplier)
  Bill { party_id, id: add_bill(scheduled(schedule, party_id, 400_000)) }
}

fn Bill.invoice(self, number: Str, amount: Money, due_on: Str) -> json.Writer {
  invoice(@party_id, number, :ars, amount, due_on).put("recurring_id", @id)
}

fn expect_asks_for_replaces(reply: Reply, nearest: Str) {
  expect_refused(reply, "replaces")
  for word in [nearest, "send replaces", "is_one_off instead of recurring_id"] {
    expect reply.text_at("error").contains(word)
  }
}

fn estimated_due_dates() -> List<Date> {
  json.parse(shown().body)
    .at("expected")
    .items()
    .filter(flow => is_estimate(flow))
    .map(flow => date(flow.at("source").at("due_on").text()))
}

// It's 2027-01-08, we have a million pesos, and rent of 400,000 is due each month from the 15th.
fn with_rent(steps: fn(Bill)) {
  schedule = Schedule { repeats: :monthly, first_due_on: date("2027-01-15") }
  in_january(1_000_000, () => steps(add_supplier("Landlord", schedule)))
}

test "December's invoice doesn't take the place of January's rent" {
  with_rent(rent => {
    estimates: List<Text> = [
      "2027-01-15 -400000.00 estimate",
      "2027-02-15 -400000.00 estimate",
      "2027-03-15 -400000.00 estimate",
    ]

    december = rent.invoice("Dec", 380_000, "2026-12-15")
    expect_asks_for_replaces(enter(december), "2027-01-15")
    expect_asks_for_replaces(enter(december.put("paid_on", "2027-01-08")), "2027-01-15")
    expect admin().get("/invoices").int_at("items.size") == 0
    expect shown().json_at("cash.ars") == "1000000.00"
    expect expected_flows() == estimates

    one_off = invoice(rent.party_id, "Dec", :ars, 380_000, "2026-12-15")
    expect enter(one_off.put("is_one_off", true)).status() == 201
    expect expected_flows() == ["2027-01-08 -380000.00 invoice"] + estimates
    expect shortfall() == `{"day":"2027-02-15","week":7,"missing_ars":180000.00}`
  })
}

test "an invoice takes a due date up to three days away, and keeps it when it's corrected" {
  with_rent(rent => {
    january = enter(rent.invoice("Jan", 410_000, "2027-01-12"))
    expect january.text_at("replaces") == "2027-01-15"
    expect enter(rent.invoice("Feb", 420_000, "2027-02-18")).text_at("replaces") == "2027-02-15"
    expect_asks_for_replaces(enter(rent.invoice("Mar", 430_000, "2027-03-11")), "2027-03-15")
    expect_asks_for_replaces(enter(rent.invoice("Mar", 430_000, "2027-03-19")), "2027-03-15")
    expect estimated_due_dates() == [date("2027-03-15")]

    again = enter(rent.invoice("Again", 410_000, "2027-01-16"))
    expect again.status() == 409 and again.text_at("code") == "already_replaced"
    expect_asks_for_replaces(enter(rent.invoice("Again", 410_000, "2027-01-25")), "2027-01-15")

    moved = admin().patch("/invoices/{january.int_at("id")}", `{"due_on":"2027-03-15"}`)
    expect moved.text_at("due_on") == "2027-03-15" and moved.text_at("replaces") == "2027-01-15"
    expect estimated_due_dates() == [date("2027-03-15")]
  })
}

test "an invoice that's due nearer to the next period's date has to name its own" {
  with_rent(rent => {
    january = rent.invoice("Jan", 410_000, "2027-02-04")
    expect_asks_for_replaces(enter(january), "2027-02-15")
    expect enter(january.put("replaces", "2027-01-15")).status() == 201
    expect expected_flows() == [
      "2027-02-04 -410000.00 invoice",
      "2027-02-15 -400000.00 estimate",
      "2027-03-15 -400000.00 estimate",
    ]

    february = rent.invoice("Feb", 420_000, "2027-03-15").put("replaces", "2027-02-15")
    expect enter(february).text_at("replaces") == "2027-02-15"
    expect estimated_due_dates() == [date("2027-03-15")]
  })
}

test "a weekly bill takes no invoice from the week before it starts or after it ends" {
  with_rent(_ => {
    bill = add_supplier("Cleaner", Schedule {
      repeats: :weekly,
      first_due_on: date("2027-01-15"),
      ends_on: date("2027-01-22"),
    })

    expect_asks_for_replaces(enter(bill.invoice("0", 5, "2027-01-08")), "2027-01-15")
    expect_asks_for_replaces(enter(bill.invoice("3", 5, "2027-01-29")), "2027-01-22")
    expect enter(bill.invoice("1", 5, "2027-01-18")).text_at("replaces") == "2027-01-15"
    expect enter(bill.invoice("2", 5, "2027-01-19")).text_at("replaces") == "2027-01-22"
  })
}

test "a refused invoice changes nothing, whatever it's refused for" {
  with_rent(rent => {
    expect enter(rent.invoice("Jan", 410_000, "2027-01-15")).status() == 201
    (invoices, forecast) = (admin().get("/invoices").body, shown().body)
    for (status, body) in [
      (400, rent.invoice("Too far", 5, "2027-02-19").put("paid_on", "2027-01-08")),
      (409, rent.invoice("Replaced", 5, "2027-01-15").put("paid_on", "2027-01-08")),
      (409, rent.invoice("Jan", 5, "2027-02-15").put("paid_on", "2027-01-08")),
      (400, rent.invoice("Paid tomorrow", 5, "2027-02-15").put("paid_on", "2027-01-09")),
      (400, rent.invoice("Paid nothing", 0, "2027-02-15").put("paid_on", "2027-01-08")),
    ] {
      expect enter(body).status() == status
      expect admin().get("/invoices").body == invoices
      expect shown().body == forecast
    }
  })
}

// ## An invoice in the other currency

fn expect_asks_about_currency(reply: Reply) {
  expect_refused(reply, "currency")
  expect reply.text_at("error").contains("is_other_currency")
}

// We have 3,500,000 pesos, and owe 1,000 dollars each month from 2027-01-15.
fn with_dollar_fee(steps: fn(Bill)) {
  in_january(3_500_000, () => {
    party_id = add_party("Cloud", :supplier)
    steps(Bill { party_id, id: add_bill(monthly(party_id, :usd, 1000, "2027-01-15")) })
  })
}

test "a thousand pesos don't take the place of a thousand dollars by a slip" {
  with_dollar_fee(fee => {
    slip = fee.invoice("Slip", 1000, "2027-01-15")
    expect_asks_about_currency(enter(slip))
    expect_asks_about_currency(enter(slip.put("replaces", "2027-01-15")))
    expect shortfall() == `{"day":"2027-03-15","week":11,"missing_ars":1000000.00}`

    in_pesos = fee.invoice("Jan", 1_600_000, "2027-01-15").put("is_other_currency", true)
    expect enter(in_pesos).text_at("replaces") == "2027-01-15"
    expect shortfall() == `{"day":"2027-03-15","week":11,"missing_ars":1100000.00}`

    again = enter(slip)
    expect again.status() == 409 and again.text_at("code") == "already_replaced"
  })
}

test "an invoice that's wrong in another way is refused for that before its currency" {
  with_dollar_fee(fee => {
    one_off = invoice(fee.party_id, "Setup", :ars, 5, "2027-01-20").put("is_one_off", true)
    expect enter(one_off).status() == 201
    for number in ["Setup", "SETUP"] {
      expect enter(fee.invoice(number, 5, "2027-01-15")).text_at("code") == "number_taken"
    }

    for (field, body) in [
      ("replaces", fee.invoice("Too far", 5, "2027-01-25")),
      ("paid_on", fee.invoice("Paid tomorrow", 5, "2027-01-15").put("paid_on", "2027-01-09")),
      ("amount", fee.invoice("Paid nothing", 0, "2027-01-15").put("paid_on", "2027-01-08")),
    ] {
      expect enter(body).text_at("field") == field
    }
  })
}

type Link = by_due_date | by_name | one_off

test "an estimate gives way to the other currency just if the invoice says so" {
  is_other_currency: Bool? = each(none, false, true)
  (billed_in, invoiced_in) = (each(Currency.all), each(Currency.all))
  in_january(0, () => {
    for link in Link.all {
      for paid_on in [none, some(date("2027-01-08"))] {
        party_id = add_party("{link} {paid_on is none}", :supplier)
        bill_id = add_bill(monthly(party_id, billed_in, 1000, "2027-01-15"))
        var body = invoice(party_id, "Jan", invoiced_in, 1000, "2027-01-15").put("paid_on", paid_on)
        if is_other_currency is some(said) { body = body.put("is_other_currency", said) }
        body = match link {
          :by_due_date => body.put("recurring_id", bill_id)
          :by_name => body.put("recurring_id", bill_id).put("replaces", "2027-01-15")
          :one_off => body.put("is_one_off", true)
        }

        (invoices, forecast) = (admin().get("/invoices").body, shown().body)
        estimates = estimated_due_dates().size
        reply = enter(body)
        if link == :one_off or invoiced_in == billed_in or is_other_currency == true {
          expect reply.status() == 201 and reply.text_at("currency") == invoiced_in.name
          expect estimated_due_dates().size == estimates - Int(link != :one_off)
        } else {
          expect_asks_about_currency(reply)
          expect admin().get("/invoices").body == invoices
          expect shown().body == forecast
        }
      }
    }
  })
}

// ## Any bill and any invoices, against a plain list

type Index = Int where -1 <= it <= 3  // Of a due date, where -1 is a period before the first.
type Times = Int where 1 <= it <= 4   // How often a bill falls due before it ends.
type Days = Int where -40 <= it <= 40

type Step =
  | enter(near: Index, off_by: Days)
  | enter_naming(named: Index, off_by: Days)
  | move_oldest(to: Index)
  | delete_oldest

type Steps = List<Step> where it.size <= 8

data Entered { id: Int, replaces: Date }
data Model { due_dates: List<Date>, entered: List<Entered> = [] }

fn Model.is_replaced(self, due: Date) -> Bool { @entered.any(saved => saved.replaces == due) }

fn Model.expect_taken_for(edit self, reply: Reply, due: Date) {
  if @is_replaced(due) {
    expect reply.status() == 409 and reply.text_at("code") == "already_replaced"
  } else {
    expect reply.status() == 201 and reply.text_at("replaces") == "{due}"
    @entered.push(Entered { id: reply.int_at("id"), replaces: due })
  }
}

test "an estimate gives way just to an invoice that named its date or was due within three days" (
  repeats: Period,
  starts_in: Days,
  times: Times?,
  steps: Steps,
) {
  set_time_limit(120s)
  with_server(() => {
    count_cash("2027-03-01", 0, 0)

    // Only the calendar is shared with the server.
    calendar = Schedule { repeats, first_due_on: days_after(date("2027-03-01"), starts_in) }
    ends_on = times.map(count => calendar.due_date(count - 1))
    bill = add_supplier("Supplier", Schedule { ..calendar, ends_on })
    count: Int = times else 30  // Thirty reach past the forecast and every invoice.
    var model = Model { due_dates: List.filled_by(count, index => calendar.due_date(index)) }
    for number, step in steps {
      match step {
        :enter(near, off_by) => {
          due_on = days_after(calendar.due_date(near), off_by)
          reply = enter(bill.invoice("{number}", 5, "{due_on}"))
          nearest = model.due_dates.min_by(due => time.days_between(due, due_on).abs())
            else panic("a bill has a due date")
          if days_after(due_on, -3) <= nearest <= days_after(due_on, 3) {
            model.expect_taken_for(reply, nearest)
          } else {
            expect_asks_for_replaces(reply, "{nearest}")
          }
        }
        :enter_naming(index, off_by) => {
          named = calendar.due_date(index)
          body = bill.invoice("{number}", 5, "{days_after(named, off_by)}")
          reply = enter(body.put("replaces", named))
          if model.due_dates.has(named) {
            model.expect_taken_for(reply, named)
          } else {
            expect_refused(reply, "replaces")
          }
        }
        :move_oldest(to) => if model.entered.first() is some(oldest) {
          body = json.object().put("due_on", calendar.due_date(to)).finish()
          expect admin().patch("/invoices/{oldest.id}", body).status() == 200
        }
        :delete_oldest => if not model.entered.is_empty() {
          expect admin().delete("/invoices/{model.entered.remove(0).id}").status() == 204
        }
      }

      expect admin().get("/invoices").int_at("items.size") == model.entered.size
      expect estimated_due_dates()
        == model.due_dates.filter(due => due <= date("2027-05-30") and not model.is_replaced(due))
    }
  })
}

// In Argentina, 400.000 is how 400,000 is written.
import json
import keys
import sql
import server/scenarios { Reply }
import ./core/money { Money }
import ./scene {
  add_bill, add_invoice, add_party, admin, expect_refused, in_january, invoice, monthly, scenario,
  shown, with_raises,
}

with scenarios
with Keys, keys.KeyChecks = scene.test_keys()

fn enter_amount(amount: Str) -> Reply {
  body = invoice(1, amount, :ars, 7, "2027-01-20").finish()
  admin().post("/invoices", body.replace("7.00", amount))
}

test "an amount with a point between its thousands isn't saved as a thousandth of itself" {
  in_january(0, () => {
    _ = add_party("Acme", :customer)
    for amount in ["400.000", `"400.000"`, "400.500"] {
      expect_refused(enter_amount(amount), "amount")
    }

    expect admin().get("/invoices").int_at("items.size") == 0
    for (amount, saved) in [
      ("400", "400.00"),
      ("400.5", "400.50"),
      (`"400.00"`, "400.00"),
      ("400000", "400000.00"),
      ("1.2345678E7", "12345678.00"),
    ] {
      expect enter_amount(amount).json_at("amount") == saved
    }
  })
}

// A request that has an amount, which is 7.00 in its body, and the list that shows what's saved.
data Place { method: Text, path: Text, body: Text, field: Text, list: Text }

fn every_place() -> List<Place> {
  bill = monthly(1, :ars, 7, "2027-06-01").finish()
  raises: List<(Str, Money)> = [("2027-07-01", 1), ("2027-08-01", 7)]
  raised = with_raises(monthly(1, :ars, 1, "2027-06-01"), raises).finish()
  new_raises = with_raises(json.object().put("title", "x"), raises).finish()
  one_off = invoice(1, "new", :ars, 7, "2027-01-20").put("is_one_off", true).finish()
  (paid, moved) = (`{"paid_on":"2027-01-08",`, `{"day":"2027-01-08","note":"x",`)
  places: List<(Text, Text, Text, Text, Text)> = [
    ("POST", "/invoices", one_off, "amount", "/invoices"),
    ("POST", "/invoices/1/payments", paid + `"amount":7.00}`, "amount", "/invoices/1/payments"),
    ("PATCH", "/invoices/1", `{"amount":7.00}`, "amount", "/invoices"),
    ("POST", "/recurring", bill, "amount", "/recurring"),
    ("POST", "/recurring", raised, "raises[1].amount", "/recurring"),
    ("PATCH", "/recurring/1", `{"amount":7.00}`, "amount", "/recurring"),
    ("PATCH", "/recurring/1", new_raises, "raises[1].amount", "/recurring"),
    ("PUT", "/cash/counts/2027-01-06", `{"ars":7.00,"usd":1}`, "ars", "/cash/counts"),
    ("PUT", "/cash/counts/2027-01-07", `{"ars":1,"usd":7.00}`, "usd", "/cash/counts"),
    ("POST", "/cash/movements", moved + `"ars":7.00}`, "ars", "/cash/movements"),
    ("POST", "/cash/movements", moved + `"usd":7.00}`, "usd", "/cash/movements"),
  ]
  places.map(((method, path, body, field, list)) => Place { method, path, body, field, list })
}

fn Place.send(self, amount: Str) -> Reply {
  body = @body.replace("7.00", amount)
  match @method {
    "POST" => admin().post(@path, body)
    "PUT" => admin().put(@path, body)
    else => admin().patch(@path, body)
  }
}

type Whole = Int where 2 <= it <= 999
type Cents = Int where 0 <= it <= 99
type Places = Int where 0 <= it <= 6
type Form = number | text | escaped_text | exponent

test "wherever an amount is sent, it's saved as it's written, or refused for over two decimals" (
  whole: Whole,
  cents: Cents,
  places: Places,
  form: Form,
) {
  set_time_limit(120s)
  decimals = "{(cents.zero_pad(2) + "0000")[..places]}"
  digits = if places == 0 { "{whole}" } else { "{whole}.{decimals}" }
  written = match form {
    :number => digits
    :text => "\"{digits}\""
    :escaped_text => "\"{digits.replace(".", `\u002e`).replace("1", `\u0031`)}\""
    :exponent => "{digits}e0"
  }

  in_january(0, () => {
    acme = add_party("Acme", :customer)
    _ = add_invoice(invoice(acme, "old", :ars, 5000, "2027-01-20"))
    _ = add_bill(monthly(acme, :ars, 5000, "2027-06-01"))
    saved = ":{whole}.{(decimals + "00")[..2]}"
    for place in every_place() {
      before = admin().get(place.list).body
      reply = place.send(written)
      after = admin().get(place.list).body
      if places > 2 and form != :exponent {
        expect_refused(reply, place.field)
        expect after == before
      } else {
        expect reply.status() < 300 and after.count(saved) == before.count(saved) + 1
      }
    }
  })
}

// The scenario "steady" has the id 1.
fn send_rate(rate: Str, is_new: Bool) -> Reply {
  body = scenario(rate, [("2027-01-08", 777)]).replace("777.0000", rate)
  if is_new { admin().post("/scenarios", body) } else { admin().put("/scenarios/1", body) }
}

test "a rate with a point between its thousands isn't saved as a thousandth of itself" {
  is_new = each(true, false)
  in_january(0, () => {
    before = admin().get("/scenarios").body
    for rate in ["1.500", "99.9999"] { expect_refused(send_rate(rate, is_new), "rates[0].rate") }
    expect admin().get("/scenarios").body == before
    expect send_rate("100", is_new).json_at("rates.0.rate") == "100.0000"
    expect send_rate("1500.125", is_new).json_at("rates.0.rate") == "1500.1250"
  })
}

type Thousands = Int where 1 <= it <= 99
type Units = Int where 0 <= it <= 999

test "a rate of under 100,000 that's written with a point between its thousands is refused" (
  thousands: Thousands,
  units: Units,
  is_new: Bool,
) {
  set_time_limit(120s)
  in_january(0, () => {
    expect_refused(send_rate("{thousands}.{units.zero_pad(3)}", is_new), "rates[0].rate")
    expect send_rate("{thousands}{units.zero_pad(3)}", is_new).int_at("rates.size") == 1
  })
}

test "a scenario that was saved with a rate under 100 is still listed and forecast" {
  old: Sql = """
    insert into scenario (name) values ('old');
    insert into scenario_rate values (1, '2027-01-01', 1.5)
    """
  scene.with_saved([old], () => {
    scene.count_cash("2027-03-01", 100, -10)
    expect admin().get("/scenarios").json_at("items.0.rates.0.rate") == "1.5000"
    expect shown().json_at("scenarios.0.exchanges.0.amount.ars") == "-15.00"
  })
}

test "a raise that was saved earlier outlasts a change to its bill" {
  old: Sql = """
    insert into party (name, kind) values ('Team', 'payroll');
    insert into recurring (party_id, title, currency, amount, repeats, first_due_on, raises)
      values (1, 'wages', 'ars', 600, 'monthly', '2027-03-30',
        '[\{"starts_on": "2027-04-01", "amount": 700.50}]')
    """
  scene.with_saved([old], () => {
    changed = admin().patch("/recurring/1", `{"amount":1.2345678E7}`)
    expect changed.json_at("amount") == "12345678.00"
    expect changed.json_at("raises") == `[{"starts_on":"2027-04-01","amount":700.50}]`
  })
}

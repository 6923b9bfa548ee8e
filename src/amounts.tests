// In Argentina, 400.000 is how 400,000 is written.
import keys
import server/scenarios { Reply }
import ./scene { add_party, admin, in_january, invoice, scenario }

with scenarios
with Keys, keys.KeyChecks = scene.test_keys()

fn expect_refused(reply: Reply, field: Str) {
  expect reply.status() == 400 and reply.text_at("field") == field
}

fn enter_invoice(amount: Str) -> Reply {
  body = invoice(1, amount, :ars, 7, "2027-01-20").finish()
  admin().post("/invoices", body.replace("7.00", amount))
}

test "an amount with a point between its thousands isn't saved as a thousandth of itself" {
  in_january(0, () => {
    _ = add_party("Acme", :customer)
    for amount in ["400.000", `"400.000"`, "400.500"] {
      expect_refused(enter_invoice(amount), "amount")
    }

    expect admin().get("/invoices").int_at("items.size") == 0
    for (amount, saved) in [
      ("400", "400.00"),
      ("400.5", "400.50"),
      (`"400.00"`, "400.00"),
      ("400000", "400000.00"),
      ("1.2345678E7", "12345678.00"),
    ] {
      expect enter_invoice(amount).json_at("amount") == saved
    }
  })
}

// The scenario "steady" has the id 1.
fn send_rate(rate: Str, is_new: Bool) -> Reply {
  body = scenario(rate, [("2027-01-08", 777)]).replace("777.0000", rate)
  if is_new { admin().post("/scenarios", body) } else { admin().put("/scenarios/1", body) }
}

test "a rate with a point between its thousands isn't saved as a thousandth of itself" {
  is_new = each(true, false)
  in_january(0, () => {
    before = admin().get("/scenarios").body
    for rate in ["1.500", "99.9999"] { expect_refused(send_rate(rate, is_new), "rates[0].rate") }
    expect admin().get("/scenarios").body == before
    expect send_rate("100", is_new).json_at("rates.0.rate") == "100.0000"
    expect send_rate("1500.125", is_new).json_at("rates.0.rate") == "1500.1250"
  })
}

// A bill's new due dates keep clear of the invoices that its party already has.
import json
import keys
import server/scenarios { Reply }
import ./scene { add, add_party, admin, expected_flows, in_january, invoice, monthly, shortfall }

with scenarios
with Keys, keys.KeyChecks = scene.test_keys()

fn as_additional(body: Str) -> Text { body.trim_suffix("}") + `,"is_additional":true}` }

fn expect_nearby(reply: Reply, due: Str, invoice_id: Int) {
  expect reply.status() == 409
  expect reply.text_at("code") == "invoice_nearby"
  for words in [due, "invoice {invoice_id},", "start a bill after", `"is_additional": true`] {
    expect reply.text_at("error").contains(words)
  }
}

// The landlord is party 1, and has invoice 1 for January's rent.
fn with_rent_invoice(steps: fn()) {
  in_january(1_000_000, () => {
    landlord = add_party("Landlord", :supplier)
    _ = add(admin(), "/invoices", invoice(landlord, "Jan", :ars, 400_000, "2027-01-15").finish())
    steps()
  })
}

test "rent that's entered after its first invoice doesn't count January twice" {
  with_rent_invoice(() => {
    refused = admin().post("/recurring", monthly(1, :ars, 400_000, "2027-01-15"))
    expect_nearby(refused, "2027-01-15", 1)
    expect admin().get("/recurring").int_at("items.size") == 0

    _ = add(admin(), "/recurring", monthly(1, :ars, 400_000, "2027-02-15"))
    expect expected_flows() == [
      "2027-01-15 -400000.00 invoice",
      "2027-02-15 -400000.00 estimate",
      "2027-03-15 -400000.00 estimate",
    ]
    expect shortfall() == `{"day":"2027-03-15","week":11,"missing_ars":200000.00}`
  })
}

test "a bill that's said to be additional is counted on top of the invoice" {
  with_rent_invoice(() => {
    _ = add(admin(), "/recurring", as_additional(monthly(1, :ars, 400_000, "2027-01-15")))
    expect shortfall() == `{"day":"2027-02-15","week":7,"missing_ars":200000.00}`
  })
}

test "a bill that's wrong in another way is refused for that first" {
  with_rent_invoice(() => {
    expect admin().post("/recurring", monthly(1, :ars, 5, "2025-01-15")).text_at("field")
      == "first_due_on"
    backward = monthly(1, :ars, 5, "2027-01-15", ends_on: "2027-01-14")
    expect admin().post("/recurring", backward).text_at("field") == "ends_on"
  })
}

test "a paid invoice in dollars stops a later due date, whether a bill is new or goes on longer" {
  in_january(0, () => {
    (cloud, other) = (add_party("Cloud", :supplier), add_party("Other", :supplier))
    paid = invoice(cloud, "C-1", :usd, 50, "2027-03-18").put("paid_on", "2027-01-08")
    id = add(admin(), "/invoices", paid.finish())
    endless = admin().post("/recurring", monthly(cloud, :ars, 5, "2027-01-15"))
    expect_nearby(endless, "2027-03-15", id)

    bill = add(admin(), "/recurring", monthly(cloud, :ars, 5, "2027-01-15", ends_on: "2027-02-15"))
    path = "/recurring/{bill}"
    expect admin().patch(path, `{"title":"hosting"}`).status() == 200
    expect_nearby(admin().patch(path, `{"ends_on":null}`), "2027-03-15", id)
    expect admin().get("/recurring").text_at("items.0.ends_on") == "2027-02-15"
    expect admin().patch(path, as_additional(`{"ends_on":null}`)).status() == 200
    expect not admin().get("/recurring").contains("2027-02-15")

    _ = add(admin(), "/invoices", invoice(other, "O-1", :usd, 50, "2027-03-19").finish())
    _ = add(admin(), "/recurring", monthly(other, :ars, 5, "2027-01-15"))
  })
}

test "a raise doesn't count a payroll run that's already invoiced twice" {
  in_january(10_000_000, () => {
    team = add_party("Team", :payroll)
    wages = add(admin(), "/recurring", monthly(team, :ars, 3_000_000, "2027-01-25"))
    february = invoice(team, "Feb", :ars, 3_300_000, "2027-03-04").put("recurring_id", wages)
    id = add(admin(), "/invoices", february.put("replaces", "2027-02-25").finish())
    for ends_on in [`"2027-01-31"`, "null", `"2027-01-31"`] {
      expect admin().patch("/recurring/{wages}", `{"ends_on":` + ends_on + "}").status() == 200
    }

    too_soon = admin().post("/recurring", monthly(team, :ars, 3_300_000, "2027-02-25"))
    expect_nearby(too_soon, "2027-02-25", id)
    _ = add(admin(), "/recurring", monthly(team, :ars, 3_300_000, "2027-03-25"))
    expect expected_flows() == [
      "2027-01-25 -3000000.00 estimate",
      "2027-03-04 -3300000.00 invoice",
      "2027-03-25 -3300000.00 estimate",
    ]
    expect shortfall() == "null"
  })
}

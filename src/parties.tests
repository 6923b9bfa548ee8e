import keys
import server/scenarios
import ./scene { add_invoice, admin, expected_flows, in_january, invoice, pay, with_server }

with scenarios
with Keys, keys.KeyChecks = scene.test_keys()

fn add_due(party_id: Int, due_on: Str) -> Int {
  add_invoice(invoice(party_id, due_on, :ars, 100, due_on))
}

test "habits come from customers' invoices that were paid in full in the last year" {
  with_server(() => {
    (acme, cloud) = (scene.add_party("Acme", :customer), scene.add_party("Cloud", :supplier))
    _ = scene.add_party("Newcomer", :customer)
    _ = pay(add_due(acme, "2026-02-20"), 100, "2026-03-01")
    _ = pay(add_due(acme, "2027-01-01"), 100, "2027-01-31")
    in_parts = add_due(acme, "2027-02-01")
    _ = pay(in_parts, 50, "2027-02-01")

    _ = pay(add_due(acme, "2025-01-01"), 100, "2026-02-28")   // This is a day too old.
    _ = pay(add_due(cloud, "2026-06-01"), 100, "2027-02-01")  // This lateness is our own.
    expect admin().get("/habits").json_at("customers.0.habit")
      == `{"days_late":30,"basis":"company_typical","invoices_paid":2}`

    _ = pay(in_parts, 50, "2027-02-21")
    report = admin().get("/habits")
    expect report.json_at("customers.0.habit")
      == `{"days_late":20,"basis":"own_history","invoices_paid":3}`
    expect report.int_at("customers.size") == 2
      and report.int_at("customers.1.habit.days_late") == 20
  })
}

// README.md warns of this.
test "an invoice joins its customer's history once its rest is written off" {
  in_january(0, () => {
    acme = scene.add_party("Acme", :customer)
    for month in 10..=12 {
      id = add_invoice(invoice(acme, "{month}", :ars, 1000, "2026-{month}-01"))
      expect pay(id, 1, "2026-{month}-06").status() == 201
    }

    _ = add_invoice(invoice(acme, "Jan", :ars, 500, "2027-01-06"))
    expect admin().get("/habits").int_at("customers.0.habit.invoices_paid") == 0
    expect expected_flows().is_empty()

    for id in 1..=3 {
      expect admin().patch("/invoices/{id}", `{"amount":1}`).status() == 200
    }

    expect admin().get("/habits").json_at("customers.0.habit")
      == `{"days_late":5,"basis":"own_history","invoices_paid":3}`
    expect expected_flows() == ["2027-01-11 500.00 invoice"]
  })
}

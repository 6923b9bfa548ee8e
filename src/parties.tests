import keys
import server/scenarios
import ./scene { add_invoice, admin, invoice, pay, with_server }

with scenarios
with Keys, keys.KeyChecks = scene.test_keys()

fn add_due(party_id: Int, due_on: Str) -> Int {
  add_invoice(invoice(party_id, due_on, :ars, 100, due_on))
}

test "habits come from customers' invoices that were paid in full in the last year" {
  with_server(() => {
    (acme, cloud) = (scene.add_party("Acme", :customer), scene.add_party("Cloud", :supplier))
    _ = scene.add_party("Newcomer", :customer)
    _ = pay(add_due(acme, "2026-02-20"), 100, "2026-03-01")
    _ = pay(add_due(acme, "2027-01-01"), 100, "2027-01-31")
    in_parts = add_due(acme, "2027-02-01")
    _ = pay(in_parts, 50, "2027-02-01")

    _ = pay(add_due(acme, "2025-01-01"), 100, "2026-02-28")   // This is a day too old.
    _ = pay(add_due(cloud, "2026-06-01"), 100, "2027-02-01")  // This lateness is our own.
    expect admin().get("/habits").json_at("customers.0.habit")
      == `{"days_late":30,"basis":"company_typical","invoices_paid":2}`

    _ = pay(in_parts, 50, "2027-02-21")
    report = admin().get("/habits")
    expect report.json_at("customers.0.habit")
      == `{"days_late":20,"basis":"own_history","invoices_paid":3}`
    expect report.int_at("customers.size") == 2
      and report.int_at("customers.1.habit.days_late") == 20
  })
}

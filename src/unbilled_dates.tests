import json
import keys
import server/scenarios { Reply }
import ./scene {
  add_acme, add_bill, add_invoice, add_party, admin, expect_refused, expected_flows, in_january,
  invoice, join, monthly, repeating, shown, with_raises, with_server,
}

with scenarios
with Keys, keys.KeyChecks = scene.test_keys()

fn due_dates(reply: Reply, list: Str) -> List<Text> {
  json.parse(reply.body).at(list).items().map(item => "{item.at("due_on").text()}")
}

// Both routes have to give the same list.
fn unbilled_dates() -> List<Text> {
  expect admin().get("/unbilled").json_at("items") == shown().json_at("unbilled")
  due_dates(shown(), "unbilled")
}

test "a sale's date that has passed is in no balance until it's invoiced" {
  in_january(0, () => {
    acme = add_acme()
    sale = add_bill(repeating(:weekly, acme, :ars, 100, "2026-12-25"))
    expect unbilled_dates() == ["2026-12-25", "2027-01-01"] and shown().int_at("overdue.size") == 0
    expect expected_flows()[0] == "2027-01-18 100.00 estimate"

    sent = invoice(acme, "Jan 1", :ars, 100, "2027-01-01").put("recurring_id", sale)
    _ = add_invoice(sent)
    expect due_dates(shown(), "overdue") == ["2027-01-01"] and unbilled_dates() == ["2026-12-25"]
    expect expected_flows()[0] == "2027-01-11 100.00 invoice"

    waiver = invoice(acme, "Dec 25", :ars, 0, "2026-12-25").put("recurring_id", sale)
    id = add_invoice(waiver)
    expect unbilled_dates().is_empty()
    expect admin().delete("/invoices/{id}").status() == 204
    expect unbilled_dates() == ["2026-12-25"]

    (keeper, investor) = (join("kim", :bookkeeper), join("ivo", :investor))
    expect due_dates(keeper.get("/unbilled?through=2027-01-15"), "items")
      == ["2026-12-25", "2027-01-08", "2027-01-15"]
    expect keeper.get("/unbilled?through=2028-01-08").int_at("items.size") == 54
    too_far = keeper.get("/unbilled?through=2028-01-09")
    expect_refused(too_far, "through")
    expect investor.get("/unbilled").status() == 403

    expect admin().patch("/recurring/{sale}", `{"ends_on":"2027-01-07"}`).status() == 200
    expect unbilled_dates() == ["2026-12-25"]
    expect expected_flows() == ["2027-01-11 100.00 invoice"]
  })
}

test "only sales are unbilled, by date and then id, even if cash was never counted" {
  with_server(() => {
    (acme, beta) = (add_party("Acme", :customer), add_party("Beta", :customer))
    raised = with_raises(monthly(beta, :usd, 5, "2027-02-28"), [("2027-02-28", 6)])
    _ = add_bill(raised)
    _ = add_bill(monthly(acme, :ars, 100, "2027-01-28"))
    _ = add_bill(monthly(add_party("Team", :payroll), :ars, 9, "2027-01-28"))

    listed = admin().get("/unbilled")
    expect due_dates(listed, "items") == ["2027-01-28", "2027-02-28", "2027-02-28"]
    expect listed.json_at("items.1")
      == `{"recurring_id":1,"customer":"Beta","title":"monthly","due_on":"2027-02-28",`
        + `"currency":"usd","amount":6.00}`
    expect listed.int_at("items.2.recurring_id") == 2
    expect due_dates(admin().get("/unbilled?through=2027-02-27"), "items") == ["2027-01-28"]
    expect admin().get("/unbilled?through=soon").text_at("field") == "through"
  })
}

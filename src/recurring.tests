import keys
import server/scenarios
import ./scene { add_party, admin, enter_bill, expected_flows, in_january, monthly, with_server }

with scenarios
with Keys, keys.KeyChecks = scene.test_keys()

test "a recurring bill can be raised, ended and deleted" {
  with_server(() => {
    id = scene.add_bill(monthly(add_party("Team", :payroll), :ars, 900, "2027-03-31"))
    expect admin().patch("/recurring/{id}", `{"ends_on":"2027-03-30"}`).text_at("field")
      == "ends_on"
    expect admin().patch("/recurring/{id}", `{"amount":990,"ends_on":"2027-06-30"}`).status() == 200
    listed = admin().get("/recurring")
    expect listed.json_at("items.0.amount") == "990.00"
    expect listed.text_at("items.0.ends_on") == "2027-06-30"
    expect admin().delete("/recurring/{id}").status() == 204
  })
}

test "neither a recurring bill nor a sale starts years back" {
  with_server(() => {
    for party in [add_party("Acme", :customer), add_party("Cloud", :supplier)] {
      expect enter_bill(monthly(party, :usd, 9, "2026-02-28")).status() == 400
      expect enter_bill(monthly(party, :usd, 9, "2026-03-01")).status() == 201
    }
  })
}

// README.md warns of this.
test "a bill that's restarted owes every date since it ended" {
  in_january(0, () => {
    once = monthly(add_party("Cloud", :supplier), :ars, 100, "2026-10-10", ends_on: "2026-10-10")
    id = scene.add_bill(once)
    expect expected_flows() == ["2027-01-08 -100.00 estimate"]

    expect admin().patch("/recurring/{id}", `{"ends_on":null}`).status() == 200
    expect expected_flows() == ["01-08", "01-08", "01-08", "01-10", "02-10", "03-10"].map(
      day => "2027-{day} -100.00 estimate"
    )
  })
}

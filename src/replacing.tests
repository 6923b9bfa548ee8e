// Which due date of a recurring bill an invoice replaces, and what the forecast then expects.
import json
import keys
import server/scenarios { Reply }
import ./core/money { Money }
import ./scene { add, add_party, admin, count_cash, invoice, monthly, scenario, with_server }

with scenarios
with Keys, keys.KeyChecks = scene.test_keys()

data Bill { party_id: Int, id: Int }

// The invoice's due date is also its number.
fn Bill.invoice(self, amount: Money, due_on: Str) -> json.Writer {
  invoice(@party_id, due_on, :ars, amount, due_on).put("recurring_id", @id)
}

fn enter(take body: json.Writer) -> Reply { admin().post("/invoices", body.finish()) }

fn expect_asks_for_replaces(reply: Reply, nearest: Str) {
  expect reply.status() == 400
  expect reply.text_at("field") == "replaces"
  for word in [nearest, "send replaces", "is_one_off instead of recurring_id"] {
    expect reply.text_at("error").contains(word)
  }
}

// Returns a line for each flow that the forecast expects.
fn expected_flows() -> List<Text> {
  json.parse(admin().get("/forecast").body).at("expected").items().map(flow => {
    kind = if flow.at("label").text().ends_with("(estimate)") { "estimate" } else { "invoice" }
    "{flow.at("day").text()} {flow.at("amount").at("ars").json()} {kind}"
  })
}

// It's 2027-01-08, we have a million pesos, and rent of 400,000 is due each month from the 15th.
fn with_rent(steps: fn(Bill)) {
  with_server(() => {
    scenarios.move_clock(24h * -52)
    count_cash("2027-01-08", 1_000_000, 0)
    _ = add(admin(), "/scenarios", scenario("steady", [("2027-01-08", 1500)]))
    party_id = add_party("Landlord", :supplier)
    id = add(admin(), "/recurring", monthly(party_id, :ars, 400_000, "2027-01-15"))
    steps(Bill { party_id, id })
  })
}

test "December's invoice doesn't take the place of January's rent" {
  with_rent(rent => {
    estimates: List<Text> = [
      "2027-01-15 -400000.00 estimate",
      "2027-02-15 -400000.00 estimate",
      "2027-03-15 -400000.00 estimate",
    ]

    december = rent.invoice(380_000, "2026-12-15")
    expect_asks_for_replaces(enter(december), "2027-01-15")
    expect_asks_for_replaces(enter(december.put("paid_on", "2027-01-08")), "2027-01-15")
    expect admin().get("/invoices").int_at("items.size") == 0
    expect admin().get("/forecast").json_at("cash.ars") == "1000000.00"
    expect expected_flows() == estimates

    one_off = invoice(rent.party_id, "2026-12-15", :ars, 380_000, "2026-12-15")
    expect enter(one_off.put("is_one_off", true)).status() == 201
    expect expected_flows() == ["2027-01-08 -380000.00 invoice"] + estimates
    expect admin().get("/forecast").json_at("scenarios.0.shortfall")
      == `{"day":"2027-02-15","week":7,"missing_ars":180000.00}`
  })
}

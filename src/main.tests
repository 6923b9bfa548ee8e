import json
import server/access_test { Customer }
import server/scenarios
import ./scene {
  add, add_party, admin, count_cash, invoice, join, monthly, pay, scenario, with_server,
}

with scenarios
with Keys, keys.KeyChecks = scene.test_keys()

// Gives every route something to work on, and says which routes each role is kept out of.
fn set_up(name: Str) -> Customer {
  founder = join("{name} founder", :founder)
  (keeper, investor) = (join("{name} keeper", :bookkeeper), join("{name} investor", :investor))
  count_cash("2027-03-01", 1000, 10)
  sale = add(
    keeper,
    "/invoices",
    invoice(add_party(name, :customer), name, :ars, 100, "2027-03-10").finish(),
  )
  _ = pay(sale, 1, "2027-03-01")
  _ = add(keeper, "/recurring", monthly(add_party(name, :payroll), :ars, 600, "2027-03-31"))
  _ = add(keeper, "/cash/movements", `{"day":"2027-03-01","note":"fee","ars":-1}`)
  steady = add(founder, "/scenarios", scenario(name, [("2027-03-01", 1000)]))
  _ = add(founder, "/summaries", json.object().put("scenario_id", steady).finish())
  _ = founder.post("/forecast/snapshot", "")
  scenarios.move_clock(24h * 7)
  expect founder.get("/forecast/review").status() == 200
  Customer {
    people: [founder, keeper, investor],
    refused: [
      (investor, "/* except /summaries/* /healthz"),
      (investor, "POST PUT PATCH DELETE /summaries/*"),
      (keeper, "/accounts/*"),
      (keeper, "/forecast/*"),
      (keeper, "/scenarios/*"),
      (keeper, "POST PUT PATCH DELETE /summaries/*"),
    ],
  }
}

// This finds each route by itself, including those that are added later.
test "each route refuses the roles that it isn't for" {
  set_time_limit(5m)
  access_test.run(with_server, set_up, [:shared("/*")])
}

import json
import server/access_test { Customer }
import server/scenarios
import ./scene {
  add, add_party, count_cash, invoice, join, monthly, pay, scenario, with_raises, with_server,
}

with scenarios
with Keys, keys.KeyChecks = scene.test_keys()

// Gives every route something to work on, and says which routes each role is kept out of.
fn set_up(name: Str) -> Customer {
  founder = join("{name} founder", :founder)
  (keeper, investor) = (join("{name} keeper", :bookkeeper), join("{name} investor", :investor))
  count_cash("2027-03-01", 1000, 10)
  receipt = add(
    keeper,
    "/invoices",
    invoice(add_party(name, :customer), name, :ars, 100, "2027-03-10").finish(),
  )
  _ = pay(receipt, 1, "2027-03-01")
  team = add_party(name, :payroll)
  until_december = monthly(team, :ars, 600, "2027-03-31", ends_on: "2027-12-31")
  wages = add(keeper, "/recurring", until_december.finish())
  shorter = json.object().put("ends_on", "2027-11-30")
  changes = with_raises(shorter, [("2027-04-01", 700), ("2027-05-01", 800)])
  expect keeper.patch("/recurring/{wages}", changes.finish()).status() == 200
  bonus = monthly(team, :ars, 60, "2027-03-31")
  _ = add(
    keeper,
    "/recurring",
    with_raises(bonus, [("2027-04-01", 70), ("2027-05-01", 80)]).finish(),
  )
  march = invoice(team, "March", :ars, 600, "2027-04-05").put("recurring_id", wages)
  _ = add(keeper, "/invoices", march.put("replaces", "2027-03-31").finish())
  count_cash("2027-02-28", 1000, 10)
  count_cash("2027-02-27", 1000, 10)
  expect keeper.delete("/cash/counts/2027-02-27").status() == 204
  for _ in 0..2 {
    _ = add(keeper, "/cash/movements", `{"day":"2027-03-01","note":"fee","ars":-1}`)
  }

  for list in ["/cash/counts", "/cash/movements"] {
    next = keeper.get("{list}?limit=1").text_at("next")
    expect keeper.get("{list}?after={next}").status() == 200
  }

  steady = add(founder, "/scenarios", scenario(name, [("2027-03-01", 1000)]))
  rising = scenario(name, [("2027-03-01", 1000), ("2027-04-01", 1100)])
  expect founder.put("/scenarios/{steady}", rising).status() == 200
  _ = add(founder, "/summaries", json.object().put("scenario_id", steady).finish())
  _ = founder.post("/forecast/snapshot", "")
  scenarios.move_clock(24h * 7)
  expect founder.get("/forecast/review").status() == 200
  Customer {
    people: [founder, keeper, investor],
    refused: [
      (investor, "/* except /summaries/* /healthz"),
      (investor, "POST PUT PATCH DELETE /summaries/*"),
      (keeper, "/accounts/*"),
      (keeper, "/tokens"),
      (keeper, "/forecast/*"),
      (keeper, "/scenarios/*"),
      (keeper, "POST PUT PATCH DELETE /summaries/*"),
    ],
  }
}

// This finds each route by itself, including those that are added later.
test "each route refuses the roles that it isn't for" {
  set_time_limit(5m)
  access_test.run(with_server, set_up, [:shared("/*")])
}

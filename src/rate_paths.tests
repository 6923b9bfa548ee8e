import keys
import server/scenarios
import ./scene {
  add, add_bill, add_invoice, add_party, admin, count_cash, in_january, invoice, monthly, scenario,
  shortfall, shown, with_server,
}

with scenarios
with Keys, keys.KeyChecks = scene.test_keys()

test "each scenario has its own purchases and its own shortfall" {
  with_server(() => {
    count_cash("2027-03-01", 200_000, 150)
    _ = add_bill(monthly(add_party("Cloud", :supplier), :usd, 100, "2027-03-05"))
    steady = add(admin(), "/scenarios", scenario("steady", [("2027-03-01", 1000)]))
    jump =
      add(admin(), "/scenarios", scenario("jump", [("2027-05-05", 1600), ("2027-01-01", 1000)]))

    seen = shown()
    expect seen.json_at("weeks.12.closing") == `{"ars":200000.00,"usd":-150.00}`
    expect seen.json_at("scenarios.0.shortfall") == "null"
    expect seen.json_at("scenarios.0.exchanges.0")
      == `{"day":"2027-04-05","rate":1000.0000,"amount":{"ars":-50000.00,"usd":50.00}}`
    expect seen.json_at("scenarios.0.weeks.12.closing") == `{"ars":50000.00,"usd":0.00}`
    expect seen.json_at("scenarios.1.shortfall")
      == `{"day":"2027-05-05","week":10,"missing_ars":10000.00}`

    expect admin().put("/scenarios/{jump}", scenario("crash", [("2027-03-01", 5000)])).status()
      == 200
    expect admin().delete("/scenarios/{steady}").status() == 204
    expect shown().text_at("scenarios.0.shortfall.day") == "2027-04-05"
    expect admin().get("/scenarios").int_at("items.0.rates.size") == 1
    expect admin().put("/scenarios/{steady}", scenario("gone", [("2027-03-01", 100)])).status()
      == 404
  })
}

// README.md warns of this.
test "a shortfall has just what's missing on its first day" {
  in_january(0, () => {
    cloud = add_party("Cloud", :supplier)
    _ = add_invoice(invoice(cloud, "C-1", :ars, 10, "2027-01-09"))
    _ = add_invoice(invoice(cloud, "C-2", :ars, 900_000, "2027-01-10"))
    expect shortfall() == `{"day":"2027-01-09","week":1,"missing_ars":10.00}`
    expect shown().json_at("scenarios.0.weeks.0.closing.ars") == "-900010.00"
  })
}

test "a path has to give each day exactly one rate" {
  with_server(() => {
    for body in [
      scenario("empty", []),
      scenario("starts late", [("2027-03-02", 1000)]),
      scenario("two minds", [("2027-03-01", 1000), ("2027-03-01", 1100)]),
      scenario("upside down", [("2027-03-01", 0.001)]),
      scenario("too dear", [("2027-03-01", 1_000_000.0001)]),
      scenario("too old", [("1999-12-31", 1000)]),
    ] {
      expect admin().post("/scenarios", body).status() == 400
    }

    expect admin().get("/scenarios").int_at("items.size") == 0
  })
}

// Each test plays one scene in two worlds whose books differ. A founder has to be able to tell them
// apart, while an investor and a stranger get the same replies from every route.
import json
import keys
import server/scenarios { Reply, anonymous }
import server/two_worlds
import ./scene {
  add, add_bill, add_invoice, add_party, admin, count_cash, enter, invoice, join, monthly, pay,
  scenario, with_server,
}

with scenarios
with Keys, keys.KeyChecks = scene.test_keys()

data Company { customer: Int, team: Int, receipt: Int, steady: Int }

fn open_books() -> Company {
  count_cash("2027-03-01", 1000, 10)
  (customer, team) = (add_party("Acme", :customer), add_party("Team", :payroll))
  Company {
    customer,
    team,
    receipt: add_invoice(invoice(customer, "A-1", :ars, 100, "2027-03-10")),
    steady: add(admin(), "/scenarios", scenario("steady", [("2027-03-01", 1000)])),
  }
}

fn Company.publish(self) -> Int {
  add(admin(), "/summaries", json.object().put("scenario_id", @steady).finish())
}

// Changes every table of the books and the plans, and leaves the company short of cash.
fn Company.have_a_bad_day(self) -> Reply {
  count_cash("2027-03-01", 7, 0)
  expect pay(@receipt, 40, "2027-03-01").status() == 201
  _ = add_bill(monthly(@team, :ars, 600, "2027-03-31"))
  _ = add(admin(), "/cash/movements", `{"day":"2027-03-01","note":"Fine","ars":-5}`)
  _ = add(admin(), "/scenarios", scenario("crash", [("2027-03-01", 9000)]))
  expect admin().put("/scenarios/{@steady}", scenario("hopeless", [("2027-03-01", 5000)])).status()
    == 200
  expect admin().post("/forecast/snapshot", "").status() == 204
  enter(invoice(add_party("Lawyer", :supplier), "L-1", :usd, 900, "2027-03-02"))
}

test "an investor can't tell what has happened in the books, before or since a summary" {
  set_time_limit(5m)
  has_published = each(false, true)
  two_worlds.run(with_server, worlds => {
    (ivo, company) = (join("ivo", :investor), open_books())
    if has_published {
      expect ivo.get("/summaries/{company.publish()}").status() == 200
    }

    _ = worlds.secretly(
      owner: admin(),
      outsiders: [ivo, anonymous()],
      () => company.have_a_bad_day(),
    )
    worlds.also_get(["/summaries?limit=1"])
  })
}

test "a summary doesn't tell whom its totals are paid to, or on which day of the week" {
  set_time_limit(5m)
  two_worlds.run(with_server, worlds => {
    (ivo, company) = (join("ivo", :investor), open_books())
    lawyer = add_party("Lawyer", :supplier)
    _ = worlds.secretly_either(
      owner: admin(),
      outsiders: [ivo, anonymous()],
      () => enter(invoice(company.team, "Bonus", :ars, 300, "2027-03-09")),
      () => enter(invoice(lawyer, "Lawsuit", :ars, 300, "2027-03-12")),
    )
    expect ivo.get("/summaries/{company.publish()}").json_at("figures.weeks.1.closing.ars")
      == "800.00"
  })
}

import keys
import server/scenarios { anonymous }
import server/test_db
import ./scene { add, add_bill, add_party, admin, count_cash, join, monthly, scenario, with_server }

with scenarios
with Keys, keys.KeyChecks = scene.test_keys()

test "an investor sees a summary as it was published, with no names, until it's withdrawn" {
  with_server(() => {
    ivo = join("ivo", :investor)
    count_cash("2027-03-01", 1000, 0)
    _ = add_bill(monthly(add_party("Marta", :payroll), :ars, 600, "2027-03-31"))
    steady = add(admin(), "/scenarios", scenario("steady", [("2027-03-01", 1000)]))
    expect admin().post("/summaries", `{"scenario_id":99}`).status() == 400
    expect ivo.get("/summaries").int_at("items.size") == 0

    id = add(
      admin(),
      "/summaries",
      json.object().put("scenario_id", steady).put("note", "We're raising.").finish(),
    )
    published = ivo.get("/summaries/{id}")
    expect published.json_at("figures.shortfall")
      == `{"day":"2027-04-30","week":9,"missing_ars":200.00}`
    expect published.json_at("figures.cash.ars") == "1000.00"
    expect published.json_at("figures.weeks.4.opening.ars") == "1000.00"
    expect published.json_at("figures.weeks.4.closing.ars") == "400.00"
    expect not published.contains("Marta") and not published.contains("payroll")
    expect anonymous().get("/summaries/{id}").status() == 401

    count_cash("2027-03-01", 5, 5)
    _ = admin().delete("/scenarios/{steady}")
    scene.skip_days(30)
    expect ivo.get("/summaries/{id}").body == published.body

    expect admin().delete("/summaries/{id}").status() == 204
    expect ivo.get("/summaries/{id}").status() == 404
  })
}

test "the database itself refuses to change a summary" {
  with_server(() => {
    count_cash("2027-03-01", 1000, 0)
    steady = add(admin(), "/scenarios", scenario("steady", [("2027-03-01", 1000)]))
    id = add(admin(), "/summaries", json.object().put("scenario_id", steady).finish())
    with db.Pool = db.new_pool(), db.Db = test_db.of_scene() {
      expect db.transaction(
        tx => tx.execute("update summary set note = 'rewritten'")
      ) fails error.Error { status: 500, .. }
      expect admin().get("/summaries/{id}").text_at("note") == ""

      // The same connection can write, so it was the rule that refused.
      db.transaction(tx => tx.must_change("delete from summary"))
    }
  })
}

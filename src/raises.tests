// Amounts that change from agreed dates.
import json
import keys
import server/scenarios
import ./core/calendar { days_after }
import ./core/samples { date }
import ./scene {
  add_acme, add_bill, add_invoice, add_party, admin, change_bill, enter_bill, expect_refused,
  expected_flows, in_january, invoice, monthly, with_raises,
}

with scenarios
with Keys, keys.KeyChecks = scene.test_keys()

fn titled(title: Str) -> json.Writer { json.object().put("title", title) }

test "a sale's raise goes by the due date, and not by the day on which the customer pays" {
  in_january(0, () => {
    sale = monthly(add_acme(), :ars, 100, "2027-01-10")
    added = enter_bill(with_raises(sale, [("2027-03-10", 150), ("2027-02-15", 120)]))
    expect added.text_at("raises.0.starts_on") == "2027-02-15"
    expect expected_flows()
      == ["2027-01-20 100.00 estimate", "2027-02-20 100.00 estimate", "2027-03-20 150.00 estimate"]
  })
}

test "a payroll's raise goes by each due date, and leaves its invoices alone" {
  in_january(0, () => {
    team = add_party("Team", :payroll)
    wages = with_raises(monthly(team, :ars, 1000, "2026-12-25"), [("2027-01-01", 1200)])
    february = invoice(team, "Feb", :ars, 1150, "2027-02-25")
    _ = add_invoice(february.put("recurring_id", add_bill(wages)))
    raised: List<Text> = [
      "2027-01-25 -1200.00 estimate",
      "2027-02-25 -1150.00 invoice",
      "2027-03-25 -1200.00 estimate",
    ]

    expect expected_flows() == ["2027-01-08 -1000.00 estimate"] + raised
    expect change_bill(1, json.object().put("amount", 900)).json_at("raises")
      == `[{"starts_on":"2027-01-01","amount":1200.00}]`
    expect expected_flows() == ["2027-01-08 -900.00 estimate"] + raised

    before = admin().get("/recurring").body
    refused =
      change_bill(1, with_raises(titled("new"), [("2027-02-01", 1300), ("2027-02-01", 1400)]))
    expect_refused(refused, "raises")
    expect admin().get("/recurring").body == before

    expect change_bill(1, with_raises(json.object(), [])).json_at("raises") == "[]"
    expect expected_flows() == [
      "2027-01-08 -900.00 estimate",
      "2027-01-25 -900.00 estimate",
      "2027-02-25 -1150.00 invoice",
      "2027-03-25 -900.00 estimate",
    ]
  })
}

test "new raises replace the old, come back by date, and may lower the amount" {
  in_january(0, () => {
    rent = monthly(add_party("Landlord", :supplier), :ars, 100, "2027-01-15")
    expect enter_bill(rent).json_at("raises") == "[]"
    expect change_bill(1, with_raises(titled("rent"), [("2027-01-01", 500)])).status() == 200

    changed = change_bill(1, with_raises(titled("rent"), [("2027-02-16", 80), ("2027-02-15", 130)]))
    by_date =
      `[{"starts_on":"2027-02-15","amount":130.00},{"starts_on":"2027-02-16","amount":80.00}]`
    expect changed.json_at("raises") == by_date
    expect admin().get("/recurring").json_at("items.0.raises") == by_date
    expect expected_flows() == [
      "2027-01-15 -100.00 estimate",
      "2027-02-15 -130.00 estimate",
      "2027-03-15 -80.00 estimate",
    ]
  })
}

fn daily(count: Int) -> Text {
  days = List.filled_by(count, index => days_after(date("2099-12-31"), -index))
  "[" + days.map(day => `{"amount":999999999999.99,"starts_on":"` + "{day}" + `"}`).join(",") + "]"
}

test "raises have the same limits on entry and on change" {
  in_january(0, () => {
    rent = monthly(add_party("Landlord", :supplier), :ars, 100, "2027-01-15")
    most = enter_bill(rent.raw("raises", daily(100)))
    expect most.int_at("raises.size") == 100 and most.text_at("raises.99.starts_on") == "2099-12-31"
    expect change_bill(1, json.object().put("amount", 5)).json_at("raises")
      == most.json_at("raises")

    before = admin().get("/recurring").body
    wrong: List<(Text, Text)> = [
      ("raises", daily(101)),
      ("raises", `[{"starts_on":"2027-02-01","amount":5},{"starts_on":"2027-02-01","amount":5}]`),
      ("raises", "null"),
      ("raises[0].amount", `[{"starts_on":"2027-02-01","amount":0}]`),
      ("raises[0].amount", `[{"starts_on":"2027-02-01","amount":0.001}]`),
      ("raises[0].amount", `[{"starts_on":"2027-02-01","amount":1000000000000}]`),
      ("raises[0].starts_on", `[{"starts_on":"1999-12-31","amount":5}]`),
      ("raises[0].starts_on", `[{"starts_on":"2100-01-01","amount":5}]`),
    ]

    for (field, raises) in wrong {
      expect_refused(enter_bill(rent.raw("raises", raises)), field)
      expect_refused(change_bill(1, json.object().raw("raises", raises)), field)
    }

    expect admin().get("/recurring").body == before
  })
}

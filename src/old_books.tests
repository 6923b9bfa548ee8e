// Books from before there were sales and raises. The rows and the answers are that build's, though
// the summary is cut to its first week, and with so little history A-2 is now in no balance.
import json
import keys
import sql
import server/scenarios
import server/test_db
import ./database
import ./main
import ./scene { admin, change_bill, expected_flows, set_today, shortfall, shown, with_raises }

with scenarios
with Keys, keys.KeyChecks = scene.test_keys()

const steps_before_raises = 16

const books: Sql = """
  insert into cash_count values ('2026-12-28', 1000, 0);
  insert into party (name, kind) values ('Acme', 'customer'), ('Team', 'payroll');
  insert into recurring (party_id, title, currency, amount, repeats, first_due_on)
    values (2, 'monthly', 'ars', 600, 'monthly', '2026-12-30');
  insert into invoice (party_id, number, currency, amount, due_on, recurring_id, replaces) values
    (1, 'A-1', 'ars', 300, '2026-12-20', null, null),
    (1, 'A-2', 'ars', 50, '2027-01-05', null, null),
    (2, 'Dec', 'ars', 650, '2026-12-30', 1, '2026-12-30');
  insert into payment (invoice_id, amount, paid_on)
    values (1, 300, '2026-12-29'), (3, 650, '2026-12-30');
  insert into scenario (name) values ('steady');
  insert into scenario_rate values (1, '2026-12-28', 1500)
  """

const snapshot: Sql = """
  insert into snapshot values ('2026-12-28', '\{
    "saved_on": "2026-12-28", "opening": \{"ars": 1000.00, "usd": 0.00},
    "flows": [
      \{"day": "2026-12-30", "category": "payroll", "label": "Team: monthly (estimate)",
        "source": \{"id": 1, "type": "recurring", "due_on": "2026-12-30"},
        "amount": \{"ars": -600.00, "usd": 0.00}},
      \{"day": "2027-01-05", "category": "receipts", "label": "Acme: A-2",
        "source": \{"id": 2, "type": "invoice"}, "amount": \{"ars": 50.00, "usd": 0.00}},
      \{"day": "2027-01-30", "category": "payroll", "label": "Team: monthly (estimate)",
        "source": \{"id": 1, "type": "recurring", "due_on": "2027-01-30"},
        "amount": \{"ars": -600.00, "usd": 0.00}},
      \{"day": "2027-02-28", "category": "payroll", "label": "Team: monthly (estimate)",
        "source": \{"id": 1, "type": "recurring", "due_on": "2027-02-28"},
        "amount": \{"ars": -600.00, "usd": 0.00}}],
    "overdue": [\{"id": 1, "type": "invoice"}],
    "scenarios": [\{"id": 1, "name": "steady", "exchanges": []}]}')
  """

const summary: Sql = """
  insert into summary (scenario, note, figures) values ('steady', '', '\{
    "as_of": "2026-12-28", "cash": \{"ars": 1000.00, "usd": 0.00},
    "shortfall": \{"day": "2027-01-30", "week": 5, "missing_ars": 150.00},
    "weeks": [\{"starts_on": "2026-12-28", "opening": \{"ars": 1000.00, "usd": 0.00},
      "closing": \{"ars": 400.00, "usd": 0.00}}]}')
  """

fn with_old_books(steps: fn()) {
  migrated = database.Migrations.steps[..steps_before_raises]
  test_db.run(main.main, migrated, inserts: [books, snapshot, summary], () => {
    set_today("2027-01-08")
    steps()
  })
}

test "old books give the same forecast, apart from the new fields" {
  with_old_books(() => {
    expect expected_flows() == [
      "2027-01-30 -600.00 estimate",
      "2027-02-28 -600.00 estimate",
      "2027-03-30 -600.00 estimate",
    ]
    expect shortfall() == `{"day":"2027-02-28","week":8,"missing_ars":550.00}`

    expect shown().json_at("weeks.12.closing") == `{"ars":-1150.00,"usd":0.00}`
    expect shown().json_at("overdue")
      == `[{"invoice_id":2,"customer":"Acme","number":"A-2","currency":"ars","unpaid":50.00,`
        + `"due_on":"2027-01-05","expected_on":null}]`
    expect shown().json_at("unbilled") == "[]"
    expect shown().json_at("scenarios.0.shortfall_invoiced_only") == shortfall()
  })
}

test "an old snapshot gives the same review, and an old summary is as it was" {
  with_old_books(() => {
    found = admin().get("/forecast/review")
    expect found.json_at("miss") == `{"ars":250.00,"usd":0.00}` and found.int_at("causes.size") == 2
    expect found.text_at("causes.0.reason") == "different_amount"
    expect found.text_at("causes.1.reason") == "overdue_collected"
    expect admin().get("/summaries/1").json_at("figures")
      == `{"as_of":"2026-12-28","cash":{"ars":1000.00,"usd":0.00},`
        + `"shortfall":{"day":"2027-01-30","week":5,"missing_ars":150.00},`
        + `"weeks":[{"starts_on":"2026-12-28","opening":{"ars":1000.00,"usd":0.00},`
        + `"closing":{"ars":400.00,"usd":0.00}}]}`
  })
}

test "an old bill has no raises, and can be given one" {
  with_old_books(() => {
    expect admin().get("/recurring").json_at("items.0.raises") == "[]"
    raise = with_raises(json.object().put("title", "wages"), [("2027-03-01", 700)])
    expect change_bill(1, raise).status() == 200
    expect expected_flows()[1..] == ["2027-02-28 -600.00 estimate", "2027-03-30 -700.00 estimate"]
  })
}

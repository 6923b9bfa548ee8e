import keys
import tasks
import server/scenarios
import ./scene {
  add, add_bill, add_invoice, add_party, admin, count_cash, in_january, invoice, monthly, pay,
  set_today, shortfall, shown, skip_days, with_server,
}

with scenarios
with Keys, keys.KeyChecks = scene.test_keys()

test "a recurring bill is counted once, as an estimate, then an invoice, then a payment" {
  with_server(() => {
    expect shown().text_at("code") == "no_cash_count"
    count_cash("2027-03-01", 0, 1000)
    cloud = add_party("Cloud", :supplier)
    bill = add_bill(monthly(cloud, :usd, 90, "2027-03-05"))
    expect shown().json_at("weeks.0.bills.usd") == "-90.00"
    expect shown().json_at("weeks.12.closing.usd") == "730.00"

    real = invoice(cloud, "C-1", :usd, 97, "2027-03-08").put("recurring_id", bill)
    id = add_invoice(real)
    expect shown().json_at("weeks.0.bills.usd") == "0.00"
    expect shown().json_at("weeks.1.bills.usd") == "-97.00"
    expect shown().json_at("weeks.12.closing.usd") == "723.00"

    _ = admin().delete("/invoices/{id}")
    expect shown().json_at("weeks.12.closing.usd") == "730.00"

    _ = pay(add_invoice(real), 97, "2027-03-01")
    expect shown().json_at("cash.usd") == "903.00" and shown().int_at("expected.size") == 2
    expect shown().json_at("weeks.12.closing.usd") == "723.00"
  })
}

test "a receipt is shifted by its customer's habit, and leaves the balances once it misses that" {
  with_server(() => {
    count_cash("2027-03-01", 1000, 0)
    (slow, prompt) = (add_party("Slow", :customer), add_party("Prompt", :customer))
    for i in 0..7 {
      (party, paid_on) = if i < 3 { (slow, "2027-01-21") } else { (prompt, "2027-01-03") }
      _ = pay(add_invoice(invoice(party, "{i}", :ars, 1, "2027-01-01")), 1, paid_on)
    }

    receipt = add_invoice(invoice(slow, "S", :ars, 500, "2027-03-02"))
    _ = add_invoice(invoice(add_party("New", :customer), "N", :ars, 70, "2027-03-02"))
    _ = pay(receipt, 200, "2027-03-01")
    expect shown().text_at("expected.0.day") == "2027-03-04"
    expect shown().text_at("expected.1.day") == "2027-03-22"
    expect shown().json_at("weeks.3.receipts.ars") == "300.00"
    expect shown().json_at("weeks.12.closing.ars") == "1570.00"

    skip_days(22)
    late = shown()
    expect late.text_at("weeks.0.starts_on") == "2027-03-22"
    expect late.json_at("cash.ars") == "1200.00"
      and late.json_at("weeks.12.closing.ars") == "1200.00"
    expect late.json_at("overdue.0.unpaid") == "300.00" and late.int_at("overdue.size") == 2
  })
}

test "payroll that nobody has marked as paid is still owed, until an invoice for 0 waives it" {
  with_server(() => {
    count_cash("2027-03-01", 1000, 0)
    team = add_party("Team", :payroll)
    wages = add_bill(monthly(team, :ars, 400, "2027-02-25"))
    expect shown().json_at("weeks.0.payroll.ars") == "-400.00"

    _ = add_invoice(invoice(team, "Feb", :ars, 0, "2027-02-25").put("recurring_id", wages))
    expect shown().json_at("weeks.0.payroll.ars") == "0.00"
  })
}

// A forecast takes several statements, which all have to see the books at the same moment.
test "a bill is counted once in forecasts that are made while it's being invoiced and paid" {
  set_time_limit(120s)
  with_server(() => {
    count_cash("2027-03-01", 0, 1000)
    cloud = add_party("Cloud", :supplier)
    bill = add_bill(monthly(cloud, :usd, 90, "2027-03-05"))
    due_dates = ["2027-03-05", "2027-04-05"]
    _ = simulate(only: [], () => tasks.map_index(4, caller => {
      if due_dates.get(caller) is some(due_on) {
        real = invoice(cloud, due_on, :usd, 90, due_on).put("recurring_id", bill)
        expect pay(add_invoice(real), 90, "2027-03-01").status() == 201
      } else {
        for _ in 0..3 { expect shown().json_at("weeks.12.closing.usd") == "730.00" }
      }
    }))

    expect shown().json_at("cash.usd") == "820.00" and shown().int_at("expected.size") == 1
  })
}

// ## Too little history

fn add_paid(customer: Int, number: Str, due_on: Str, paid_on: Str) {
  body = invoice(customer, number, :ars, 10, due_on).put("paid_on", paid_on)
  _ = add_invoice(body)
}

test "one or two late payments don't bring back a bad debt, and a third does" {
  in_january(0, () => {
    (acme, beta) = (add_party("Acme", :customer), add_party("Beta", :customer))
    team = add_party("Team", :payroll)
    _ = add_invoice(invoice(acme, "A", :ars, 1_000_000, "2026-09-30"))
    _ = add_invoice(invoice(team, "Jan", :ars, 800_000, "2027-02-07"))
    for missing in ["799990.00", "799980.00"] {
      add_paid(beta, missing, "2026-09-10", "2027-01-08")
      expect shortfall() == `{"day":"2027-02-07","week":5,"missing_ars":` + missing + "}"
      expect shown().json_at("scenarios.0.shortfall_invoiced_only") == shortfall()
      expect shown().json_at("overdue.0.expected_on") == "null"
    }

    add_paid(beta, "third", "2026-09-10", "2027-01-08")
    expect shown().text_at("overdue.0.expected_on") == "2027-01-28" and shortfall() == "null"
  })
}

test "with little history, just the receipts that aren't past due are shifted" {
  in_january(0, () => {
    acme = add_party("Acme", :customer)
    add_paid(acme, "old", "2026-11-01", "2026-11-11")
    _ = add_invoice(invoice(acme, "today", :ars, 1, "2027-01-08"))
    _ = add_invoice(invoice(acme, "yesterday", :ars, 2, "2027-01-07"))
    _ = add_bill(monthly(add_party("Beta", :customer), :ars, 4, "2027-03-10"))
    expect scene.expected_flows() == ["2027-01-18 1.00 invoice", "2027-03-20 4.00 estimate"]
    expect shown().json_at("overdue.0.expected_on") == "null"
    expect admin().get("/habits").int_at("typical_days_late") == 10
  })
}

test "the history that counts is all customers' in the last 365 days" {
  in_january(0, () => {
    for name in ["A", "B", "C"] {
      paid_on = if name == "A" { "2026-01-08" } else { "2026-01-09" }
      add_paid(add_party(name, :customer), "old", "2025-12-30", paid_on)
    }

    add_paid(add_party("Cloud", :supplier), "ours", "2026-12-01", "2026-12-11")
    _ = add_invoice(invoice(1, "late", :ars, 5, "2027-01-07"))
    expect shown().text_at("overdue.0.expected_on") == "2027-01-17"
    set_today("2027-01-09")
    expect shown().json_at("overdue.0.expected_on") == "null"
  })
}

// ## A forecast that's made as midnight passes

// Makes entries just after Monday ends, and returns to just before. A forecast sees that if its own
// server's clock is behind, or if it read the clock and then waited for the database.
fn just_after_midnight(steps: fn()) {
  scenarios.move_clock(18h + 1m)
  steps()
  scenarios.move_clock(-2m)
}

test "a debt isn't lost for being paid on a day that the forecast hasn't reached" {
  with_server(() => {
    count_cash("2027-03-01", 1000, 0)
    wages = invoice(add_party("Team", :payroll), "Feb", :ars, 400, "2027-03-01")
    id = add_invoice(wages)
    just_after_midnight(() => { expect pay(id, 400, "2027-03-02").status() == 201 })
    expect shown().json_at("weeks.0.closing.ars") == "600.00"
  })
}

test "a scenario that starts on a day that the forecast hasn't reached is at its first rate" {
  with_server(() => {
    count_cash("2027-03-01", 5000, -1)
    rising = scene.scenario("rising", [("2027-04-01", 2000), ("2027-03-02", 1500)])
    just_after_midnight(() => { _ = add(admin(), "/scenarios", rising) })
    expect shown().status() == 200
    expect shown().json_at("scenarios.0.exchanges")
      == `[{"day":"2027-03-01","rate":1500.0000,"amount":{"ars":-1500.00,"usd":1.00}}]`
  })
}

type Entry = receive(Part) | spend(Part) | move
type Part = half | whole
type Entries = List<Entry> where it.size <= 5

// One that would overpay is refused.
fn pay_on_tuesday(invoice_id: Int, part: Part) {
  _ = pay(invoice_id, if part == :half { 50 } else { 100 }, "2027-03-02")
}

test "no money that moves tomorrow changes today's cash, habits or forecast" (entries: Entries) {
  set_time_limit(120s)
  with_server(() => {
    count_cash("2027-03-01", 1000, 0)
    (acme, cloud) = (add_party("Acme", :customer), add_party("Cloud", :supplier))
    receipt = add_invoice(invoice(acme, "A", :ars, 100, "2027-03-01"))
    debt = add_invoice(invoice(cloud, "C", :usd, 100, "2027-03-01"))
    paths = ["/cash", "/habits", "/forecast"]
    before = paths.map(path => admin().get(path).body)
    just_after_midnight(() => {
      for entry in entries {
        match entry {
          :receive(part) => pay_on_tuesday(receipt, part)
          :spend(part) => pay_on_tuesday(debt, part)
          :move => _ = add(admin(), "/cash/movements", `{"day":"2027-03-02","note":"x","ars":7}`)
        }
      }
    })

    for i, path in paths { expect admin().get(path).body == before[i] }
  })
}

// Sales that repeat, and the invoices that take their estimates' place.
import keys
import tasks
import server/scenarios
import ./core/calendar { days_after }
import ./core/money { Currency, Money }
import ./core/samples { date }
import ./scene {
  add_acme, add_bill, add_invoice, add_party, admin, enter, enter_bill, expect_refused,
  expected_flows, in_january, invoice, monthly, pay, shortfall, shown,
}

with scenarios
with Keys, keys.KeyChecks = scene.test_keys()

fn invoiced_only() -> Text { shown().json_at("scenarios.0.shortfall_invoiced_only") }

fn receipts() -> List<Text> { expected_flows().filter(line => not line.contains(" -")) }

test "a sale nearly covers the payroll, and its invoice takes its estimate's place" {
  in_january(1_000_000, () => {
    acme = add_acme()
    sale = add_bill(monthly(acme, :ars, 900_000, "2027-01-10"))
    _ = add_bill(monthly(add_party("Team", :payroll), :ars, 1_000_000, "2027-01-25"))
    later: List<Text> = ["2027-02-20 900000.00 estimate", "2027-03-20 900000.00 estimate"]
    expect receipts() == ["2027-01-20 900000.00 estimate"] + later
    expect shown().text_at("expected.0.category") == "receipts"
    expect shown().text_at("expected.0.label") == "Acme: monthly (estimate)"
    expect shown().json_at("expected.0.source")
      == `{"type":"recurring","id":1,"due_on":"2027-01-10"}`
    expect shortfall() == "null" and shown().json_at("weeks.12.closing.ars") == "700000.00"
    expect invoiced_only() == `{"day":"2027-02-25","week":8,"missing_ars":1000000.00}`

    january = invoice(acme, "Jan", :ars, 950_000, "2027-01-12").put("recurring_id", sale)
    expect enter(january).status() == 201
    expect receipts() == ["2027-01-22 950000.00 invoice"] + later
    expect shown().json_at("weeks.12.closing.ars") == "750000.00"
    expect invoiced_only() == `{"day":"2027-02-25","week":8,"missing_ars":50000.00}`
  })
}

test "without a sale in dollars, they have to be bought, though a summary counts on the sale" {
  in_january(1_500_000, () => {
    expect invoiced_only() == "null"
    _ = add_bill(monthly(add_party("Cloud", :supplier), :usd, 1000, "2027-01-15"))
    _ = add_bill(monthly(add_party("Beta", :customer), :usd, 1000, "2027-01-20"))
    expect shown().json_at("scenarios.0.exchanges")
      == `[{"day":"2027-01-15","rate":1500.0000,"amount":{"ars":-1500000.00,"usd":1000.00}}]`
    expect shortfall() == "null"
    expect invoiced_only() == `{"day":"2027-02-15","week":7,"missing_ars":1500000.00}`

    summary = admin().post("/summaries", `{"scenario_id":1}`)
    expect summary.json_at("figures.shortfall") == "null"
    expect summary.json_at("figures.weeks.12.closing") == `{"ars":0.00,"usd":1000.00}`
    expect not summary.contains("unbilled") and not summary.contains("shortfall_invoiced_only")
  })
}

data Sale { currency: Currency, amount: u16, starts_in: i8 }
type Sales = List<Sale> where it.size <= 4

test "with any sales, the shortfall that's certain is the one that we had without them" (
  pesos: u16,
  sales: Sales,
) {
  set_time_limit(120s)
  in_january(Money(pesos), () => {
    _ = add_bill(monthly(add_party("Cloud", :supplier), :usd, 10, "2027-01-01"))
    beta = add_party("Beta", :customer)
    _ = add_invoice(invoice(add_acme(), "(estimate)", :ars, 900, "2027-01-20"))
    before = shortfall()
    for sale in sales {
      first_due_on = days_after(date("2027-01-08"), sale.starts_in)
      _ = add_bill(monthly(beta, sale.currency, Money(sale.amount) + 1, "{first_due_on}"))
      expect invoiced_only() == before
    }
  })
}

test "a new customer's sale is as late as is typical, up to the last day of the thirteen weeks" {
  in_january(0, () => {
    _ = add_acme()
    beta = add_party("Beta", :customer)
    habits = admin().get("/habits").body
    _ = add_bill(monthly(beta, :ars, 100, "2027-01-25"))
    _ = add_bill(monthly(beta, :ars, 7, "2027-01-26"))
    expect expected_flows() == [
      "2027-02-04 100.00 estimate",
      "2027-02-05 7.00 estimate",
      "2027-03-07 100.00 estimate",
      "2027-03-08 7.00 estimate",
      "2027-04-04 100.00 estimate",
    ]
    expect admin().get("/habits").body == habits
  })
}

test "a sale's invoices count toward its customer's lateness by their own due dates" {
  in_january(0, () => {
    _ = add_acme()
    beta = add_party("Beta", :customer)
    sale = add_bill(monthly(beta, :ars, 100, "2026-10-15"))
    for month in 10..=12 {
      paid =
        invoice(beta, "{month}", :ars, 100, "2026-{month}-18").put("paid_on", "2026-{month}-20")
      expect enter(paid.put("recurring_id", sale)).status() == 201
    }

    expect expected_flows()[0] == "2027-01-17 100.00 estimate"
  })
}

test "a sale and its invoices are refused for the same things as a bill and its invoices" {
  in_january(0, () => {
    acme = add_acme()
    expect enter(invoice(acme, "Jan", :ars, 50, "2027-01-17")).status() == 201
    nearby = enter_bill(monthly(acme, :ars, 100, "2027-01-15"))
    expect nearby.status() == 409 and nearby.text_at("code") == "invoice_nearby"
    sale = add_bill(monthly(acme, :ars, 100, "2027-02-15"))

    february = invoice(acme, "Feb", :ars, 110, "2027-02-19")
    expect_refused(enter(february), "recurring_id")
    expect_refused(enter(february.put("recurring_id", sale)), "replaces")
    in_dollars = invoice(acme, "Feb", :usd, 110, "2027-02-15")
    expect_refused(enter(in_dollars.put("recurring_id", sale)), "currency")
    expect enter(february.put("recurring_id", sale).put("replaces", "2027-02-15")).status() == 201
    expect expected_flows()
      == ["2027-01-27 50.00 invoice", "2027-03-01 110.00 invoice", "2027-03-25 100.00 estimate"]

    again = enter(invoice(acme, "Again", :ars, 110, "2027-02-15").put("recurring_id", sale))
    expect again.status() == 409 and again.text_at("code") == "already_replaced"
    expect admin().delete("/recurring/{sale}").status() == 409
  })
}

test "a sale is counted once in forecasts that are made while two people invoice it at once" {
  set_time_limit(120s)
  in_january(0, () => {
    acme = add_party("Acme", :customer)
    sale = add_bill(monthly(acme, :ars, 100, "2027-01-10"))
    _ = simulate(only: [], () => tasks.map_index(3, caller => {
      if caller < 2 {
        reply = enter(invoice(acme, "{caller}", :ars, 100, "2027-01-10").put("recurring_id", sale))
        if reply.status() == 201 {
          expect pay(reply.int_at("id"), 100, "2027-01-08").status() == 201
        } else {
          expect reply.status() == 409 and reply.text_at("code") == "already_replaced"
        }
      } else {
        for _ in 0..3 { expect shown().json_at("weeks.12.closing.ars") == "300.00" }
      }
    }))

    expect shown().json_at("cash.ars") == "100.00" and shown().int_at("expected.size") == 2
  })
}

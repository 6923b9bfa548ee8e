import ./money { Money }
import ./samples { date, flow }

fn counted(counts: [(Str, Money)]) -> Ledger {
  Ledger {
    counts: counts.map(((day, ars)) => Count { day: date(day), cash: Cash { ars } }),
    recorded: [flow("2027-03-03", :bills, ars: -30), flow("2027-03-01", :receipts, ars: 200)],
  }
}

test "a count comes before its own day's payments" {
  ledger = counted([("2027-03-01", 1000)])
  expect ledger.cash_at_start_of(date("2027-03-01")).ars == 1000
  expect ledger.cash_at_start_of(date("2027-03-03")).ars == 1200
  expect ledger.cash_at_start_of(date("2027-03-04")).ars == 1170
}

test "a first count in midweek is worked back to Monday" {
  week = counted([("2027-03-03", 1000)]).actuals(date("2027-03-01"), date("2027-03-07"))
  expect week.opening.ars == 800 and week.closing.ars == 970 and week.flows.size == 2
}

test "what Monday's count finds missing belongs to the week before" {
  ledger = counted([("2027-03-08", 1100), ("2027-03-01", 1000)])
  week = ledger.actuals(date("2027-03-01"), date("2027-03-07"))
  expect week.closing.ars == 1100
  expect week.flows[2].source == :cash_count and week.flows[2].amount.ars == -70
}

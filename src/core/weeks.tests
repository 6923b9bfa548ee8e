import error
import ./samples { date, flow }

test "each flow lands in its week and its column, and balances run on" {
  weeks = tabulate(date("2027-03-01"), Cash { ars: 1000, usd: 50 }, [
    flow("2027-03-08", :payroll, ars: -700),
    flow("2027-03-07", :receipts, ars: 200.25),
    flow("2027-03-01", :bills, usd: -80),
    flow("2027-05-30", :other, ars: 1),
    flow("2027-05-31", :other, ars: 9999),
    flow("2027-02-28", :other, ars: 9999),
  ])
  expect weeks[0].receipts == Cash { ars: 200.25 } and weeks[0].bills == Cash { usd: -80 }
  expect weeks[1].opening == Cash { ars: 1200.25, usd: -30 } and weeks[1].payroll.ars == -700
  expect weeks[12].other.ars == 1 and weeks[12].closing == Cash { ars: 501.25, usd: -30 }
}

test "a sum that overflows is refused" {
  most = Cash { ars: Money.units(Int.max_value()) }
  expect tabulate(date("2027-03-01"), most, [
    flow("2027-03-01", :other, ars: 0.01),
  ]) fails error.Error { status: 422, .. }
}

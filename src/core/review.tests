import ./flows { RowId }
import ./money { Money }
import ./samples { date, flow }

fn invoice(id: Int) -> Source { :invoice(RowId { id }) }

fn of_invoice(id: Int, day: Str, ars: Money) -> Flow {
  Flow { ..flow(day, if ars > 0 { :receipts } else { :bills }, ars), source: invoice(id) }
}

fn reviewed(forecast: [Flow], actual: [Flow]) -> Review {
  predicted = Prediction {
    monday: date("2027-03-01"),
    opening: Cash {},
    flows: forecast,
    part_payments: [],
    overdue_or_unbilled: Set.of([invoice(5)]),
  }

  happened = Actuals { opening: Cash {}, flows: actual, closing: Cash {} }
  compare(predicted, happened, settled_by_sunday: Set.of([invoice(7)]))
}

test "each difference has its reason, and what only moved within the week has none" {
  found = reviewed(
    [
      of_invoice(0, "2027-03-01", 9),
      of_invoice(1, "2027-03-02", 100),
      of_invoice(2, "2027-03-02", -20),
      of_invoice(3, "2027-03-02", 50),
      of_invoice(4, "2027-03-08", 4),
      of_invoice(7, "2027-03-02", 7),
    ],
    [
      of_invoice(0, "2027-03-07", 9),
      of_invoice(3, "2027-03-02", 10),
      of_invoice(3, "2027-03-03", 10),
      of_invoice(4, "2027-03-03", 4),
      of_invoice(5, "2027-03-03", 5),
      of_invoice(6, "2027-03-03", -6),
    ],
  )
  expect found.causes.map(cause => "{cause.reason.name} {cause.difference.ars}") == [
    "not_received -100.00",
    "not_paid 20.00",
    "different_amount -30.00",
    "settled_before_the_week -7.00",
    "earlier_than_forecast 4.00",
    "overdue_collected 5.00",
    "not_in_forecast -6.00",
  ]
  expect found.miss == Cash { ars: -114 }
}

test "dearer dollars show both rates" {
  planned = Flow { ..flow("2027-03-02", :exchange, -10_000, 10), source: :exchange }
  found = reviewed([planned], [Flow { ..planned, amount: Cash { ars: -12_500, usd: 10 } }])
  expect found.causes is [cause]
    and cause.reason == :exchange_differed
    and cause.forecast_rate == 1000
    and cause.actual_rate == 1250
}

fn exchange(day: Str, ars: Money, usd: Money) -> Flow {
  Flow { ..flow(day, :exchange, ars, usd), source: :exchange }
}

test "a week that bought at 1,500 and sold at 1,450 has a rate between those" {
  traded = [exchange("2027-03-02", -1_500_000, 1000), exchange("2027-03-04", 1_305_000, -900)]
  expect reviewed([], traded).causes[0].actual_rate == 1476.3158
}

type Dollars = Int where 1 <= it <= 100_000
type WholeRate = Int where 1 <= it <= 1_000_000
data Trade { dollars: Dollars, rate: WholeRate, sells_dollars: Bool, is_next_week: Bool }

fn Trade.flow(self) -> Flow {
  bought: Int = if @sells_dollars { -@dollars } else { @dollars }
  day = if @is_next_week { "2027-03-08" } else { "2027-03-07" }
  exchange(day, Money(-bought * @rate), Money(bought))
}

fn expect_traded_at(shown: PesosPerDollar?, trades: [Trade]) {
  paid = trades.filter(trade => not trade.is_next_week).map(trade => PesosPerDollar(trade.rate))
  expect (shown is none) == paid.is_empty()
  if shown is some(rate) {
    expect paid.any(other => other <= rate) and paid.any(other => other >= rate)
  }
}

test "a review shows no rate outside those of the week's own exchanges" (
  planned: List<Trade>,
  made: List<Trade>,
) {
  miscounted = Flow { ..flow("2027-03-07", :other, -500, 0.01), source: :cash_count }
  found =
    reviewed(planned.map(trade => trade.flow()), made.map(trade => trade.flow()) + [miscounted])
  for cause in found.causes {
    if cause.source == :exchange {
      expect_traded_at(cause.forecast_rate, planned)
      expect_traded_at(cause.actual_rate, made)
    } else {
      expect cause.forecast_rate is none and cause.actual_rate is none
    }
  }
}

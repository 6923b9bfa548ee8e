import error
import ./samples { date }

expect covering_trade(Cash { ars: 5, usd: 5 }, 1500) == Cash {}
expect covering_trade(Cash { ars: 0, usd: -0.01 }, 1500.0001) == Cash { ars: -15.01, usd: 0.01 }
expect covering_trade(Cash { ars: -1501, usd: 9 }, 1500) == Cash { ars: 1515, usd: -1.01 }
expect covering_trade(Cash { ars: -9000, usd: 2 }, 1500) == Cash { ars: 3000, usd: -2 }
expect covering_trade(Cash { ars: -9000, usd: 0 }, 1500) == Cash {}

expect covering_trade(Cash { usd: -999_999_999_999 }, 1_000_000) fails error.Error {
  status: 422,
  ..,
}

test "a rate holds until the next one, whatever order they're in" {
  path = [
    RatePoint { starts_on: date("2027-04-01"), rate: 2000 },
    RatePoint { starts_on: date("2027-03-01"), rate: 1500 },
  ]
  expect rate_on(path, date("2027-02-28")) == 1500
  expect rate_on(path, date("2027-03-31")) == 1500
  expect rate_on(path, date("2027-04-01")) == 2000 and rate_on(path, date("2099-01-01")) == 2000
}

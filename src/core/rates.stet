// Exchange rates, and the trade that covers one currency with the other.
import json { Json }
import sql { Row }
import time { Date }
import ./calendar { Day }
import ./money { Cash, too_large }

pub type PesosPerDollar = Decimal(4)

// A saved rate may be lower than a new one can be.
pub type Rate = PesosPerDollar where 1 <= it <= 1_000_000

// One under 100 has lost its thousands, as 1.500 has, or is upside down.
pub type NewRate = PesosPerDollar where 100 <= it <= 1_000_000

// A rate holds from its day until the next point's. The first also holds before its day, since a
// forecast that's made at midnight can see a path that was saved just after.
pub data RatePoint { starts_on: Day, rate: Rate }
pub RatePoint is Json
pub RatePoint is Row

pub spec fn is_rate_on(rate: Rate, path: [RatePoint], day: Date) -> Bool {
  any point in path {
    start = point.starts_on.day_number()
    point.rate == rate and every other in path {
      if start <= day.day_number() {
        not (start < other.starts_on.day_number() <= day.day_number())
      } else {
        start <= other.starts_on.day_number()
      }
    }
  }
}

pub fn rate_on(path: [RatePoint], day: Date) -> Rate? {
  claim (result is none) == path.is_empty()
  claim if result is some(rate) { is_rate_on(rate, path, day) }

  begun = path.filter(point => point.starts_on.day_number() <= day.day_number())
  if begun.max_by(point => point.starts_on.day_number()) is some(latest) { return latest.rate }
  path.min_by(point => point.starts_on.day_number())?.rate
}

// The exact worth of both currencies together, in millionths of a peso.
pub spec fn worth(cash: Cash, rate: Rate) -> Int {
  cash.ars.units * 10_000 + cash.usd.units * rate.units
}

// What has to be true of a day's trade, given the balance before it.
pub spec fn covers(trade: Cash, balance: Cash, rate: Rate) -> Bool {
  // Just the dollars that are missing are bought, and dollars are sold only if pesos are missing.
  is_needed = if balance.usd < 0 {
    trade.usd == -balance.usd
  } else {
    -balance.usd <= trade.usd <= 0 and (balance.ars < 0 or trade.usd == 0)
  }

  // It makes no money, and loses less than a centavo to rounding.
  is_fair = -10_000 < worth(trade, rate) <= 0

  // Pesos are still missing only if both currencies together aren't enough.
  is_enough = (balance.ars + trade.ars < 0) == (worth(balance, rate) < 0)

  // No dollar is kept while pesos are missing, and no cent is sold that isn't needed.
  is_sold_first = balance.ars + trade.ars >= 0 or balance.usd + trade.usd == 0
  is_least = trade.usd >= 0 or balance.ars.units * 10_000 + (-trade.usd.units - 1) * rate.units < 0
  is_needed and is_fair and is_enough and is_sold_first and is_least
}

// Dollars are bought even when there are no pesos for them, so a shortfall is always in pesos.
pub fn covering_trade(balance: Cash, rate: Rate) -> Cash {
  claim if succeeds { covers(result, balance, rate) }

  if balance.usd < 0 {
    missing = Cash {}.minus(Cash { usd: balance.usd }).usd
    cost = missing.mul(rate, :ceiling) else fail too_large()
    return Cash { ars: -cost, usd: missing }
  }

  if balance.ars >= 0 { return Cash {} }
  one: PesosPerDollar = 1
  gap_in_dollars = balance.ars.mul_div_decimal(one, rate, :floor) else panic("a rate is at least 1")
  usd = max(gap_in_dollars, -balance.usd)
  Cash { ars: (-usd).mul(rate, :floor) else fail too_large(), usd }
}

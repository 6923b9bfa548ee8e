// A forecast under one path of exchange rates: when dollars must be bought, and when cash runs out.
// It goes a day at a time, because Friday's receipt can't pay Tuesday's payroll.
part proofs/outlook

import json { Json }
import time { Date }
import ./calendar { days_after }
import ./flows { Flow, net_between, total_between }
import ./forecast { Forecast, last_day }
import ./money { Cash, Currency, Money }
import ./rates { Rate, RatePoint, covering_trade, covers, is_rate_on, rate_on, worth }
import ./weeks { Week, carries_over, is_table_of, tabulate }

// `usd` is positive for a purchase of dollars, and negative for a sale.
pub data Exchange { day: Date, rate: Rate, amount: Cash }

// The first day that ends with more paid than there was to pay it with. Weeks count from 1.
pub data Shortfall { day: Date, week: Int, missing_ars: Money }
pub Shortfall is Json

pub data Outlook { shortfall: Shortfall?, exchanges: List<Exchange>, weeks: List<Week> }
pub Outlook is Json { writes_null = true }

// `balance` is after the day's flows, and `closing` is after its trade too.
data PlannedDay { day: Date, rate: Rate, balance: Cash, trade: Cash, closing: Cash }

spec fn PlannedDay.can_pay(self) -> Bool { worth(@balance, @rate) >= 0 }

spec fn PlannedDay.is_covered(self) -> Bool {
  covers(@trade, @balance, @rate)
    and @closing.ars == @balance.ars + @trade.ars
    and @closing.usd == @balance.usd + @trade.usd
}

// Whether the day starts from `opening`, and has its own flows and its own rate.
spec fn PlannedDay.follows(self, opening: Cash, expected: [Flow], path: [RatePoint]) -> Bool {
  day = @day.day_number()
  is_rate_on(@rate, path, @day)
    and @balance.ars.units == opening.ars.units + net_between(expected, day, day + 1, :ars)
    and @balance.usd.units == opening.usd.units + net_between(expected, day, day + 1, :usd)
}

// Whether these are the days from today on, each starting with what the last one left.
spec fn is_plan(days: [PlannedDay], base: Forecast, path: [RatePoint]) -> Bool {
  every i in 0..days.size {
    opening = if i == 0 { base.cash } else { days[i - 1].closing }
    days[i].day.day_number() == base.today.day_number() + i
      and days[i].follows(opening, base.expected, path)
      and days[i].is_covered()
  }
}

fn plan_day(day: Date, opening: Cash, expected: [Flow], path: [RatePoint]) -> PlannedDay {
  claim if succeeds {
    result.day == day and result.follows(opening, expected, path) and result.is_covered()
  }

  rate = rate_on(path, day) else panic("a path is only saved if it has a rate")
  balance = opening.plus(total_between(expected, day, days_after(day, 1)))
  trade = covering_trade(balance, rate)
  PlannedDay { day, rate, balance, trade, closing: balance.plus(trade) }
}

// Returns each day from today to the end of the last week.
fn plan(base: Forecast, path: [RatePoint]) -> List<PlannedDay> {
  claim if succeeds { is_plan(result, base, path) }
  claim if succeeds {
    base.today.day_number() + result.size == base.today.monday().day_number() + 91
  }

  var days = List<PlannedDay>(), cash = base.cash
  for offset in 0..time.days_between(base.today, last_day(base.today)) + 1 {
    invariant cash == if offset == 0 { base.cash } else { days[offset - 1].closing }

    planned = plan_day(days_after(base.today, offset), cash, base.expected, path)
    cash = planned.closing
    days.push(planned)
  }

  days
}

spec fn is_first_shortfall(shortfall: Shortfall?, days: [PlannedDay]) -> Bool {
  found = shortfall else return every planned in days { planned.can_pay() }
  (any planned in days { planned.day == found.day and not planned.can_pay() })
    and every planned in days {
      planned.can_pay() or planned.day.day_number() >= found.day.day_number()
    }
}

// Whether it's in the week that it names, and lacks just the pesos that would have paid its day.
spec fn Shortfall.is_measured_by(self, days: [PlannedDay], today: Date) -> Bool {
  week_starts = today.monday().day_number() + 7 * (@week - 1)
  week_starts <= @day.day_number() < week_starts + 7 and any planned in days {
    planned.day == @day
      and @missing_ars == -planned.closing.ars
      and 0 <= worth(planned.balance, planned.rate) + 10_000 * @missing_ars.units < 10_000
  }
}

fn first_shortfall(days: [PlannedDay], today: Date) -> Shortfall? {
  proved require every i in 0..days.size {
    days[i].day.day_number() == today.day_number() + i and days[i].is_covered()
  }

  claim if succeeds { is_first_shortfall(result, days) }
  claim if succeeds and result is some(found) { found.is_measured_by(days, today) }

  short = days[try days.find_where(planned => planned.closing.ars < 0)]
  Shortfall {
    day: short.day,
    week: time.days_between(today.monday(), short.day) / 7 + 1,
    missing_ars: Cash {}.minus(short.closing).ars,
  }
}

pub fn Exchange.flow(self) -> Flow {
  claim result.day == @day and result.category == :exchange and result.amount == @amount

  Flow {
    day: @day,
    category: :exchange,
    source: :exchange,
    label: "Planned exchange",
    amount: @amount,
  }
}

spec fn trades_in(days: [PlannedDay]) -> [Exchange] {
  days
    .filter(planned => planned.trade != Cash {})
    .map(planned => Exchange { day: planned.day, rate: planned.rate, amount: planned.trade })
}

// Whether `days` plan all thirteen weeks, and this is their shortfall.
spec fn is_plan_with(
  shortfall: Shortfall?,
  days: [PlannedDay],
  base: Forecast,
  path: [RatePoint],
) -> Bool {
  is_plan(days, base, path)
    and base.today.day_number() + days.size == base.today.monday().day_number() + 91
    and is_first_shortfall(shortfall, days)
    and if shortfall is some(found) { found.is_measured_by(days, base.today) } else { true }
}

spec fn Outlook.reports(self, days: [PlannedDay], base: Forecast, path: [RatePoint]) -> Bool {
  is_plan_with(@shortfall, days, base, path) and @exchanges == trades_in(days)
}

// Whether its weeks are made of the forecast's flows and its own exchanges.
spec fn Outlook.adds_up(self, base: Forecast) -> Bool {
  traded = @exchanges.map(exchange => exchange.flow())
  is_table_of(@weeks, base.today.monday(), base.recorded + base.expected + traded)
    and @weeks[0].opening == base.weeks.first()?.opening
}

pub spec fn Outlook.is_right_for(self, base: Forecast, path: [RatePoint]) -> Bool {
  @adds_up(base) and any days: List<PlannedDay> { @reports(days, base, path) }
}

pub fn under(base: Forecast, path: [RatePoint]) -> Outlook {
  claim if succeeds {
    carries_over(result.weeks) and result.weeks[0].opening == base.weeks[0].opening
  }

  claim if succeeds { is_first_shortfall(result.shortfall, plan(base, path)) }
  claim if succeeds { result.is_right_for(base, path) }

  days = plan(base, path)
  exchanges = days
    .filter(planned => planned.trade != Cash {})
    .map(planned => Exchange { day: planned.day, rate: planned.rate, amount: planned.trade })
  all_flows = base.recorded + base.expected + exchanges.map(exchange => exchange.flow())
  seen = Outlook {
    shortfall: first_shortfall(days, base.today),
    exchanges,
    weeks: tabulate(base.today.monday(), base.weeks[0].opening, all_flows),
  }

  seen
}

// Whether it's the shortfall of a plan for all thirteen weeks.
pub spec fn is_shortfall_of(shortfall: Shortfall?, base: Forecast, path: [RatePoint]) -> Bool {
  any days: List<PlannedDay> { is_plan_with(shortfall, days, base, path) }
}

pub fn shortfall_under(base: Forecast, path: [RatePoint]) -> Shortfall? {
  claim if succeeds { is_shortfall_of(result, base, path) }

  first_shortfall(plan(base, path), base.today)
}

// A scenario is worked out from the forecast's totals, and holds for the whole forecast too.
pub proof fn totals_are_enough(seen: Outlook, totals: Forecast, base: Forecast, path: [RatePoint]) {
  require totals.has_totals_of(base), seen.is_right_for(totals, path)
  claim seen.is_right_for(base, path)

  traded = seen.exchanges.map(exchange => exchange.flow())
  (merged, whole) = (totals.recorded + totals.expected, base.recorded + base.expected)
  flows.joining_keeps_totals(merged, whole, traded, traded)
  prove every days: List<PlannedDay> {
    if seen.reports(days, totals, path) { seen.reports(days, base, path) }
  }
}

// Each week closes with what the plan leaves on its Sunday.
proof fn weeks_follow_the_plan(
  seen: Outlook,
  days: [PlannedDay],
  base: Forecast,
  path: [RatePoint],
  week: Int,
) {
  require base.adds_up(), seen.adds_up(base), seen.reports(days, base, path), 0 <= week < 13
  claim seen.weeks[week].closing == days[days.size - 1 - 7 * (12 - week)].closing

  week_closes_as_planned(seen, days, base, path, week, :ars)
  week_closes_as_planned(seen, days, base, path, week, :usd)
}

// No week closes owing dollars, or owing pesos that no shortfall has warned of by then.
pub proof fn no_week_is_short_unwarned(
  seen: Outlook,
  base: Forecast,
  path: [RatePoint],
  week: Int,
) {
  require base.adds_up(), seen.is_right_for(base, path), 0 <= week < 13
  claim seen.is_fair_warning(week)

  prove every days: List<PlannedDay> {
    if seen.reports(days, base, path) { seen.is_fair_warning(week) }
  } by {
    weeks_follow_the_plan(seen, days, base, path, week)
  }
}

spec fn Outlook.is_fair_warning(self, week: Int) -> Bool {
  closing = @weeks.get(week)?.closing else return false
  closing.usd >= 0 and (closing.ars >= 0 or @shortfall is some(found) and found.week <= week + 1)
}

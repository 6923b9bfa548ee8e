// Why a scenario's weekly table agrees with its daily plan: both are running totals of the same
// flows.
part of outlook

spec fn traded_in(days: [PlannedDay], currency: Currency) -> Int {
  days.sum(planned => planned.trade.get(currency).units)
}

proof fn plan_is_running_total(
  days: [PlannedDay],
  base: Forecast,
  path: [RatePoint],
  at: Int,
  currency: Currency,
) {
  require is_plan(days, base, path), 0 <= at < days.size
  decreases at

  spec today = base.today.day_number()
  claim days[at].closing.get(currency).units
    == base.cash.get(currency).units
      + net_between(base.expected, today, today + at + 1, currency)
      + traded_in(days[..at + 1], currency)

  flows.periods_add_up(base.expected, today, today + at, today + at + 1, currency)
  if at > 0 { plan_is_running_total(days, base, path, at - 1, currency) }
}

proof fn exchanges_add_up(
  days: [PlannedDay],
  today: Int,
  first: Int,
  count: Int,
  currency: Currency,
) {
  require first <= today, count >= 0
  require every i in 0..days.size { days[i].day.day_number() == today + i }
  decreases days.size
  claim net_between(
    trades_in(days).map(exchange => exchange.flow()),
    first,
    today + count,
    currency,
  ) == traded_in(days[..min(count, days.size)], currency)

  if days.size > 0 {
    exchanges_add_up(days[..days.size - 1], today, first, count, currency)
  }
}

proof fn week_closes_as_planned(
  seen: Outlook,
  days: [PlannedDay],
  base: Forecast,
  path: [RatePoint],
  week: Int,
  currency: Currency,
) {
  require base.adds_up(), seen.adds_up(base), seen.reports(days, base, path), 0 <= week < 13

  spec sunday = days.size - 1 - 7 * (12 - week)
  claim seen.weeks[week].closing.get(currency) == days[sunday].closing.get(currency)

  (monday, today) = (base.today.monday().day_number(), base.today.day_number())
  end = monday + 7 * (week + 1)
  traded = seen.exchanges.map(exchange => exchange.flow())
  all_flows = base.recorded + base.expected + traded
  weeks.closing_is_running_total(seen.weeks, base.today.monday(), all_flows, week, currency)
  plan_is_running_total(days, base, path, sunday, currency)
  exchanges_add_up(days, today, monday, sunday + 1, currency)
  prove net_between(base.recorded, monday, end, currency)
    == net_between(base.recorded, monday, today + 1, currency)
  prove net_between(base.expected, monday, end, currency)
    == net_between(base.expected, today, end, currency)
  prove net_between(all_flows, monday, end, currency)
    == net_between(base.recorded, monday, end, currency)
      + net_between(base.expected, monday, end, currency)
      + net_between(traded, monday, end, currency)
}

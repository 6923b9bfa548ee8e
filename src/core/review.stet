// Why a week didn't close as it was forecast to.
import json { Json }
import time { Date }
import ./calendar { is_in_week }
import ./flows { Category, Flow, Source }
import ./ledger { Actuals }
import ./money { Cash, Currency }
import ./rates { PesosPerDollar }
import ./weeks { Week, one_week }

// What was believed about a week, when its forecast was saved.
pub data Prediction {
  monday: Date,
  opening: Cash,
  flows: List<Flow>,          // These go on into the weeks after it.
  part_payments: List<Flow>,  // Those of `flows` that had been paid, and left their invoices open.
  overdue_or_unbilled: Set<Source>,
}

pub type Reason =
  | not_received
  | not_paid
  | settled_before_the_week
  | different_amount
  | earlier_than_forecast
  | overdue_collected
  | not_in_forecast
  | exchange_differed
  | cash_count_differed

pub data Cause {
  reason: Reason,
  source: Source,
  label: Text,
  forecast: Cash,
  actual: Cash,
  difference: Cash,
  forecast_rate: PesosPerDollar?,
  actual_rate: PesosPerDollar?,
}

// A miss or a difference is the actual amount less the forecast, so it's negative if cash is lower.
pub data Review {
  forecast: Week,
  actual: Week,
  miss: Cash,
  opening_difference: Cash,  // It comes from later corrections to earlier weeks' books.
  causes: List<Cause>,
}

pub Review is Json

// ## Matching what was forecast with what happened

data Tally { category: Category, label: Text, forecast: Cash = Cash {}, actual: Cash = Cash {} }
type Side = forecast | actual

spec fn net_difference(tallies: Map<Source, Tally>, currency: Currency) -> Int {
  tallies.values()
    .sum(tally => tally.actual.get(currency).units - tally.forecast.get(currency).units)
}

spec fn net_of_side(flows: [Flow], monday: Date, side: Side, currency: Currency) -> Int {
  net = weeks.net_in_week(flows, monday, currency)
  if side == :actual { net } else { -net }
}

spec fn net_for(source: Source, flows: [Flow], monday: Date, currency: Currency) -> Int {
  flows.sum(flow => {
    is_inside = monday.day_number() <= flow.day.day_number() < monday.day_number() + 7
    if is_inside and flow.source == source { flow.amount.get(currency).units } else { 0 }
  })
}

spec fn is_total_for(total: Cash, source: Source, flows: [Flow], monday: Date) -> Bool {
  total.ars.units == net_for(source, flows, monday, :ars)
    and total.usd.units == net_for(source, flows, monday, :usd)
}

spec fn tallied(
  tallies: Map<Source, Tally>,
  source: Source,
  side: Side,
  currency: Currency,
) -> Int {
  tally = tallies.get(source) else return 0
  if side == :actual {
    tally.actual.get(currency).units
  } else {
    tally.forecast.get(currency).units
  }
}

// Whether each of the week's flows was added to its own source, on this side alone.
spec fn are_tallied(
  flows: [Flow],
  monday: Date,
  side: Side,
  before: Map<Source, Tally>,
  after: Map<Source, Tally>,
) -> Bool {
  other: Side = if side == :actual { :forecast } else { :actual }
  every source: Source {
    every currency: Currency {
      tallied(after, source, side, currency)
          == tallied(before, source, side, currency) + net_for(source, flows, monday, currency)
        and tallied(after, source, other, currency) == tallied(before, source, other, currency)
    }
  }
}

fn add_side(edit tallies: Map<Source, Tally>, side: Side, flows: [Flow], monday: Date) {
  claim every currency: Currency {
    if succeeds {
      net_difference(tallies, currency)
        == net_difference(old tallies, currency) + net_of_side(flows, monday, side, currency)
    }
  }

  claim if succeeds { are_tallied(flows, monday, side, old tallies, tallies) }

  for at, flow in flows {
    invariant are_tallied(flows[..at], monday, side, old tallies, tallies)
    invariant every currency: Currency {
      net_difference(tallies, currency)
        == net_difference(old tallies, currency) + net_of_side(flows[..at], monday, side, currency)
    }

    if not is_in_week(flow.day, monday) { continue }
    edit tally =
      tallies.get_or_insert(flow.source, Tally { category: flow.category, label: flow.label })
    match side {
      :forecast => tally.forecast = tally.forecast.plus(flow.amount)
      :actual => tally.actual = tally.actual.plus(flow.amount)
    }
  }
}

// ## Naming the reasons

// What a source's totals can't tell.
data Hints {
  expected_later: Set<Source>,
  overdue_or_unbilled: Set<Source>,
  paid_in_part: Map<Source, Cash>,
  settled_by_sunday: Set<Source>,
  forecast_rate: PesosPerDollar?,
  actual_rate: PesosPerDollar?,
}

fn reason_for(source: Source, tally: Tally, hints: Hints) -> Reason {
  if source == :exchange { return :exchange_differed }
  if source == :cash_count { return :cash_count_differed }

  // A part that was paid before the forecast was saved is on both sides, so the rest decides.
  part = hints.paid_in_part.get(source) else Cash {}
  if tally.forecast == part {
    if hints.expected_later.has(source) { return :earlier_than_forecast }
    if hints.overdue_or_unbilled.has(source) { return :overdue_collected }
    return :not_in_forecast
  }

  if tally.actual != part { return :different_amount }

  // Nothing but that part was paid this week. So if nothing was left to pay on Sunday, the rest was
  // paid before the week, or written off. Asking about Monday would miss the write-off, since the
  // part is then the invoice's last payment.
  if hints.settled_by_sunday.has(source) { return :settled_before_the_week }
  if tally.category == :receipts { :not_received } else { :not_paid }
}

fn totals_by_source(flows: [Flow]) -> Map<Source, Cash> {
  var totals = Map<Source, Cash>()
  for flow in flows {
    edit total = totals.get_or_insert(flow.source, Cash {})
    total = total.plus(flow.amount)
  }

  totals
}

// The mean price of the dollars that were bought or sold in a week, if any were.
fn mean_rate(flows: [Flow], monday: Date) -> PesosPerDollar? {
  var traded = Cash {}
  for flow in flows {
    if flow.source != :exchange or not is_in_week(flow.day, monday) { continue }
    traded = traded.plus(Cash { ars: flow.amount.ars.abs(), usd: flow.amount.usd.abs() })
  }

  PesosPerDollar.from_ratio(traded.ars.units, traded.usd.units, :half_even)
}

fn cause_of(source: Source, tally: Tally, hints: Hints) -> Cause {
  Cause {
    reason: reason_for(source, tally, hints),
    source,
    label: tally.label,
    forecast: tally.forecast,
    actual: tally.actual,
    difference: tally.actual.minus(tally.forecast),
    forecast_rate: if source == :exchange { hints.forecast_rate } else { none },
    actual_rate: if source == :exchange { hints.actual_rate } else { none },
  }
}

spec fn explained(causes: [Cause], currency: Currency) -> Int {
  causes.sum(cause => cause.difference.get(currency).units)
}

spec fn Cause.is_a_difference(self) -> Bool {
  @difference != Cash {}
    and @difference.ars == @actual.ars - @forecast.ars
    and @difference.usd == @actual.usd - @forecast.usd
}

fn causes_of(tallies: Map<Source, Tally>, hints: Hints) -> List<Cause> {
  claim if succeeds { explained(result, :ars) == net_difference(tallies, :ars) }
  claim if succeeds { explained(result, :usd) == net_difference(tallies, :usd) }
  claim if succeeds {
    every cause in result {
      tallies.get(cause.source) is some(tally)
        and cause.forecast == tally.forecast
        and cause.actual == tally.actual
        and cause.is_a_difference()
    }
  }

  claim every source: Source {
    if succeeds {
      result.count(cause => cause.source == source)
        == Int(tallies.get(source) is some(tally) and tally.actual != tally.forecast)
    }
  }

  var causes = List<Cause>()
  for source, tally in tallies {
    if tally.actual != tally.forecast { causes.push(cause_of(source, tally, hints)) }
  }

  causes
}

spec fn Review.adds_up(self, currency: Currency) -> Bool {
  miss = @miss.get(currency)
  miss == @actual.closing.get(currency) - @forecast.closing.get(currency)
    and miss.units == @opening_difference.get(currency).units + explained(@causes, currency)
}

spec fn Prediction.missed(self, source: Source, happened: [Flow]) -> Bool {
  net_for(source, @flows, @monday, :ars) != net_for(source, happened, @monday, :ars)
    or net_for(source, @flows, @monday, :usd) != net_for(source, happened, @monday, :usd)
}

// `settled_by_sunday` has the invoices that were paid in full by the week's end.
pub fn compare(predicted: Prediction, happened: Actuals, settled_by_sunday: Set<Source>) -> Review {
  claim if succeeds { result.adds_up(:ars) and result.adds_up(:usd) }

  // The miss is between the week that was forecast and the one that happened.
  claim if succeeds {
    result.forecast == one_week(predicted.monday, predicted.opening, predicted.flows)
  }

  claim if succeeds {
    result.actual == one_week(predicted.monday, happened.opening, happened.flows)
  }

  claim if succeeds {
    result.opening_difference == happened.opening.minus(predicted.opening)
  }

  // No cause is a plug, and no money is put down to another invoice.
  claim if succeeds {
    every cause in result.causes {
      is_total_for(cause.forecast, cause.source, predicted.flows, predicted.monday)
        and is_total_for(cause.actual, cause.source, happened.flows, predicted.monday)
        and cause.is_a_difference()
    }
  }

  // Each thing that went otherwise is told once, even if another made up for it.
  claim every source: Source {
    if succeeds {
      result.causes.count(cause => cause.source == source)
        == Int(predicted.missed(source, happened.flows))
    }
  }

  monday = predicted.monday
  var tallies = Map<Source, Tally>()
  add_side(edit tallies, :forecast, predicted.flows, monday)
  add_side(edit tallies, :actual, happened.flows, monday)

  later = predicted.flows.filter(flow => not is_in_week(flow.day, monday)).map(flow => flow.source)
  hints = Hints {
    expected_later: Set.of(later),
    overdue_or_unbilled: predicted.overdue_or_unbilled,
    paid_in_part: totals_by_source(predicted.part_payments),
    settled_by_sunday,
    forecast_rate: mean_rate(predicted.flows, monday),
    actual_rate: mean_rate(happened.flows, monday),
  }

  forecast = one_week(monday, predicted.opening, predicted.flows)
  actual = one_week(monday, happened.opening, happened.flows)
  Review {
    forecast,
    actual,
    miss: actual.closing.minus(forecast.closing),
    opening_difference: actual.opening.minus(forecast.opening),
    causes: causes_of(tallies, hints),
  }
}

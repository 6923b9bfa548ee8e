// The weekly table, with its running balances.
import json { Json }
import time { Date }
import ./calendar { days_after, is_in_week }
import ./flows { Category, Flow, net_between, net_of_category }
import ./money { Cash, Currency, Money }

pub const week_count = 13

pub data Week {
  starts_on: Date,
  opening: Cash,
  receipts: Cash = Cash {},
  bills: Cash = Cash {},
  payroll: Cash = Cash {},
  exchange: Cash = Cash {},
  other: Cash = Cash {},
  closing: Cash,
}

pub Week is Json

// Whether someone who adds up the row by hand gets its closing amount.
spec fn Week.adds_up(self, currency: Currency) -> Bool {
  @closing.get(currency)
    == @opening.get(currency)
      + @receipts.get(currency)
      + @bills.get(currency)
      + @payroll.get(currency)
      + @exchange.get(currency)
      + @other.get(currency)
}

// The net amount of the flows that fall in a week's seven days, in cents.
pub spec fn net_in_week(flows: [Flow], monday: Date, currency: Currency) -> Int {
  net_between(flows, monday.day_number(), monday.day_number() + 7, currency)
}

spec fn Week.counts(self, flows: [Flow], currency: Currency) -> Bool {
  @closing.get(currency).units
    == @opening.get(currency).units + net_in_week(flows, @starts_on, currency)
}

spec fn Week.column(self, category: Category) -> Cash {
  match category {
    :receipts => @receipts
    :bills => @bills
    :payroll => @payroll
    :exchange => @exchange
    :other => @other
  }
}

spec fn Week.has_columns_of(self, flows: [Flow]) -> Bool {
  monday = @starts_on.day_number()
  every category: Category {
    every currency: Currency {
      @column(category).get(currency).units
        == net_of_category(flows, category, monday, monday + 7, currency)
    }
  }
}

spec fn Week.is_right(self, flows: [Flow]) -> Bool {
  @adds_up(:ars) and @adds_up(:usd) and @counts(flows, :ars) and @counts(flows, :usd)
}

// Whether there are thirteen weeks, each opening with exactly what the last one closed with.
pub spec fn carries_over(weeks: [Week]) -> Bool {
  weeks.size == 13 and every i in 1..weeks.size { weeks[i].opening == weeks[i - 1].closing }
}

// Whether these are the thirteen weeks from `monday`, with each flow in its own row and column.
pub spec fn is_table_of(weeks: [Week], monday: Date, flows: [Flow]) -> Bool {
  carries_over(weeks) and every i in 0..weeks.size {
    weeks[i].starts_on.day_number() == monday.day_number() + 7 * i
      and weeks[i].is_right(flows)
      and weeks[i].has_columns_of(flows)
  }
}

pub fn one_week(monday: Date, opening: Cash, flows: [Flow]) -> Week {
  claim if succeeds { result.starts_on == monday and result.opening == opening }
  claim if succeeds { result.is_right(flows) and result.has_columns_of(flows) }

  var week = Week { starts_on: monday, opening, closing: opening }
  for at, flow in flows {
    // The row is right for the flows so far.
    invariant week.starts_on == monday and week.opening == opening and week.is_right(flows[..at])
    invariant week.has_columns_of(flows[..at])

    if not is_in_week(flow.day, monday) { continue }
    week.closing = week.closing.plus(flow.amount)
    match flow.category {
      :receipts => week.receipts = week.receipts.plus(flow.amount)
      :bills => week.bills = week.bills.plus(flow.amount)
      :payroll => week.payroll = week.payroll.plus(flow.amount)
      :exchange => week.exchange = week.exchange.plus(flow.amount)
      :other => week.other = week.other.plus(flow.amount)
    }
  }

  week
}

pub fn tabulate(monday: Date, opening: Cash, flows: [Flow]) -> List<Week> {
  claim if succeeds { carries_over(result) and result[0].opening == opening }
  claim if succeeds { is_table_of(result, monday, flows) }

  var weeks = List<Week>(), balance = opening
  for index in 0..week_count {
    invariant balance == if index == 0 { opening } else { weeks[index - 1].closing }
    invariant if index > 0 { weeks[0].opening == opening }

    week = one_week(days_after(monday, 7 * index), balance, flows)
    balance = week.closing
    weeks.push(week)
  }

  weeks
}

// ## Lemmas

pub proof fn closing_is_running_total(
  weeks: [Week],
  monday: Date,
  flows: [Flow],
  at: Int,
  currency: Currency,
) {
  require is_table_of(weeks, monday, flows), 0 <= at < 13
  decreases at

  spec first = monday.day_number()
  claim weeks[at].closing.get(currency).units
    == weeks[0].opening.get(currency).units
      + net_between(flows, first, first + 7 * (at + 1), currency)

  if at > 0 {
    closing_is_running_total(weeks, monday, flows, at - 1, currency)
  }
}

// Puts the books together into thirteen weeks, before any pesos are exchanged for dollars.
import json { Json }
import time { Date }
import ./calendar { days_after }
import ./expected { OpenInvoice, Overdue, RecurringBill }
import ./flows { Flow, Occurrence, are_between, leads_to, merged_by_day }
import ./habits { Habits }
import ./ledger { Ledger }
import ./money { Cash }
import ./weeks { Week, carries_over, is_table_of, tabulate, week_count }

pub data Books {
  ledger: Ledger,
  habits: Habits,
  open_invoices: List<OpenInvoice>,
  recurring_bills: List<RecurringBill>,
  invoiced: Set<Occurrence>,  // The due dates whose real invoice has been entered, paid or not.
}

pub data Forecast {
  today: Date,
  cash: Cash,            // What's on hand now.
  weeks: List<Week>,     // The first is the one that today is in.
  recorded: List<Flow>,  // What has already moved this week.
  expected: List<Flow>,
  overdue: List<Overdue>,
}

pub Forecast is Json

// Whether the weeks are made of just `recorded` and `expected`, where the first leads from Monday
// to the cash on hand, and the second is all still to come.
pub spec fn Forecast.adds_up(self) -> Bool {
  (monday, today) = (@today.monday().day_number(), @today.day_number())
  is_table_of(@weeks, @today.monday(), @recorded + @expected)
    and leads_to(@weeks[0].opening, @recorded, monday, today + 1, @cash)
    and are_between(@expected, today, monday + 91)
}

pub fn last_day(today: Date) -> Date { days_after(today.monday(), 7 * week_count - 1) }

fn Books.expected_flows(self, today: Date) -> List<Flow> {
  claim are_between(result, today.day_number(), today.monday().day_number() + 91)

  proof calendar.ordered_by_day_number()
  last = last_day(today)
  var coming = @open_invoices.filter_map(invoice => invoice.flow(@habits, today))
  coming.retain(flow => flow.day <= last)
  for bill in @recurring_bills { coming.append(bill.estimates(@invoiced, today, last)) }
  coming.sort_by(flow => flow.day)
  coming
}

pub fn Books.forecast(self, today: Date) -> Forecast {
  claim if succeeds { result.today == today and carries_over(result.weeks) }

  // The cash that it starts from is the ledger's alone, whatever customers owe.
  claim if succeeds {
    result.cash == @ledger.cash_at_start_of(days_after(today, 1))
  }

  claim if succeeds {
    result.weeks[0].opening == @ledger.cash_at_start_of(today.monday())
  }

  claim if succeeds { result.adds_up() }
  claim if succeeds {
    @ledger.is_shown_by(result.recorded, today.monday().day_number(), today.day_number() + 1)
  }

  so_far = @ledger.actuals(today.monday(), today)
  spec unsorted = so_far.flows
  recorded = so_far.flows.sorted_by(flow => flow.day)
  coming = @expected_flows(today)
  rows = tabulate(today.monday(), so_far.opening, recorded + coming)
  proof flows.reordering_keeps_totals(recorded, unsorted)
  Forecast {
    today,
    cash: so_far.closing,
    weeks: rows,
    recorded,
    expected: coming,
    overdue: @open_invoices.filter_map(invoice => invoice.overdue(@habits, today)),
  }
}

// Returns the same balances from a few hundred flows at most, so that a scenario takes no longer
// with large books than with small ones.
pub fn Forecast.totals_only(self) -> Forecast {
  Forecast {
    today: @today,
    cash: @cash,
    weeks: @weeks,
    recorded: merged_by_day(@recorded),
    expected: merged_by_day(@expected),
    overdue: [],
  }
}

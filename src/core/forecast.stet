// Puts the books together into thirteen weeks, before any pesos are exchanged for dollars.
import json { Json }
import time { Date }
import ./calendar { days_after }
import ./expected { OpenInvoice, Overdue, RecurringBill }
import ./flows { Flow, Occurrence, merged_by_day }
import ./habits { Habits }
import ./ledger { Ledger }
import ./money { Cash }
import ./weeks { Week, carries_over, tabulate, week_count }

pub data Books {
  ledger: Ledger,
  habits: Habits,
  open_invoices: List<OpenInvoice>,
  recurring_bills: List<RecurringBill>,
  invoiced: Set<Occurrence>,  // The due dates whose real invoice has been entered, paid or not.
}

pub data Forecast {
  today: Date,
  cash: Cash,            // What's on hand now.
  weeks: List<Week>,     // The first is the one that today is in.
  recorded: List<Flow>,  // What has already moved this week.
  expected: List<Flow>,
  overdue: List<Overdue>,
}

pub Forecast is Json

pub fn last_day(today: Date) -> Date { days_after(today.monday(), 7 * week_count - 1) }

fn Books.expected_flows(self, today: Date) -> List<Flow> {
  last = last_day(today)
  var coming = @open_invoices.filter_map(invoice => invoice.flow(@habits, today))
  coming.retain(flow => flow.day <= last)
  for bill in @recurring_bills { coming.append(bill.estimates(@invoiced, today, last)) }
  coming.sort_by(flow => flow.day)
  coming
}

pub fn Books.forecast(self, today: Date) -> Forecast {
  claim if succeeds { result.today == today and carries_over(result.weeks) }

  // The cash that it starts from is the ledger's alone, whatever customers owe.
  claim if succeeds {
    result.cash == @ledger.cash_at_start_of(days_after(today, 1))
  }

  claim if succeeds {
    result.weeks[0].opening == @ledger.cash_at_start_of(today.monday())
  }

  so_far = @ledger.actuals(today.monday(), today)
  coming = @expected_flows(today)
  Forecast {
    today,
    cash: so_far.closing,
    weeks: tabulate(today.monday(), so_far.opening, so_far.flows + coming),
    recorded: so_far.flows.sorted_by(flow => flow.day),
    expected: coming,
    overdue: @open_invoices.filter_map(invoice => invoice.overdue(@habits, today)),
  }
}

// Returns the same balances from a few hundred flows at most, so that a scenario takes no longer
// with large books than with small ones.
pub fn Forecast.totals_only(self) -> Forecast {
  Forecast {
    today: @today,
    cash: @cash,
    weeks: @weeks,
    recorded: merged_by_day(@recorded),
    expected: merged_by_day(@expected),
    overdue: [],
  }
}

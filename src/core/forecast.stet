// Puts the books together into thirteen weeks, before any pesos are exchanged for dollars.
import json { Json }
import time { Date }
import ./calendar { days_after }
import ./expected { OpenInvoice, Overdue, RecurringBill }
import ./flows { Flow, Occurrence, Source, are_between, have_same_totals, leads_to, merged_by_day }
import ./habits { Habits, Settlement }
import ./ledger { Ledger }
import ./money { Cash }
import ./unbilled { Unbilled, are_all_unbilled, times_unbilled }
import ./weeks { Week, carries_over, is_table_of, tabulate, week_count }

pub data Books {
  ledger: Ledger,
  habits: Habits,
  open_invoices: List<OpenInvoice>,
  recurring_bills: List<RecurringBill>,
  invoiced: Set<Occurrence>,  // The due dates whose real invoice has been entered, paid or not.
}

pub data Forecast {
  today: Date,
  cash: Cash,            // What's on hand now.
  weeks: List<Week>,     // The first is the one that today is in.
  recorded: List<Flow>,  // What has already moved this week.
  expected: List<Flow>,
  overdue: List<Overdue>,
  unbilled: List<Unbilled>,
}

pub Forecast is Json

// Whether the weeks are made of just `recorded` and `expected`, where the first leads from Monday
// to the cash on hand, and the second is all still to come.
pub spec fn Forecast.adds_up(self) -> Bool {
  (monday, today) = (@today.monday().day_number(), @today.day_number())
  is_table_of(@weeks, @today.monday(), @recorded + @expected)
    and leads_to(@weeks[0].opening, @recorded, monday, today + 1, @cash)
    and are_between(@expected, today, monday + 91)
}

pub fn last_day(today: Date) -> Date { days_after(today.monday(), 7 * week_count - 1) }

// ## What has to be expected

// The number of the last week's Sunday.
spec fn horizon(today: Date) -> Int { today.monday().day_number() + 90 }

spec fn times_invoiced(invoices: [OpenInvoice], source: Source, known: Habits, today: Date) -> Int {
  invoices.count(open => {
    open.invoice.source() == source
      and not open.is_doubtful(known, today)
      and open.usual_day(known, today) <= horizon(today)
  })
}

spec fn times_estimated(
  bills: [RecurringBill],
  source: Source,
  invoiced: Set<Occurrence>,
  known: Habits,
  today: Date,
) -> Int {
  bills.count(bill => bill.has_estimate(source, invoiced, known, today, horizon(today)))
}

// Whether there's one flow for each open invoice that falls in the thirteen weeks, one for each due
// date that has an estimate, and no other.
spec fn Books.are_counted_once_in(self, coming: [Flow], today: Date) -> Bool {
  every source: Source {
    coming.count(flow => flow.source == source)
      == times_invoiced(@open_invoices, source, @habits, today)
        + times_estimated(@recurring_bills, source, @invoiced, @habits, today)
  }
}

// Whether a flow has the day, the amount and the column of its invoice or its bill.
spec fn Books.explain(self, flow: Flow, today: Date) -> Bool {
  (any open in @open_invoices { open.is_expected_as(flow, @habits, today) })
    or any bill in @recurring_bills {
      bill.has_estimate(flow.source, @invoiced, @habits, today, horizon(today))
        and bill.is_estimated_as(flow, @habits, today)
    }
}

// Whether each customer's invoice that's past due is listed once, and nothing else is.
spec fn Books.have_overdue(self, listed: [Overdue], today: Date) -> Bool {
  (every late in listed {
    any open in @open_invoices { open.is_listed_as(late, @habits, today) }
  })
    and every id: Int {
      listed.count(late => late.invoice_id == id)
        == @open_invoices.count(open => open.invoice.invoice_id == id and open.is_overdue(today))
    }
}

// ## The forecast

fn Books.invoice_flows(self, today: Date) -> List<Flow> {
  claim are_between(result, today.day_number(), horizon(today) + 1)
  claim every flow in result { @explain(flow, today) }
  claim every source: Source {
    result.count(flow => flow.source == source)
      == times_invoiced(@open_invoices, source, @habits, today)
  }

  last = last_day(today)
  var coming = List<Flow>()
  for at, invoice in @open_invoices {
    invariant every source: Source {
      coming.count(flow => flow.source == source)
        == times_invoiced(@open_invoices[..at], source, @habits, today)
    }

    if invoice.flow(@habits, today) is some(flow) and flow.day.day_number() <= last.day_number() {
      coming.push(flow)
    }
  }

  coming
}

fn Books.expected_flows(self, today: Date) -> List<Flow> {
  claim are_between(result, today.day_number(), horizon(today) + 1)
  claim @are_counted_once_in(result, today)
  claim every flow in result { @explain(flow, today) }

  last = last_day(today)
  var coming = @invoice_flows(today)
  for bill in @recurring_bills {
    invariant are_between(coming, today.day_number(), horizon(today) + 1)

    coming.append(bill.estimates(@invoiced, @habits, today, last))
  }

  coming.sort_by(flow => flow.day)
  coming
}

fn Books.overdue(self, today: Date) -> List<Overdue> {
  claim @have_overdue(result, today)
  claim every open in @open_invoices {
    if open.is_doubtful(@habits, today) {
      any late in result {
        late.invoice_id == open.invoice.invoice_id and late.unpaid == open.unpaid
      }
    }
  }

  var listed = List<Overdue>()
  for invoice in @open_invoices {
    if invoice.overdue(@habits, today) is some(late) { listed.push(late) }
  }

  listed
}

pub fn Books.forecast(self, today: Date) -> Forecast {
  claim if succeeds { result.today == today and carries_over(result.weeks) }

  // The cash that it starts from is the ledger's alone, whatever customers owe.
  claim if succeeds {
    result.cash == @ledger.cash_at_start_of(days_after(today, 1))
  }

  claim if succeeds {
    result.weeks[0].opening == @ledger.cash_at_start_of(today.monday())
  }

  claim if succeeds { result.adds_up() }
  claim if succeeds {
    @ledger.is_shown_by(result.recorded, today.monday().day_number(), today.day_number() + 1)
  }

  claim if succeeds { @are_counted_once_in(result.expected, today) }
  claim if succeeds {
    every flow in result.expected { @explain(flow, today) }
  }

  claim if succeeds { @have_overdue(result.overdue, today) }
  claim if succeeds {
    are_all_unbilled(result.unbilled, @recurring_bills, @invoiced, today.day_number() - 1)
  }

  // A receipt that's too doubtful for the balances is still shown.
  claim every open in @open_invoices {
    if succeeds and open.is_doubtful(@habits, today) {
      any late in result.overdue {
        late.invoice_id == open.invoice.invoice_id and late.unpaid == open.unpaid
      }
    }
  }

  so_far = @ledger.actuals(today.monday(), today)
  spec unsorted = so_far.flows
  recorded = so_far.flows.sorted_by(flow => flow.day)
  coming = @expected_flows(today)
  rows = tabulate(today.monday(), so_far.opening, recorded + coming)
  proof flows.reordering_keeps_totals(recorded, unsorted)
  Forecast {
    today,
    cash: so_far.closing,
    weeks: rows,
    recorded,
    expected: coming,
    overdue: @overdue(today),
    unbilled: unbilled.through(days_after(today, -1), @recurring_bills, @invoiced),
  }
}

pub spec fn Forecast.has_totals_of(self, other: Forecast) -> Bool {
  @today == other.today
    and @cash == other.cash
    and @weeks == other.weeks
    and have_same_totals(@recorded, other.recorded)
    and have_same_totals(@expected, other.expected)
}

// Returns the same balances from a few hundred flows at most, so that a scenario takes no longer
// with large books than with small ones.
pub fn Forecast.totals_only(self) -> Forecast {
  claim if succeeds { result.has_totals_of(self) }

  Forecast {
    today: @today,
    cash: @cash,
    weeks: @weeks,
    recorded: merged_by_day(@recorded),
    expected: merged_by_day(@expected),
    overdue: [],
    unbilled: [],
  }
}

// ## If no further sale is invoiced

fn Books.is_sale_estimate(self, flow: Flow) -> Bool {
  flow.category == :receipts and flow.source is :recurring(due) and not @invoiced.has(due)
}

// Returns the totals that these books' forecast has without the sales' estimates, or none if it has
// none of those.
pub fn Books.invoiced_only(self, whole: Forecast) -> Forecast? {
  claim if succeeds {
    certain = result else whole
    certain.today == whole.today
      and certain.cash == whole.cash
      and have_same_totals(
        certain.expected,
        whole.expected.filter(flow => not @is_sale_estimate(flow)),
      )
  }

  if not whole.expected.any(flow => @is_sale_estimate(flow)) { return none }
  recorded = merged_by_day(whole.recorded)
  coming = merged_by_day(whole.expected.filter(flow => not @is_sale_estimate(flow)))
  Forecast {
    today: whole.today,
    cash: whole.cash,
    weeks: tabulate(whole.today.monday(), whole.weeks[0].opening, recorded + coming),
    recorded,
    expected: coming,
    overdue: [],
    unbilled: [],
  }
}

// ## What must never happen

// The database's keys make this true of the books that are read from it.
pub spec fn Books.are_consistent(self) -> Bool {
  @open_invoices.all_distinct(open => open.invoice.source())
    and @recurring_bills.all_distinct(bill => bill.id)
    and every open in @open_invoices {
      if open.invoice.source() is :recurring(due) { @invoiced.has(due) }
    }
}

pub proof fn nothing_is_expected_twice(books: Books, today: Date, source: Source) {
  require books.are_consistent()
  claim if books.forecast(today) returns seen {
    seen.expected.count(flow => flow.source == source) <= 1
  }

  prove times_invoiced(books.open_invoices, source, books.habits, today) <= 1
  prove times_estimated(books.recurring_bills, source, books.invoiced, books.habits, today) <= 1
}

pub proof fn no_debt_is_lost(books: Books, today: Date, debt: OpenInvoice) {
  require books.are_consistent(), books.open_invoices.has(debt)
  require debt.invoice.kind != :customer,
    debt.due_on.day_number() < today.monday().day_number() + 91
  claim if books.forecast(today) returns seen {
    any flow in seen.expected {
      flow.source == debt.invoice.source()
        and flow.amount.get(debt.invoice.currency) == -debt.unpaid
    }
  }

  source = debt.invoice.source()
  if books.forecast(today) returns seen {
    prove any flow in seen.expected { flow.source == source }
  }
}

// However late one or two invoices were paid, they bring no past-due receipt into a balance.
pub proof fn little_history_revives_no_debt(
  books: Books,
  today: Date,
  history: List<Settlement>,
  late: OpenInvoice,
) {
  require books.are_consistent(), identical(books.habits, Habits(history)), history.size < 3
  require books.open_invoices.has(late), late.invoice.kind == :customer, late.due_on < today
  claim if books.forecast(today) returns seen {
    every flow in seen.expected { flow.source != late.invoice.source() }
  }

  source = late.invoice.source()
  prove times_invoiced(books.open_invoices, source, books.habits, today) == 0
  prove times_estimated(books.recurring_bills, source, books.invoiced, books.habits, today) == 0
}

// Once a due date has its invoice, all that can be expected for it is what's unpaid of that.
pub proof fn an_invoiced_date_has_no_estimate(books: Books, today: Date, due: Occurrence) {
  require books.invoiced.has(due)
  claim if books.forecast(today) returns seen {
    every flow in seen.expected {
      if flow.source == :recurring(due) {
        any open in books.open_invoices { open.is_expected_as(flow, books.habits, today) }
      }
    }
  }
}

pub proof fn a_forgotten_sale_is_only_unbilled(
  books: Books,
  today: Date,
  sale: RecurringBill,
  due: Occurrence,
) {
  require books.are_consistent(), books.recurring_bills.has(sale), sale.kind == :customer
  require due.id == sale.id, sale.schedule.is_due_on(due.due_on), not books.invoiced.has(due)
  require due.due_on.day_number() < today.day_number()
  claim if books.forecast(today) returns seen {
    every flow in seen.expected { flow.source != :recurring(due) }
  }

  claim if books.forecast(today) returns seen {
    seen.unbilled.count(item => item.source() == :recurring(due)) == 1
  }

  yesterday = today.day_number() - 1
  prove times_unbilled(books.recurring_bills, :recurring(due), books.invoiced, yesterday) >= 1
}

// The shortfall that's called certain counts on no money that hasn't been invoiced, and leaves out
// no invoice and nothing that we owe.
pub proof fn only_invoices_are_certain(books: Books, today: Date) {
  require books.are_consistent()
  claim if books.forecast(today) returns seen {
    every flow in seen.expected {
      is_invoice = any open in books.open_invoices {
        open.is_expected_as(flow, books.habits, today)
      }

      books.is_sale_estimate(flow) == (flow.category == :receipts and not is_invoice)
    }
  }
}

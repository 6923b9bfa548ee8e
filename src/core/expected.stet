// The money that hasn't moved yet, and when it's expected to.
import json { Json }
import sql { Row }
import time { Date }
import ./calendar { days_after }
import ./flows { Flow, InvoiceRef, Occurrence, PartyKind, Source }
import ./habits { Habits }
import ./money { Cash, Currency, Money }
import ./raises { Raise }
import ./schedules { Schedule }

// ## Invoices

pub data OpenInvoice { invoice: InvoiceRef, party_id: Int, due_on: Date, unpaid: Money }
pub OpenInvoice is Row

// The number of the day on which it should be paid. For a receipt, that may have passed.
pub spec fn OpenInvoice.usual_day(self, habits: Habits, today: Date) -> Int {
  if @invoice.kind == :customer {
    @due_on.day_number() + habits.of_customer(@party_id).days_late
  } else {
    max(@due_on.day_number(), today.day_number())
  }
}

// Returns none for a receipt that has missed even its customer's usual day, since nothing then says
// when it will come. What we owe is never left out, and if it's late it's to be paid today.
fn OpenInvoice.expected_on(self, habits: Habits, today: Date) -> Date? {
  claim if result is some(day) { day.day_number() >= today.day_number() }
  claim if @usual_day(habits, today) < today.day_number() {
    result is none
  } else {
    result is some(day) and day.day_number() == @usual_day(habits, today)
  }

  if @invoice.kind != :customer { return calendar.later_of(@due_on, today) }
  usual = days_after(@due_on, habits.of_customer(@party_id).days_late)
  if usual.day_number() < today.day_number() { none } else { usual }
}

pub spec fn OpenInvoice.is_expected_as(self, flow: Flow, habits: Habits, today: Date) -> Bool {
  flow.source == @invoice.source()
    and flow.day.day_number() == @usual_day(habits, today)
    and flow.pays(@invoice.kind, @invoice.currency, @unpaid)
}

pub fn OpenInvoice.flow(self, habits: Habits, today: Date) -> Flow? {
  // Unpaid money is never put in the past, and no debt of ours is lost.
  claim if result is some(flow) { flow.day.day_number() >= today.day_number() }
  claim if @invoice.kind != :customer {
    result is some(flow) and flow.amount.get(@invoice.currency) == -@unpaid
  }

  claim result?.day == @expected_on(habits, today)
  claim (result is none) == (@usual_day(habits, today) < today.day_number())
  claim if result is some(flow) { @is_expected_as(flow, habits, today) }

  @invoice.flow(try @expected_on(habits, today), @unpaid)
}

// A customer's invoice that's past due. If it has no `expected_on`, it's in none of the balances.
pub data Overdue {
  invoice_id: Int,
  customer: Text,
  number: Text,
  currency: Currency,
  unpaid: Money,
  due_on: Date,
  expected_on: Date?,
}

pub Overdue is Json { writes_null = true }

pub spec fn OpenInvoice.is_overdue(self, today: Date) -> Bool {
  @invoice.kind == :customer and @due_on.day_number() < today.day_number()
}

pub spec fn OpenInvoice.is_listed_as(self, late: Overdue, habits: Habits, today: Date) -> Bool {
  usual = @usual_day(habits, today)
  late.invoice_id == @invoice.invoice_id
    and late.currency == @invoice.currency
    and late.unpaid == @unpaid
    and late.due_on == @due_on
    and match late.expected_on {
      some(day) => day.day_number() == usual and usual >= today.day_number()
      none => usual < today.day_number()
    }
}

pub fn OpenInvoice.overdue(self, habits: Habits, today: Date) -> Overdue? {
  claim (result is not none) == @is_overdue(today)
  claim if result is some(late) { @is_listed_as(late, habits, today) }

  // A receipt that leaves the balances is never lost from sight.
  claim if @usual_day(habits, today) < today.day_number() {
    result is some(late) and late.expected_on is none
  }

  if @invoice.kind != :customer or @due_on >= today { return none }
  Overdue {
    invoice_id: @invoice.invoice_id,
    customer: @invoice.name,
    number: @invoice.number,
    currency: @invoice.currency,
    unpaid: @unpaid,
    due_on: @due_on,
    expected_on: @expected_on(habits, today),
  }
}

// ## Recurring bills

pub data RecurringBill {
  id: Int,
  name: Text,
  kind: PartyKind,
  title: Text,
  currency: Currency,
  amount: Money,
  raises: json.AsText<List<Raise>>,
  schedule: Schedule,
}

pub RecurringBill is Row

fn RecurringBill.amount_on(self, due_on: Date) -> Money {
  raises.amount_on(@amount, @raises.value, due_on)
}

// Whether `source` is one of its due dates up to `last`, and has no invoice.
pub spec fn RecurringBill.awaits_invoice(
  self,
  source: Source,
  invoiced: Set<Occurrence>,
  last: Int,
) -> Bool {
  source is :recurring(due)
    and due.id == @id
    and @schedule.is_due_on(due.due_on)
    and due.due_on.day_number() <= last
    and not invoiced.has(due)
}

pub spec fn RecurringBill.is_estimated_as(self, flow: Flow, today: Date) -> Bool {
  flow.source is :recurring(due)
    and due.id == @id
    and flow.day.day_number() == max(due.due_on.day_number(), today.day_number())
    and flow.category == @kind.category
    and flow.amount.is_just(@currency, -@amount_on(due.due_on).units)
}

fn RecurringBill.estimate(self, due_on: Date, today: Date) -> Flow {
  Flow {
    day: calendar.later_of(due_on, today),
    category: @kind.category,
    source: :recurring(Occurrence { id: @id, due_on }),
    label: "{@name}: {@title} (estimate)",
    amount: Cash.of(@currency, -@amount_on(due_on)),
  }
}

// Returns an estimate for each due date up to `last` whose real invoice hasn't been entered. That
// includes due dates that have passed, which are still owed.
pub fn RecurringBill.estimates(
  self,
  invoiced: Set<Occurrence>,
  today: Date,
  last: Date,
) -> List<Flow> {
  claim every flow in result {
    flow.source is :recurring(due)
      and not invoiced.has(due)
      and flow.amount.get(@currency) == -@amount_on(due.due_on)
      and flow.day.day_number() == max(due.due_on.day_number(), today.day_number())
  }

  claim every due_on in @schedule.due_dates_through(last) {
    due = Occurrence { id: @id, due_on }
    invoiced.has(due) or result.any(flow => flow.source == :recurring(due))
  }

  // No date has two estimates, and none is made up.
  claim every source: Source {
    result.count(flow => flow.source == source)
      == Int(@awaits_invoice(source, invoiced, last.day_number()))
  }

  claim every flow in result {
    @awaits_invoice(flow.source, invoiced, last.day_number()) and @is_estimated_as(flow, today)
  }

  dates = @schedule.due_dates_through(last)
  waiting = dates.filter(due_on => not invoiced.has(Occurrence { id: @id, due_on }))
  estimated = waiting.map(due_on => @estimate(due_on, today))
  proof calendar.ordered_by_day_number()

  prove every source: Source {
    estimated.count(flow => flow.source == source)
      == if source is :recurring(due) and due.id == @id { waiting.count_of(due.due_on) } else { 0 }
  } by {
    one_for_each_date(estimated, waiting, @id, source)
  }

  estimated
}

proof fn one_for_each_date(estimated: [Flow], dates: [Date], id: Int, source: Source) {
  require estimated.size == dates.size
  require every i in 0..dates.size {
    estimated[i].source is :recurring(due) and due.id == id and due.due_on == dates[i]
  }

  claim estimated.count(flow => flow.source == source)
    == if source is :recurring(due) and due.id == id { dates.count_of(due.due_on) } else { 0 }

  if dates.size > 0 {
    one_for_each_date(estimated[..dates.size - 1], dates[..dates.size - 1], id, source)
  }
}

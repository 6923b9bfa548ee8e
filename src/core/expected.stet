// The money that hasn't moved yet, and when it's expected to.
import json { Json }
import sql { Row }
import time { Date }
import ./calendar { days_after }
import ./flows { Flow, InvoiceRef, Occurrence, PartyKind }
import ./habits { Habits }
import ./money { Cash, Currency, Money }
import ./schedules { Schedule }

// ## Invoices

pub data OpenInvoice { invoice: InvoiceRef, party_id: Int, due_on: Date, unpaid: Money }
pub OpenInvoice is Row

// Returns none for a receipt that has missed even its customer's usual day, since nothing then says
// when it will come. What we owe is never left out, and if it's late it's to be paid today.
fn OpenInvoice.expected_on(self, habits: Habits, today: Date) -> Date? {
  claim if result is some(day) { day.day_number() >= today.day_number() }
  claim if @invoice.kind == :customer {
    usual = @due_on.day_number() + habits.of_customer(@party_id).days_late
    if usual < today.day_number() {
      result is none
    } else {
      result is some(day) and day.day_number() == usual
    }
  } else {
    result is some(day) and day.day_number() == max(@due_on.day_number(), today.day_number())
  }

  if @invoice.kind != :customer { return calendar.later_of(@due_on, today) }
  usual = days_after(@due_on, habits.of_customer(@party_id).days_late)
  if usual.day_number() < today.day_number() { none } else { usual }
}

pub fn OpenInvoice.flow(self, habits: Habits, today: Date) -> Flow? {
  // Unpaid money is never put in the past, and no debt of ours is lost.
  claim if result is some(flow) { flow.day.day_number() >= today.day_number() }
  claim if @invoice.kind != :customer {
    result is some(flow) and flow.amount.get(@invoice.currency) == -@unpaid
  }

  claim result?.day == @expected_on(habits, today)

  @invoice.flow(try @expected_on(habits, today), @unpaid)
}

// A customer's invoice that's past due. If it has no `expected_on`, it's in none of the balances.
pub data Overdue {
  invoice_id: Int,
  customer: Text,
  number: Text,
  currency: Currency,
  unpaid: Money,
  due_on: Date,
  expected_on: Date?,
}

pub Overdue is Json { writes_null = true }

pub fn OpenInvoice.overdue(self, habits: Habits, today: Date) -> Overdue? {
  if @invoice.kind != :customer or @due_on >= today { return none }
  Overdue {
    invoice_id: @invoice.invoice_id,
    customer: @invoice.name,
    number: @invoice.number,
    currency: @invoice.currency,
    unpaid: @unpaid,
    due_on: @due_on,
    expected_on: @expected_on(habits, today),
  }
}

// ## Recurring bills

pub data RecurringBill {
  id: Int,
  name: Text,
  kind: PartyKind,
  title: Text,
  currency: Currency,
  amount: Money,
  schedule: Schedule,
}

pub RecurringBill is Row

fn RecurringBill.estimate(self, due_on: Date, today: Date) -> Flow {
  Flow {
    day: calendar.later_of(due_on, today),
    category: @kind.category,
    source: :recurring(Occurrence { id: @id, due_on }),
    label: "{@name}: {@title} (estimate)",
    amount: Cash.of(@currency, -@amount),
  }
}

// Returns an estimate for each due date up to `last` whose real invoice hasn't been entered. That
// includes due dates that have passed, which are still owed.
pub fn RecurringBill.estimates(
  self,
  invoiced: Set<Occurrence>,
  today: Date,
  last: Date,
) -> List<Flow> {
  claim every flow in result {
    flow.source is :recurring(due)
      and not invoiced.has(due)
      and flow.amount.get(@currency) == -@amount
      and flow.day.day_number() == max(due.due_on.day_number(), today.day_number())
  }

  claim every due_on in @schedule.due_dates_through(last) {
    due = Occurrence { id: @id, due_on }
    invoiced.has(due) or result.any(flow => flow.source == :recurring(due))
  }

  @schedule.due_dates_through(last)
    .filter(due_on => not invoiced.has(Occurrence { id: @id, due_on }))
    .map(due_on => @estimate(due_on, today))
}

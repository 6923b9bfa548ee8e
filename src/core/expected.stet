// The money that hasn't moved yet, and when it's expected to. The spec functions here look at a
// party's kind for themselves, so that the proofs would catch a slip in `is_receipt` or `is_sale`.
import json { Json }
import sql { Row }
import time { Date }
import ./calendar { days_after }
import ./flows { Flow, InvoiceRef, Occurrence, PartyKind, RowId, Source }
import ./habits { Habits }
import ./money { Cash, Currency, Money }
import ./raises { Raise }
import ./schedules { Schedule }

// ## Invoices

pub data OpenInvoice { invoice: InvoiceRef, party_id: Int, due_on: Date, unpaid: Money }
pub OpenInvoice is Row

// Whether a customer owes it to us. We owe any other.
fn OpenInvoice.is_receipt(self) -> Bool { @invoice.kind == :customer }

// The number of the day on which it should be paid. For a receipt, that may have passed.
pub spec fn OpenInvoice.usual_day(self, habits: Habits, today: Date) -> Int {
  if @invoice.kind == :customer {
    @due_on.day_number() + habits.of_customer(@party_id).days_late
  } else {
    max(@due_on.day_number(), today.day_number())
  }
}

// Whether nothing says when a past-due receipt will come. It has missed even its customer's usual
// day, or that day rests on too few invoices.
pub spec fn OpenInvoice.is_doubtful(self, habits: Habits, today: Date) -> Bool {
  @is_overdue(today)
    and (@usual_day(habits, today) < today.day_number() or habits.has_little_history)
}

// Returns none for a doubtful receipt. What we owe is never left out, and if it's late it's to be
// paid today.
fn OpenInvoice.expected_on(self, habits: Habits, today: Date) -> Date? {
  claim if result is some(day) { day.day_number() >= today.day_number() }
  claim if @is_doubtful(habits, today) {
    result is none
  } else {
    result is some(day) and day.day_number() == @usual_day(habits, today)
  }

  if not @is_receipt() { return calendar.later_of(@due_on, today) }
  if habits.has_little_history and @due_on < today { return none }
  usual = days_after(@due_on, habits.of_customer(@party_id).days_late)
  if usual.day_number() < today.day_number() { none } else { usual }
}

pub spec fn OpenInvoice.is_expected_as(self, flow: Flow, habits: Habits, today: Date) -> Bool {
  flow.source == @invoice.source()
    and flow.day.day_number() == @usual_day(habits, today)
    and flow.pays(@invoice.kind, @invoice.currency, @unpaid)
}

pub fn OpenInvoice.flow(self, habits: Habits, today: Date) -> Flow? {
  // Unpaid money is never put in the past, and no debt of ours is lost, since none is doubtful.
  claim result?.day == @expected_on(habits, today)
  claim (result is none) == @is_doubtful(habits, today)
  claim if result is some(flow) { @is_expected_as(flow, habits, today) }

  @invoice.flow(try @expected_on(habits, today), @unpaid)
}

// A customer's invoice that's past due. If it has no `expected_on`, it's in none of the balances.
pub data Overdue {
  invoice_id: Int,
  customer: Text,
  number: Text,
  currency: Currency,
  unpaid: Money,
  due_on: Date,
  expected_on: Date?,
  replaces: Occurrence? = none,  // The due date that it's for, if it's a sale's invoice.
}

pub Overdue is Json {
  writes_null = true
  skip replaces
}

pub fn Overdue.source(self) -> Source {
  if @replaces is some(due) { :recurring(due) } else { :invoice(RowId { id: @invoice_id }) }
}

pub spec fn OpenInvoice.is_overdue(self, today: Date) -> Bool {
  @invoice.kind == :customer and @due_on.day_number() < today.day_number()
}

pub spec fn OpenInvoice.is_listed_as(self, late: Overdue, habits: Habits, today: Date) -> Bool {
  late.invoice_id == @invoice.invoice_id
    and late.source() == @invoice.source()
    and late.currency == @invoice.currency
    and late.unpaid == @unpaid
    and late.due_on == @due_on
    and match late.expected_on {
      some(day) => day.day_number() == @usual_day(habits, today) and not @is_doubtful(habits, today)
      none => @is_doubtful(habits, today)
    }
}

pub fn OpenInvoice.overdue(self, habits: Habits, today: Date) -> Overdue? {
  claim (result is not none) == @is_overdue(today)
  claim if result is some(late) { @is_listed_as(late, habits, today) }

  // A receipt that leaves the balances is never lost from sight.
  claim if @is_doubtful(habits, today) { result is some(late) and late.expected_on is none }

  if not @is_receipt() or @due_on >= today { return none }
  Overdue {
    invoice_id: @invoice.invoice_id,
    customer: @invoice.name,
    number: @invoice.number,
    currency: @invoice.currency,
    unpaid: @unpaid,
    due_on: @due_on,
    expected_on: @expected_on(habits, today),
    replaces: if @invoice.source() is :recurring(due) { due } else { none },
  }
}

// ## Recurring bills

pub data RecurringBill {
  id: Int,
  party_id: Int,
  name: Text,
  kind: PartyKind,
  title: Text,
  currency: Currency,
  amount: Money,
  raises: json.AsText<List<Raise>>,
  schedule: Schedule,
}

pub RecurringBill is Row

// A customer's is a sale, which we're to invoice and they're to pay.
pub fn RecurringBill.is_sale(self) -> Bool { @kind == :customer }

pub fn RecurringBill.amount_on(self, due_on: Date) -> Money {
  raises.amount_on(@amount, @raises.value, due_on)
}

// Whether `source` is one of its due dates up to `last`, and has no invoice.
pub spec fn RecurringBill.awaits_invoice(
  self,
  source: Source,
  invoiced: Set<Occurrence>,
  last: Int,
) -> Bool {
  source is :recurring(due)
    and due.id == @id
    and @schedule.is_due_on(due.due_on)
    and due.due_on.day_number() <= last
    and not invoiced.has(due)
}

// The number of the day on which a due date's money should move.
spec fn RecurringBill.usual_day(self, due_on: Date, habits: Habits, today: Date) -> Int {
  if @kind == :customer {
    due_on.day_number() + habits.of_customer(@party_id).days_late
  } else {
    max(due_on.day_number(), today.day_number())
  }
}

pub spec fn RecurringBill.has_estimate(
  self,
  source: Source,
  invoiced: Set<Occurrence>,
  habits: Habits,
  today: Date,
  last: Int,
) -> Bool {
  :recurring(due) = source else return false
  has_passed = due.due_on.day_number() < today.day_number()
  @awaits_invoice(source, invoiced, last)
    and (@kind != :customer or not has_passed and @usual_day(due.due_on, habits, today) <= last)
}

pub spec fn RecurringBill.is_estimated_as(self, flow: Flow, habits: Habits, today: Date) -> Bool {
  flow.source is :recurring(due)
    and due.id == @id
    and flow.day.day_number() == @usual_day(due.due_on, habits, today)
    and flow.pays(@kind, @currency, @amount_on(due.due_on))
}

fn RecurringBill.estimate(self, due_on: Date, habits: Habits, today: Date) -> Flow {
  claim result.source == :recurring(Occurrence { id: @id, due_on })
  claim @is_estimated_as(result, habits, today)

  amount = @amount_on(due_on)
  Flow {
    day: if @is_sale() {
      days_after(due_on, habits.of_customer(@party_id).days_late)
    } else {
      calendar.later_of(due_on, today)
    },
    category: @kind.category,
    source: :recurring(Occurrence { id: @id, due_on }),
    label: "{@name}: {@title} (estimate)",
    amount: Cash.of(@currency, if @is_sale() { amount } else { -amount }),
  }
}

pub fn RecurringBill.dates_awaiting_invoice(
  self,
  invoiced: Set<Occurrence>,
  last: Date,
) -> List<Date> {
  claim every due_on: Date {
    source: Source = :recurring(Occurrence { id: @id, due_on })
    result.count_of(due_on) == Int(@awaits_invoice(source, invoiced, last.day_number()))
  }

  dates = @schedule.due_dates_through(last)
  dates.filter(due_on => not invoiced.has(Occurrence { id: @id, due_on }))
}

// A bill's due dates that have passed are still owed. A sale's are left out, since nobody pays an
// invoice that we forgot to send, and so are those that its customer would pay after `last`.
fn RecurringBill.dates_to_estimate(
  self,
  invoiced: Set<Occurrence>,
  habits: Habits,
  today: Date,
  last: Date,
) -> List<Date> {
  claim every due_on: Date {
    source: Source = :recurring(Occurrence { id: @id, due_on })
    result.count_of(due_on)
      == Int(@has_estimate(source, invoiced, habits, today, last.day_number()))
  }

  if not @is_sale() { return @dates_awaiting_invoice(invoiced, last) }
  latest = days_after(last, -habits.of_customer(@party_id).days_late)
  @dates_awaiting_invoice(invoiced, latest).filter(due_on => due_on >= today)
}

// Returns what's expected up to `last` for the due dates whose real invoice hasn't been entered.
pub fn RecurringBill.estimates(
  self,
  invoiced: Set<Occurrence>,
  habits: Habits,
  today: Date,
  last: Date,
) -> List<Flow> {
  // No date has two estimates, and none is made up.
  claim every source: Source {
    result.count(flow => flow.source == source)
      == Int(@has_estimate(source, invoiced, habits, today, last.day_number()))
  }

  claim every flow in result {
    @has_estimate(flow.source, invoiced, habits, today, last.day_number())
      and @is_estimated_as(flow, habits, today)
  }

  waiting = @dates_to_estimate(invoiced, habits, today, last)
  estimated = waiting.map(due_on => @estimate(due_on, habits, today))

  prove every source: Source {
    estimated.count(flow => flow.source == source)
      == if source is :recurring(due) and due.id == @id { waiting.count_of(due.due_on) } else { 0 }
  }

  estimated
}

// Reads the books into the values that src/core works on.
import sql { Row }
import time { Date }
import server/db { Tx }
import ./access { Bookkeeper }
import ./core/calendar { days_after }
import ./core/expected { OpenInvoice, RecurringBill }
import ./core/flows { Flow, InvoiceRef, Movement, Occurrence, Source }
import ./core/forecast { Books }
import ./core/habits { Habits, Settlement }
import ./core/ledger { Count, Ledger }
import ./core/money { Money }

// For a statement that joins `invoice` to its `party`.
fn invoice_ref_columns() -> sql.Fragment<InvoiceRef> {
  """
    invoice.id as invoice_id, party.name, party.kind, invoice.number, invoice.currency,
    invoice.recurring_id, invoice.replaces
    """
}

data PaymentRow is Row { invoice: InvoiceRef, paid_on: Date, amount: Money }

fn payments_where(
  keeper: Bookkeeper,
  edit tx: Tx,
  condition: sql.Fragment<PaymentRow>,
) -> List<Flow> {
  payments = tx.all<PaymentRow>("""
    select {invoice_ref_columns()}, payment.paid_on, payment.amount
    from {access.payments(keeper)}
    join {access.invoices(keeper)} on invoice.id = payment.invoice_id
    join {access.parties(keeper)} on party.id = invoice.party_id
    where {condition} order by payment.id
    """)
  payments.map(payment => payment.invoice.flow(payment.paid_on, payment.amount))
}

fn recorded_since(keeper: Bookkeeper, edit tx: Tx, since: Date) -> List<Flow> {
  payments = payments_where(keeper, edit tx, "payment.paid_on >= {since}")
  movements =
    tx.all<Movement>("select * from {access.movements(keeper)} where day >= {since} order by id")
  payments + movements.map(movement => movement.flow())
}

// Returns enough of the ledger to know the cash on `first` and any later day, or none if the cash
// has never been counted.
pub fn ledger_from(keeper: Bookkeeper, edit tx: Tx, first: Date) -> Ledger? {
  all_counts = access.cash_counts(keeper)
  since = tx.one<Date>(
    "select day from {all_counts} where day <= {first} order by day desc limit 1"
  ) else first
  counts = tx.all<Count>("select * from {all_counts} where day >= {since}")
  if counts.is_empty() { return none }
  Ledger { counts, recorded: recorded_since(keeper, edit tx, since) }
}

pub fn habits_on(keeper: Bookkeeper, edit tx: Tx, today: Date) -> Habits {
  Habits(tx.all<Settlement>("""
    select invoice.party_id, invoice.due_on, max(payment.paid_on) as paid_on
    from {access.invoices(keeper)}
    join {access.parties(keeper)} on party.id = invoice.party_id
    join {access.payments(keeper)} on payment.invoice_id = invoice.id
    where party.kind = 'customer'
    group by invoice.id, invoice.party_id, invoice.due_on, invoice.amount
    having sum(payment.amount) = invoice.amount
      and max(payment.paid_on) between {days_after(today, -habits.history_days)} and {today}
    """))
}

// At midnight, a payment can be later than `today`. It isn't in the cash yet, so it's still owed.
fn open_invoices(keeper: Bookkeeper, edit tx: Tx, today: Date) -> List<OpenInvoice> {
  tx.all<OpenInvoice>("""
    select {invoice_ref_columns()}, invoice.party_id, invoice.due_on,
      invoice.amount - coalesce(paid.amount, 0) as unpaid
    from {access.invoices(keeper)}
    join {access.parties(keeper)} on party.id = invoice.party_id
    left join (
      select invoice_id, sum(amount) as amount from {access.payments(keeper)}
      where paid_on <= {today} group by invoice_id
    ) paid on paid.invoice_id = invoice.id
    where invoice.amount > coalesce(paid.amount, 0) order by invoice.due_on, invoice.id
    """)
}

pub fn recurring_bills(keeper: Bookkeeper, edit tx: Tx) -> List<RecurringBill> {
  tx.all<RecurringBill>("""
    select recurring.*, party.name, party.kind from {access.recurring_bills(keeper)}
    join {access.parties(keeper)} on party.id = recurring.party_id order by recurring.id
    """)
}

pub fn invoiced(keeper: Bookkeeper, edit tx: Tx) -> Set<Occurrence> {
  Set.of(tx.all<Occurrence>("""
    select recurring_id as id, replaces as due_on from {access.invoices(keeper)}
    where recurring_id is not null and replaces is not null
    """))
}

// Returns all that today's forecast is made from, or none if the cash has never been counted.
pub fn read(keeper: Bookkeeper, edit tx: Tx, today: Date) -> Books? {
  Books {
    ledger: try ledger_from(keeper, edit tx, today.monday()),
    habits: habits_on(keeper, edit tx, today),
    open_invoices: open_invoices(keeper, edit tx, today),
    recurring_bills: recurring_bills(keeper, edit tx),
    invoiced: invoiced(keeper, edit tx),
  }
}

// ## For reviews

// Returns the ids of this week's payments of the invoices that are still open.
pub fn part_payment_ids(keeper: Bookkeeper, edit tx: Tx, today: Date) -> List<Int> {
  tx.all<Int>("""
    select payment.id from {access.payments(keeper)}
    join {access.invoices(keeper)} on invoice.id = payment.invoice_id
    where payment.paid_on between {today.monday()} and {today} and invoice.amount > (
      select sum(payment.amount) from {access.payments(keeper)}
      where payment.invoice_id = invoice.id and payment.paid_on <= {today})
    order by payment.id
    """)
}

// It leaves out any that have been deleted.
pub fn payments_with(keeper: Bookkeeper, edit tx: Tx, ids: [Int]) -> List<Flow> {
  payments_where(keeper, edit tx, "payment.id = any({ids})")
}

// Returns the invoices that were paid in full on `day` or earlier.
pub fn settled_by(keeper: Bookkeeper, edit tx: Tx, day: Date) -> Set<Source> {
  settled = tx.all<InvoiceRef>("""
    select {invoice_ref_columns()}
    from {access.invoices(keeper)}
    join {access.parties(keeper)} on party.id = invoice.party_id
    join (
      select invoice_id, sum(amount) as amount, max(paid_on) as last_day
      from {access.payments(keeper)} group by invoice_id
    ) paid on paid.invoice_id = invoice.id
    where paid.amount = invoice.amount and paid.last_day <= {day}
    """)
  Set.of(settled.map(invoice => invoice.source()))
}

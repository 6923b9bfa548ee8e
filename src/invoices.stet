// Invoices: what a customer owes us, or what we owe a supplier or for a payroll run.
import error
import json { Json }
import sql { Row }
import time { Date }
import server/db { Page, Tx }
import server/http { Created }
import server/row_ids { Id }
import server/verbs { Verbs }
import ./access { Bookkeeper, Invoices }
import ./core/calendar { Day }
import ./core/clashes { max_days_off }
import ./core/money { Amount, Currency, Money, PositiveAmount }
import ./core/schedules { Schedule }
import ./inputs { Name, Paging, Sent, invalid }
import ./parties
import ./payments { NewPayment }
import ./recurring { Bill }

pub fn add_routes(edit router: http.Router<access.User>) {
  router.read("GET /invoices", list_invoices)
  router.query("GET /invoices/:id", find_invoice)
  router.change("POST /invoices", add_invoice)
  router.change("PATCH /invoices/:id", correct_invoice)
  router.change("DELETE /invoices/:id", delete_invoice)
}

data Invoice is Json, Row {
  id: Id<Invoices>,
  party_id: Int,
  number: Text,
  currency: Currency,
  amount: Money,
  paid: Money,
  due_on: Date,
  recurring_id: Int?,
  replaces: Date?,
}

fn all_invoices(keeper: Bookkeeper) -> sql.Rows<Invoice> {
  """
    select invoice.*,
      (select coalesce(sum(payment.amount), 0) from {access.payments(keeper)}
       where payment.invoice_id = invoice.id) as paid
    from {access.invoices(keeper)}
    """
}

data Filter is http.Query { party_id: Int? = none, is_open: Bool? = none }

fn list_invoices(keeper: Bookkeeper, filter: Filter, paging: Paging) -> Page<Invoice> {
  var rows = all_invoices(keeper)
  if filter.party_id is some(party_id) { rows = rows.where("party_id = {party_id}") }
  if filter.is_open is some(is_open) { rows = rows.where("(paid < amount) = {is_open}") }
  db.page<Invoice>(rows, "id", paging.page())
}

fn find_invoice(keeper: Bookkeeper, edit tx: Tx, id: Int) -> Invoice {
  error.found(tx.find<Invoice>(all_invoices(keeper), id))
}

// ## Entering

data NewInvoice is Json {
  party_id: Int,
  number: Name,
  currency: Currency,
  amount: Sent<Amount>,
  due_on: Day,
  paid_on: Day? = none,  // It was paid in full on this day.
  recurring_id: Int? = none,  // It's the real invoice for this recurring bill.
  replaces: Day? = none,  // The bill's due date that it's for, if due_on isn't close to it.
  is_one_off: Bool = false,  // It's on top of the party's recurring bills.
  is_other_currency: Bool = false,  // It's meant to be in another currency than its bill.
}

// The order of these refusals is a rule, which NOTES.md gives. It's why the last two checks come
// after the invoice and its payment are saved: saving those can refuse too. Any refusal rolls back
// the whole transaction.
fn add_invoice(keeper: Bookkeeper, edit tx: Tx, new: NewInvoice) -> Created<Invoice> {
  _ = parties.named(keeper, edit tx, new.party_id)
  replaced = check_against_bills(keeper, edit tx, new)
  id = insert_unless_exact_copy(keeper, edit tx, new, replaced?.due_on)
  if new.paid_on is some(paid_on) { pay_in_full(keeper, edit tx, id, new.amount.value, paid_on) }

  invoice = find_invoice(keeper, edit tx, id)
  if invoice.shares_number(keeper, edit tx) { fail number_taken() }
  if replaced?.bill is some(bill) { check_currency(new, bill) }
  Created(invoice)
}

// The estimate that an invoice takes the place of.
data Replaced { bill: Bill, due_on: Date }

// Refuses an invoice unless it's for a free due date of one of its party's bills, which it returns,
// or is plainly for none of them.
fn check_against_bills(keeper: Bookkeeper, edit tx: Tx, new: NewInvoice) -> Replaced? {
  // An estimate gives way only to an invoice that names its date, or is due within 3 days of it.
  claim if succeeds and result is some(replaced) {
    if new.replaces is some(named) {
      replaced.due_on == named
    } else {
      -3 <= replaced.due_on.day_number() - new.due_on.day_number() <= 3
    }
  }

  // A bill's own invoice is never counted on top of all its estimates.
  claim if succeeds { (result is none) == (new.recurring_id is none) }
  claim if succeeds and result is some(replaced) {
    any recurring.find_bill(party_id: party, id: bill_id) returned found {
      party == new.party_id
        and bill_id == new.recurring_id
        and found is some(saved)
        and saved.schedule().is_due_on(replaced.due_on)
    }
  }

  recurring_id = new.recurring_id else {
    check_is_for_no_bill(keeper, edit tx, new)
    return none
  }

  if new.is_one_off { fail invalid("is_one_off", "can't go with a recurring_id") }
  bill = recurring.find_bill(keeper, edit tx, new.party_id, recurring_id)
    else fail invalid("recurring_id", "isn't one of this party's recurring bills")
  due_on = checked_due_date(new, bill.schedule())
  check_not_yet_replaced(keeper, edit tx, recurring_id, due_on)
  Replaced { bill, due_on }
}

fn check_is_for_no_bill(keeper: Bookkeeper, edit tx: Tx, new: NewInvoice) {
  if new.replaces is not none { fail invalid("replaces", "needs a recurring_id") }

  // A wrong guess here would either count a bill twice or hide it.
  if not new.is_one_off and recurring.has_bills(keeper, edit tx, new.party_id) {
    fail invalid(
      "recurring_id",
      "is needed for a party with recurring bills, unless is_one_off is true",
    )
  }
}

// Returns the due date that the invoice names, or else the one that's a few days from its own.
fn checked_due_date(new: NewInvoice, schedule: Schedule) -> Date {
  nearest = schedule.due_date_nearest(new.replaces else new.due_on)
  if new.replaces is some(named) {
    if named != nearest {
      fail invalid("replaces", "isn't one of that bill's due dates")
    }
  } else if time.days_between(new.due_on, nearest).abs() > max_days_off {
    fail needs_replaces(nearest)
  }

  nearest
}

fn needs_replaces(nearest: Date) -> error.Error {
  due = inputs.date_in_message(nearest)
  advice: error.Sentence =
    "send replaces, or is_one_off instead of recurring_id if it's for none of the bill's dates"
  invalid("replaces", "the nearest due date, {due}, is over {max_days_off} days away, so {advice}")
}

fn check_not_yet_replaced(keeper: Bookkeeper, edit tx: Tx, recurring_id: Int, due_on: Date) {
  id = tx.one<Int>("""
    select id from {access.invoices(keeper)}
    where recurring_id = {recurring_id} and replaces = {due_on}
    """)
    else return
  fail error.conflict("invoice {id} already replaces that due date", code: "already_replaced")
}

// Returns the new invoice's id.
fn insert_unless_exact_copy(
  keeper: Bookkeeper,
  edit tx: Tx,
  new: NewInvoice,
  replaces: Date?,
) -> Int {
  tx.execute_one<Int>("""
    insert into {access.invoices(keeper)}
      (party_id, number, currency, amount, due_on, recurring_id, replaces)
    values ({new.party_id}, {new.number}, {new.currency}, {new.amount}, {new.due_on},
      {new.recurring_id}, {replaces})
    on conflict (party_id, number) do nothing returning id
    """)
    else fail number_taken()
}

// Refuses an amount of 0, and then a day that hasn't come.
fn pay_in_full(keeper: Bookkeeper, edit tx: Tx, id: Int, whole: Amount, paid_on: Day) {
  amount = Sent(error.check_field("amount", PositiveAmount.of(whole), "can't be 0 if it's paid"))
  _ = payments.add_payment(keeper, edit tx, id, NewPayment { amount, paid_on })
}

fn number_taken() -> error.Error {
  error.conflict("that invoice has already been entered", code: "number_taken")
}

// Two spellings of a number have the same digits, so an index on those leaves few to compare.
fn Invoice.shares_number(self, keeper: Bookkeeper, edit tx: Tx) -> Bool {
  others = tx.all<Text>("""
    select number from {access.invoices(keeper)}
    where party_id = {@party_id} and id <> {@id}
      and regexp_replace(number, '[^0-9]', '', 'g') = regexp_replace({@number}, '[^0-9]', '', 'g')
    """)
  inputs.is_among(@number, others)
}

fn check_currency(new: NewInvoice, bill: Bill) {
  if new.currency != bill.currency and not new.is_other_currency {
    fail invalid("currency", "isn't its bill's, so correct it, or send \"is_other_currency\": true")
  }
}

// ## Correcting

data Correction is Json, Row { number: Name, amount: Sent<Amount>, due_on: Day }
data Correctable is Row { id: Int, fields: Correction }

// The database refuses this too, in the same words, but not until the commit.
fn check_not_overpaid(invoice: Invoice) {
  if invoice.paid > invoice.amount {
    fail error.conflict("the invoice's payments would add up to more than its amount")
  }
}

// The order of refusals is a rule here too: an exact copy of a number, which the save refuses, then
// an amount under what's been paid, then another spelling of a number.
fn correct_invoice(
  keeper: Bookkeeper,
  edit tx: Tx,
  id: Int,
  patch: http.Patch<Correction>,
) -> Invoice {
  before = error.found(tx.find<Correctable>(access.invoices(keeper), id))
  tx.save(access.invoices(keeper), before, Correctable {
    id,
    fields: patch.applied_to(before.fields),
  })

  invoice = find_invoice(keeper, edit tx, id)
  check_not_overpaid(invoice)
  is_renumbered = invoice.number != before.fields.number
  if is_renumbered and invoice.shares_number(keeper, edit tx) { fail inputs.already_exists() }

  invoice
}

// One that has payments gets 409, from their foreign key.
fn delete_invoice(keeper: Bookkeeper, edit tx: Tx, id: Int) {
  tx.must_change("delete from {access.invoices(keeper)} where id = {id}")
}

// Recurring bills. Payroll is one too, whose party is of the kind `payroll`, and so is a sale,
// whose party is a customer.
import error
import json { Json }
import sql { Row }
import time { Date }
import server/db { Page, Tx }
import server/http { Created }
import server/row
import server/row_ids { Id }
import server/verbs { Verbs }
import ./access { Bookkeeper, RecurringBills }
import ./core/calendar { Day, days_after }
import ./core/clashes { DatedInvoice, first_clash }
import ./core/money { Currency, Money, PositiveAmount }
import ./core/moves { first_dropped }
import ./core/periods { Period }
import ./core/raises { Raise }
import ./core/schedules { Schedule }
import ./inputs { Name, Paging, Sent, invalid }
import ./parties

pub fn add_routes(edit router: http.Router<access.User>) {
  router.read("GET /recurring", list_bills)
  router.change("POST /recurring", add_bill)
  router.change("PATCH /recurring/:id", change_bill)
  router.change("DELETE /recurring/:id", delete_bill)
}

pub data Bill is Json, Row {
  id: Id<RecurringBills>,
  party_id: Int,
  title: Text,
  currency: Currency,
  amount: Money,
  raises: json.AsText<List<Raise>>,
  repeats: Period,
  first_due_on: Date,
  ends_on: Date?,
}

pub fn Bill.schedule(self) -> Schedule {
  Schedule { repeats: @repeats, first_due_on: @first_due_on, ends_on: @ends_on }
}

fn list_bills(keeper: Bookkeeper, paging: Paging) -> Page<Bill> {
  db.page<Bill>(access.recurring_bills(keeper), "id", paging.page())
}

data SentRaise is Json { starts_on: Day, amount: Sent<PositiveAmount> }
type Raises = List<SentRaise> where it.size <= 100

data NewBill is Json {
  party_id: Int,
  title: Name,
  currency: Currency,
  amount: Sent<PositiveAmount>,
  raises: Raises = [],
  repeats: Period,
  first_due_on: Day,
  ends_on: Day? = none,
  is_additional: Bool = false,  // An invoice near one of its dates is for something else.
}

// Every due date since the first is taken as owed, so an old contract's start would invent a debt.
fn check_start(first_due_on: Date) {
  if first_due_on < days_after(inputs.today(), -365) {
    fail invalid("first_due_on", "is over a year ago, so give the first one that isn't paid yet")
  }
}

fn check_end(first_due_on: Date, ends_on: Date?) {
  if ends_on is some(end) and end < first_due_on {
    fail invalid("ends_on", "can't be before first_due_on")
  }
}

// Returns them as they're saved and shown, which is by date.
fn checked_raises(sent: Raises) -> json.AsText<List<Raise>> {
  if Set.of(sent.map(raise => raise.starts_on)).size < sent.size {
    fail invalid("raises", "has two that start on the same day")
  }

  all = sent.map(raise => Raise { starts_on: raise.starts_on, amount: raise.amount.value })
  json.AsText(all.sorted_by(raise => raise.starts_on))
}

// Refuses a bill if a due date that it didn't have `before` would be counted on top of an invoice
// that's already entered.
fn check_no_invoice_nearby(keeper: Bookkeeper, edit tx: Tx, bill: Bill, before: Schedule?) {
  invoices = tx.all<DatedInvoice>("""
    select id, coalesce(replaces, due_on) as day from {access.invoices(keeper)}
    where party_id = {bill.party_id} and recurring_id is distinct from {bill.id}
    """)
  clash = first_clash(bill.schedule(), before, invoices, :few_days) else return
  due = inputs.date_in_message(clash.due_on)
  otherwise: error.Sentence = "send \"is_additional\": true if the invoice is for something else"
  advice: error.Sentence = "start a bill after that date, or {otherwise}"
  fail error.conflict(
    "the due date {due} is near invoice {clash.invoice_id}, so {advice}",
    code: "invoice_nearby",
  )
}

fn add_bill(keeper: Bookkeeper, edit tx: Tx, new: NewBill) -> Created<Bill> {
  party = parties.named(keeper, edit tx, new.party_id)
  check_end(new.first_due_on, new.ends_on)
  check_start(new.first_due_on)

  bill = row.required(tx.execute_one<Bill>("""
    insert into {access.recurring_bills(keeper)}
      (party_id, title, currency, amount, raises, repeats, first_due_on, ends_on)
    values ({party.id}, {new.title}, {new.currency}, {new.amount}, {checked_raises(new.raises)},
      {new.repeats}, {new.first_due_on}, {new.ends_on})
    returning *
    """))
  if not new.is_additional { check_no_invoice_nearby(keeper, edit tx, bill, before: none) }

  Created(bill)
}

fn own_invoices(keeper: Bookkeeper, edit tx: Tx, bill: Bill) -> List<DatedInvoice> {
  tx.all<DatedInvoice>("""
    select id, replaces as day from {access.invoices(keeper)}
    where recurring_id = {bill.id} and replaces is not null
    """)
}

// An invoice keeps the date that it replaces when its bill is moved. So another due date in that
// period would be counted on top of it, whether the move adds that date or a later end does.
fn check_no_period_invoiced(bill: Bill, before: Schedule, own: [DatedInvoice]) {
  clash = first_clash(bill.schedule(), before, own, :other_date_in(bill.repeats)) else return
  due = inputs.date_in_message(clash.due_on)
  advice: error.Sentence = "send a first_due_on in a period after the last that's invoiced"
  fail error.conflict(
    "the due date {due} is in the same period as invoice {clash.invoice_id}, so {advice}",
    code: "period_invoiced",
  )
}

// A due date that has no invoice is only in the forecast while its bill has a date in that period.
fn check_no_date_dropped(bill: Bill, before: Schedule, own: [DatedInvoice]) {
  invoiced = Set.of(own.map(invoice => invoice.day))
  due = inputs.date_in_message(first_dropped(bill.schedule(), before, invoiced) else return)
  otherwise: error.Sentence = "send \"is_correction\": true if it isn't owed"
  fail error.conflict(
    "the due date {due} would be dropped, so enter its invoice, move ends_on, or {otherwise}",
    code: "due_date_dropped",
  )
}

// A request to change a bill. Like a NewBill, it's never saved, since only a Bill is. Keep it in
// one record: a `Flat` part would change which of two bad fields a refusal names.
data Change is Json {
  title: Name,
  amount: Sent<PositiveAmount>,
  raises: Raises,
  first_due_on: Day,
  ends_on: Day?,
  is_additional: Bool = false,  // An invoice near one of its new dates is for something else.
  is_correction: Bool = false,  // The due dates that it drops aren't owed.
}

// Returns the request that would leave it as it is, for the fields that a patch leaves out.
fn Bill.unchanged(self) -> Change {
  Change {
    title: @title,
    amount: Sent(@amount),
    raises: @raises.value.map(raise => {
      SentRaise { starts_on: raise.starts_on, amount: Sent(raise.amount) }
    }),
    first_due_on: @first_due_on,
    ends_on: @ends_on,
  }
}

// Refuses with 400, for `ends_on`, then `first_due_on`, then `raises`.
fn checked_change(before: Bill, change: Change) -> Bill {
  check_end(change.first_due_on, change.ends_on)
  if change.first_due_on != before.first_due_on { check_start(change.first_due_on) }
  Bill {
    ..before,
    title: change.title,
    amount: change.amount.value,
    raises: checked_raises(change.raises),
    first_due_on: change.first_due_on,
    ends_on: change.ends_on,
  }
}

// Refuses with 409, for `period_invoiced`, then `invoice_nearby`, then `due_date_dropped`.
fn check_new_dates(keeper: Bookkeeper, edit tx: Tx, bill: Bill, before: Schedule, change: Change) {
  own = own_invoices(keeper, edit tx, bill)
  check_no_period_invoiced(bill, before, own)
  if not change.is_additional { check_no_invoice_nearby(keeper, edit tx, bill, before) }
  if not change.is_correction { check_no_date_dropped(bill, before, own) }
}

// The order of refusals is a rule, which NOTES.md gives. The save comes before the 409s, since it
// gives 400 for text that the database can't hold, and a refusal rolls it back.
fn change_bill(keeper: Bookkeeper, edit tx: Tx, id: Int, patch: http.Patch<Change>) -> Bill {
  bills = access.recurring_bills(keeper)
  before = error.found(tx.find<Bill>(bills, id))
  change = patch.applied_to(before.unchanged())
  bill = checked_change(before, change)
  tx.save(bills, before, bill)
  if bill.schedule() != before.schedule() {
    check_new_dates(keeper, edit tx, bill, before.schedule(), change)
  }

  bill
}

// One that an invoice refers to gets 409, from that foreign key. It can be ended instead.
fn delete_bill(keeper: Bookkeeper, edit tx: Tx, id: Int) {
  tx.must_change("delete from {access.recurring_bills(keeper)} where id = {id}")
}

// ## For real invoices

pub fn has_bills(keeper: Bookkeeper, edit tx: Tx, party_id: Int) -> Bool {
  bills = access.recurring_bills(keeper)
  tx.one<Int>("select id from {bills} where party_id = {party_id} limit 1") is not none
}

pub fn find_bill(keeper: Bookkeeper, edit tx: Tx, party_id: Int, id: Int) -> Bill? {
  bills = access.recurring_bills(keeper)
  tx.one<Bill>("select * from {bills} where party_id = {party_id} and id = {id}")
}

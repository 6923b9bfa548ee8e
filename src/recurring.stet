// Recurring bills. Payroll is one too, whose party is of the kind `payroll`.
import error
import json { Json }
import sql { Row }
import time { Date }
import server/db { Page, Tx }
import server/http { Created }
import server/row
import server/row_ids { Id }
import server/verbs { Verbs }
import ./access { Bookkeeper, RecurringBills }
import ./core/calendar { Day, days_after }
import ./core/money { Currency, Money, PositiveAmount }
import ./core/schedules { Period, Schedule }
import ./inputs { Name, Paging, invalid }
import ./parties

pub fn add_routes(edit router: http.Router<access.User>) {
  router.read("GET /recurring", list_bills)
  router.change("POST /recurring", add_bill)
  router.change("PATCH /recurring/:id", change_bill)
  router.change("DELETE /recurring/:id", delete_bill)
}

data Bill is Json, Row {
  id: Id<RecurringBills>,
  party_id: Int,
  title: Text,
  currency: Currency,
  amount: Money,
  repeats: Period,
  first_due_on: Date,
  ends_on: Date?,
}

fn list_bills(keeper: Bookkeeper, paging: Paging) -> Page<Bill> {
  db.page<Bill>(access.recurring_bills(keeper), "id", paging.page())
}

data NewBill is Json {
  party_id: Int,
  title: Name,
  currency: Currency,
  amount: PositiveAmount,
  repeats: Period,
  first_due_on: Day,
  ends_on: Day? = none,
}

fn check_end(first_due_on: Date, ends_on: Date?) {
  if ends_on is some(end) and end < first_due_on {
    fail invalid("ends_on", "can't be before first_due_on")
  }
}

fn add_bill(keeper: Bookkeeper, edit tx: Tx, new: NewBill) -> Created<Bill> {
  party = parties.named(keeper, edit tx, new.party_id)
  if party.kind == :customer { fail invalid("party_id", "can't be a customer") }
  check_end(new.first_due_on, new.ends_on)

  // Every due date since then is taken as owed, so an old contract's start would invent a debt.
  if new.first_due_on < days_after(inputs.today(), -365) {
    fail invalid("first_due_on", "is over a year ago, so give the first one that isn't paid yet")
  }

  Created(row.required(tx.execute_one<Bill>("""
    insert into {access.recurring_bills(keeper)}
      (party_id, title, currency, amount, repeats, first_due_on, ends_on)
    values ({party.id}, {new.title}, {new.currency}, {new.amount}, {new.repeats},
      {new.first_due_on}, {new.ends_on})
    returning *
    """)))
}

// The due dates can't be moved, because invoices name the ones that they replace.
data Changes is Json, Row { title: Name, amount: PositiveAmount, ends_on: Day? }
data Changeable is Row { id: Int, first_due_on: Date, fields: Changes }

fn change_bill(keeper: Bookkeeper, edit tx: Tx, id: Int, patch: http.Patch<Changes>) -> Bill {
  bills = access.recurring_bills(keeper)
  before = error.found(tx.find<Changeable>(bills, id))
  fields = patch.applied_to(before.fields)
  check_end(before.first_due_on, fields.ends_on)
  tx.save(bills, before, Changeable { ..before, fields })
  row.required(tx.find<Bill>(bills, id))
}

// One that an invoice refers to gets 409, from that foreign key. It can be ended instead.
fn delete_bill(keeper: Bookkeeper, edit tx: Tx, id: Int) {
  tx.must_change("delete from {access.recurring_bills(keeper)} where id = {id}")
}

// ## For real invoices

pub fn has_bills(keeper: Bookkeeper, edit tx: Tx, party_id: Int) -> Bool {
  bills = access.recurring_bills(keeper)
  tx.one<Int>("select id from {bills} where party_id = {party_id} limit 1") is not none
}

pub fn schedule_of(keeper: Bookkeeper, edit tx: Tx, party_id: Int, id: Int) -> Schedule? {
  bills = access.recurring_bills(keeper)
  tx.one<Schedule>("select * from {bills} where party_id = {party_id} and id = {id}")
}

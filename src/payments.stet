// Payments of invoices, in full or in part. A payment is in its invoice's currency.
import error
import json { Json }
import sql { Row }
import time { Date }
import server/db { Page, Tx }
import server/http { Created }
import server/row
import server/verbs { Verbs }
import ./access { Bookkeeper }
import ./core/calendar { Day }
import ./core/money { Money, PositiveAmount }
import ./inputs { Paging, Sent }

pub fn add_routes(edit router: http.Router<access.User>) {
  router.query("GET /invoices/:id/payments", list_payments)
  router.change("POST /invoices/:id/payments", add_payment)
  router.change("DELETE /payments/:id", delete_payment)
}

pub data NewPayment is Json { amount: Sent<PositiveAmount>, paid_on: Day }
pub data Payment is Json, Row { id: Int, invoice_id: Int, amount: Money, paid_on: Date }

fn check_invoice_exists(keeper: Bookkeeper, edit tx: Tx, id: Int) {
  _ = error.found(tx.one<Int>("select id from {access.invoices(keeper)} where id = {id}"))
}

fn list_payments(keeper: Bookkeeper, edit tx: Tx, id: Int, paging: Paging) -> Page<Payment> {
  check_invoice_exists(keeper, edit tx, id)
  tx.page<Payment>(access.payments(keeper).where("invoice_id = {id}"), "id", paging.page())
}

// The database refuses payments that add up to more than their invoice.
pub fn add_payment(keeper: Bookkeeper, edit tx: Tx, id: Int, new: NewPayment) -> Created<Payment> {
  check_invoice_exists(keeper, edit tx, id)
  inputs.check_has_come("paid_on", new.paid_on)
  Created(row.required(tx.execute_one<Payment>("""
    insert into {access.payments(keeper)} (invoice_id, amount, paid_on)
    values ({id}, {new.amount}, {new.paid_on}) returning *
    """)))
}

fn delete_payment(keeper: Bookkeeper, edit tx: Tx, id: Int) {
  tx.must_change("delete from {access.payments(keeper)} where id = {id}")
}

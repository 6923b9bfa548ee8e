// Reads the books into the values that src/core works on.
import sql { Row }
import time { Date }
import server/db { Tx }
import ./access { Bookkeeper }
import ./core/flows { Flow, InvoiceRef, Movement }
import ./core/ledger { Count, Ledger }
import ./core/money { Money }

data PaymentRow is Row { invoice: InvoiceRef, paid_on: Date, amount: Money }

fn recorded_since(keeper: Bookkeeper, edit tx: Tx, since: Date) -> List<Flow> {
  payments = tx.all<PaymentRow>("""
    select payment.invoice_id, party.name, party.kind, invoice.number, invoice.currency,
      payment.paid_on, payment.amount
    from {access.payments(keeper)}
    join {access.invoices(keeper)} on invoice.id = payment.invoice_id
    join {access.parties(keeper)} on party.id = invoice.party_id
    where payment.paid_on >= {since} order by payment.id
    """)
  movements =
    tx.all<Movement>("select * from {access.movements(keeper)} where day >= {since} order by id")
  payments.map(payment => payment.invoice.flow(payment.paid_on, payment.amount))
    + movements.map(movement => movement.flow())
}

// Returns enough of the ledger to know the cash on `first` and any later day, or none if the cash
// has never been counted.
pub fn ledger_from(keeper: Bookkeeper, edit tx: Tx, first: Date) -> Ledger? {
  all_counts = access.cash_counts(keeper)
  since = tx.one<Date>(
    "select day from {all_counts} where day <= {first} order by day desc limit 1"
  ) else first
  counts = tx.all<Count>("select * from {all_counts} where day >= {since}")
  if counts.is_empty() { return none }
  Ledger { counts, recorded: recorded_since(keeper, edit tx, since) }
}

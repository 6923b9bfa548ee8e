import ./habits { Settlement }
import ./samples { date }

fn ten_days_late() -> Habits {
  paid = Settlement { party_id: 1, due_on: date("2027-01-01"), paid_on: date("2027-01-11") }
  Habits([paid, paid, paid])
}

fn due(kind: PartyKind, due_on: Str) -> OpenInvoice {
  invoice = InvoiceRef { invoice_id: 7, number: "A-1", currency: :ars, name: "Acme", kind }
  OpenInvoice { invoice, party_id: 1, due_on: date(due_on), unpaid: 100 }
}

test "a receipt is expected up to its customer's usual day, and not after" {
  (receipt, known) = (due(:customer, "2027-03-01"), ten_days_late())
  expect receipt.overdue(known, date("2027-03-01")) is none
  expect receipt.flow(known, date("2027-03-11")) is some(flow)
    and flow.day == date("2027-03-11")
    and flow.amount == Cash { ars: 100 }
  expect receipt.flow(known, date("2027-03-12")) is none
  expect receipt.overdue(known, date("2027-03-12")) is some(late) and late.expected_on is none
}

test "our own bills aren't shifted, and a late one is owed today" {
  (bill, known) = (due(each(:supplier, :payroll), "2027-03-05"), ten_days_late())
  expect bill.flow(known, date("2027-03-01"))?.day == date("2027-03-05")
  expect bill.flow(known, date("2027-04-01"))?.day == date("2027-04-01")
  expect bill.overdue(known, date("2027-04-01")) is none
}

test "only the due date that has an invoice loses its estimate" {
  schedule = Schedule { repeats: :monthly, first_due_on: date("2027-02-05") }
  rent = RecurringBill {
    id: 1,
    party_id: 1,
    name: "Owner",
    kind: :supplier,
    title: "rent",
    currency: :usd,
    amount: 90,
    raises: json.AsText(List<Raise>()),
    schedule,
  }

  invoiced = Set.of([
    Occurrence { id: 1, due_on: date("2027-03-05") },
    Occurrence { id: 2, due_on: date("2027-04-05") },
  ])
  left = rent.estimates(invoiced, ten_days_late(), date("2027-03-01"), date("2027-05-04"))
  expect left.map(flow => flow.day) == [date("2027-03-01"), date("2027-04-05")]
}

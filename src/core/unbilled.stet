// The due dates of sales for which we still have to send an invoice.
import json { Json }
import time { Date }
import ./expected { RecurringBill }
import ./flows { Occurrence, Source }
import ./money { Currency, Money }

pub data Unbilled {
  recurring_id: Int,
  customer: Text,
  title: Text,
  due_on: Date,
  currency: Currency,
  amount: Money,
}

pub Unbilled is Json

pub fn Unbilled.source(self) -> Source {
  :recurring(Occurrence { id: @recurring_id, due_on: @due_on })
}

spec fn Unbilled.is_of(self, sale: RecurringBill) -> Bool {
  @recurring_id == sale.id
    and @customer == sale.name
    and @title == sale.title
    and @currency == sale.currency
    and @amount == sale.amount_on(@due_on)
}

pub spec fn times_unbilled(
  bills: [RecurringBill],
  source: Source,
  invoiced: Set<Occurrence>,
  last: Int,
) -> Int {
  bills.count(bill => bill.kind == :customer and bill.awaits_invoice(source, invoiced, last))
}

// Whether each due date of a sale up to `last` that has no invoice is listed once, and nothing
// else.
pub spec fn are_all_unbilled(
  listed: [Unbilled],
  bills: [RecurringBill],
  invoiced: Set<Occurrence>,
  last: Int,
) -> Bool {
  (every item in listed {
    any sale in bills { item.is_of(sale) }
  })
    and every source: Source {
      listed.count(item => item.source() == source) == times_unbilled(bills, source, invoiced, last)
    }
}

fn of_sale(sale: RecurringBill, invoiced: Set<Occurrence>, last: Date) -> List<Unbilled> {
  claim every item in result { item.is_of(sale) }
  claim every source: Source {
    result.count(item => item.source() == source)
      == Int(sale.awaits_invoice(source, invoiced, last.day_number()))
  }

  sale.dates_awaiting_invoice(invoiced, last).map(due_on => Unbilled {
    recurring_id: sale.id,
    customer: sale.name,
    title: sale.title,
    due_on,
    currency: sale.currency,
    amount: sale.amount_on(due_on),
  })
}

// Returns them by date, and then by id.
pub fn through(last: Date, bills: [RecurringBill], invoiced: Set<Occurrence>) -> List<Unbilled> {
  claim are_all_unbilled(result, bills, invoiced, last.day_number())

  var listed = List<Unbilled>()
  for bill in bills {
    if bill.is_sale() { listed.append(of_sale(bill, invoiced, last)) }
  }

  listed.sort_by(item => (item.due_on, item.recurring_id))
  listed
}

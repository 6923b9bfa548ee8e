// A flow is money that comes in or goes out on one day, whether it has happened or is expected.
import json { Json }
import sql { Row }
import time { Date }
import ./money { Cash, Currency, Money }

pub type Category = receipts | bills | payroll | exchange | other
pub Category is Json

// A `payroll` party is an employee, a whole team, or whoever collects its social charges.
pub table PartyKind | category: Category {
  customer          | :receipts
  supplier          | :bills
  payroll           | :payroll
}

pub PartyKind is Json
pub PartyKind is Row

// What a flow is for. It's the same when the money is expected and when it has moved. So
// a real invoice keeps the source of the recurring bill that it replaces.
pub type Source = invoice(RowId) | recurring(Occurrence) | movement(RowId) | exchange | cash_count
pub data RowId { id: Int }
pub data Occurrence { id: Int, due_on: Date }  // One due date of one recurring bill.
pub Occurrence is Row
pub Source is Json { tag = :member("type") }

pub data Flow {
  day: Date,
  category: Category,
  source: Source,
  label: Text,
  amount: Cash,  // It's negative for money that goes out.
}

pub Flow is Json

// ## Totals
// A period includes its `first` day, and stops before its `end`.

pub fn Flow.is_between(self, first: Date, end: Date) -> Bool {
  first.day_number() <= @day.day_number() < end.day_number()
}

// The net amount of the flows between two day numbers, in cents.
pub spec fn net_between(flows: [Flow], first: Int, end: Int, currency: Currency) -> Int {
  flows.sum(flow => {
    is_inside = first <= flow.day.day_number() < end
    if is_inside { flow.amount.get(currency).units } else { 0 }
  })
}

// The same, for just one category.
pub spec fn net_of_category(
  flows: [Flow],
  category: Category,
  first: Int,
  end: Int,
  currency: Currency,
) -> Int {
  flows.sum(flow => {
    is_inside = flow.category == category and first <= flow.day.day_number() < end
    if is_inside { flow.amount.get(currency).units } else { 0 }
  })
}

pub spec fn are_between(flows: [Flow], first: Int, end: Int) -> Bool {
  every flow in flows { first <= flow.day.day_number() < end }
}

// Whether the flows are all in the period, and take the cash from `opening` to `closing`.
pub spec fn leads_to(opening: Cash, flows: [Flow], first: Int, end: Int, closing: Cash) -> Bool {
  are_between(flows, first, end)
    and closing.ars.units == opening.ars.units + net_between(flows, first, end, :ars)
    and closing.usd.units == opening.usd.units + net_between(flows, first, end, :usd)
}

pub fn total_between(flows: [Flow], first: Date, end: Date) -> Cash {
  claim if succeeds {
    result.ars.units == net_between(flows, first.day_number(), end.day_number(), :ars)
  }

  claim if succeeds {
    result.usd.units == net_between(flows, first.day_number(), end.day_number(), :usd)
  }

  var total = Cash {}
  for flow in flows {
    if flow.is_between(first, end) { total = total.plus(flow.amount) }
  }

  total
}

pub spec fn have_same_totals(a: [Flow], b: [Flow]) -> Bool {
  every first: Int {
    every end: Int {
      net_between(a, first, end, :ars) == net_between(b, first, end, :ars)
        and net_between(a, first, end, :usd) == net_between(b, first, end, :usd)
        and every category: Category {
          every currency: Currency {
            net_of_category(a, category, first, end, currency)
              == net_of_category(b, category, first, end, currency)
          }
        }
    }
  }
}

// Merges the flows that share a day and a category. The result is only good for totals, since each
// has the source and the label of just one of its parts.
pub fn merged_by_day(flows: [Flow]) -> List<Flow> {
  claim if succeeds { have_same_totals(result, flows) }

  var merged = List<Flow>()
  for at, flow in flows {
    invariant have_same_totals(merged, flows[..at])

    match merged.find_last_where(
      other => other.day == flow.day and other.category == flow.category
    ) {
      some(index) => merged[index].amount = merged[index].amount.plus(flow.amount)
      none => merged.push(flow)
    }
  }

  merged
}

// ## Where flows come from

// What a flow needs to know of its invoice, and of the party that it's with.
pub data InvoiceRef {
  invoice_id: Int,
  number: Text,
  currency: Currency,
  name: Text,
  kind: PartyKind,
  recurring_id: Int? = none,
  replaces: Date? = none,
}

pub InvoiceRef is Row

pub fn InvoiceRef.source(self) -> Source {
  claim match result {
    :recurring(due) => @recurring_id == due.id and @replaces == due.due_on
    :invoice(row) => row.id == @invoice_id and (@recurring_id is none or @replaces is none)
    else => false
  }

  if @recurring_id is some(id) and @replaces is some(due_on) {
    return :recurring(Occurrence { id, due_on })
  }

  :invoice(RowId { id: @invoice_id })
}

// Whether it's this amount in this currency, coming in from a customer or going out to anyone else.
pub spec fn Flow.pays(self, kind: PartyKind, currency: Currency, amount: Money) -> Bool {
  match kind {
    :customer => @category == :receipts and @amount.is_just(currency, amount.units)
    :supplier => @category == :bills and @amount.is_just(currency, -amount.units)
    :payroll => @category == :payroll and @amount.is_just(currency, -amount.units)
  }
}

pub fn InvoiceRef.flow(self, day: Date, amount: Money) -> Flow {
  claim result.day == day and result.source == @source() and result.pays(@kind, @currency, amount)

  Flow {
    day,
    category: @kind.category,
    source: @source(),
    label: "{@name}: {@number}",
    amount: Cash.of(@currency, if @kind == :customer { amount } else { -amount }),
  }
}

// Money that moved with no invoice, such as a bank's fee, an investment or a purchase of dollars.
pub data Movement { id: Int, day: Date, note: Text, amount: Cash }
pub Movement is Row

pub fn Movement.flow(self) -> Flow {
  claim result.day == @day and result.amount == @amount
  claim if @amount.ars.units * @amount.usd.units < 0 {
    result.category == :exchange and result.source == :exchange
  } else {
    result.category == :other and result.source is :movement(row) and row.id == @id
  }

  is_exchange = @amount.is_exchange()
  Flow {
    day: @day,
    category: if is_exchange { :exchange } else { :other },
    source: if is_exchange { :exchange } else { :movement(RowId { id: @id }) },
    label: @note,
    amount: @amount,
  }
}

// ## Lemmas

pub proof fn reordering_keeps_totals(a: [Flow], b: [Flow]) {
  require is_permutation(a, b)
  claim have_same_totals(a, b)
}

pub proof fn joining_keeps_totals(a: [Flow], b: [Flow], more_a: [Flow], more_b: [Flow]) {
  require have_same_totals(a, b), have_same_totals(more_a, more_b)
  claim have_same_totals(a + more_a, b + more_b)
}

pub proof fn periods_add_up(flows: [Flow], first: Int, middle: Int, end: Int, currency: Currency) {
  require first <= middle <= end
  claim net_between(flows, first, end, currency)
    == net_between(flows, first, middle, currency) + net_between(flows, middle, end, currency)
}

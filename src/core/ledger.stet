// Cash on hand. It comes only from the bookkeeper's counts and from money that has really moved.
import json { Json }
import sql { Row }
import time { Date }
import ./calendar { days_after }
import ./flows { Flow, leads_to, net_between, total_between }
import ./money { Cash, Currency }

// What the company held at the start of a day, before any of that day's payments.
pub data Count { day: Date, cash: Cash }
pub Count is Json
pub Count is Row

pub data Ledger { counts: List<Count>, recorded: List<Flow> } where counts.size > 0

// What really happened over some days.
pub data Actuals { opening: Cash, flows: List<Flow>, closing: Cash }

// Returns the latest count that isn't after `day`, or the first if they all are.
fn Ledger.count_for(self, day: Date) -> Count {
  claim @counts.has(result)
  claim every count in @counts {
    if count.day.day_number() <= day.day_number() {
      count.day.day_number() <= result.day.day_number() <= day.day_number()
    }
  }

  claim if result.day.day_number() > day.day_number() {
    every count in @counts { result.day.day_number() <= count.day.day_number() }
  }

  earlier = @counts.filter(count => count.day.day_number() <= day.day_number())
  if earlier.max_by(count => count.day.day_number()) is some(latest) { return latest }
  @counts.min_by(count => count.day.day_number()) else panic("a ledger has a count")
}

// Works forward from a count, or backward for a day before the first one.
pub fn Ledger.cash_at_start_of(self, day: Date) -> Cash {
  claim every currency: Currency {
    count = @count_for(day)
    if succeeds {
      result.get(currency).units
        == count.cash.get(currency).units
          + net_between(@recorded, count.day.day_number(), day.day_number(), currency)
          - net_between(@recorded, day.day_number(), count.day.day_number(), currency)
    }
  }

  count = @count_for(day)
  since = total_between(@recorded, count.day, day)
  count.cash.plus(since).minus(total_between(@recorded, day, count.day))
}

// Whether `shown` has each flow that was recorded between two day numbers, as often as it was, and
// nothing else but what a count found, which is never called a receipt or a bill.
pub spec fn Ledger.is_shown_by(self, shown: [Flow], first: Int, end: Int) -> Bool {
  every flow: Flow {
    times = if first <= flow.day.day_number() < end { @recorded.count_of(flow) } else { 0 }
    is_found = flow.source == :cash_count and flow.category == :other
    is_found or shown.count_of(flow) == times
  }
}

// If a count disagrees with what was recorded, the count wins, and the difference is one more flow
// on the last day. So the period closes with exactly what the next one opens with.
pub fn Ledger.actuals(self, first: Date, last: Date) -> Actuals {
  claim if succeeds { result.opening == @cash_at_start_of(first) }
  claim if succeeds { result.closing == @cash_at_start_of(days_after(last, 1)) }
  claim if succeeds {
    @is_shown_by(result.flows, first.day_number(), last.day_number() + 1)
  }

  claim if succeeds and first.day_number() <= last.day_number() {
    leads_to(
      result.opening,
      result.flows,
      first.day_number(),
      last.day_number() + 1,
      result.closing,
    )
  }

  end = days_after(last, 1)
  (opening, closing) = (@cash_at_start_of(first), @cash_at_start_of(end))
  var moved = @recorded.filter(flow => flow.is_between(first, end))
  unrecorded = closing.minus(opening).minus(total_between(moved, first, end))
  if unrecorded != Cash {} {
    moved.push(Flow {
      day: last,
      category: :other,
      source: :cash_count,
      label: "Difference found by a cash count",
      amount: unrecorded,
    })
  }

  Actuals { opening, flows: moved, closing }
}

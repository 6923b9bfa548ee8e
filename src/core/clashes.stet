// A clash is a new due date whose estimate would be counted on top of an invoice that's already
// entered.
import sql { Row }
import time { Date }
import ./calendar { days_after, days_apart, first_near }
import ./periods { Period, in_same_period }
import ./schedules { Schedule }

// An invoice that's this close to a due date is taken to be for it. It's under half of the shortest
// period, so no invoice is this close to two of a bill's due dates.
pub const max_days_off = 3

// How near an invoice a due date has to be to count it twice. A bill's own invoice clashes with any
// due date in its period but the one that it replaces, which has no estimate.
pub type Nearness = few_days | other_date_in(Period)

spec fn Nearness.holds(self, due: Date, invoiced: Date) -> Bool {
  match self {
    :few_days => days_apart(due, invoiced) <= 3
    :other_date_in(period) => due != invoiced and in_same_period(period, due, invoiced)
  }
}

fn Nearness.most_days(self) -> Int {
  if self is :other_date_in(period) { period.most_days } else { max_days_off }
}

pub data DatedInvoice { id: Int, day: Date }
pub DatedInvoice is Row

pub data Clash { due_on: Date, invoice_id: Int }

spec fn gains(after: Schedule, before: Schedule?, day: Date) -> Bool {
  after.is_due_on(day) and not (before is some(earlier) and earlier.is_due_on(day))
}

fn dates_gained(after: Schedule, before: Schedule?, last: Date) -> Set<Date> {
  claim every day: Date {
    result.has(day) == (gains(after, before, day) and day.day_number() <= last.day_number())
  }

  dates = after.due_date_set(last)
  earlier = before else return dates
  dates.difference(earlier.due_date_set(last))
}

// Returns the earliest due date that's close to an invoice, and the lowest id of those that it's
// close to. The due dates that the bill had `before` a change are left out.
pub fn first_clash(
  after: Schedule,
  before: Schedule?,
  invoices: [DatedInvoice],
  nearness: Nearness,
) -> Clash? {
  // None is missed, however far ahead it is.
  claim every invoice in invoices {
    every due: Date {
      if gains(after, before, due) and nearness.holds(due, invoice.day) {
        result is some(clash) and (clash.due_on, clash.invoice_id) <= (due, invoice.id)
      }
    }
  }

  // None is made up.
  claim if result is some(clash) {
    gains(after, before, clash.due_on) and invoices.any(invoice => {
      invoice.id == clash.invoice_id and nearness.holds(clash.due_on, invoice.day)
    })
  }

  latest = try invoices.max_by(invoice => invoice.day)
  due_dates = dates_gained(after, before, days_after(latest.day, nearness.most_days()))
  clashes = invoices.filter_map(invoice => invoice.clash_with(due_dates, nearness))
  clashes.min_by(clash => (clash.due_on, clash.invoice_id))
}

fn DatedInvoice.clash_with(self, due_dates: Set<Date>, nearness: Nearness) -> Clash? {
  claim every due: Date {
    if due_dates.has(due) and nearness.holds(due, @day) {
      result is some(clash) and clash.due_on <= due
    }
  }

  claim if result is some(clash) {
    clash.invoice_id == @id and due_dates.has(clash.due_on) and nearness.holds(clash.due_on, @day)
  }

  due_on = try first_near(@day, nearness.most_days(), due_dates, due => match nearness {
    :few_days => true
    :other_date_in(period) => due != @day and in_same_period(period, due, @day)
  })

  Clash { due_on, invoice_id: @id }
}

// An invoice for a date that its bill still has never stops a change.
pub proof fn due_dates_share_no_period(schedule: Schedule, due: Date, invoiced: Date) {
  require schedule.is_due_on(due), schedule.is_due_on(invoiced)
  claim not Nearness.other_date_in(schedule.repeats).holds(due, invoiced) by {
    cases schedule.repeats
  }
}

// No move can leave an invoice between two due dates, to be counted on top of both.
pub proof fn no_invoice_fits_between(schedule: Schedule, due: Date, invoiced: Date, next: Date) {
  require schedule.periods_until(due) is some(i) and schedule.periods_until(next) == i + 1
  require due.day_number() < invoiced.day_number() < next.day_number()
  claim Nearness.other_date_in(schedule.repeats).holds(due, invoiced)
    or Nearness.other_date_in(schedule.repeats).holds(next, invoiced)
}

// The due dates that are lost when a bill is moved, or given another end.
import time { Date }
import ./calendar { Day, days_after, first_near }
import ./periods { Period, in_same_period }
import ./schedules { Schedule }

spec fn is_due_in_period_of(schedule: Schedule, day: Date) -> Bool {
  any due: Date {
    schedule.is_due_on(due) and in_same_period(schedule.repeats, due, day)
  }
}

// Whether it was a due date `before`, isn't after the end, and has no due date left in its period.
spec fn drops(after: Schedule, before: Schedule, day: Date) -> Bool {
  has_ended = after.ends_on is some(end) and end < day
  before.is_due_on(day) and not has_ended and not is_due_in_period_of(after, day)
}

fn is_period_empty(repeats: Period, day: Date, due_dates: Set<Date>) -> Bool {
  claim every due: Date {
    if due_dates.has(due) and in_same_period(repeats, due, day) { not result }
  }

  claim if not result {
    any due: Date { due_dates.has(due) and in_same_period(repeats, due, day) }
  }

  first_near(day, repeats.most_days, due_dates, due => in_same_period(repeats, due, day)) is none
}

// Returns the earliest due date up to `last` that has no invoice, and whose period is now empty.
fn first_emptied(after: Schedule, before: Schedule, invoiced: Set<Date>, last: Date) -> Date? {
  claim every due: Date {
    if before.is_due_on(due) and due <= last and not invoiced.has(due) {
      is_due_in_period_of(after, due) or result is some(first) and first <= due
    }
  }

  claim if result is some(first) {
    before.is_due_on(first)
      and first <= last
      and not invoiced.has(first)
      and not is_due_in_period_of(after, first)
  }

  due_dates = after.due_date_set(days_after(last, after.repeats.most_days))
  emptied = before.due_dates_through(last).filter(due => {
    is_kept = due_dates.has(due) or invoiced.has(due)  // Most are, and those need no search.
    not is_kept and is_period_empty(after.repeats, due, due_dates)
  })

  emptied.min()
}

// Returns the earliest due date that has no invoice, and whose period a change has left empty.
pub fn first_dropped(after: Schedule, before: Schedule, invoiced: Set<Date>) -> Date? {
  // None is missed.
  claim every due: Day {
    if drops(after, before, due) and not invoiced.has(due) {
      result is some(first) and first <= due
    }
  }

  // None is made up.
  claim if result is some(first) { drops(after, before, first) and not invoiced.has(first) }

  // A bill that has no end leaves no period empty once it has begun, so the search can stop there.
  prove every due: Day {
    if after.ends_on is none and after.first_due_on < due { is_due_in_period_of(after, due) }
  } by {
    no_period_is_empty(after, due)
  }

  first_emptied(after, before, invoiced, after.ends_on else after.first_due_on)
}

proof fn no_period_is_empty(schedule: Schedule, day: Day) {
  require schedule.ends_on is none, schedule.first_due_on < day
  claim is_due_in_period_of(schedule, day)

  first = schedule.first_due_on
  days = day.day_number() - first.day_number()
  (from, to) = (12 * first.year + first.month - 1, 12 * day.year + day.month - 1)
  index = match schedule.repeats {
    :weekly => (days + 3) / 7
    :every_two_weeks => (days + 7) / 14
    :monthly => to - from
    :quarterly => to / 3 - from / 3
    :twice_a_year => to / 6 - from / 6
    :yearly => to / 12 - from / 12
  }

  due = schedule.due_date(index)
  prove schedule.is_due_on(due) and in_same_period(schedule.repeats, due, day)
}

// The days on which a recurring bill or a payroll falls due.
import json { Json }
import sql { Row }
import time { Date }
import ./calendar { Day, days_after, is_in_week }

pub type Period = weekly | every_two_weeks | monthly | quarterly | twice_a_year | yearly
pub Period is Json
pub Period is Row

table most_days_in(period: Period) -> Int {
  :weekly          => 7
  :every_two_weeks => 14
  :monthly         => 31
  :quarterly       => 92
  :twice_a_year    => 184
  :yearly          => 366
}

pub data Schedule { repeats: Period, first_due_on: Date, ends_on: Date? = none }
pub Schedule is Row

// Returns how many periods `day` is after the first due date, if that's a whole number.
spec fn Schedule.periods_until(self, day: Date) -> Int? {
  first = @first_due_on
  days = day.day_number() - first.day_number()
  months = 12 * (day.year - first.year) + day.month - first.month
  is_its_day_of_month = day.day == min(first.day, time.month_length(day.year, day.month))
  match @repeats {
    :weekly if days % 7 == 0 => days / 7
    :every_two_weeks if days % 14 == 0 => days / 14
    :monthly if is_its_day_of_month => months
    :quarterly if is_its_day_of_month and months % 3 == 0 => months / 3
    :twice_a_year if is_its_day_of_month and months % 6 == 0 => months / 6
    :yearly if is_its_day_of_month and months % 12 == 0 => months / 12
    else => none
  }
}

pub spec fn Schedule.is_due_on(self, day: Date) -> Bool {
  has_ended = @ends_on is some(end) and end < day
  @periods_until(day) is some(periods) and periods >= 0 and not has_ended
}

// Each is counted from the first, so a bill for the 31st goes back to the 31st after February.
pub fn Schedule.due_date(self, index: Int) -> Date {
  claim @periods_until(result) == index

  due = match @repeats {
    :weekly => @first_due_on.plus_days(7 * index)
    :every_two_weeks => @first_due_on.plus_days(14 * index)
    :monthly => @first_due_on.plus_months(index)
    :quarterly => @first_due_on.plus_months(3 * index)
    :twice_a_year => @first_due_on.plus_months(6 * index)
    :yearly => @first_due_on.plus_months(12 * index)
  }

  due else panic("entered dates are far from the ends of the calendar")
}

pub fn Schedule.due_dates_through(self, last: Date) -> List<Date> {
  // None is skipped, and they stop only at `last` or at the schedule's end.
  claim every i in 0..result.size { result[i] == @due_date(i) and result[i] <= last }
  claim every i in 0..result.size { @periods_until(result[i]) == i }
  claim if @ends_on is some(end) {
    every due in result { due <= end }
  }

  claim @due_date(result.size) > last or @ends_on is some(end) and @due_date(result.size) > end

  // Each due date is there once, and no other day is.
  claim every day: Date { result.count_of(day) == Int(@is_due_on(day) and day <= last) }

  limit = if @ends_on is some(end) and end < last { end } else { last }
  var dates = List<Date>()
  while @due_date(dates.size) <= limit {
    invariant every day: Date {
      dates.count_of(day) == Int(@periods_until(day) is some(periods) and 0 <= periods < dates.size)
    }

    dates.push(@due_date(dates.size))
  }

  dates
}

spec fn days_apart(a: Date, b: Date) -> Int { (a.day_number() - b.day_number()).abs() }

// Of two due dates that are equally near, this returns the earlier.
pub fn Schedule.due_date_nearest(self, day: Date) -> Date {
  claim @is_due_on(result)
  claim every due: Date {
    if @is_due_on(due) { days_apart(day, result) <= days_apart(day, due) }
  }

  longest_period = 366
  horizon = days_after(max(day, @first_due_on), longest_period)
  candidates = @due_dates_through(horizon)
  nearest = candidates.min_by(due => (time.days_between(day, due).abs(), due))
    else panic("a schedule doesn't end before its first due date")

  prove every due in candidates { days_apart(day, nearest) <= days_apart(day, due) }

  // If the dates go on past the horizon, the last candidate is between `day` and all of those.
  spec latest = candidates[candidates.size - 1]
  prove every due: Date {
    if @is_due_on(due) and due > horizon {
      day.day_number() <= latest.day_number() <= due.day_number()
    }
  } by {
    at_most_a_year_apart(self, latest, @due_date(candidates.size))
    in_order(self, due, latest)
  }

  nearest
}

// ## Invoices near a due date

// An invoice that's this close to a due date is taken to be for it. It's under half of the shortest
// period, so no invoice is this close to two of a bill's due dates.
pub const max_days_off = 3

// Whether two days could be the same due date, before and after a move. They could if they're at
// most half a period apart, or in the same week, month, quarter, half or year of the calendar.
fn Period.could_be_one(self, a: Date, b: Date) -> Bool {
  claim if result { days_apart(a, b) < most_days_in(self) }
  claim if self == :monthly {
    result == (days_apart(a, b) <= 15 or a.year == b.year and a.month == b.month)
  }

  if 2 * time.days_between(a, b).abs() <= most_days_in(self) { return true }
  months = match self {
    :weekly | :every_two_weeks => return is_in_week(a, b.monday())
    :monthly => 1
    :quarterly => 3
    :twice_a_year => 6
    :yearly => 12
  }

  a.year == b.year and (a.month - 1) / months == (b.month - 1) / months
}

// How near an invoice a due date has to be to count it twice. `same_period` is for a bill's own
// invoices, so it leaves out the very date that one replaces.
pub type Nearness = few_days | same_period(Period)

spec fn Nearness.holds(self, due: Date, invoiced: Date) -> Bool {
  match self {
    :few_days => days_apart(due, invoiced) <= 3
    :same_period(period) => due != invoiced and period.could_be_one(due, invoiced)
  }
}

fn Nearness.most_days(self) -> Int {
  if self is :same_period(period) { most_days_in(period) } else { max_days_off }
}

pub data DatedInvoice { id: Int, day: Date }
pub DatedInvoice is Row

pub data Clash { due_on: Date, invoice_id: Int }

spec fn Schedule.gains(self, before: Schedule?, day: Date) -> Bool {
  @is_due_on(day) and not (before is some(earlier) and earlier.is_due_on(day))
}

fn Schedule.dates_gained(self, before: Schedule?, last: Date) -> Set<Date> {
  claim every day: Date {
    result.has(day) == (@gains(before, day) and day.day_number() <= last.day_number())
  }

  dates = Set.of(@due_dates_through(last))
  earlier = before else return dates
  dates.difference(Set.of(earlier.due_dates_through(last)))
}

// Returns the earliest due date that's close to an invoice, and the lowest id of those that it's
// close to. The due dates that it had `before` a change are left out.
pub fn Schedule.first_clash(
  self,
  before: Schedule?,
  invoices: [DatedInvoice],
  nearness: Nearness,
) -> Clash? {
  // None is missed, however far ahead it is.
  claim every invoice in invoices {
    every due: Date {
      if @gains(before, due) and nearness.holds(due, invoice.day) {
        result is some(clash) and (clash.due_on, clash.invoice_id) <= (due, invoice.id)
      }
    }
  }

  // None is made up.
  claim if result is some(clash) {
    @gains(before, clash.due_on) and invoices.any(invoice => {
      invoice.id == clash.invoice_id and nearness.holds(clash.due_on, invoice.day)
    })
  }

  latest = try invoices.max_by(invoice => invoice.day)
  due_dates = @dates_gained(before, days_after(latest.day, nearness.most_days()))
  clashes = invoices.filter_map(invoice => invoice.clash_with(due_dates, nearness))
  clashes.min_by(clash => (clash.due_on, clash.invoice_id))
}

fn DatedInvoice.clash_with(self, due_dates: Set<Date>, nearness: Nearness) -> Clash? {
  claim every due: Date {
    if due_dates.has(due) and nearness.holds(due, @day) {
      result is some(clash) and clash.due_on <= due
    }
  }

  claim if result is some(clash) {
    clash.invoice_id == @id and due_dates.has(clash.due_on) and nearness.holds(clash.due_on, @day)
  }

  Clash { due_on: try nearness.first_near(@day, due_dates), invoice_id: @id }
}

fn Nearness.first_near(self, day: Date, due_dates: Set<Date>) -> Date? {
  claim every due: Date {
    if due_dates.has(due) and @holds(due, day) { result is some(first) and first <= due }
  }

  claim if result is some(first) { due_dates.has(first) and @holds(first, day) }

  reach = @most_days()
  for days_off in -reach..reach + 1 {
    invariant every due: Date {
      if due_dates.has(due) and @holds(due, day) { due.day_number() - day.day_number() >= days_off }
    }

    due_on = days_after(day, days_off)
    if not due_dates.has(due_on) { continue }
    is_near = match self {
      :few_days => true
      :same_period(period) => due_on != day and period.could_be_one(due_on, day)
    }

    if is_near { return due_on }
  }

  none
}

// An invoice for a date that its bill still has never stops a change.
pub proof fn due_dates_share_no_period(schedule: Schedule, due: Date, invoiced: Date) {
  require schedule.is_due_on(due), schedule.is_due_on(invoiced)
  claim not Nearness.same_period(schedule.repeats).holds(due, invoiced) by {
    cases schedule.repeats
  }
}

// No move can leave an invoice between two due dates, to be counted on top of both.
pub proof fn no_invoice_fits_between(schedule: Schedule, due: Date, invoiced: Date, next: Date) {
  require schedule.periods_until(due) is some(i) and schedule.periods_until(next) == i + 1
  require due.day_number() < invoiced.day_number() < next.day_number()
  claim Nearness.same_period(schedule.repeats).holds(due, invoiced)
    or Nearness.same_period(schedule.repeats).holds(next, invoiced)
}

// ## Due dates that a move drops

spec fn Schedule.is_due_in_period_of(self, day: Date) -> Bool {
  any due: Date { @is_due_on(due) and @repeats.could_be_one(due, day) }
}

// Whether it was a due date `before`, isn't after the end, and has no due date left in its period.
spec fn Schedule.drops(self, before: Schedule, day: Date) -> Bool {
  has_ended = @ends_on is some(end) and end < day
  before.is_due_on(day) and not has_ended and not @is_due_in_period_of(day)
}

fn Period.has_date_in(self, day: Date, due_dates: Set<Date>) -> Bool {
  claim every due: Date {
    if due_dates.has(due) and @could_be_one(due, day) { result }
  }

  claim if result {
    any due: Date { due_dates.has(due) and @could_be_one(due, day) }
  }

  due_dates.has(day) or Nearness.same_period(self).first_near(day, due_dates) is not none
}

// Returns the earliest due date up to `last` that has no invoice, and whose period is now empty.
fn Schedule.first_emptied(self, before: Schedule, invoiced: Set<Date>, last: Date) -> Date? {
  claim every due: Date {
    if before.is_due_on(due) and due <= last and not invoiced.has(due) {
      @is_due_in_period_of(due) or result is some(first) and first <= due
    }
  }

  claim if result is some(first) {
    before.is_due_on(first)
      and first <= last
      and not invoiced.has(first)
      and not @is_due_in_period_of(first)
  }

  due_dates = @dates_gained(none, days_after(last, most_days_in(@repeats)))
  emptied = before.due_dates_through(last)
    .filter(due => not invoiced.has(due) and not @repeats.has_date_in(due, due_dates))
  emptied.min()
}

// Returns the earliest due date that has no invoice, and whose period a change has left empty.
pub fn Schedule.first_dropped(self, before: Schedule, invoiced: Set<Date>) -> Date? {
  // None is missed.
  claim every due: Day {
    if @drops(before, due) and not invoiced.has(due) { result is some(first) and first <= due }
  }

  // None is made up.
  claim if result is some(first) { @drops(before, first) and not invoiced.has(first) }

  // A bill that has no end leaves no period empty once it has begun, so the search can stop there.
  prove every due: Day {
    if @ends_on is none and @first_due_on < due { @is_due_in_period_of(due) }
  } by {
    no_period_is_empty(self, due)
  }

  @first_emptied(before, invoiced, @ends_on else @first_due_on)
}

// ## Lemmas

proof fn in_order(schedule: Schedule, a: Date, b: Date) {
  claim if schedule.periods_until(a) is some(i) and schedule.periods_until(b) is some(j) {
    (i < j) == (a < b) and (i == j) == (a == b)
  }
}

proof fn at_most_a_year_apart(schedule: Schedule, due: Date, next: Date) {
  claim if schedule.periods_until(due) is some(i) and schedule.periods_until(next) == i + 1 {
    next.day_number() - due.day_number() <= 366
  } by {
    cases schedule.repeats
  }
}

proof fn no_period_is_empty(schedule: Schedule, day: Day) {
  require schedule.ends_on is none, schedule.first_due_on < day
  claim schedule.is_due_in_period_of(day)

  first = schedule.first_due_on
  days = day.day_number() - first.day_number()
  (from, to) = (12 * first.year + first.month - 1, 12 * day.year + day.month - 1)
  index = match schedule.repeats {
    :weekly => (days + 3) / 7
    :every_two_weeks => (days + 7) / 14
    :monthly => to - from
    :quarterly => to / 3 - from / 3
    :twice_a_year => to / 6 - from / 6
    :yearly => to / 12 - from / 12
  }

  due = schedule.due_date(index)
  prove schedule.is_due_on(due) and schedule.repeats.could_be_one(due, day)
}

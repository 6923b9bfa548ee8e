// The days on which a recurring bill, a payroll or a sale falls due.
import sql { Row }
import time { Date }
import ./calendar { days_after, days_apart }
import ./periods { Period }

pub data Schedule { repeats: Period, first_due_on: Date, ends_on: Date? = none }
pub Schedule is Row

// Returns how many periods `day` is after the first due date, if that's a whole number.
pub spec fn Schedule.periods_until(self, day: Date) -> Int? {
  first = @first_due_on
  days = day.day_number() - first.day_number()
  months = 12 * (day.year - first.year) + day.month - first.month
  is_its_day_of_month = day.day == min(first.day, time.month_length(day.year, day.month))
  match @repeats {
    :weekly if days % 7 == 0 => days / 7
    :every_two_weeks if days % 14 == 0 => days / 14
    :monthly if is_its_day_of_month => months
    :quarterly if is_its_day_of_month and months % 3 == 0 => months / 3
    :twice_a_year if is_its_day_of_month and months % 6 == 0 => months / 6
    :yearly if is_its_day_of_month and months % 12 == 0 => months / 12
    else => none
  }
}

pub spec fn Schedule.is_due_on(self, day: Date) -> Bool {
  has_ended = @ends_on is some(end) and end < day
  @periods_until(day) is some(periods) and periods >= 0 and not has_ended
}

// Each is counted from the first, so a bill for the 31st goes back to the 31st after February.
pub fn Schedule.due_date(self, index: Int) -> Date {
  claim @periods_until(result) == index

  due = match @repeats {
    :weekly => @first_due_on.plus_days(7 * index)
    :every_two_weeks => @first_due_on.plus_days(14 * index)
    :monthly => @first_due_on.plus_months(index)
    :quarterly => @first_due_on.plus_months(3 * index)
    :twice_a_year => @first_due_on.plus_months(6 * index)
    :yearly => @first_due_on.plus_months(12 * index)
  }

  due else panic("entered dates are far from the ends of the calendar")
}

pub fn Schedule.due_dates_through(self, last: Date) -> List<Date> {
  // None is skipped, and they stop only at `last` or at the schedule's end.
  claim every i in 0..result.size { result[i] == @due_date(i) and result[i] <= last }
  claim every i in 0..result.size { @periods_until(result[i]) == i }
  claim if @ends_on is some(end) {
    every due in result { due <= end }
  }

  claim @due_date(result.size) > last or @ends_on is some(end) and @due_date(result.size) > end

  // Each due date is there once, and no other day is.
  claim every day: Date { result.count_of(day) == Int(@is_due_on(day) and day <= last) }

  limit = if @ends_on is some(end) and end < last { end } else { last }
  var dates = List<Date>()
  while @due_date(dates.size) <= limit {
    invariant every day: Date {
      dates.count_of(day) == Int(@periods_until(day) is some(periods) and 0 <= periods < dates.size)
    }

    dates.push(@due_date(dates.size))
  }

  dates
}

pub fn Schedule.due_date_set(self, last: Date) -> Set<Date> {
  claim every day: Date {
    result.has(day) == (@is_due_on(day) and day.day_number() <= last.day_number())
  }

  Set.of(@due_dates_through(last))
}

// Of two due dates that are equally near, this returns the earlier.
pub fn Schedule.due_date_nearest(self, day: Date) -> Date {
  claim @is_due_on(result)
  claim every due: Date {
    if @is_due_on(due) { days_apart(day, result) <= days_apart(day, due) }
  }

  longest_period = 366
  horizon = days_after(max(day, @first_due_on), longest_period)
  candidates = @due_dates_through(horizon)
  nearest = candidates.min_by(due => (time.days_between(day, due).abs(), due))
    else panic("a schedule doesn't end before its first due date")

  prove every due in candidates { days_apart(day, nearest) <= days_apart(day, due) }

  // If the dates go on past the horizon, the last candidate is between `day` and all of those.
  spec latest = candidates[candidates.size - 1]
  prove every due: Date {
    if @is_due_on(due) and due > horizon {
      day.day_number() <= latest.day_number() <= due.day_number()
    }
  } by {
    at_most_a_year_apart(self, latest, @due_date(candidates.size))
    in_order(self, due, latest)
  }

  nearest
}

// ## Lemmas

proof fn in_order(schedule: Schedule, a: Date, b: Date) {
  claim if schedule.periods_until(a) is some(i) and schedule.periods_until(b) is some(j) {
    (i < j) == (a < b) and (i == j) == (a == b)
  }
}

proof fn at_most_a_year_apart(schedule: Schedule, due: Date, next: Date) {
  claim if schedule.periods_until(due) is some(i) and schedule.periods_until(next) == i + 1 {
    next.day_number() - due.day_number() <= 366
  } by {
    cases schedule.repeats
  }
}

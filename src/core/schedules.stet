// The days on which a recurring bill or a payroll falls due.
import json { Json }
import sql { Row }
import time { Date }
import ./calendar { days_after }

pub type Period = weekly | every_two_weeks | monthly | quarterly | twice_a_year | yearly
pub Period is Json
pub Period is Row

pub data Schedule { repeats: Period, first_due_on: Date, ends_on: Date? = none }
pub Schedule is Row

// Each is counted from the first, so a bill for the 31st goes back to the 31st after February.
pub fn Schedule.due_date(self, index: Int) -> Date {
  due = match @repeats {
    :weekly => @first_due_on.plus_days(7 * index)
    :every_two_weeks => @first_due_on.plus_days(14 * index)
    :monthly => @first_due_on.plus_months(index)
    :quarterly => @first_due_on.plus_months(3 * index)
    :twice_a_year => @first_due_on.plus_months(6 * index)
    :yearly => @first_due_on.plus_months(12 * index)
  }

  due else panic("entered dates are far from the ends of the calendar")
}

pub fn Schedule.due_dates_through(self, last: Date) -> List<Date> {
  // None is skipped, and they stop only at `last` or at the schedule's end.
  claim every i in 0..result.size { result[i] == @due_date(i) and result[i] <= last }
  claim if @ends_on is some(end) {
    every due in result { due <= end }
  }

  claim @due_date(result.size) > last or @ends_on is some(end) and @due_date(result.size) > end

  limit = if @ends_on is some(end) and end < last { end } else { last }
  var dates = List<Date>()
  while @due_date(dates.size) <= limit { dates.push(@due_date(dates.size)) }

  dates
}

// Of two due dates that are equally near, this returns the earlier.
pub fn Schedule.due_date_nearest(self, day: Date) -> Date {
  longest_period = 366
  candidates = @due_dates_through(days_after(max(day, @first_due_on), longest_period))
  candidates.min_by(due => (time.days_between(day, due).abs(), due))
    else panic("a schedule doesn't end before its first due date")
}

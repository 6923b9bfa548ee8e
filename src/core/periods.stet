// How often a bill falls due, and which days are in the same period.
import json { Json }
import sql { Row }
import time { Date }
import ./calendar { days_apart, is_in_week }

pub table Period  | most_days: Int {
  weekly          | 7
  every_two_weeks | 14
  monthly         | 31
  quarterly       | 92
  twice_a_year    | 184
  yearly          | 366
}

pub Period is Json
pub Period is Row

// Whether two days could be the same due date, before and after a move. They could if they're at
// most half a period apart, or in the same week, month, quarter, half or year of the calendar.
pub fn in_same_period(repeats: Period, a: Date, b: Date) -> Bool {
  claim if result { days_apart(a, b) < repeats.most_days }
  claim if repeats == :monthly {
    result == (days_apart(a, b) <= 15 or a.year == b.year and a.month == b.month)
  }

  if 2 * time.days_between(a, b).abs() <= repeats.most_days { return true }
  months = match repeats {
    :weekly | :every_two_weeks => return is_in_week(a, b.monday())
    :monthly => 1
    :quarterly => 3
    :twice_a_year => 6
    :yearly => 12
  }

  a.year == b.year and (a.month - 1) / months == (b.month - 1) / months
}

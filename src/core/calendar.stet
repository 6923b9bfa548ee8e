// The company's days and weeks. A week runs from Monday to Sunday.
import time { Date }
import tzdata

// A date that may be entered. The range catches a mistyped year.
pub type Day = Date where 2000 <= it.year <= 2099, "must be in the years 2000 to 2099"

const buenos_aires =
  tzdata.load("America/Argentina/Buenos_Aires") else panic("that zone is built in")

pub fn day_at(moment: Moment) -> Date { buenos_aires.to_local(moment).date }

pub fn days_after(day: Date, days: Int) -> Date {
  claim result.day_number() == day.day_number() + days

  day.plus_days(days) else panic("entered dates are far from the ends of the calendar")
}

pub fn is_in_week(day: Date, monday: Date) -> Bool {
  0 <= day.day_number() - monday.day_number() < 7
}

pub fn later_of(a: Date, b: Date) -> Date {
  if a.day_number() < b.day_number() { b } else { a }
}

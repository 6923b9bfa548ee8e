// The company's days and weeks. A week runs from Monday to Sunday.
import time { Date }
import tzdata

// A date that may be entered. The range catches a mistyped year.
pub type Day = Date where 2000 <= it.year <= 2099, "must be in the years 2000 to 2099"

const buenos_aires =
  tzdata.load("America/Argentina/Buenos_Aires") else panic("that zone is built in")

pub fn day_at(moment: Moment) -> Date { buenos_aires.to_local(moment).date }

pub fn days_after(day: Date, days: Int) -> Date {
  claim result.day_number() == day.day_number() + days

  day.plus_days(days) else panic("entered dates are far from the ends of the calendar")
}

pub fn is_in_week(day: Date, monday: Date) -> Bool {
  0 <= day.day_number() - monday.day_number() < 7
}

pub fn later_of(a: Date, b: Date) -> Date {
  if a.day_number() < b.day_number() { b } else { a }
}

pub spec fn days_apart(a: Date, b: Date) -> Int { (a.day_number() - b.day_number()).abs() }

// Returns the earliest of `dates` that's at most `reach` days from `day`, and is wanted. It takes
// no longer for thousands of dates than for a few.
pub fn first_near(day: Date, reach: Int, dates: Set<Date>, is_wanted: fn(Date) -> Bool) -> Date? {
  claim every date: Date {
    if dates.has(date) and days_apart(date, day) <= reach and is_wanted(date) {
      result is some(first) and first <= date
    }
  }

  claim if result is some(first) {
    dates.has(first) and days_apart(first, day) <= reach and is_wanted(first)
  }

  for days_off in -reach..reach + 1 {
    invariant every date: Date {
      if dates.has(date) and days_apart(date, day) <= reach and is_wanted(date) {
        date.day_number() - day.day_number() >= days_off
      }
    }

    near = days_after(day, days_off)
    if dates.has(near) and is_wanted(near) { return near }
  }

  none
}

// The inputs that several routes take.
import error
import time { Date }
import unicode
import server/owned
import ./core/calendar

pub type Name = Text
  where not it.is_blank() and it.char_count() <= 200, "must have 1 to 200 characters"

// Whether one of `others` is this name, apart from case and outer white space. It isn't left to
// SQL, where that depends on the database's locale, and older books may already have such pairs.
pub fn is_among(name: Str, others: [Text]) -> Bool {
  key = unicode.name_key(name)
  others.any(other => unicode.name_key(other) == key)
}

// This is what a unique key answers to a correction that makes an exact copy.
pub fn already_exists() -> error.Error { error.conflict("it already exists") }

// A list's `after` and `limit`, from the query string.
pub type Paging = owned.Wanted<200>

pub fn today() -> Date { calendar.day_at(Clock.now()) }

// Refuses a record of something that hasn't happened yet, since it would be counted as cash.
pub fn check_has_come(field: Str, day: Date) {
  if day > today() { fail invalid(field, "can't be in the future") }
}

pub fn invalid(field: Str, reason: error.Sentence) -> error.Error {
  error.with_field(error.bad_request(reason), field)
}

// Writes a date as 2027-01-05 for an error's message, which can hold numbers but not a Date.
pub fn date_in_message(date: Date) -> error.Sentence {
  "{date.year}-{two_digits(date.month)}-{two_digits(date.day)}"
}

fn two_digits(number: Int) -> error.Sentence {
  if number < 10 { "0{number}" } else { "{number}" }
}

test "a message writes a date as the API does" (date: calendar.Day) {
  expect "{date_in_message(date)}" == "{date}"
}

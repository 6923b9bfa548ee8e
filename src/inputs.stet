// The inputs that several routes take.
import error
import format { Levels, Reader }
import json { Json }
import time { Date }
import unicode
import server/owned
import ./core/calendar

pub type Name = Text
  where not it.is_blank() and it.char_count() <= 200, "must have 1 to 200 characters"

// Whether one of `others` is this name, apart from case and outer white space. It isn't left to
// SQL, where that depends on the database's locale, and older books may already have such pairs.
pub fn is_among(name: Str, others: [Text]) -> Bool {
  key = unicode.name_key(name)
  others.any(other => unicode.name_key(other) == key)
}

// This is what a unique key answers to a correction that makes an exact copy.
pub fn already_exists() -> error.Error { error.conflict("it already exists") }

// An amount in a request. A Decimal's own reader takes 400.000 for 400, but here that's how 400,000
// is written. So this one also looks at the digits, and is otherwise the same as T's.
pub type Sent<T> = distinct T

pub Sent<T> is format.AsWritten

pub Sent<T: Json + Owned> is Json {
  fn put_to(self, edit out: json.Out, depth: Levels) { @value.put_to(edit out, depth) }

  fn get_from<I: Reader of json.In>(edit input: I, depth: Levels) -> Sent<T>? {
    written = try input.own(here => {
      var ahead = copy here
      json.get<json.RawJson>(edit ahead)
    })

    amount = try T.get_from(edit input, depth)
    if has_over_two_decimals(written.text()) {
      input.is_unlike("must have at most 2 digits after the point")
      return none
    }

    Sent(amount)
  }
}

// It takes a number's JSON, which may be in quotes. Clients write 12,345,678 as 1.2345678E7, so the
// digits before an exponent don't count.
fn has_over_two_decimals(written: Str) -> Bool {
  number = json.unquote(written) else written
  (_, after_point) = number.cut('.')
  after_point is some(rest) and rest.size > 2 and rest.bytes.all(byte => byte.is_digit())
}

// A list's `after` and `limit`, from the query string.
pub type Paging = owned.Wanted<200>

pub fn today() -> Date { calendar.day_at(Clock.now()) }

// Refuses a record of something that hasn't happened yet, since it would be counted as cash.
pub fn check_has_come(field: Str, day: Date) {
  if day > today() { fail invalid(field, "can't be in the future") }
}

pub fn invalid(field: Str, reason: error.Sentence) -> error.Error {
  error.with_field(error.bad_request(reason), field)
}

// Writes a date as 2027-01-05 for an error's message, which can hold numbers but not a Date.
pub fn date_in_message(date: Date) -> error.Sentence {
  "{date.year}-{two_digits(date.month)}-{two_digits(date.day)}"
}

fn two_digits(number: Int) -> error.Sentence {
  if number < 10 { "0{number}" } else { "{number}" }
}

test "a message writes a date as the API does" (date: calendar.Day) {
  expect "{date_in_message(date)}" == "{date}"
}

import ./samples { date }

test "a schedule that starts on another day clashes only on the dates that it gains" {
  before = Schedule { repeats: :monthly, first_due_on: date("2027-02-10") }
  sooner = Schedule { ..before, first_due_on: date("2027-01-10") }
  later = Schedule { ..before, first_due_on: date("2027-02-11") }
  january = DatedInvoice { id: 1, day: date("2027-01-13") }
  march = DatedInvoice { id: 2, day: date("2027-03-10") }

  expect first_clash(sooner, before, [march], :few_days) is none
  expect first_clash(sooner, before, [march, january], :few_days)?.due_on == date("2027-01-10")
  expect first_clash(later, before, [march, january], :few_days)?.due_on == date("2027-03-11")
}

// Whether a bill whose first date has its invoice would be counted twice if it were moved.
fn is_doubled(repeats: Period, invoiced: Str, moved_to: Str) -> Bool {
  before = Schedule { repeats, first_due_on: date(invoiced) }
  moved = Schedule { repeats, first_due_on: date(moved_to) }
  own = DatedInvoice { id: 1, day: date(invoiced) }
  first_clash(moved, before, [own], :other_date_in(repeats)) is not none
}

test "an invoice's period lasts half a period more, or to the calendar's end of it if that's later" {
  // Each has the date that's invoiced, the last day of its period, and the day after that.
  edges: List<(Period, Text, Text, Text)> = [
    (:weekly, "2027-01-11", "2027-01-17", "2027-01-18"),
    (:weekly, "2027-01-16", "2027-01-19", "2027-01-20"),
    (:every_two_weeks, "2027-01-11", "2027-01-18", "2027-01-19"),
    (:monthly, "2027-01-01", "2027-01-31", "2027-02-01"),
    (:monthly, "2027-01-31", "2027-02-15", "2027-02-16"),
    (:quarterly, "2027-01-01", "2027-03-31", "2027-04-01"),
    (:quarterly, "2027-03-31", "2027-05-16", "2027-05-17"),
    (:twice_a_year, "2027-07-01", "2027-12-31", "2028-01-01"),
    (:twice_a_year, "2027-06-30", "2027-09-30", "2027-10-01"),
    (:yearly, "2028-01-01", "2028-12-31", "2029-01-01"),
    (:yearly, "2026-12-31", "2027-07-02", "2027-07-03"),
  ]

  for (repeats, invoiced, last, next) in edges {
    expect is_doubled(repeats, invoiced, last) and not is_doubled(repeats, invoiced, next)
  }
}

// A move back matters just if it shifts the date that's invoiced.
expect is_doubled(:monthly, "2027-01-10", "2026-06-11")
expect is_doubled(:monthly, "2027-02-01", "2027-01-31")
expect not is_doubled(:monthly, "2027-01-10", "2026-06-10")
expect not is_doubled(:monthly, "2027-02-28", "2027-01-31")
expect not is_doubled(:weekly, "2027-01-11", "2027-01-04")
expect is_doubled(:every_two_weeks, "2027-01-11", "2027-01-04")

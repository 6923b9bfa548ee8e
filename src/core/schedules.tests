import ./samples { date }

fn dates(repeats: Period, first: Str, last: Str) -> Text {
  schedule = Schedule { repeats, first_due_on: date(first) }
  schedule.due_dates_through(date(last)).map(due => "{due}").join(" ")
}

expect dates(:weekly, "2027-03-01", "2027-03-15") == "2027-03-01 2027-03-08 2027-03-15"
expect dates(:every_two_weeks, "2027-03-01", "2027-03-28") == "2027-03-01 2027-03-15"
expect dates(:monthly, "2027-01-31", "2027-04-01") == "2027-01-31 2027-02-28 2027-03-31"
expect dates(:quarterly, "2027-01-15", "2027-07-14") == "2027-01-15 2027-04-15"
expect dates(:twice_a_year, "2027-06-30", "2028-01-01") == "2027-06-30 2027-12-30"
expect dates(:yearly, "2028-02-29", "2029-03-01") == "2028-02-29 2029-02-28"
expect dates(:weekly, "2027-03-01", "2027-02-28") == ""

test "the nearest due date is within the schedule, and a tie goes to the earlier" {
  rent = Schedule {
    repeats: :monthly,
    first_due_on: date("2027-04-01"),
    ends_on: date("2027-06-01"),
  }

  expect rent.due_date_nearest(date("2027-04-16")) == date("2027-04-01")
  expect rent.due_date_nearest(date("2027-04-17")) == date("2027-05-01")
  expect rent.due_date_nearest(date("2000-01-01")) == date("2027-04-01")
  expect rent.due_date_nearest(date("2099-12-31")) == date("2027-06-01")
}

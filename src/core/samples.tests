// Helpers for the tests in this folder. 2027-03-01 is a Monday.
import time { Date }
import ./flows { Category, Flow, RowId }
import ./money { Cash, Money }

pub fn date(text: Str) -> Date { Date.read(text) else panic("that's not a date") }

pub fn flow(day: Str, category: Category, ars: Money = 0, usd: Money = 0) -> Flow {
  Flow {
    day: date(day),
    category,
    source: :movement(RowId { id: 1 }),
    label: "",
    amount: Cash { ars, usd },
  }
}

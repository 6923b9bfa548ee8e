import ./samples { date, flow }

fn outlook_on(today: Date, cash: Cash, expected: [Flow], path: [RatePoint]) -> Outlook {
  table = tabulate(today.monday(), cash, expected)
  base = Forecast { today, cash, weeks: table, recorded: [], expected, overdue: [], unbilled: [] }
  under(base, path)
}

fn from(day: Str, rate: Rate) -> RatePoint { RatePoint { starts_on: date(day), rate } }

test "Tuesday's payroll is a shortfall, though Friday's receipt rescues the week" {
  expected = [flow("2027-03-09", :payroll, ars: -150), flow("2027-03-12", :receipts, ars: 500)]
  seen = outlook_on(date("2027-03-03"), Cash { ars: 100 }, expected, [from("2027-03-01", 1000)])
  expect seen.shortfall == Shortfall { day: date("2027-03-09"), week: 2, missing_ars: 50 }
  expect seen.weeks[1].closing.ars == 450
}

test "exactly enough isn't a shortfall, even on the last day, and a centavo less is" {
  (expected, path) = ([flow("2027-05-30", :bills, usd: -1)], [from("2027-03-01", 1000)])
  expect outlook_on(date("2027-03-07"), Cash { ars: 1000 }, expected, path).shortfall is none
  expect outlook_on(date("2027-03-07"), Cash { ars: 999.99 }, expected, path).shortfall
    == Shortfall { day: date("2027-05-30"), week: 13, missing_ars: 0.01 }
}

test "an overdraft is a shortfall today" {
  seen = outlook_on(date("2027-03-03"), Cash { ars: -1 }, [], [from("2027-03-01", 1000)])
  expect seen.shortfall?.day == date("2027-03-03")
}

type Offset = Int where 0 <= it <= 90

// With whole amounts at a steady 100, no trade is rounded. So the model needs no trades at all, and
// just keeps the worth of everything in pesos.
test "at a steady rate, cash runs out when its total worth does" (
  ars: u16,
  usd: u8,
  moves: List<(Offset, i16, i8)>,
) {
  today = date("2027-03-01")
  expected = moves.map(((offset, pesos, dollars)) => {
    Flow {
      ..flow("2027-03-01", :other, Money(pesos), Money(dollars)),
      day: days_after(today, offset),
    }
  })

  seen = outlook_on(today, Cash { ars: Money(ars), usd: Money(usd) }, expected, [
    from("2027-03-01", 100),
  ])

  var total = Int(ars) + 100 * Int(usd), first: Shortfall? = none
  for day in 0..91 {
    for (offset, pesos, dollars) in moves {
      if offset == day { total += Int(pesos) + 100 * Int(dollars) }
    }

    if total < 0 and first is none {
      first = Shortfall {
        day: days_after(today, day),
        week: day / 7 + 1,
        missing_ars: Money(-total),
      }
    }

    closing = seen.weeks[day / 7].closing
    if day % 7 == 6 {
      expect closing.usd >= 0 and closing.ars + closing.usd * 100 == Money(total)
    }
  }

  expect seen.shortfall == first
}

// The amounts that a recurring bill is agreed to have from later dates.
import json { Json }
import time { Date }
import ./calendar { Day }
import ./money { Money, PositiveAmount }

// It may lower the amount too.
pub data Raise { starts_on: Day, amount: PositiveAmount }
pub Raise is Json

// Whether it's the amount of the latest raise that has started by `due_on`, or else the plain one.
spec fn is_amount_on(amount: Money, plain: Money, raises: [Raise], due_on: Date) -> Bool {
  due = due_on.day_number()
  if every raise in raises { raise.starts_on.day_number() > due } { return amount == plain }
  any raise in raises {
    start = raise.starts_on.day_number()
    raise.amount == amount
      and start <= due
      and every other in raises { not (start < other.starts_on.day_number() <= due) }
  }
}

pub fn amount_on(plain: Money, raises: [Raise], due_on: Date) -> Money {
  claim is_amount_on(result, plain, raises, due_on)

  // No raise turns a debt into income, or makes it vanish.
  claim if plain > 0 { result > 0 }

  begun = raises.filter(raise => raise.starts_on <= due_on)
  latest = begun.max_by(raise => raise.starts_on) else return plain
  latest.amount
}

// Exact amounts of pesos and dollars.
import error
import json { Json }
import sql { Row }

pub type Currency = ars | usd
pub Currency is Json
pub Currency is Row

pub type Money = Decimal(2)

// What may be entered. It has at most 15 digits, which any client's JSON keeps exactly. A request
// reads one as an `inputs.Sent`.
pub type SignedAmount = Money where -1_000_000_000_000 < it < 1_000_000_000_000
pub type Amount = Money where 0 <= it < 1_000_000_000_000
pub type PositiveAmount = Amount where it > 0

// Pesos and dollars side by side. They're never added to each other.
pub data Cash { ars: Money = 0, usd: Money = 0 }
pub Cash is Json
pub Cash is Row

// Only absurd entries can overflow, such as a trillion dollars at a million pesos each.
pub fn too_large() -> error.Error {
  error.new(422, "the amounts are too large to add up", code: "too_large")
}

// Whether it has these cents in one currency, and none in the other.
pub spec fn Cash.is_just(self, currency: Currency, cents: Int) -> Bool {
  if currency == :ars {
    @ars.units == cents and @usd == 0
  } else {
    @usd.units == cents and @ars == 0
  }
}

pub fn Cash.of(currency: Currency, amount: Money) -> Cash {
  match currency {
    :ars => Cash { ars: amount }
    :usd => Cash { usd: amount }
  }
}

pub fn Cash.get(self, currency: Currency) -> Money {
  claim result == if currency == :usd { @usd } else { @ars }

  match currency {
    :ars => @ars
    :usd => @usd
  }
}

// Whether one currency goes out as the other comes in.
pub fn Cash.is_exchange(self) -> Bool { @ars < 0 < @usd or @usd < 0 < @ars }

pub fn Cash.plus(self, other: Cash) -> Cash {
  claim if succeeds {
    result.ars == @ars + other.ars and result.usd == @usd + other.usd
  }

  Cash {
    ars: @ars.checked_add(other.ars) else fail too_large(),
    usd: @usd.checked_add(other.usd) else fail too_large(),
  }
}

pub fn Cash.minus(self, other: Cash) -> Cash {
  claim if succeeds {
    result.ars == @ars - other.ars and result.usd == @usd - other.usd
  }

  Cash {
    ars: @ars.checked_sub(other.ars) else fail too_large(),
    usd: @usd.checked_sub(other.usd) else fail too_large(),
  }
}

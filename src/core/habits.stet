// How late customers really pay.
import json { Json }
import sql { Row }
import time { Date }

// Older payments say little about how a customer pays now.
pub const history_days = 365
const least_history = 3

pub type DaysLate = Int where it >= 0

// An invoice that a customer has paid in full. `paid_on` is the day of its last payment.
pub data Settlement { party_id: Int, due_on: Date, paid_on: Date }
pub Settlement is Row

pub type Basis = own_history | company_typical
pub data Habit { days_late: DaysLate, basis: Basis, invoices_paid: Int }
pub Habit is Json

pub type Habits {
  pub readonly typical: DaysLate,
  pub readonly has_little_history: Bool,  // It's of all customers together.
  by_customer: Map<Int, Habit>,
}

// An early payment counts as on time, so that no receipt is ever expected before it's due.
fn Settlement.days_late(self) -> DaysLate {
  claim @due_on.day_number() + result == max(@due_on.day_number(), @paid_on.day_number())

  max(time.days_between(@due_on, @paid_on), 0)
}

spec fn lateness_of(settlements: [Settlement]) -> [DaysLate] {
  settlements.map(paid => paid.days_late())
}

// Of two middle values, this is the later.
spec fn is_median(days: Int, history: [DaysLate]) -> Bool {
  2 * history.count(other => other <= days) > history.size
    and 2 * history.count(other => other < days) <= history.size
}

// One disputed invoice would move a mean by weeks, but it hardly moves a median.
fn median(history: [DaysLate]) -> DaysLate {
  require history.size > 0
  claim is_median(result, history)

  history.sorted()[history.size / 2]
}

spec fn Habit.fits(self, history: [DaysLate], typical: Int) -> Bool {
  @invoices_paid == history.size
    and if history.size < 3 {
      @basis == :company_typical and @days_late == typical
    } else {
      @basis == :own_history and is_median(@days_late, history)
    }
}

fn habit_from(history: [DaysLate], typical: DaysLate) -> Habit {
  claim result.fits(history, typical)

  invoices_paid = history.size
  if invoices_paid < least_history {
    return Habit { days_late: typical, basis: :company_typical, invoices_paid }
  }

  Habit { days_late: median(history), basis: :own_history, invoices_paid }
}

pub fn Habits.new(settlements: [Settlement]) -> Habits {
  // The typical delay is the median over all customers' invoices.
  claim if settlements.is_empty() {
    result.typical == 0
  } else {
    is_median(result.typical, lateness_of(settlements))
  }

  claim result.has_little_history == (settlements.size < 3)

  // Each customer is judged by all of their own invoices and nobody else's, even if they have none.
  claim every customer: Int {
    history = lateness_of(settlements.filter(paid => paid.party_id == customer))
    result.of_customer(customer).fits(history, result.typical)
  }

  everyone = settlements.map(paid => paid.days_late())
  typical = if everyone.is_empty() { 0 } else { median(everyone) }
  var by_customer = Map<Int, Habit>()
  for party_id, own in settlements.group_by(paid => paid.party_id) {
    by_customer[party_id] = habit_from(own.map(paid => paid.days_late()), typical)
  }

  Habits { typical, has_little_history: settlements.size < least_history, by_customer }
}

pub fn Habits.of_customer(self, party_id: Int) -> Habit {
  @by_customer.get(party_id) else habit_from([], @typical)
}

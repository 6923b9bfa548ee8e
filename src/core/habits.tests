import ./calendar { days_after }
import ./samples { date }

fn paid(party_id: Int, days_late: [Int]) -> List<Settlement> {
  due_on = date("2027-01-01")
  days_late.map(days => Settlement { party_id, due_on, paid_on: days_after(due_on, days) })
}

test "three invoices make a habit, and fewer get the company's" {
  habits = Habits(paid(1, [200, 10, 12]) + paid(2, [30, 40]))
  expect habits.of_customer(1) == Habit { days_late: 12, basis: :own_history, invoices_paid: 3 }
  expect habits.of_customer(2) == Habit { days_late: 30, basis: :company_typical, invoices_paid: 2 }
  expect habits.of_customer(3) == Habit { days_late: 30, basis: :company_typical, invoices_paid: 0 }
}

test "an even count takes the later middle, and early counts as on time" {
  habits = Habits(paid(1, [9, 1, 5, 2]) + paid(2, [-5, -9, 4]))
  expect habits.of_customer(1).days_late == 5 and habits.of_customer(2).days_late == 0
}

expect Habits([]).of_customer(1).days_late == 0

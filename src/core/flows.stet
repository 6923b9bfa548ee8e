// A flow is money that comes in or goes out on one day, whether it has happened or is expected.
import json { Json }
import sql { Row }
import time { Date }
import ./money { Cash }

pub type Category = receipts | bills | payroll | exchange | other
pub Category is Json

// A `payroll` party is an employee, a whole team, or whoever collects its social charges.
pub table PartyKind | category: Category {
  customer          | :receipts
  supplier          | :bills
  payroll           | :payroll
}

pub PartyKind is Json
pub PartyKind is Row

pub data Flow {
  day: Date,
  category: Category,
  label: Text,
  amount: Cash,  // It's negative for money that goes out.
}

pub Flow is Json

// A flow is money that comes in or goes out on one day, whether it has happened or is expected.
import json { Json }
import time { Date }
import ./money { Cash }

pub type Category = receipts | bills | payroll | exchange | other
pub Category is Json

pub data Flow {
  day: Date,
  category: Category,
  label: Text,
  amount: Cash,  // It's negative for money that goes out.
}

pub Flow is Json

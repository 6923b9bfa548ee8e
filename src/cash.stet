// Cash on hand: the bookkeeper's counts, and the movements that have no invoice.
import error
import json { Json }
import sql { Row }
import time { Date }
import server/db { Page, Tx }
import server/http { Created }
import server/row
import server/row_ids { Id }
import server/verbs { Verbs }
import ./access { Bookkeeper, Movements }
import ./books
import ./core/calendar { Day, days_after }
import ./core/ledger { Count }
import ./core/money { Cash, Money, SignedAmount }
import ./inputs { Name, Paging, Sent }

pub fn add_routes(edit router: http.Router<access.User>) {
  router.query("GET /cash", show_cash)
  router.read("GET /cash/counts", list_counts)
  router.change("PUT /cash/counts/:day", set_count)
  router.change("DELETE /cash/counts/:day", delete_count)
  router.read("GET /cash/movements", list_movements)
  router.change("POST /cash/movements", add_movement)
  router.change("DELETE /cash/movements/:id", delete_movement)
}

pub fn never_counted() -> error.Error {
  error.conflict("the cash on hand has to be entered first", code: "no_cash_count")
}

fn show_cash(keeper: Bookkeeper, edit tx: Tx) -> Cash {
  tomorrow = days_after(inputs.today(), 1)
  records = books.ledger_from(keeper, edit tx, tomorrow) else fail never_counted()
  records.cash_at_start_of(tomorrow)
}

// ## Counts

// Both are required, so that leaving one out can't erase it. An overdraft is negative.
data NewCount is Json { ars: Sent<SignedAmount>, usd: Sent<SignedAmount> }

fn list_counts(keeper: Bookkeeper, paging: Paging) -> Page<Count> {
  db.page<Count>(access.cash_counts(keeper), "day desc", paging.page())
}

fn set_count(keeper: Bookkeeper, edit tx: Tx, day: Day, new: NewCount) {
  inputs.check_has_come("day", day)
  tx.execute("""
    insert into {access.cash_counts(keeper)} (day, ars, usd) values ({day}, {new.ars}, {new.usd})
    on conflict (day) do update set ars = excluded.ars, usd = excluded.usd
    """)
}

fn delete_count(keeper: Bookkeeper, edit tx: Tx, day: Day) {
  tx.must_change("delete from {access.cash_counts(keeper)} where day = {day}")
}

// ## Movements

data NewMovement is Json, Row {
  day: Day,
  note: Name,
  ars: Sent<SignedAmount> = Sent(0),
  usd: Sent<SignedAmount> = Sent(0),
}

data SavedMovement is Json, Row { id: Id<Movements>, day: Date, note: Text, ars: Money, usd: Money }

fn list_movements(keeper: Bookkeeper, paging: Paging) -> Page<SavedMovement> {
  db.page<SavedMovement>(access.movements(keeper), "id", paging.page())
}

fn add_movement(keeper: Bookkeeper, edit tx: Tx, new: NewMovement) -> Created<SavedMovement> {
  inputs.check_has_come("day", new.day)
  error.check(
    new.ars.value != 0 or new.usd.value != 0,
    "a movement needs an amount in ars, usd or both",
  )
  Created(row.required(tx.execute_one<SavedMovement>("""
    insert into {access.movements(keeper)} (day, note, ars, usd)
    values ({new.day}, {new.note}, {new.ars}, {new.usd}) returning *
    """)))
}

fn delete_movement(keeper: Bookkeeper, edit tx: Tx, id: Int) {
  tx.must_change("delete from {access.movements(keeper)} where id = {id}")
}

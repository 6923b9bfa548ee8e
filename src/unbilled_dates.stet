// GET /unbilled: the due dates of sales whose invoices the bookkeeper still has to send.
import json { Json }
import server/db { Tx }
import server/http
import server/verbs { Verbs }
import ./access { Bookkeeper }
import ./books
import ./core/calendar { Day, days_after }
import ./core/unbilled { Unbilled }
import ./forecasts
import ./inputs { invalid }

pub fn add_routes(edit router: http.Router<access.User>) {
  router.with(forecasts.limits, group => group.query("GET /unbilled", list_unbilled))
}

// `through` is the last day to list, which by default is yesterday.
data Wanted is http.Query { through: Day? = none }
data Listing is Json { items: List<Unbilled> }

fn list_unbilled(keeper: Bookkeeper, edit tx: Tx, wanted: Wanted) -> Listing {
  today = inputs.today()
  last = wanted.through else days_after(today, -1)
  if last > days_after(today, 365) { fail invalid("through", "can't be over 365 days ahead") }
  bills = books.recurring_bills(keeper, edit tx)
  Listing { items: unbilled.through(last, bills, books.invoiced(keeper, edit tx)) }
}

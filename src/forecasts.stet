// The forecast that founders see. It's worked out afresh for each request.
import server/db { Tx }
import server/http
import server/verbs { Verbs }
import ./access { Founder }
import ./books
import ./cash
import ./core/forecast { Forecast }
import ./inputs

pub fn add_routes(edit router: http.Router<Text>) { router.query("GET /forecast", current) }

pub fn current(founder: Founder, edit tx: Tx) -> Forecast {
  today = inputs.today()
  entered = books.read(founder.as_bookkeeper(), edit tx, today) else fail cash.never_counted()
  entered.forecast(today)
}

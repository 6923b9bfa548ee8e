// Each week's forecast is saved, so that once the week is over it can be set beside what happened.
import error
import format { Flat }
import json { Json }
import time { Date }
import server/db { Tx }
import server/http
import server/jobs_sql
import server/verbs { Verbs }
import ./access { Bookkeeper, Founder }
import ./books
import ./cash
import ./core/calendar { Day, days_after }
import ./core/flows { Flow, Source }
import ./core/money { Cash }
import ./core/outlook { Exchange }
import ./core/review { Prediction, Review }
import ./forecasts
import ./inputs { invalid }

pub fn add_routes(edit router: http.Router<access.User>) {
  router.with(forecasts.limits, group => {
    group.change("POST /forecast/snapshot", save_snapshot)
    group.query("GET /forecast/review", show_review)
  })

  router.background(() => jobs_sql.every("save the week's forecast", 1h, save_if_missing))
}

// ## Saving

data SavedScenario { id: Int, name: Text, exchanges: List<Exchange> }

data Snapshot {
  saved_on: Date,
  opening: Cash,
  flows: List<Flow>,
  overdue: List<Source>,  // It has the unbilled dates too, under the name that's been saved.
  scenarios: List<SavedScenario>,
  part_payment_ids: List<Int> = [],  // These are among `flows`, and left their invoices open.
}

Snapshot is Json { is_saved = true }

// Replaces this week's snapshot, as a founder may want once the books have caught up.
fn save_snapshot(founder: Founder, edit tx: Tx) {
  report = forecasts.current(founder, edit tx)
  base = report.base.value
  snapshot = Snapshot {
    saved_on: base.today,
    opening: base.weeks[0].opening,
    flows: base.recorded + base.expected,
    overdue: base.overdue.map(late => late.source()) + base.unbilled.map(item => item.source()),
    scenarios: report.scenarios.map(seen => {
      SavedScenario { id: seen.id, name: seen.name, exchanges: seen.outlook.value.exchanges }
    }),
    part_payment_ids: books.part_payment_ids(founder.as_bookkeeper(), edit tx, base.today),
  }

  tx.execute("""
    insert into {access.snapshots(founder)} (monday, forecast)
    values ({base.today.monday()}, {json.AsText(snapshot)})
    on conflict (monday) do update set forecast = excluded.forecast
    """)
}

fn save_if_missing(edit tx: Tx) {
  (founder, monday) = (access.founder_for_job(), inputs.today().monday())
  saved = tx.one<Date>("select monday from {access.snapshots(founder)} where monday = {monday}")
  if saved is none and books.ledger_from(founder.as_bookkeeper(), edit tx, monday) is not none {
    save_snapshot(founder, edit tx)
  }
}

// ## Reviewing

// With a scenario, the exchanges that it planned are part of the prediction.
fn Snapshot.prediction(self, keeper: Bookkeeper, edit tx: Tx, scenario_id: Int?) -> Prediction {
  var predicted = copy @flows
  if scenario_id is some(id) {
    scenario = @scenarios.first_where(saved => saved.id == id)
      else fail invalid("scenario_id", "wasn't in that week's forecast")
    predicted.append(scenario.exchanges.map(exchange => exchange.flow()))
  }

  Prediction {
    monday: @saved_on.monday(),
    opening: @opening,
    flows: predicted,
    part_payments: books.payments_with(keeper, edit tx, @part_payment_ids),
    overdue_or_unbilled: Set.of(@overdue),
  }
}

// `week` is any day of the week, which by default is last week.
data Wanted is http.Query { week: Day? = none, scenario_id: Int? = none }

data ScenarioName { id: Int, name: Text }
data WeekReview is Json { saved_on: Date, review: Flat<Review>, scenarios: List<ScenarioName> }

fn show_review(founder: Founder, edit tx: Tx, wanted: Wanted) -> WeekReview {
  (keeper, today) = (founder.as_bookkeeper(), inputs.today())
  monday = if wanted.week is some(day) { day.monday() } else { days_after(today.monday(), -7) }
  sunday = days_after(monday, 6)
  if sunday >= today { fail invalid("week", "isn't over yet") }

  saved = tx.one<json.AsText<Snapshot>>(
    "select forecast from {access.snapshots(founder)} where monday = {monday}"
  ) else fail error.not_found("no forecast was saved in that week")
  records = books.ledger_from(keeper, edit tx, monday) else fail cash.never_counted()
  found = review.compare(
    saved.value.prediction(keeper, edit tx, wanted.scenario_id),
    records.actuals(monday, sunday),
    books.settled_by(keeper, edit tx, sunday),
  )
  WeekReview {
    saved_on: saved.value.saved_on,
    review: Flat(found),
    scenarios: saved.value.scenarios.map(scenario => ScenarioName {
      id: scenario.id,
      name: scenario.name,
    }),
  }
}

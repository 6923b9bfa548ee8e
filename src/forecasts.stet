// The forecast that founders see. It's worked out afresh for each request.
import format { Flat }
import json { Json }
import server/db { Tx }
import server/http
import server/verbs { Verbs }
import ./access { Founder }
import ./books
import ./cash
import ./core/forecast { Forecast }
import ./core/outlook { Outlook }
import ./inputs
import ./rate_paths

pub fn add_routes(edit router: http.Router<Text>) { router.query("GET /forecast", current) }

pub data ScenarioOutlook { id: Int, name: Text, outlook: Flat<Outlook> }
pub data Report is Json { base: Flat<Forecast>, scenarios: List<ScenarioOutlook> }

pub fn current(founder: Founder, edit tx: Tx) -> Report {
  today = inputs.today()
  entered = books.read(founder.as_bookkeeper(), edit tx, today) else fail cash.never_counted()
  base = entered.forecast(today)
  totals = base.totals_only()
  scenarios = rate_paths.read_all(founder, edit tx).map(scenario => {
    seen = outlook.under(totals, scenario.rates)
    ScenarioOutlook { id: scenario.id.value, name: scenario.name, outlook: Flat(seen) }
  })

  Report { base: Flat(base), scenarios }
}

// The forecast that founders see. It's worked out afresh for each request.
import format { Flat }
import json { Json }
import server/db { Tx }
import server/http
import server/verbs { Verbs }
import ./access { Founder }
import ./books
import ./cash
import ./core/forecast { Forecast }
import ./core/outlook { Outlook, Shortfall }
import ./inputs
import ./rate_paths { Scenario }

// For each route that holds all the flows at once. At the size that README.md gives, with the
// longest names, these leave room for half as many flows again.
pub const limits = http.Options { cpu: 5s, memory: 1 << 30 }

pub fn add_routes(edit router: http.Router<access.User>) {
  router.with(limits, group => group.query("GET /forecast", current))
}

pub data ScenarioOutlook {
  id: Int,
  name: Text,
  outlook: Flat<Outlook>,
  shortfall_invoiced_only: Shortfall?,
}

pub ScenarioOutlook is Json { writes_null = true }
pub data Report is Json { base: Flat<Forecast>, scenarios: List<ScenarioOutlook> }

spec fn are_outlooks_for(shown: [ScenarioOutlook], base: Forecast, scenarios: [Scenario]) -> Bool {
  shown.size == scenarios.size and every i, scenario in scenarios {
    shown[i].id == scenario.id.value
      and shown[i].name == scenario.name
      and shown[i].outlook.value.is_right_for(base, scenario.rates)
  }
}

spec fn are_shortfalls_for(
  shown: [ScenarioOutlook],
  certain: Forecast,
  scenarios: [Scenario],
) -> Bool {
  shown.size == scenarios.size and every i, scenario in scenarios {
    outlook.is_shortfall_of(shown[i].shortfall_invoiced_only, certain, scenario.rates)
  }
}

// `certain` has the totals without the sales' estimates, or is none if there are none of those.
fn outlooks_for(
  base: Forecast,
  certain: Forecast?,
  scenarios: [Scenario],
) -> List<ScenarioOutlook> {
  claim if succeeds { are_outlooks_for(result, base, scenarios) }
  claim if succeeds { are_shortfalls_for(result, certain else base, scenarios) }

  totals = base.totals_only()
  scenarios.map(scenario => {
    seen = outlook.under(totals, scenario.rates)
    proof outlook.totals_are_enough(seen, totals, base, scenario.rates)
    ScenarioOutlook {
      id: scenario.id.value,
      name: scenario.name,
      outlook: Flat(seen),
      shortfall_invoiced_only: match certain {
        some(invoiced) => outlook.shortfall_under(invoiced, scenario.rates)
        none => seen.shortfall
      },
    }
  })
}

pub fn current(founder: Founder, edit tx: Tx) -> Report {
  // What's sent is the forecast of the books that were read, under each scenario that was read.
  claim if succeeds {
    any books.read(today: day) returned found {
      (inputs.today returned day)
        and found is some(entered)
        and result.base.value == entered.forecast(day)
    }
  }

  claim if succeeds {
    any rate_paths.read_all returned saved {
      are_outlooks_for(result.scenarios, result.base.value, saved)
    }
  }

  claim if succeeds {
    base = result.base.value
    any books.read returned found {
      any rate_paths.read_all returned saved {
        found is some(entered)
          and are_shortfalls_for(result.scenarios, entered.invoiced_only(base) else base, saved)
      }
    }
  }

  today = inputs.today()
  entered = books.read(founder.as_bookkeeper(), edit tx, today) else fail cash.never_counted()
  base = entered.forecast(today)
  saved = rate_paths.read_all(founder, edit tx)
  scenarios = outlooks_for(base, entered.invoiced_only(base), saved)
  Report { base: Flat(base), scenarios }
}

// What founders publish for investors. A summary is a copy of one scenario's totals, with no
// customer, supplier or salary in it.
import error
import json { Json }
import sql { Row }
import time { Date }
import server/db { Page, Tx }
import server/http { Created }
import server/row
import server/row_ids { Id }
import server/verbs { Verbs }
import ./access { Founder, Investor, Summaries }
import ./core/money { Cash }
import ./core/outlook { Shortfall }
import ./forecasts
import ./inputs { Paging, invalid }

pub fn add_routes(edit router: http.Router<access.User>) {
  router.read("GET /summaries", list_summaries)
  router.query("GET /summaries/:id", show_summary)
  router.with(forecasts.limits, group => group.change("POST /summaries", publish))
  router.change("DELETE /summaries/:id", withdraw)
}

data WeekBalance { starts_on: Date, opening: Cash, closing: Cash }
data Figures { as_of: Date, cash: Cash, shortfall: Shortfall?, weeks: List<WeekBalance> }

Figures is Json {
  is_saved = true
  writes_null = true
}

data Summary is Json, Row {
  id: Id<Summaries>,
  scenario: Text,
  note: Text,
  figures: json.AsText<Figures>,
}

fn list_summaries(investor: Investor, paging: Paging) -> Page<Summary> {
  db.page<Summary>(access.published(investor), "id desc", paging.page())
}

fn show_summary(investor: Investor, edit tx: Tx, id: Int) -> Summary {
  error.found(tx.find<Summary>(access.published(investor), id))
}

type Note = Text where it.char_count() <= 5000
data NewSummary is Json { scenario_id: Int, note: Note = "" }

fn publish(founder: Founder, edit tx: Tx, new: NewSummary) -> Created<Summary> {
  report = forecasts.current(founder, edit tx)
  chosen = report.scenarios.first_where(scenario => scenario.id == new.scenario_id)
    else fail invalid("scenario_id", "isn't a scenario")
  (base, seen) = (report.base.value, chosen.outlook.value)
  figures = Figures {
    as_of: base.today,
    cash: base.cash,
    shortfall: seen.shortfall,
    weeks: seen.weeks.map(week => {
      WeekBalance { starts_on: week.starts_on, opening: week.opening, closing: week.closing }
    }),
  }

  Created(row.required(tx.execute_one<Summary>("""
    insert into {access.summaries(founder)} (scenario, note, figures)
    values ({chosen.name}, {new.note}, {json.AsText(figures)}) returning *
    """)))
}

fn withdraw(founder: Founder, edit tx: Tx, id: Int) {
  tx.must_change("delete from {access.summaries(founder)} where id = {id}")
}

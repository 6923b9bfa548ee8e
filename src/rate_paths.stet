// Scenarios: the paths that founders think the exchange rate might take.
import error
import json { Json }
import sql { Row }
import server/db { Tx }
import server/http { Created }
import server/row
import server/row_ids { Id }
import server/verbs { Verbs }
import ./access { Founder, Scenarios }
import ./core/calendar { Day }
import ./core/rates { NewRate, RatePoint }
import ./inputs { Name, invalid }

pub fn add_routes(edit router: http.Router<access.User>) {
  router.query("GET /scenarios", list_scenarios)
  router.change("POST /scenarios", add_scenario)
  router.change("PUT /scenarios/:id", replace_scenario)
  router.change("DELETE /scenarios/:id", delete_scenario)
}

// Every forecast works through all of them.
const max_scenarios = 50

data NewPoint { starts_on: Day, rate: NewRate }
type RatePath = List<NewPoint> where it.size <= 400

data NewScenario is Json { name: Name, rates: RatePath }
pub data Scenario is Json { id: Id<Scenarios>, name: Text, rates: List<RatePoint> }
data Listing is Json { items: List<Scenario> }

data ScenarioRow is Row { id: Id<Scenarios>, name: Text }
data RateRow is Row { scenario_id: Id<Scenarios>, point: RatePoint }

pub fn read_all(founder: Founder, edit tx: Tx) -> List<Scenario> {
  points = tx.all<RateRow>("select * from {access.scenario_rates(founder)} order by starts_on")
  tx.all<ScenarioRow>("select * from {access.scenarios(founder)} order by id").map(scenario => {
    own = points.filter(saved => saved.scenario_id == scenario.id)
    Scenario { id: scenario.id, name: scenario.name, rates: own.map(saved => saved.point) }
  })
}

fn list_scenarios(founder: Founder, edit tx: Tx) -> Listing {
  Listing { items: read_all(founder, edit tx) }
}

fn save_rates(founder: Founder, edit tx: Tx, id: Id<Scenarios>, new: NewScenario) -> Scenario {
  today = inputs.today()
  if not new.rates.any(point => point.starts_on <= today) {
    fail invalid("rates", "needs one that starts today or earlier")
  }

  if Set.of(new.rates.map(point => point.starts_on)).size < new.rates.size {
    fail invalid("rates", "has two that start on the same day")
  }

  points = new.rates.map(point => RatePoint { starts_on: point.starts_on, rate: point.rate })
  saved = access.scenario_rates(founder)
  tx.execute("delete from {saved} where scenario_id = {id}")
  _ = tx.insert_all(saved, points.map(point => RateRow { scenario_id: id, point }))
  Scenario { id, name: new.name, rates: points.sorted_by(point => point.starts_on) }
}

fn add_scenario(founder: Founder, edit tx: Tx, new: NewScenario) -> Created<Scenario> {
  if row.required(tx.one<Int>("select count(*) from {access.scenarios(founder)}"))
      >= max_scenarios {
    fail error.conflict("there can be at most {max_scenarios} scenarios", code: "too_many")
  }

  id = tx.execute_one<Id<Scenarios>>("""
    insert into {access.scenarios(founder)} (name) values ({new.name})
    on conflict (name) do nothing returning id
    """)
    else fail error.conflict("there's already a scenario of that name", code: "name_taken")
  Created(save_rates(founder, edit tx, id, new))
}

fn replace_scenario(
  founder: Founder,
  edit tx: Tx,
  id: Id<Scenarios>,
  new: NewScenario,
) -> Scenario {
  tx.must_change("update {access.scenarios(founder)} set name = {new.name} where id = {id}")
  save_rates(founder, edit tx, id, new)
}

fn delete_scenario(founder: Founder, edit tx: Tx, id: Int) {
  tx.must_change("delete from {access.scenarios(founder)} where id = {id}")
}

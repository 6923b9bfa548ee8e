// The people and firms that money comes from and goes to.
import error
import json { Json }
import sql { Row }
import server/db { Page, Tx }
import server/http { Created }
import server/row_ids { Id }
import server/verbs { Verbs }
import ./access { Bookkeeper, Parties }
import ./books
import ./core/flows { PartyKind }
import ./core/habits { Habit }
import ./inputs { Name, Paging }

pub fn add_routes(edit router: http.Router<access.User>) {
  router.read("GET /parties", list_parties)
  router.change("POST /parties", add_party)
  router.change("PATCH /parties/:id", rename_party)
  router.query("GET /habits", show_habits)
}

data NewParty is Json { name: Name, kind: PartyKind }
data NewName is Json { name: Name }
pub data Party is Json, Row { id: Id<Parties>, name: Text, kind: PartyKind }

fn list_parties(keeper: Bookkeeper, paging: Paging) -> Page<Party> {
  db.page<Party>(access.parties(keeper), "id", paging.page())
}

fn name_taken() -> error.Error {
  error.conflict("there's already a party of that name", code: "name_taken")
}

fn Party.has_namesake(self, keeper: Bookkeeper, edit tx: Tx) -> Bool {
  parties = access.parties(keeper)
  others = tx.all<Text>("select name from {parties} where kind = {@kind} and id <> {@id}")
  inputs.is_among(@name, others)
}

fn add_party(keeper: Bookkeeper, edit tx: Tx, new: NewParty) -> Created<Party> {
  party = tx.execute_one<Party>("""
    insert into {access.parties(keeper)} (name, kind) values ({new.name}, {new.kind})
    on conflict (kind, name) do nothing returning *
    """)
    else fail name_taken()
  if party.has_namesake(keeper, edit tx) { fail name_taken() }
  Created(party)
}

fn rename_party(keeper: Bookkeeper, edit tx: Tx, id: Int, new: NewName) -> Party {
  before = error.found(tx.find<Party>(access.parties(keeper), id))
  party = Party { ..before, name: new.name }
  if party.name != before.name and party.has_namesake(keeper, edit tx) {
    fail inputs.already_exists()
  }

  tx.save(access.parties(keeper), before, party)
  party
}

data CustomerHabit { party_id: Int, name: Text, habit: Habit }
data HabitReport is Json { typical_days_late: Int, customers: List<CustomerHabit> }

fn show_habits(keeper: Bookkeeper, edit tx: Tx) -> HabitReport {
  known = books.habits_on(keeper, edit tx, inputs.today())
  customers =
    tx.all<Party>("select * from {access.parties(keeper)} where kind = 'customer' order by id")
  HabitReport {
    typical_days_late: known.typical,
    customers: customers.map(customer => {
      party_id = customer.id.value
      CustomerHabit { party_id, name: customer.name, habit: known.of_customer(party_id) }
    }),
  }
}

// Finds the party that a request's `party_id` names.
pub fn named(keeper: Bookkeeper, edit tx: Tx, party_id: Int) -> Party {
  error.check_field("party_id", tx.find<Party>(access.parties(keeper), party_id), "isn't a party")
}

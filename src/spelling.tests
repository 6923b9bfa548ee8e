// Invoice numbers and parties' names are compared without their case or outer white space.
import json
import keys
import sql
import tasks
import unicode
import server/scenarios { Reply }
import ./core/flows { PartyKind }
import ./scene {
  add, add_party, admin, count_cash, enter, expected_flows, invoice, pay, with_saved, with_server,
}

with scenarios
with Keys, keys.KeyChecks = scene.test_keys()

fn enter_number(party_id: Int, number: Str) -> Reply {
  enter(invoice(party_id, number, :ars, 500_000, "2027-03-10"))
}

fn renumber(id: Int, number: Str) -> Reply {
  admin().patch("/invoices/{id}", json.object().put("number", number).finish())
}

fn enter_party(name: Str, kind: PartyKind) -> Reply {
  admin().post("/parties", json.object().put("name", name).put("kind", kind).finish())
}

fn rename(id: Int, name: Str) -> Reply {
  admin().patch("/parties/{id}", json.object().put("name", name).finish())
}

fn expect_conflict(reply: Reply, same_as: Reply) {
  expect reply.status() == 409
  expect reply.body == same_as.body
}

test "an invoice that's pasted with a space or in another case isn't expected twice" {
  with_server(() => {
    count_cash("2027-03-01", 0, 0)
    pena = add_party("Peña", :customer)
    first = enter_number(pena, "A-1").int_at("id")
    expect enter_number(pena, "A-1").text_at("code") == "number_taken"
    for number in ["A-1 ", " A-1", "a-1"] {
      expect_conflict(enter_number(pena, number), enter_number(pena, "A-1"))
    }

    expect expected_flows() == ["2027-03-10 500000.00 invoice"]

    second = enter_number(pena, "A-01").int_at("id")
    expect_conflict(renumber(second, "a-1"), renumber(second, "A-1"))
    expect renumber(first, "a-1").text_at("number") == "a-1"
  })
}

// README.md warns of this.
test "a number with another dash or fewer zeros is another number" {
  with_server(() => {
    cloud = add_party("Cloud", :supplier)
    for number in ["0001-00000123", "0001\u{2013}00000123", "1-123"] {
      expect enter_number(cloud, number).status() == 201
    }

    spaced = enter_number(cloud, "0001-00000123 ")
    expect spaced.status() == 409 and spaced.text_at("code") == "number_taken"
  })
}

test "a party isn't entered twice under two spellings of its name" {
  with_server(() => {
    _ = add_party("Peña", :customer)
    expect enter_party("PEÑA ", :customer).text_at("code") == "name_taken"
    expect enter_party("Pen\u{303}a", :customer).text_at("code") == "name_taken"
    expect enter_party("PEÑA", :supplier).text_at("name") == "PEÑA"
    pena = add_party("Pena", :customer)
    expect_conflict(rename(pena, "peña"), rename(pena, "Peña"))
  })
}

test "an invoice that's wrong in another way is refused for that before its spelling" {
  with_server(() => {
    acme = add_party("Acme", :customer)
    _ = enter_number(acme, "A-1")
    paid_tomorrow = invoice(acme, "a-1", :ars, 5, "2027-03-10").put("paid_on", "2027-03-02")
    expect enter(paid_tomorrow).text_at("field") == "paid_on"

    second = enter_number(acme, "A-2").int_at("id")
    expect pay(second, 10, "2027-03-01").status() == 201
    overpaid = admin().patch("/invoices/{second}", `{"number":"a-1","amount":9}`)
    expect overpaid.contains("more than its amount")
    expect_conflict(overpaid, pay(second, 500_000, "2027-03-01"))
    exact_copy = admin().patch("/invoices/{second}", `{"number":"A-1","amount":9}`)
    expect_conflict(exact_copy, renumber(second, "A-1"))
  })
}

const old_pairs: Sql = """
  insert into party (name, kind) values ('Acme', 'customer'), ('acme', 'customer');
  insert into invoice (party_id, number, currency, amount, due_on)
  values (1, 'A-1', 'ars', 500000, '2027-03-10'), (1, 'A-1 ', 'ars', 500000, '2027-03-10')
  """

test "pairs that were saved before can still be paid, corrected and renamed apart" {
  with_saved([old_pairs], () => {
    count_cash("2027-03-01", 0, 0)
    expect expected_flows() == ["2027-03-10 500000.00 invoice", "2027-03-10 500000.00 invoice"]
    for id in [1, 2] {
      expect pay(id, 100, "2027-03-01").status() == 201
      expect admin().patch("/invoices/{id}", `{"due_on":"2027-03-20"}`).status() == 200
    }

    // A form may send back a field that it hasn't changed.
    expect renumber(2, "A-1 ").status() == 200 and rename(2, "acme").status() == 200

    expect enter_number(1, "a-1").status() == 409
    expect renumber(2, "a-1").status() == 409 and rename(2, "ACME").status() == 409
    expect renumber(2, "A-2").status() == 200 and rename(2, "Acme Sur").status() == 200
  })
}

test "of two spellings that are entered at once, one is saved" {
  with_server(() => {
    acme = add_party("Acme", :customer)
    is_invoice = each(true, false)
    statuses = simulate(only: [], () => {
      tasks.map(["Ñ-1", "ñ-1 "], text => {
        (if is_invoice { enter_number(acme, text) } else { enter_party(text, :customer) }).status()
      })
    })

    expect statuses.sorted() == [201, 409]
  })
}

// An invoice's number is only compared with those that have the same digits.
test "ignoring case and white space never adds, drops or changes a digit" {
  for code in u32(0)..0x11_0000 {
    text = "{Char.of(code) else continue}"
    expect unicode.name_key(text).bytes.filter(byte => byte.is_digit())
      == text.bytes.filter(byte => byte.is_digit())
  }
}

// ## Any spellings, against a plain list

// These all differ, though only by an accent or a space inside.
table Word   | lower: Str | upper: Str {
  with_tilde | "peña 1"   | "PEÑA 1"
  plain      | "pena 1"   | "PENA 1"
  joined     | "peña1"    | "PEÑA1"
  greek      | "οδός"     | "ΟΔΌΣ"
}

table Margin | text: Str {
  nothing    | ""
  spaces     | "  "
  tab        | "\t"
  line_end   | "\r\n"
  no_break   | "\u{A0}"
}

data Spelling { word: Word, is_upper: Bool, before: Margin, after: Margin }

fn Spelling.text(self) -> Text {
  "{@before.text}{if @is_upper { @word.upper } else { @word.lower }}{@after.text}"
}

// A group is a party for invoices, and a kind for parties.
type Group = Int where 1 <= it <= 2
type Step = add(Group, Spelling) | respell_oldest(Spelling) | respell_newest(Spelling)
type Steps = List<Step> where it.size <= 12

data Saved { id: Int, group: Group, word: Word, text: Text }

// Returns the rows that should then be saved.
fn play(
  steps: [Step],
  add: fn(Group, Str) -> Reply,
  respell: fn(Int, Str) -> Reply,
) -> List<Saved> {
  var rows = List<Saved>()
  for step in steps {
    match step {
      :add(group, spelling) => {
        reply = add(group, spelling.text())
        is_taken = rows.any(row => row.group == group and row.word == spelling.word)
        expect reply.status() == if is_taken { 409 } else { 201 }
        if not is_taken {
          rows.push(Saved {
            id: reply.int_at("id"),
            group,
            word: spelling.word,
            text: spelling.text(),
          })
        }
      }
      :respell_oldest(spelling) | :respell_newest(spelling) => if not rows.is_empty() {
        at = if step is :respell_oldest(_) { 0 } else { rows.size - 1 }
        new = Saved { ..rows[at], word: spelling.word, text: spelling.text() }
        is_taken =
          rows.any(row => row.id != new.id and row.group == new.group and row.word == new.word)
        expect respell(new.id, new.text).status() == if is_taken { 409 } else { 200 }
        if not is_taken { rows[at] = new }
      }
    }
  }

  rows
}

fn listed(path: Str, field: Str) -> List<Text> {
  json.parse(admin().get(path).body).at("items").items().map(item => copy item.at(field).text())
}

test "a number is refused just if its party has it in any spelling, and is saved as sent" (
  steps: Steps,
) {
  set_time_limit(120s)
  with_server(() => {
    _ = (add_party("One", :customer), add_party("Two", :supplier))
    rows = play(steps, enter_number, renumber)
    expect listed("/invoices", "number") == rows.map(row => row.text)
  })
}

test "a name is refused just if its kind has it in any spelling, and is saved as sent" (
  steps: Steps,
) {
  set_time_limit(120s)
  with_server(() => {
    rows = play(steps, (group, name) => enter_party(name, PartyKind.all[group]), rename)
    expect listed("/parties", "name") == rows.map(row => row.text)
  })
}

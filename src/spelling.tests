// Invoice numbers and parties' names are compared without their case or outer white space.
import json
import keys
import sql
import server/scenarios { Reply }
import ./core/flows { PartyKind }
import ./scene {
  add_party, admin, count_cash, expected_flows, invoice, pay, with_saved, with_server,
}

with scenarios
with Keys, keys.KeyChecks = scene.test_keys()

fn enter(party_id: Int, number: Str) -> Reply {
  admin().post("/invoices", invoice(party_id, number, :ars, 500_000, "2027-03-10").finish())
}

fn renumber(id: Int, number: Str) -> Reply {
  admin().patch("/invoices/{id}", json.object().put("number", number).finish())
}

fn enter_party(name: Str, kind: PartyKind) -> Reply {
  admin().post("/parties", json.object().put("name", name).put("kind", kind).finish())
}

fn rename(id: Int, name: Str) -> Reply {
  admin().patch("/parties/{id}", json.object().put("name", name).finish())
}

fn expect_conflict(reply: Reply, as_for_exact_copy: Reply) {
  expect reply.status() == 409
  expect reply.body == as_for_exact_copy.body
}

test "an invoice that's pasted with a space or in another case isn't expected twice" {
  with_server(() => {
    count_cash("2027-03-01", 0, 0)
    pena = add_party("Peña", :customer)
    first = enter(pena, "A-1").int_at("id")
    expect enter(pena, "A-1").text_at("code") == "number_taken"
    for number in ["A-1 ", " A-1", "a-1"] {
      expect_conflict(enter(pena, number), enter(pena, "A-1"))
    }

    expect expected_flows() == ["2027-03-10 500000.00 invoice"]

    second = enter(pena, "A-01").int_at("id")
    expect_conflict(renumber(second, "a-1"), renumber(second, "A-1"))
    expect renumber(first, "a-1").text_at("number") == "a-1"
  })
}

test "a party isn't entered twice under two spellings of its name" {
  with_server(() => {
    _ = add_party("Peña", :customer)
    expect enter_party("PEÑA ", :customer).text_at("code") == "name_taken"
    expect enter_party("PEÑA", :supplier).text_at("name") == "PEÑA"
    pena = add_party("Pena", :customer)
    expect_conflict(rename(pena, "peña"), rename(pena, "Peña"))
  })
}

test "an invoice that's wrong in another way is refused for that before its spelling" {
  with_server(() => {
    acme = add_party("Acme", :customer)
    _ = enter(acme, "A-1")
    paid_tomorrow = invoice(acme, "a-1", :ars, 5, "2027-03-10").put("paid_on", "2027-03-02")
    expect admin().post("/invoices", paid_tomorrow.finish()).text_at("field") == "paid_on"

    second = enter(acme, "A-2").int_at("id")
    expect pay(second, 10, "2027-03-01").status() == 201
    overpaid = admin().patch("/invoices/{second}", `{"number":"a-1","amount":9}`)
    expect overpaid.contains("more than its amount")
  })
}

const old_pairs: Sql = """
  insert into party (name, kind) values ('Acme', 'customer'), ('acme', 'customer');
  insert into invoice (party_id, number, currency, amount, due_on)
  values (1, 'A-1', 'ars', 500000, '2027-03-10'), (1, 'A-1 ', 'ars', 500000, '2027-03-10')
  """

test "pairs that were saved before can still be paid, corrected and renamed apart" {
  with_saved([old_pairs], () => {
    count_cash("2027-03-01", 0, 0)
    expect expected_flows() == ["2027-03-10 500000.00 invoice", "2027-03-10 500000.00 invoice"]
    for id in [1, 2] {
      expect pay(id, 100, "2027-03-01").status() == 201
      expect admin().patch("/invoices/{id}", `{"due_on":"2027-03-20"}`).status() == 200
    }

    // A form may send back a field that it hasn't changed.
    expect renumber(2, "A-1 ").status() == 200 and rename(2, "acme").status() == 200

    expect enter(1, "a-1").status() == 409
    expect renumber(2, "a-1").status() == 409 and rename(2, "ACME").status() == 409
    expect renumber(2, "A-2").status() == 200 and rename(2, "Acme Sur").status() == 200
  })
}

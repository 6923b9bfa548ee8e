import keys
import tasks
import server/scenarios
import ./scene {
  add, add_bill, add_party, admin, enter, expect_refused, invoice, join, monthly, with_server,
}

with scenarios
with Keys, keys.KeyChecks = scene.test_keys()

test "an invoice is entered once, and can be corrected and deleted" {
  with_server(() => {
    (bea, acme) = (join("bea", :bookkeeper), add_party("Acme", :customer))
    body = invoice(acme, "A-1", :ars, 1500.50, "2027-03-10").finish()
    id = add(bea, "/invoices", body)
    expect bea.post("/invoices", body).text_at("code") == "number_taken"

    corrected = bea.patch("/invoices/{id}", `{"amount":1200.10}`)
    expect corrected.json_at("amount") == "1200.10" and corrected.text_at("due_on") == "2027-03-10"
    expect bea.get("/invoices?party_id={acme}").int_at("items.size") == 1
    expect bea.get("/invoices?party_id={acme + 1}").int_at("items.size") == 0

    expect bea.delete("/invoices/{id}").status() == 204
    expect bea.get("/invoices/{id}").status() == 404
  })
}

test "an invoice that makes no sense is refused" {
  with_server(() => {
    (bea, acme) = (join("bea", :bookkeeper), add_party("Acme", :customer))
    for (field, body) in [
      ("party_id", invoice(acme + 1, "A-1", :ars, 5, "2027-03-10").finish()),
      ("number", invoice(acme, " ", :ars, 5, "2027-03-10").finish()),
      ("amount", invoice(acme, "A-1", :ars, -5, "2027-03-10").finish()),
      ("amount", invoice(acme, "A-1", :ars, 1_000_000_000_000, "2027-03-10").finish()),
      ("amount", invoice(acme, "A-1", :ars, 5, "2027-03-10").finish().replace("5.00", "5.001")),
      ("due_on", invoice(acme, "A-1", :ars, 5, "9999-12-31").finish()),
    ] {
      reply = bea.post("/invoices", body)
      expect_refused(reply, field)
    }
  })
}

test "two customers can't share a name" {
  with_server(() => {
    (bea, _, bolt) =
      (join("bea", :bookkeeper), add_party("Acme", :customer), add_party("Bolt", :customer))
    expect bea.post("/parties", `{"name":"Acme","kind":"customer"}`).status() == 409
    expect bea.patch("/parties/{bolt}", `{"name":"Acme"}`).status() == 409
    expect bea.patch("/parties/{bolt}", `{"name":"Bolt SA"}`).status() == 200
    expect bea.get("/parties").text_at("items.1.name") == "Bolt SA"
  })
}

test "a real invoice replaces one due date of its own party's recurring bill" {
  with_server(() => {
    (cloud, other) = (add_party("Cloud", :supplier), add_party("Other", :supplier))
    bill = add_bill(monthly(cloud, :usd, 90, "2027-03-05"))
    first = invoice(cloud, "C-1", :usd, 97, "2027-04-08").put("recurring_id", bill)
    expect enter(first).text_at("replaces") == "2027-04-05"

    second = invoice(cloud, "C-2", :usd, 97, "2027-04-02").put("recurring_id", bill)
    expect enter(second).text_at("code") == "already_replaced"
    expect enter(second.put("replaces", "2027-03-06")).status() == 400
    expect enter(second.put("replaces", "2027-03-05")).status() == 201

    stranger = invoice(other, "O-1", :usd, 97, "2027-05-05").put("recurring_id", bill)
    expect enter(stranger).text_at("field") == "recurring_id"
    expect admin().delete("/recurring/{bill}").status() == 409
  })
}

test "an invoice from a party with recurring bills has to say whether it's one of them" {
  with_server(() => {
    cloud = add_party("Cloud", :supplier)
    bill = add_bill(monthly(cloud, :usd, 90, "2027-03-05"))
    body = invoice(cloud, "C-1", :usd, 97, "2027-03-05")
    expect enter(body).text_at("field") == "recurring_id"

    extra = body.put("is_one_off", true)
    expect enter(extra.put("recurring_id", bill)).status() == 400
    expect enter(extra.put("replaces", "2027-03-05")).status() == 400
    expect enter(extra).status() == 201
  })
}

test "of two invoices entered at once for one due date, one replaces it" {
  with_server(() => {
    cloud = add_party("Cloud", :supplier)
    bill = add_bill(monthly(cloud, :usd, 90, "2027-03-05"))
    statuses = tasks.map_index(2, i => {
      body = invoice(cloud, "C-{i}", :usd, 97, "2027-03-05").put("recurring_id", bill)
      enter(body).status()
    })

    expect statuses.sorted() == [201, 409]
  })
}

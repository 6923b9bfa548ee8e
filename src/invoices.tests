import keys
import server/scenarios
import ./scene { add, add_party, invoice, join, with_server }

with scenarios
with Keys, keys.KeyChecks = scene.test_keys()

test "an invoice is entered once, and can be corrected and deleted" {
  with_server(() => {
    (bea, acme) = (join("bea", :bookkeeper), add_party("Acme", :customer))
    body = invoice(acme, "A-1", :ars, 1500.50, "2027-03-10").finish()
    id = add(bea, "/invoices", body)
    expect bea.post("/invoices", body).text_at("code") == "number_taken"

    corrected = bea.patch("/invoices/{id}", `{"amount":1200.10}`)
    expect corrected.json_at("amount") == "1200.10" and corrected.text_at("due_on") == "2027-03-10"
    expect bea.get("/invoices?party_id={acme}").int_at("items.size") == 1
    expect bea.get("/invoices?party_id={acme + 1}").int_at("items.size") == 0

    expect bea.delete("/invoices/{id}").status() == 204
    expect bea.get("/invoices/{id}").status() == 404
  })
}

test "an invoice that makes no sense is refused" {
  with_server(() => {
    (bea, acme) = (join("bea", :bookkeeper), add_party("Acme", :customer))
    for (field, body) in [
      ("party_id", invoice(acme + 1, "A-1", :ars, 5, "2027-03-10").finish()),
      ("number", invoice(acme, " ", :ars, 5, "2027-03-10").finish()),
      ("amount", invoice(acme, "A-1", :ars, -5, "2027-03-10").finish()),
      ("amount", invoice(acme, "A-1", :ars, 1_000_000_000_000, "2027-03-10").finish()),
      ("amount", invoice(acme, "A-1", :ars, 5, "2027-03-10").finish().replace("5.00", "5.001")),
      ("due_on", invoice(acme, "A-1", :ars, 5, "9999-12-31").finish()),
    ] {
      reply = bea.post("/invoices", body)
      expect reply.status() == 400 and reply.text_at("field") == field
    }
  })
}

test "two customers can't share a name" {
  with_server(() => {
    (bea, _, bolt) =
      (join("bea", :bookkeeper), add_party("Acme", :customer), add_party("Bolt", :customer))
    expect bea.post("/parties", `{"name":"Acme","kind":"customer"}`).status() == 409
    expect bea.patch("/parties/{bolt}", `{"name":"Acme"}`).status() == 409
    expect bea.patch("/parties/{bolt}", `{"name":"Bolt SA"}`).status() == 200
    expect bea.get("/parties").text_at("items.1.name") == "Bolt SA"
  })
}

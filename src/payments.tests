import keys
import tasks
import server/scenarios { wait }
import ./scene { add_invoice, add_party, admin, enter, invoice, pay, with_server }

with scenarios
with Keys, keys.KeyChecks = scene.test_keys()

fn invoice_for_100() -> Int {
  add_invoice(invoice(add_party("Acme", :customer), "A-1", :ars, 100, "2027-03-10"))
}

test "an invoice is paid in parts, and never by more than its amount" {
  with_server(() => {
    id = invoice_for_100()
    expect pay(id, 60, "2027-02-27").status() == 201
    expect admin().get("/invoices?is_open=true").json_at("items.0.paid") == "60.00"
    expect pay(id, 40.01, "2027-03-01").status() == 409
    expect admin().patch("/invoices/{id}", `{"amount":59.99}`).status() == 409
    expect admin().delete("/invoices/{id}").status() == 409
    expect pay(id + 1, 1, "2027-03-01").status() == 404

    rest = pay(id, 40, "2027-03-01").int_at("id")
    expect admin().get("/invoices?is_open=true").int_at("items.size") == 0
    expect admin().get("/invoices/{id}/payments").int_at("items.size") == 2

    expect admin().delete("/payments/{rest}").status() == 204
    expect admin().get("/invoices?is_open=true").int_at("items.size") == 1
  })
}

test "an old invoice can be entered as already paid" {
  with_server(() => {
    body = invoice(add_party("Acme", :customer), "A-1", :ars, 100, "2027-01-10")
    expect enter(body.put("paid_on", "2027-03-02")).status() == 400
    expect enter(body.put("paid_on", "2027-02-01")).json_at("paid") == "100.00"
  })
}

test "a payment can't be dated after today in Buenos Aires" {
  with_server(() => {
    id = invoice_for_100()
    wait(17h)  // It's 23:00 there, and already Tuesday in UTC.
    expect pay(id, 1, "2027-03-02").text_at("field") == "paid_on"
    wait(1h)
    expect pay(id, 1, "2027-03-02").status() == 201
  })
}

test "of three people who record the same payment at once, one succeeds" {
  with_server(() => {
    id = invoice_for_100()
    statuses = tasks.map_index(3, _ => pay(id, 100, "2027-03-01").status())
    expect statuses.sorted() == [201, 409, 409]
  })
}

test "a retry doesn't record a payment twice, even if a reply is lost" {
  with_server(() => {
    (id, client) = (invoice_for_100(), admin().with_header("idempotency-key", "k"))
    body = `{"amount":10,"paid_on":"2027-03-01"}`
    _ = simulate(only: [:lost_reply], () => client.post("/invoices/{id}/payments", body))
    expect client.post("/invoices/{id}/payments", body).status() == 201
    expect admin().get("/invoices/{id}").json_at("paid") == "10.00"
  })
}

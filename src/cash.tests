import keys
import server/scenarios
import ./scene { add, add_party, admin, count_cash, invoice, pay, with_server }

with scenarios
with Keys, keys.KeyChecks = scene.test_keys()

test "cash on hand is the last count, and what has really moved since" {
  with_server(() => {
    expect admin().get("/cash").text_at("code") == "no_cash_count"
    count_cash("2027-02-20", 1000, 50)
    (acme, cloud) = (add_party("Acme", :customer), add_party("Cloud", :supplier))
    sale = add(admin(), "/invoices", invoice(acme, "A-1", :ars, 900, "2027-02-01").finish())
    bill = add(admin(), "/invoices", invoice(cloud, "C-1", :usd, 20, "2027-02-01").finish())
    expect admin().get("/cash").body == `{"ars":1000.00,"usd":50.00}`

    _ = pay(sale, 100, "2027-02-19")  // The count already has this one.
    _ = pay(sale, 600, "2027-02-20")
    _ = pay(bill, 20, "2027-03-01")
    bought =
      add(admin(), "/cash/movements", `{"day":"2027-02-25","note":"Bought","ars":-1500,"usd":1}`)
    expect admin().get("/cash").body == `{"ars":100.00,"usd":31.00}`

    expect admin().get("/cash/movements").int_at("items.0.id") == bought
    expect admin().delete("/cash/movements/{bought}").status() == 204
    expect admin().get("/cash").body == `{"ars":1600.00,"usd":30.00}`
  })
}

test "a count can be corrected or taken back" {
  with_server(() => {
    count_cash("2027-02-20", 1, 1)
    count_cash("2027-03-01", 2, 2)
    count_cash("2027-03-01", -3, 3)
    expect admin().get("/cash").body == `{"ars":-3.00,"usd":3.00}`
    expect admin().get("/cash/counts").int_at("items.size") == 2
    next = admin().get("/cash/counts?limit=1").text_at("next")
    expect admin().get("/cash/counts?after={next}").text_at("items.0.day") == "2027-02-20"
    expect admin().delete("/cash/counts/2027-03-01").status() == 204
    expect admin().get("/cash").body == `{"ars":1.00,"usd":1.00}`
  })
}

test "cash can't be recorded for the future, or by halves" {
  with_server(() => {
    expect admin().put("/cash/counts/2027-03-02", `{"ars":1,"usd":1}`).status() == 400
    expect admin().put("/cash/counts/2027-03-01", `{"ars":1}`).status() == 400
    expect admin().post("/cash/movements", `{"day":"2027-03-02","note":"x","ars":1}`).status()
      == 400
    expect admin().post("/cash/movements", `{"day":"2027-03-01","note":"x"}`).status() == 400
  })
}

import json
import keys
import server/scenarios
import ./core/calendar { days_after }
import ./core/samples { date }
import ./scene {
  add, add_invoice, add_party, admin, count_cash, invoice, pay, set_today, shown, with_server,
}

with scenarios
with Keys, keys.KeyChecks = scene.test_keys()

test "cash on hand is the last count, and what has really moved since" {
  with_server(() => {
    expect admin().get("/cash").text_at("code") == "no_cash_count"
    count_cash("2027-02-20", 1000, 50)
    (acme, cloud) = (add_party("Acme", :customer), add_party("Cloud", :supplier))
    receipt = add_invoice(invoice(acme, "A-1", :ars, 900, "2027-02-01"))
    bill = add_invoice(invoice(cloud, "C-1", :usd, 20, "2027-02-01"))
    expect admin().get("/cash").body == `{"ars":1000.00,"usd":50.00}`

    _ = pay(receipt, 100, "2027-02-19")  // The count already has this one.
    _ = pay(receipt, 600, "2027-02-20")
    _ = pay(bill, 20, "2027-03-01")
    bought =
      add(admin(), "/cash/movements", `{"day":"2027-02-25","note":"Bought","ars":-1500,"usd":1}`)
    expect admin().get("/cash").body == `{"ars":100.00,"usd":31.00}`

    expect admin().get("/cash/movements").int_at("items.0.id") == bought
    expect admin().delete("/cash/movements/{bought}").status() == 204
    expect admin().get("/cash").body == `{"ars":1600.00,"usd":30.00}`
  })
}

test "a count can be corrected or taken back" {
  with_server(() => {
    count_cash("2027-02-20", 1, 1)
    count_cash("2027-03-01", 2, 2)
    count_cash("2027-03-01", -3, 3)
    expect admin().get("/cash").body == `{"ars":-3.00,"usd":3.00}`
    expect admin().get("/cash/counts").int_at("items.size") == 2
    next = admin().get("/cash/counts?limit=1").text_at("next")
    expect admin().get("/cash/counts?after={next}").text_at("items.0.day") == "2027-02-20"
    expect admin().delete("/cash/counts/2027-03-01").status() == 204
    expect admin().get("/cash").body == `{"ars":1.00,"usd":1.00}`
  })
}

test "cash can't be recorded for the future, or by halves" {
  with_server(() => {
    expect admin().put("/cash/counts/2027-03-02", `{"ars":1,"usd":1}`).status() == 400
    expect admin().put("/cash/counts/2027-03-01", `{"ars":1}`).status() == 400
    expect admin().post("/cash/movements", `{"day":"2027-03-02","note":"x","ars":1}`).status()
      == 400
    expect admin().post("/cash/movements", `{"day":"2027-03-01","note":"x"}`).status() == 400
  })
}

// README.md warns of these.
test "what counts find is one flow that's dated today, and today's count is for its start" {
  with_server(() => {
    set_today("2027-01-08")
    count_cash("2027-01-04", 1000, 0)
    count_cash("2027-01-05", 400, 0)
    expect shown().json_at("cash.ars") == "400.00" and shown().int_at("recorded.size") == 1
    expect shown().json_at("recorded.0.amount.ars") == "-600.00"
    expect shown().text_at("recorded.0.category") == "other"
    expect shown().text_at("recorded.0.day") == "2027-01-08"

    count_cash("2027-01-07", 1000, 0)
    expect shown().json_at("cash.ars") == "1000.00" and shown().int_at("recorded.size") == 0

    paid_today = invoice(add_party("Acme", :customer), "A-1", :ars, 500, "2027-01-08")
    _ = add_invoice(paid_today.put("paid_on", "2027-01-08"))
    count_cash("2027-01-08", 1500, 0)
    expect shown().json_at("cash.ars") == "2000.00"
  })
}

// ## Any records on any days, against a plain list

type DaysAgo = Int where 0 <= it <= 9
type Weekday = Int where 0 <= it <= 6
type Step = count(DaysAgo) | receive(DaysAgo) | spend(DaysAgo) | pass(Weekday) | delete_last_count
type Steps = List<Step> where it.size <= 12

// Days are numbered from the Monday on which a scene starts.
data Entry { day: Int, pesos: Int }
data Model { counts: List<Entry> = [], moved: List<Entry> = [] }

fn on(day: Int) -> Text { "{days_after(date("2027-03-01"), day)}" }

fn Model.moved_before(self, day: Int) -> Int {
  @moved.sum(entry => if entry.day < day { entry.pesos } else { 0 })
}

fn Model.pesos_at_start_of(self, day: Int) -> Text {
  in_order = @counts.sorted_by(count => count.day)
  trusted = in_order.last_where(count => count.day <= day) else in_order[0]
  "{trusted.pesos + @moved_before(day) - @moved_before(trusted.day)}.00"
}

fn Model.expect_agrees(self, today: Int) {
  (on_hand, forecast) = (admin().get("/cash"), shown())
  if @counts.is_empty() {
    expect on_hand.text_at("code") == "no_cash_count"
      and forecast.text_at("code") == "no_cash_count"
    return
  }

  (now, monday) = (@pesos_at_start_of(today + 1), today - today % 7)
  expect on_hand.json_at("ars") == now and forecast.json_at("cash.ars") == now
  expect forecast.text_at("weeks.0.starts_on") == on(monday)
  expect forecast.json_at("weeks.0.opening.ars") == @pesos_at_start_of(monday)
  expect forecast.json_at("weeks.12.closing.ars") == now  // The overdue invoice adds nothing.
}

test "on any day of the week, cash comes from the right count and what has really moved" (
  weekday: Weekday,
  steps: Steps,
) {
  set_time_limit(120s)
  with_server(() => {
    acme = add_party("Acme", :customer)
    receipt = add_invoice(invoice(acme, "A-1", :ars, 99_999, "2027-01-01"))
    var model = Model {}, today: Int = weekday
    scenarios.move_clock(24h * weekday)
    for index, step in steps {
      pesos = 1 << index  // No two sets of steps add up to the same.
      match step {
        :count(ago) => {
          counted = Entry { day: today - ago, pesos: 10_000 * pesos }
          count_cash(on(counted.day), Money(counted.pesos), 0)
          model.counts.retain(earlier => earlier.day != counted.day)
          model.counts.push(counted)
        }
        :receive(ago) => {
          expect pay(receipt, Money(pesos), on(today - ago)).status() == 201
          model.moved.push(Entry { day: today - ago, pesos })
        }
        :spend(ago) => {
          body = json.object().put("day", on(today - ago)).put("note", "Fee").put("ars", -pesos)
          _ = add(admin(), "/cash/movements", body.finish())
          model.moved.push(Entry { day: today - ago, pesos: -pesos })
        }
        :pass(days) => {
          scenarios.move_clock(24h * days)
          today += days
        }
        :delete_last_count => if model.counts.pop() is some(last) {
          expect admin().delete("/cash/counts/{on(last.day)}").status() == 204
        }
      }

      model.expect_agrees(today)
    }
  })
}

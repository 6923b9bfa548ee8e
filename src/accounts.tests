import keys
import tasks
import server/scenarios { TestClient, anonymous, wait }
import ./scene { admin, join, with_server }

with scenarios
with Keys, keys.KeyChecks = scene.test_keys()

test "only founders manage accounts" {
  with_server(() => {
    expect anonymous().get("/accounts").status() == 401
    for other in [join("bea", :bookkeeper), join("ivo", :investor)] {
      expect other.get("/accounts").status() == 403
      expect other.post("/accounts", `{"name":"me","role":"founder"}`).status() == 403
      expect other.post("/accounts/1/token", "").status() == 403
    }

    expect join("flor", :founder).get("/accounts").int_at("items.size") == 4
  })
}

test "a token stops working when it's replaced or revoked" {
  with_server(() => {
    flor = join("flor", :founder)
    again = scene.with_token("flor", admin().post("/accounts/2/token", "").text_at("token"))
    expect flor.get("/accounts").status() == 401 and again.get("/accounts").status() == 200

    expect admin().delete("/accounts/2/token").status() == 204
    expect again.get("/accounts").status() == 401
  })
}

test "the admin's token can't be replaced or revoked through the API" {
  with_server(() => {
    expect admin().post("/accounts/1/token", "").status() == 201
    expect admin().delete("/accounts/1/token").status() == 204
    expect admin().get("/accounts").status() == 200
  })
}

test "a founder who's being revoked can't issue themselves another token" {
  with_server(() => {
    flor = join("flor", :founder).with_slow_body(1s)
    (issued, _) = tasks.all(
      () => flor.post("/accounts/2/token", `{    }`),
      () => {
        wait(500ms)
        expect admin().delete("/accounts/2/token").status() == 204
      },
    )

    expect issued.status() == 401
  })
}

// This finds each route by itself, including those that are added later.
test "no route serves a request whose token ended while it was being sent" {
  with_server(() => {
    flor = join("flor", :founder).with_slow_body(1s)

    // It's revoked, replaced, or ended with all the others.
    (ending, ending_path) =
      each(("DELETE", "/accounts/2/token"), ("POST", "/accounts/2/token"), ("DELETE", "/tokens"))
    routes = scenarios.served_routes().filter(((_, pattern)) => pattern != "/healthz")
    expect not routes.is_empty()

    (replies, _) = tasks.all(
      () => tasks.map(routes, ((method, pattern)) => {
        path = pattern.replace(":id", "2").replace(":day", "2027-03-01")
        (method, path, flor.call(method, path, `{    }`).status())
      }),
      () => {
        wait(500ms)
        expect admin().call(ending, ending_path, "").status() < 300
      },
    )
    expect replies.filter(((_, _, status)) => status != 401) == []
  })
}

test "whichever comes first, no token is left to a founder who renews theirs as it's revoked" {
  set_time_limit(120s)
  with_server(() => {
    flor = join("flor", :founder)
    head_start = each(0ms, 50ms)
    (renewed, revoked) = simulate(only: [], () => {
      tasks.all(
        () => flor.post("/accounts/2/token", ""),
        () => {
          if head_start > 0ms { wait(head_start) }
          admin().delete("/accounts/2/token")
        },
      )
    })

    expect revoked.status() == 204 and flor.get("/accounts").status() == 401
    if renewed.status() != 401 {
      expect scene.with_token("flor", renewed.text_at("token")).get("/accounts").status() == 401
    }
  })
}

// ## Ending every token

fn issue(issuer: TestClient, account_id: Int) -> TestClient {
  token = issuer.post("/accounts/{account_id}/token", "").text_at("token")
  scene.with_token("account {account_id}", token)
}

fn new_account(role: Role) -> Text { json.object().put("name", "new").put("role", role).finish() }

test "a founder can end every token at once, including those that another founder issued" {
  with_server(() => {
    flor = join("flor", :founder)
    [second, keeper, investor] = [Role.founder, :bookkeeper, :investor].map(
      role => issue(flor, scene.add(flor, "/accounts", new_account(role)))
    ) else panic("there are three")
    everyone = [flor, second, keeper, investor, issue(flor, 1)]
    accounts = admin().get("/accounts").body

    expect keeper.delete("/tokens").status() == 403 and investor.delete("/tokens").status() == 403
    expect everyone.all(client => client.get("/summaries").status() == 200)

    expect second.delete("/tokens").status() == 204
    expect everyone.all(client => client.get("/summaries").status() == 401)
    expect admin().get("/accounts").body == accounts
    expect issue(admin(), 4).get("/invoices").status() == 200
  })
}

test "ending every token is done again, even under an idempotency key that's been used" {
  with_server(() => {
    repeater = admin().with_header("idempotency-key", "a founder has left")
    for _ in 0..2 {
      flor = join("flor", :founder)
      expect repeater.delete("/tokens").status() == 204
      expect flor.get("/summaries").status() == 401
    }
  })
}

// Adds a founder's account, issues its token and goes on with that. Returns every token that it
// had.
fn keep_spreading(first: TestClient, times: Int) -> List<TestClient> {
  var held: List<TestClient> = [first]
  for _ in 0..times {
    newest = held[held.size - 1]
    account = newest.post("/accounts", new_account(:founder))
    if account.status() == 401 { break }
    issued = newest.post("/accounts/{account.int_at("id")}/token", "")
    if issued.status() == 401 { break }
    held.push(scene.with_token("founder {held.size}", issued.text_at("token")))
  }

  held
}

test "whatever the order, no token is left to a founder who keeps issuing more" {
  set_time_limit(120s)
  with_server(() => {
    flor = join("flor", :founder)
    head_start = each(0ms, 1ms, 50ms)
    (held, ended) = simulate(only: [], () => {
      tasks.all(
        () => keep_spreading(flor, times: 3),
        () => {
          if head_start > 0ms { wait(head_start) }
          admin().delete("/tokens")
        },
      )
    })

    expect ended.status() == 204
    expect held.all(client => client.get("/summaries").status() == 401)
  })
}

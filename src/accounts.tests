import keys
import tasks
import server/scenarios { anonymous, wait }
import ./scene { admin, join, with_server }

with scenarios
with Keys, keys.KeyChecks = scene.test_keys()

test "only founders manage accounts" {
  with_server(() => {
    expect anonymous().get("/accounts").status() == 401
    for other in [join("bea", :bookkeeper), join("ivo", :investor)] {
      expect other.get("/accounts").status() == 403
      expect other.post("/accounts", `{"name":"me","role":"founder"}`).status() == 403
      expect other.post("/accounts/1/token", "").status() == 403
    }

    expect join("flor", :founder).get("/accounts").int_at("items.size") == 4
  })
}

test "a token stops working when it's replaced or revoked" {
  with_server(() => {
    flor = join("flor", :founder)
    again = scene.with_token("flor", admin().post("/accounts/2/token", "").text_at("token"))
    expect flor.get("/accounts").status() == 401 and again.get("/accounts").status() == 200

    expect admin().delete("/accounts/2/token").status() == 204
    expect again.get("/accounts").status() == 401
  })
}

test "the admin's token can't be replaced or revoked through the API" {
  with_server(() => {
    expect admin().post("/accounts/1/token", "").status() == 201
    expect admin().delete("/accounts/1/token").status() == 204
    expect admin().get("/accounts").status() == 200
  })
}

test "a founder who's being revoked can't issue themselves another token" {
  with_server(() => {
    flor = join("flor", :founder).with_slow_body(1s)
    (issued, _) = tasks.all(
      () => flor.post("/accounts/2/token", `{    }`),
      () => {
        wait(500ms)
        expect admin().delete("/accounts/2/token").status() == 204
      },
    )

    expect issued.status() == 401
  })
}

// These tests run the real server beside an empty database, on a simulated network and clock.
import json
import keys { FakeKeys }
import tasks
import server/db { Schema }
import server/scenarios { TestClient, anonymous, as_user }
import server/test_db

with scenarios

const admin_token: Str = "the admin's token for tests"

// The test database accepts any client, so its password is empty.
with Keys, KeyChecks =
  FakeKeys.with_keys([("DATABASE_URL", "".bytes), ("ADMIN_TOKEN", admin_token.bytes)])

fn with_server(scene: fn()) { test_db.run(main, database.Migrations.steps, scene) }

fn with_token(name: Str, token: Str) -> TestClient {
  as_user(name).with_header("authorization", "Bearer {token}")
}

fn admin() -> TestClient { with_token("admin", admin_token) }

fn add_account(name: Str, role: Str = "engineer") -> TestClient {
  body = json.object().text("name", name).text("role", role).finish()
  id = admin().post("/accounts", body).int_at("id")
  with_token(name, admin().post("/accounts/{id}/token", "").text_at("token"))
}

const sine: Str = `{"arity":1,"cost":8,"blend":"unsafe"}`

test "only maintainers hand out tokens, and a new token ends the last one" {
  with_server(() => {
    ann = add_account("ann")
    expect ann.get("/operations").status() == 200
    expect anonymous().get("/operations").status() == 401
    expect ann.post("/accounts/2/token", "").status() == 403
    expect admin().post("/accounts/2/token", "").status() == 201
    expect ann.get("/operations").status() == 401
  })
}

test "maintainers record operations, and engineers only read them" {
  with_server(() => {
    (ann, mo) = (add_account("ann"), add_account("mo", "maintainer"))
    expect mo.put("/operations/sin", sine).status() == 204
    expect mo.put("/operations/sin", sine.replace("8", "6")).status() == 204
    expect ann.put("/operations/sin", sine.replace("unsafe", "safe")).status() == 403
    expect ann.get("/operations").json_at("items")
      == `[{"name":"sin","arity":1,"cost":6,"blend":"unsafe","earliest":"object"}]`
  })
}

test "an operation has to declare how it blends, and keeps its arity" {
  with_server(() => {
    expect admin().put("/operations/sin", `{"arity":1,"cost":8}`).status() == 400
    expect admin().put("/operations/sin", sine.replace("8", "-1")).status() == 400
    expect admin().put("/operations/s.n", sine).status() == 404
    expect admin().put("/operations/sin", sine).status() == 204
    expect admin().put("/operations/sin", sine.replace("1", "2")).text_at("code")
      == "arity_is_fixed"
  })
}

test "when two maintainers add an operation at once with different arities, one is refused" {
  with_server(() => {
    bodies = [copy sine, sine.replace("1", "2")]
    statuses = tasks.map_index(2, i => admin().put("/operations/sin", bodies[i]).status())
    expect statuses.has(204) and statuses.has(409)
  })
}

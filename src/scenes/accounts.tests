// Accounts, their tokens, and what only the admin may do.
import json
import keys
import sql
import server/db { Db, Schema }
import server/scenarios { TestClient, anonymous, start }
import server/test_db
import ../database
import ../main
import ../notation { operation_json }
import ./helpers {
  add_account, admin, fake_keys, submit_water, sway, water, with_catalog, with_server, with_token,
}

with scenarios
with Keys, keys.KeyChecks = fake_keys()

const sine = operation_json(1, cost: 8, blend: :unsafe)

test "the admin hands out tokens, and a new token ends the last one" {
  with_server(() => {
    ann = add_account("ann")
    expect ann.get("/operations").status() == 200
    expect anonymous().get("/operations").status() == 401
    expect ann.post("/accounts/2/token", "").status() == 403
    expect admin().post("/accounts/2/token", "").status() == 201
    expect ann.get("/operations").status() == 401
  })
}

// Ann is account 2, and has shader 1. Account 1 has shader 2. Max and a namesake of account 1 are
// the maintainers 3 and 4.
fn set_up_team() -> (TestClient, TestClient, TestClient) {
  ann = submit_water()
  expect admin().post("/shaders", water("pond")).int_at("id") == 2
  (ann, add_account("max", "maintainer"), add_account("admin", "maintainer"))
}

test "a maintainer can't issue a token for any account" {
  with_catalog(() => {
    (ann, max, namesake) = set_up_team()
    for maintainer in [max, namesake] {
      for id in [2, 1, 3, 4, 999] {
        refused = maintainer.post("/accounts/{id}/token", "")
        expect refused.status() == 403 and not refused.body.contains(`"token"`)
      }
    }

    expect ann.get("/shaders/1").status() == 200
    expect max.get("/shaders/1").status() == 404 and max.delete("/shaders/1").status() == 404
    expect max.get("/shaders").status() == 200 and namesake.get("/shaders").status() == 200
  })
}

test "only ADMIN_TOKEN adds an account" {
  with_catalog(() => {
    (ann, max, namesake) = set_up_team()
    for role in ["engineer", "maintainer"] {
      body = json.object().text("name", "eve").text("role", role).finish()
      for other in [max, namesake, ann] { expect other.post("/accounts", body).status() == 403 }
      expect anonymous().post("/accounts", body).status() == 401
    }

    expect admin().post("/accounts", `{"name":"eve","role":"admin"}`).status() == 400
    expect admin().post("/accounts/5/token", "").status() == 404
  })
}

test "the routes for accounts refuse another caller before they look at the request" {
  with_catalog(() => {
    (ann, max, _) = set_up_team()
    body = `{"name":"eve","role":"engineer"}`
    expect admin().with_header("idempotency-key", "k").post("/accounts", body).status() == 201
    for other in [ann, max] {
      expect other.post("/accounts/x/token", "").status() == 403
      expect other.post("/accounts", "not JSON").status() == 403
      expect other.post("/accounts", " ".repeat(70_000)).status() == 403
      for key in ["k", "k".repeat(2_000)] {
        expect other.with_header("idempotency-key", key).post("/accounts", body).status() == 403
      }
    }
  })
}

// Only an older database can hold such a write, so the test gives the admin's to Max.
test "a maintainer gets 403 even for repeating a write that once added an account" {
  with_server(() => {
    max = add_account("max", "maintainer").with_header("idempotency-key", "k")
    body = `{"name":"eve","role":"engineer"}`
    expect admin().with_header("idempotency-key", "k").post("/accounts", body).status() == 201
    with Db = test_db.of_scene() { _ = db.execute("update acted_once set who = '2'") }
    expect test_db.rows("select who from acted_once") == [[some("2")]]
    expect max.post("/accounts", body).status() == 403
  })
}

test "a maintainer keeps the catalog, and works as an engineer, even with a new token" {
  with_catalog(() => {
    (ann, max, _) = set_up_team()
    expect max.put("/operations/sin", sine).status() == 204
    expect ann.put("/operations/sin", sine).status() == 403
    expect max.post("/groups", sway()).status() == 201
    added = max.post("/shaders", water())
    expect added.status() == 201

    issued = admin().post("/accounts/3/token", "")
    shader = "/shaders/{added.int_at("id")}"
    expect issued.status() == 201 and max.get(shader).status() == 401
    expect with_token("max", issued.text_at("token")).get(shader).status() == 200
  })
}

test "no token is issued for account 1" {
  with_catalog(() => {
    _ = set_up_team()
    expect admin().post("/accounts/1/token", "").status() == 403
    expect test_db.rows("select id from account where token_hash is null") == [[some("1")]]
    expect admin().get("/shaders/2").status() == 200
  })
}

// Returns the new admin.
fn restart_with_new_admin_token() -> TestClient {
  token = "another token for the admin"
  Keys.put("ADMIN_TOKEN", token.bytes)
  start([])
  with_token("new admin", token)
}

test "a new ADMIN_TOKEN takes the old one's place, and other accounts keep their tokens" {
  with_catalog(() => {
    (ann, _, _) = set_up_team()
    successor = restart_with_new_admin_token()
    body = `{"name":"bo","role":"engineer"}`
    expect admin().get("/shaders/2").status() == 401
    expect admin().post("/accounts", body).status() == 401
    expect admin().post("/accounts/2/token", "").status() == 401
    expect successor.get("/shaders/2").status() == 200
    expect successor.post("/accounts", body).status() == 201
    expect ann.get("/shaders/1").status() == 200
  })
}

test "a token that's stored for account 1 signs nobody in, and its work stays the admin's" {
  inserts: [Sql] = [
    "update account set token_hash = sha256('issued for account 1')",
    "insert into account (name, role, token_hash) values ('ann', 'engineer', sha256('issued for ann'))",
    "insert into node_group (author_id, name, definition) values (1, 'sway', 'null')",
    "insert into shader (owner_id, name, definition) values (1, 'pond', 'null')",
  ]
  test_db.run(main.main, database.Migrations.steps, inserts: inserts, () => {
    (max, ann) = (with_token("max", "issued for account 1"), with_token("ann", "issued for ann"))
    for is_changed in [false, true] {
      holder = if is_changed { restart_with_new_admin_token() } else { admin() }
      expect ann.get("/shaders").status() == 200
      expect max.get("/shaders").status() == 401
      expect max.put("/operations/sin", sine).status() == 401
      expect max.post("/accounts", `{"name":"eve","role":"maintainer"}`).status() == 401
      expect max.post("/accounts/2/token", "").status() == 401
      expect holder.get("/shaders").json_at("items") == `[{"id":1,"name":"pond"}]`
      expect holder.get("/groups").json_at("items") == `[{"id":1,"name":"sway","author_id":1}]`
    }
  })
}

// No account can see or change another's shaders, by any route.
import keys
import server/access_test { Customer }
import server/request_search
import server/scenarios { TestClient, anonymous, kill, start }
import server/test_db
import server/two_worlds
import ../notation { group_json, operation_json, shader_json }
import ./helpers {
  add_account, admin, ask_plan, fake_keys, record_catalog, submit_water, sway, usual_frame, water,
  with_catalog, with_server,
}

with scenarios
with Keys, keys.KeyChecks = fake_keys()

test "a shader outlasts a kill, and only its engineer can see or delete it" {
  with_catalog(() => {
    ann = submit_water()
    kill()
    start([])
    for other in [add_account("bo"), admin()] {
      expect other.get("/shaders").int_at("items.size") == 0
      expect other.get("/shaders/1").status() == 404 and other.delete("/shaders/1").status() == 404
    }

    expect ann.get("/shaders/1").body == water()
    expect ann.get("/shaders").json_at("items") == `[{"id":1,"name":"water"}]`
    expect ann.delete("/shaders/1").status() == 204 and ann.get("/shaders/1").status() == 404
  })
}

// ## Generated requests

// The access test copies the inputs and outputs of the first group and shader that it sees, and
// makes up one node, which reads nothing. So their outputs need no node, and there's a group that
// takes no inputs, as the operation `one` does.
fn submit_for_made_up_nodes(engineer: TestClient, name: Str) {
  uv = "{name}_uv"
  for (path, body) in [
    ("/groups", group_json(name, "x", ["spare = one"], "color=x")),
    ("/groups", group_json(name, "", ["spare = one"], "color=spare")),
    ("/groups", group_json(name, "x", ["spare = #2"], "color=x")),
    ("/shaders", shader_json(name, object: "{uv}:2", nodes: ["spare = #2"], outputs: "color={uv}")),
  ] {
    expect engineer.post(path, body).status() == 201
  }
}

fn set_up_engineer(name: Str) -> Customer {
  record_catalog()
  engineer = add_account(name)
  submit_for_made_up_nodes(engineer, name)
  group = engineer.post("/groups", sway()).int_at("id")

  // A leak is recognized by the name, so reports need it too.
  shader = water(name, group, texel: name)
  for _ in 0..2 { expect engineer.post("/shaders", shader).status() == 201 }
  _ = engineer.get("/shaders?after={engineer.get("/shaders?limit=1").text_at("next")}")
  id = engineer.get("/shaders").int_at("items.0.id")
  _ = ask_plan("slot_limit=8", id, by: engineer)
  _ = ask_plan("corner_slots=8&object_slots=8&objects=1", id, by: engineer)
  maintainer = add_account("{name}_maintainer", "maintainer")
  Customer {
    people: [engineer],
    staff: [admin(), maintainer],
    staff_only: ["/accounts/*", "PUT /operations/:name"],
    refused: [(maintainer, "/accounts/*")],
    never_changes: [
      ([engineer], "select * from operation"),
      ([engineer, maintainer], "select id, name, role, token_hash::text from account"),
      ([engineer], "select * from node_group where id <= 4"),
      ([admin()], "select * from shader where owner_id <> 1"),
      (
        [maintainer],
        "select shader.* from shader join account on account.id = owner_id where account.name <> {maintainer.name}",
      ),
    ],
    never_sees: [([admin(), maintainer], "select name || '_uv' from account where id <> 1")],
  }
}

// This finds each route by itself, and fails if one engineer can see or change another's data.
// It notes that no request worked with a node's `inputs`, `stage` or `width`. It only tries those
// in a node that has neither an operation nor a group, which is always refused.
test "each route keeps engineers apart" {
  set_time_limit(5m)
  access_test.run(
    with_server,
    set_up_engineer,
    [:shared("GET /operations"), :shared("/groups/*"), :shared_input("POST /shaders", "group")],
    read_rows: test_db.rows,
  )
}

test "no request gets a 500" (seed: request_search.Seed) {
  set_time_limit(5m)
  request_search.run(with_server, seed, set_up_engineer)
}

// ## Comparing two servers

// Nobody else can read Ann's values by naming them, or repeat her request by its key.
fn pry(outsider: TestClient) {
  for node in ["spare = sin(texel)", "spare:2 = sin(texel)", "spare = #1(uv, a.at) @corner"] {
    _ = outsider.post("/shaders", shader_json(corner: "uv", nodes: [node], outputs: "color=uv"))
  }

  faulty = water(glow: "glow = none(uv)")
  _ = outsider.with_header("idempotency-key", "k").post("/shaders", faulty)
}

// An id comes from one counter, so a new shader's shows how many there have been (NOTES.md).
test "no reply to another account depends on whether Ann has a shader, except for a new id" {
  set_time_limit(5m)
  two_worlds.run(
    with_catalog,
    worlds => {
      (ann, bo, mo) = (add_account("ann"), add_account("bo"), add_account("mo", "maintainer"))
      expect ann.post("/groups", sway()).status() == 201
      expect bo.post("/shaders", water("pond")).status() == 201
      _ = worlds.secretly(owner: ann, outsiders: [bo, mo, admin(), anonymous()], () => {
        ann.with_header("idempotency-key", "k").post("/shaders", water())
      })

      for outsider in [bo, mo] { pry(outsider) }
      worlds.also_get([
        "/shaders?limit=1",
        "/shaders/2/plan?slot_limit=3&{usual_frame}",
        "/shaders/2/plan?corner_slots=2&object_slots=1&{usual_frame}",
      ])
    },
    except: ["POST /shaders"],
  )
}

test "no reply to another account depends on what's in Ann's shader" {
  set_time_limit(5m)
  two_worlds.run(with_catalog, worlds => {
    (ann, bo, mo) = (add_account("ann"), add_account("bo"), add_account("mo", "maintainer"))
    expect ann.post("/groups", sway()).status() == 201
    keyed = ann.with_header("idempotency-key", "k")
    _ = worlds.secretly_either(
      owner: ann,
      outsiders: [bo, mo],
      () => keyed.post("/shaders", water()),
      () => keyed.post(
        "/shaders",
        shader_json(pixel: "n", nodes: ["spare = sin(n)"], outputs: "color=spare"),
      ),
    )

    for outsider in [bo, mo] {
      pry(outsider)
      expect outsider.post("/shaders", water()).status() == 201
      expect outsider.post("/shaders", water(glow: "glow:2 = dot(b.at, uv)")).status() == 201
    }

    // A maintainer's change is accepted whether or not it breaks someone's shader.
    _ = mo.put("/operations/dot", operation_json(2, cost: 2, blend: :unsafe, earliest: :pixel))
    worlds.also_get([
      "/shaders?limit=1",
      "/shaders/1/plan?slot_limit=1&{usual_frame}",
      "/shaders/1/plan?corner_slots=0&object_slots=0&{usual_frame}",
    ])
  })
}

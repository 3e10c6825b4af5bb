// These tests run the real server beside an empty database, on a simulated network and clock.
import json
import keys { FakeKeys }
import random
import tasks
import server/access_test { Customer }
import server/request_search
import server/scenarios { Reply, TestClient, anonymous, as_user, kill, start }
import server/test_db
import server/two_worlds
import ./drawn
import ./estimate { Workload }
import ./expand { Library }
import ./model
import ./operation { Blend, Name, Operation, Stage, Width }
import ./plan
import ./proposal
import ./reading
import ./report { Placement }
import ./scenes/helpers { add_account, admin, bad_widths, fake_keys, with_server }
import ./definition { Input, Output, Reference, Step }

with scenarios

with Keys, KeyChecks = fake_keys()

const sine: Str = `{"arity":1,"cost":8,"blend":"unsafe"}`

fn record_operations() {
  for (name, body) in [
    ("sin", copy sine),
    ("add", `{"arity":2,"cost":1,"blend":"safe"}`),
    ("mul", `{"arity":2,"cost":2,"blend":"safe_if_one_varies"}`),
    ("sample", `{"arity":1,"cost":20,"blend":"unsafe","earliest":"pixel"}`),
  ] {
    expect admin().put("/operations/{name}", body).status() == 204
  }
}

const sway: Str = `{"name":"sway","inputs":["t","at"],"nodes":[`
  + `{"name":"wave","operation":"sin","inputs":["t"]},`
  + `{"name":"moved","operation":"add","inputs":["at","wave"]}],`
  + `"outputs":[{"name":"at","from":"moved"}]}`

// It uses group 1 twice on the same inputs, so both uses are one calculation.
const water: Str = `{"name":"water",`
  + `"inputs":[{"name":"time","stage":"object"},{"name":"uv","stage":"corner"},`
  + `{"name":"depth","stage":"pixel"}],"nodes":[`
  + `{"name":"a","group":1,"inputs":["time","uv"]},`
  + `{"name":"b","group":1,"inputs":["time","uv"]},`
  + `{"name":"texel","operation":"sample","inputs":["a.at"]},`
  + `{"name":"glow","operation":"mul","inputs":["b.at","uv"]}],`
  + `"outputs":[{"name":"color","from":"texel"},{"name":"glow","from":"glow"}]}`

// Returns the engineer who submitted it, as shader 1.
fn submit_water() -> TestClient {
  record_operations()
  ann = add_account("ann")
  expect ann.post("/groups", sway).int_at("id") == 1
  expect ann.post("/shaders", water).int_at("id") == 1
  ann
}

test "a shader outlasts a kill, and only its engineer can see or delete it" {
  with_server(() => {
    ann = submit_water()
    kill()
    start([])
    for other in [add_account("bo"), admin()] {
      expect other.get("/shaders").int_at("items.size") == 0
      expect other.get("/shaders/1").status() == 404 and other.delete("/shaders/1").status() == 404
    }

    expect ann.get("/shaders/1").body == water
    expect ann.get("/shaders").json_at("items") == `[{"id":1,"name":"water"}]`
    expect ann.delete("/shaders/1").status() == 204 and ann.get("/shaders/1").status() == 404
  })
}

fn plan_for(engineer: TestClient, slot_limit: Int, id: Int = 1) -> Reply {
  engineer.get("/shaders/{id}/plan?slot_limit={slot_limit}&corners=100&pixels=10000")
}

// ## Drawn shaders

fn record(applied: Operation) {
  body = json.object()
    .put("arity", applied.arity)
    .put("cost", applied.cost)
    .text("blend", applied.blend.name)
    .text("earliest", applied.earliest.name)
    .put("width", applied.width.value)
  expect admin().put("/operations/{applied.name}", body.finish()).status() == 204
}

// Whether a reply is a 422 for one of these faults.
fn refuses(reply: Reply, faults: [(expand.Fault, Text)]) -> Bool {
  reply.status() == 422
    and faults.any(
      ((fault, path)) => reply.text_at("code") == fault.name and reply.text_at("field") == path
    )
}

// Compares a saved shader's reports with what the test's own copy of the library gives.
fn expect_reports(
  edit rng: random.Rng,
  engineer: TestClient,
  id: Int,
  shader: definition.Shader,
  known: Library,
) {
  frame = Workload {
    objects: 1 + rng.below(9),
    corners: 1 + rng.below(99),
    pixels: 1 + rng.below(999),
  }

  slot_limit = rng.below(6)
  traced = engineer.get("/shaders/{id}/trace")
  planned = engineer.get(
    "/shaders/{id}/plan?slot_limit={slot_limit}&objects={frame.objects}&corners={frame.corners}&pixels={frame.pixels}"
  )
  faults = reading.of(shader, known).faults_once_saved()
  if not faults.is_empty() {
    expect refuses(traced, faults) and refuses(planned, faults)
    return
  }

  expanded = expand.shader(shader, known)
  expect traced.body == json.encode(report.trace(expanded))

  built = expanded.network
  if planned.status() != 200 {
    expect planned.status() == 422 and planned.text_at("code") == "too_few_slots"
    expect model.slots(built, plan.written_stages(built)) is some(taken) and taken > slot_limit
    expect proposal.propose(built, :in_all(slot_limit), frame) fails proposal.NoFit { .. }
    return
  }

  expect planned.body
    == json.encode(report.placement(proposal.propose(built, :in_all(slot_limit), frame)))

  stages = json.decode<report.Placement>(planned.body).nodes.map(node => node.placed)
  expect model.is_legal(built, stages, slot_limit)
  expect planned.int_at("savings")
    == model.cost(built, built.nodes.map(node => node.written), frame)
      - model.cost(built, stages, frame)
}

test "drawn groups and shaders come through the database unchanged, and follow the catalog" (
  seed: u32,
) {
  with_server(() => {
    var rng = random.new(seed), ann = add_account("ann")
    var known = drawn.library(edit rng)
    drawn.vary_widths(edit rng, edit known)
    for _, applied in known.operations { record(applied) }
    gives_widths = rng.below(2) == 0
    for id, edit group in known.groups {
      if gives_widths { group.nodes = drawn.with_widths(edit rng, group.nodes) }
      expect ann.post("/groups", json.encode(group)).int_at("id") == id
    }

    for _ in 0..6 {
      var shader = drawn.shader(edit rng, known)
      if gives_widths { shader.nodes = drawn.with_widths(edit rng, shader.nodes) }
      faults = reading.of(shader, known).faults()
      added = ann.post("/shaders", json.encode(shader))
      if not faults.is_empty() {
        expect refuses(added, faults)
        continue
      }

      expect_reports(edit rng, ann, added.int_at("id"), shader, known)
      expect ann.get("/shaders/{added.int_at("id")}").body == json.encode(shader)

      drawn.vary_widths(edit rng, edit known)
      for _, edit applied in known.operations {
        applied.cost = rng.below(20)
        applied.blend = Blend.all[rng.below(3)]
        applied.earliest = if rng.below(4) == 0 { Stage.all[rng.below(3)] } else { :object }
        record(applied)
      }

      expect_reports(edit rng, ann, added.int_at("id"), shader, known)
    }
  })
}

// ## Access

// The access test copies the inputs and outputs of the first group and shader that it sees, and
// makes up one node, which reads nothing. So their outputs need no node, and there's an operation
// and a group that take no inputs.
fn submit_for_made_up_nodes(engineer: TestClient, name: Str) {
  expect admin().put("/operations/one", `{"arity":0,"cost":1,"blend":"safe"}`).status() == 204
  for (path, body) in [
    ("/groups", with_one_node(`"x"`, `"operation":"one"`, "x")),
    ("/groups", with_one_node("", `"operation":"one"`, "spare")),
    ("/groups", with_one_node(`"x"`, `"group":2`, "x")),
    (
      "/shaders",
      with_one_node(`{"name":"NAME_uv","stage":"object","width":2}`, `"group":2`, "NAME_uv"),
    ),
  ] {
    expect engineer.post(path, body.replace("NAME", name)).status() == 201
  }
}

fn with_one_node(inputs: Str, node: Str, from: Str) -> Text {
  `{"name":"NAME","inputs":[`
    + inputs
    + `],"nodes":[{"name":"spare",`
    + node
    + `}],`
    + `"outputs":[{"name":"color","from":"`
    + from
    + `"}]}`
}

fn set_up_engineer(name: Str) -> Customer {
  record_operations()
  engineer = add_account(name)
  submit_for_made_up_nodes(engineer, name)
  group = engineer.post("/groups", sway).int_at("id")

  // A leak is recognized by the name, so reports need it too.
  shader =
    water.replace("water", name).replace("texel", name).replace(`"group":1`, "\"group\":{group}")
  for _ in 0..2 { expect engineer.post("/shaders", shader).status() == 201 }
  _ = engineer.get("/shaders?after={engineer.get("/shaders?limit=1").text_at("next")}")
  id = engineer.get("/shaders").int_at("items.0.id")
  _ = plan_for(engineer, 8, id)
  _ = engineer.get(
    "/shaders/{id}/plan?corner_slots=8&object_slots=8&objects=1&corners=100&pixels=10000"
  )
  maintainer = add_account("{name}_maintainer", "maintainer")
  Customer {
    people: [engineer],
    staff: [admin(), maintainer],
    staff_only: ["/accounts/*", "PUT /operations/:name"],
    refused: [(maintainer, "/accounts/*")],
    never_changes: [
      ([engineer], "select * from operation"),
      ([engineer, maintainer], "select id, name, role, token_hash::text from account"),
      ([engineer], "select * from node_group where id <= 4"),
      ([admin()], "select * from shader where owner_id <> 1"),
      (
        [maintainer],
        "select shader.* from shader join account on account.id = owner_id where account.name <> {maintainer.name}",
      ),
    ],
    never_sees: [([admin(), maintainer], "select name || '_uv' from account where id <> 1")],
  }
}

// This finds each route by itself, and fails if one engineer can see or change another's data.
// It notes that no request worked with a node's `inputs`, `stage` or `width`. It only tries those
// in a node that has neither an operation nor a group, which is always refused.
test "each route keeps engineers apart" {
  set_time_limit(5m)
  access_test.run(
    with_server,
    set_up_engineer,
    [:shared("GET /operations"), :shared("/groups/*"), :shared_input("POST /shaders", "group")],
    read_rows: test_db.rows,
  )
}

// Nobody else can read Ann's values by naming them, or repeat her request by its key.
fn pry(outsider: TestClient) {
  for node in [
    `"operation":"sin","inputs":["texel"]`,
    `"operation":"sin","inputs":["texel"],"width":2`,
    `"group":1,"inputs":["uv","a.at"],"stage":"corner"`,
  ] {
    _ = outsider.post("/shaders", with_one_node(`{"name":"uv","stage":"corner"}`, node, "uv"))
  }

  _ = outsider.with_header("idempotency-key", "k").post("/shaders", water.replace("sample", "none"))
}

// An id comes from one counter, so a new shader's shows how many there have been (NOTES.md).
test "no reply to another account depends on whether Ann has a shader, except for a new id" {
  set_time_limit(5m)
  two_worlds.run(
    with_server,
    worlds => {
      record_operations()
      (ann, bo, mo) = (add_account("ann"), add_account("bo"), add_account("mo", "maintainer"))
      expect ann.post("/groups", sway).status() == 201
      expect bo.post("/shaders", water.replace("water", "pond")).status() == 201
      _ = worlds.secretly(owner: ann, outsiders: [bo, mo, admin(), anonymous()], () => {
        ann.with_header("idempotency-key", "k").post("/shaders", water)
      })

      for outsider in [bo, mo] { pry(outsider) }
      worlds.also_get([
        "/shaders?limit=1", "/shaders/2/plan?slot_limit=3&corners=100&pixels=10000",
        "/shaders/2/plan?corner_slots=2&object_slots=1&corners=100&pixels=10000",
      ])
    },
    except: ["POST /shaders"],
  )
}

test "no reply to another account depends on what's in Ann's shader" {
  set_time_limit(5m)
  two_worlds.run(with_server, worlds => {
    record_operations()
    (ann, bo, mo) = (add_account("ann"), add_account("bo"), add_account("mo", "maintainer"))
    expect ann.post("/groups", sway).status() == 201
    keyed = ann.with_header("idempotency-key", "k")
    _ = worlds.secretly_either(
      owner: ann,
      outsiders: [bo, mo],
      () => keyed.post("/shaders", water),
      () => keyed.post(
        "/shaders",
        with_one_node(`{"name":"n","stage":"pixel"}`, `"operation":"sin","inputs":["n"]`, "spare"),
      ),
    )

    for outsider in [bo, mo] {
      pry(outsider)
      expect outsider.post("/shaders", water).status() == 201
      expect outsider.post("/shaders", water.replace(`"mul"`, `"mul","width":2`)).status() == 201
    }

    // A maintainer's change is accepted whether or not it breaks someone's shader.
    _ = mo.put("/operations/mul", `{"arity":2,"cost":2,"blend":"unsafe","earliest":"pixel"}`)
    worlds.also_get([
      "/shaders?limit=1", "/shaders/1/plan?slot_limit=1&corners=100&pixels=10000",
      "/shaders/1/plan?corner_slots=0&object_slots=0&corners=100&pixels=10000",
    ])
  })
}

test "no request gets a 500" (seed: request_search.Seed) {
  set_time_limit(5m)
  request_search.run(with_server, seed, set_up_engineer)
}

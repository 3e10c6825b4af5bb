// These tests run the real server beside an empty database, on a simulated network and clock.
import json
import keys { FakeKeys }
import random
import sql
import tasks
import server/access_test { Customer }
import server/db { Db, Schema }
import server/request_search
import server/scenarios { Reply, TestClient, anonymous, as_user, kill, start }
import server/test_db
import server/two_worlds
import ./drawn
import ./estimate { Workload }
import ./expand { Library }
import ./layers { Layer }
import ./model
import ./operation { Blend, Name, Operation, Stage, Width }
import ./packing { Slots, Spot }
import ./plan
import ./proposal
import ./reading
import ./report { Placement }
import ./scenes/helpers { add_account, admin, bad_widths, fake_keys, with_server }
import ./definition { Input, Output, Reference, Step }

with scenarios

with Keys, KeyChecks = fake_keys()

const sine: Str = `{"arity":1,"cost":8,"blend":"unsafe"}`

// The body with a width added to the object that ends it.
fn with_width(body: Str, width: Str) -> Text { body[..body.size - 1] + `,"width":` + width + "}" }

fn record_operations() {
  for (name, body) in [
    ("sin", copy sine),
    ("add", `{"arity":2,"cost":1,"blend":"safe"}`),
    ("mul", `{"arity":2,"cost":2,"blend":"safe_if_one_varies"}`),
    ("sample", `{"arity":1,"cost":20,"blend":"unsafe","earliest":"pixel"}`),
  ] {
    expect admin().put("/operations/{name}", body).status() == 204
  }
}

const sway: Str = `{"name":"sway","inputs":["t","at"],"nodes":[`
  + `{"name":"wave","operation":"sin","inputs":["t"]},`
  + `{"name":"moved","operation":"add","inputs":["at","wave"]}],`
  + `"outputs":[{"name":"at","from":"moved"}]}`

// It uses group 1 twice on the same inputs, so both uses are one calculation.
const water: Str = `{"name":"water",`
  + `"inputs":[{"name":"time","stage":"object"},{"name":"uv","stage":"corner"},`
  + `{"name":"depth","stage":"pixel"}],"nodes":[`
  + `{"name":"a","group":1,"inputs":["time","uv"]},`
  + `{"name":"b","group":1,"inputs":["time","uv"]},`
  + `{"name":"texel","operation":"sample","inputs":["a.at"]},`
  + `{"name":"glow","operation":"mul","inputs":["b.at","uv"]}],`
  + `"outputs":[{"name":"color","from":"texel"},{"name":"glow","from":"glow"}]}`

// Returns the engineer who submitted it, as shader 1.
fn submit_water() -> TestClient {
  record_operations()
  ann = add_account("ann")
  expect ann.post("/groups", sway).int_at("id") == 1
  expect ann.post("/shaders", water).int_at("id") == 1
  ann
}

test "a shader outlasts a kill, and only its engineer can see or delete it" {
  with_server(() => {
    ann = submit_water()
    kill()
    start([])
    for other in [add_account("bo"), admin()] {
      expect other.get("/shaders").int_at("items.size") == 0
      expect other.get("/shaders/1").status() == 404 and other.delete("/shaders/1").status() == 404
    }

    expect ann.get("/shaders/1").body == water
    expect ann.get("/shaders").json_at("items") == `[{"id":1,"name":"water"}]`
    expect ann.delete("/shaders/1").status() == 204 and ann.get("/shaders/1").status() == 404
  })
}

fn plan_for(engineer: TestClient, slot_limit: Int, id: Int = 1) -> Reply {
  engineer.get("/shaders/{id}/plan?slot_limit={slot_limit}&corners=100&pixels=10000")
}

// ## Two kinds of slot

const dot: Str = `{"arity":2,"cost":2,"blend":"safe_if_one_varies"}`

fn record_operations_with_widths() {
  for (name, body) in [
    ("add", `{"arity":2,"cost":1,"blend":"safe","width":"widest"}`),
    ("mul", `{"arity":2,"cost":1,"blend":"safe_if_one_varies","width":"widest"}`),
    ("sin", `{"arity":1,"cost":8,"blend":"unsafe","width":"widest"}`),
    ("sample", `{"arity":1,"cost":20,"blend":"unsafe","earliest":"pixel"}`),
  ] {
    expect admin().put("/operations/{name}", body).status() == 204
  }

  expect admin().put("/operations/dot", with_width(dot, "1")).status() == 204
}

// Reads a list such as "uv:2 k", in which uv has the width 2 and k gives none.
fn inputs_in(stage: Stage, list: Str) -> List<Input> {
  list.words().map(word => {
    (name, width) = word.cut(':')
    Input { name, stage, width: if width?.to_int() is some(number) { Width(number) } else { none } }
  })
}

// Reads a node such as "x dot n l", which is x = dot(n, l), or "x:2 dot n l", which gives a width.
fn step(line: Str) -> Step {
  words = line.words().list()
  (name, width) = words[0].cut(':')
  Step {
    name,
    width: if width?.to_int() is some(number) { some(some(Width(number))) } else { none },
    operation: Name(words[1]),
    inputs: words[2..].map(word => Reference(word)),
  }
}

// Adds a shader, which is the server's first unless it has another id.
fn submit(corner_inputs: Str, object_inputs: Str, nodes: [Step], outputs: Str, id: Int = 1) {
  shader = definition.Shader {
    name: "case",
    inputs: inputs_in(:corner, corner_inputs) + inputs_in(:object, object_inputs),
    nodes,
    outputs: outputs.words().map(name => Output { name, from: name }),
  }

  expect admin().post("/shaders", json.encode(shader)).int_at("id") == id
  expect admin().get("/shaders/{id}").body == json.encode(shader)
}

fn ask(limits: Str, id: Int = 1) -> Reply {
  admin().get("/shaders/{id}/plan?corners=1000&pixels=1000000&{limits}")
}

fn is_refused_at(corner: Int, object: Int) -> Bool {
  reply = ask("corner_slots={corner}&object_slots={object}")
  reply.status() == 422 and reply.text_at("code") == "too_few_slots"
}

fn plan_at(corner: Int, object: Int, id: Int = 1) -> Placement {
  reply = ask("corner_slots={corner}&object_slots={object}", id)
  expect reply.int_at("corner_slots.limit") == corner
    and reply.int_at("object_slots.limit") == object
  expect reply.json_at("is_optimal") == "true" and not reply.body.contains("slot_limit")
  json.decode<Placement>(reply.body)
}

// Such as "uv 0.0, c 0.2", which has each value's slot and offset.
fn spots(planned: Placement, slots: Slots?) -> Text {
  (slots?.layout else panic("it has layouts"))
    .map(spot => "{planned.nodes[spot.id].names[0]} {spot.slot}.{spot.offset}")
    .join(", ")
}

// Such as "uv:2 x=y:4", which has each node's names and width.
fn traced_widths() -> Text {
  json.decode<report.Trace>(admin().get("/shaders/1/trace").body).nodes
    .map(node => "{node.names.join("=")}:{node.width}")
    .join(" ")
}

fn moved_to(stage: Stage, planned: Placement) -> List<Text> {
  planned.nodes
    .filter(node => node.placed == stage and node.written != stage)
    .map(node => copy node.names[0])
}

test "each kind of value is packed in its own slots, and slot_limit still counts values" {
  with_server(() => {
    submit("a:3 b:2 c:1 d:2 e:3", "m:9 t:1 k", [], "a b c d e m t k")
    planned = plan_at(3, 5)
    expect planned.savings == 0 and planned.corner_slots?.used == 3
    expect spots(planned, planned.corner_slots) == "a 0.0, b 2.0, c 0.3, d 2.2, e 1.0"
    expect ask("corner_slots=3&object_slots=5").json_at("object_slots")
      == `{"limit":5,"used":5,"layout":[{"id":5,"slot":0,"offset":0,"width":9},`
        + `{"id":6,"slot":4,"offset":0,"width":1},{"id":7,"slot":3,"offset":0,"width":4}]}`
    expect is_refused_at(2, 5) and is_refused_at(3, 4)

    counted = ask("slot_limit=8")
    expect counted.int_at("slot_limit") == 8 and not counted.body.contains("_slots")
    expect ask("slot_limit=7").text_at("code") == "too_few_slots"
  })
}

test "no value is split to make a shader fit" {
  with_server(() => {
    submit("a:3 b:3 c:3 d:3", "", [], "a b c d")
    planned = plan_at(4, 0)
    expect is_refused_at(3, 0)
      and spots(planned, planned.corner_slots) == "a 0.0, b 1.0, c 2.0, d 3.0"
  })
}

test "work moves to make narrower values, and a refusal says what each kind takes as it's written" {
  with_server(() => {
    record_operations_with_widths()
    submit(
      "n:3 p:3",
      "l:3",
      ["x dot n l", "y dot p l", "a sin x", "b sin y"].map(it => step(it)),
      "a b",
    )
    planned = plan_at(1, 1)
    expect planned.savings == 3_996_000 and spots(planned, planned.corner_slots) == "x 0.0, y 0.1"
    expect is_refused_at(0, 1)
    expect ask("corner_slots=0&object_slots=1").contains("takes 2 corner slots and 1 object slot.")
  })
}

test "the room goes to the work that saves most, by the widths in the catalog as it is now" {
  with_server(() => {
    record_operations_with_widths()
    nodes = ["m mul uv big", "a add m big", "b mul uv small", "c dot uv small"].map(it => step(it))
    submit("uv:2", "big:4 small:2", nodes, "uv a b c")
    expect traced_widths() == "uv:2 big:4 m:4 a:4 small:2 b:2 c:1"

    for (corner, moved, savings, layout) in [
      (1, "c", 1_998_000, "uv 0.0, c 0.2"),
      (2, "m a c", 3_996_000, "uv 1.0, a 0.0, c 1.2"),
      (3, "m a b c", 4_995_000, "uv 1.0, a 0.0, b 1.2, c 2.0"),
    ] {
      planned = plan_at(corner, 2)
      expect moved_to(:corner, planned).join(" ") == moved and planned.savings == savings
      expect spots(planned, planned.corner_slots) == layout
    }

    expect admin().put("/operations/dot", dot).status() == 204
    wider = plan_at(1, 2)
    expect wider.nodes[6].width == 4
      and moved_to(:corner, wider) == ["b"]
      and wider.savings == 999_000
  })
}

test "work on per-object values goes to whichever kind of slot has room" {
  with_server(() => {
    record_operations_with_widths()
    submit("", "t:1 k:3", [step("s sin t"), step("u add t t")], "t k s u")
    expect plan_at(0, 1).nodes.all(node => node.placed == node.written)

    blended = plan_at(8, 1)
    expect moved_to(:corner, blended) == ["u"] and moved_to(:object, blended).is_empty()
    expect blended.savings == 999_000

    roomy = plan_at(0, 2)
    expect moved_to(:object, roomy) == ["s", "u"] and roomy.savings == 8_999_991
    expect spots(roomy, roomy.object_slots) == "t 0.3, k 0.0, s 1.0, u 1.1"
  })
}

test "a value that's written at the corners can give up its corner slot, and is laid out once" {
  with_server(() => {
    record_operations_with_widths()
    submit("", "time:3", [Step { ..step("x sin time"), stage: :corner }, step("y sin time")], "x y")
    planned = plan_at(0, 1)
    expect moved_to(:object, planned) == ["x", "y"] and planned.nodes[2].same_as == 1
    expect planned.savings == 8_007_992
    expect planned.object_slots?.layout == [Spot { id: 1, slot: 0, offset: 0, width: 3 }]
    expect planned.corner_slots == Slots { limit: 0, used: 0, layout: [] }
  })
}

test "as many of a group's 30 uses move as the corner slots have room for" {
  with_server(() => {
    record_operations_with_widths()
    layer = definition.Group {
      name: "layer",
      inputs: ["uv", "tiling", "shift"],
      nodes: ["m mul uv tiling", "a add m shift", "texel sample a"].map(it => step(it)),
      outputs: [Output { name: "texel", from: "texel" }],
    }

    group = admin().post("/groups", json.encode(layer)).int_at("id")
    var nodes = List<Step>(), object_inputs = "", sum = "use0.texel"
    for at in 0..30 {
      object_inputs.add(" tiling{at}:2 shift{at}:2")
      nodes.push(Step { name: "use{at}", group, inputs: ["uv", "tiling{at}", "shift{at}"] })
      if at == 0 { continue }
      nodes.push(step("sum{at} add {sum} use{at}.texel"))
      sum = "sum{at}"
    }

    submit("uv:2", object_inputs, nodes, sum)
    for (corner, uses, savings) in [
      (8, 15, 29_970_000),
      (14, 27, 53_946_000),
      (15, 30, 59_940_000),
    ] {
      planned = plan_at(corner, 30)
      expect moved_to(:corner, planned).size == 2 * uses and planned.savings == savings
      expect spots(planned, planned.corner_slots).contains("uv") == (uses < 30)
    }

    expect is_refused_at(15, 29)
  })
}

test "a plan takes slot_limit alone, or both of the other limits" {
  with_server(() => {
    submit("uv:2", "", [], "uv")
    for limits in [
      "",
      "corner_slots=1",
      "object_slots=1",
      "slot_limit=1&corner_slots=1",
      "slot_limit=1&object_slots=1",
      "slot_limit=1&corner_slots=1&object_slots=1",
      "slot_limit=&corner_slots=1&object_slots=1",
      "corner_slots=-1&object_slots=1",
      "corner_slots=1&object_slots=-1",
    ] {
      expect ask(limits).status() == 400
    }

    expect plan_at(1 << 56, 1 << 56).corner_slots?.used == 1
  })
}

test "on a database from before widths, everything has the width 4, and plans are as they were" {
  inserts: [Sql] = [
    """
      insert into operation (name, arity, cost, blend, earliest)
      values ('add', 2, 1, 'safe', 'object'), ('sin', 1, 8, 'unsafe', 'object')
      """,
    """
      insert into shader (owner_id, name, definition) values (1, 'old', '\{"name":"old",
        "inputs":[\{"name":"t","stage":"object"},\{"name":"uv","stage":"corner"}],
        "nodes":[\{"name":"wave","operation":"sin","inputs":["t"]},
                 \{"name":"moved","operation":"add","inputs":["uv","wave"]}],
        "outputs":[\{"name":"at","from":"moved"}]}')
      """,
  ]
  test_db.run(main, database.Migrations.steps[..6], inserts: inserts, () => {
    expect [0, 1].all(at => admin().get("/operations").int_at("items.{at}.width") == 4)
    expect not admin().get("/shaders/1").contains("width")

    planned = json.decode<Placement>(ask("slot_limit=3").body)
    expect moved_to(:object, planned) == ["wave"] and moved_to(:corner, planned) == ["moved"]
    expect planned.savings == 8_998_992 and planned.nodes.all(node => node.width == 4)
  })
}

// ## A node's own width

fn record_transform(width: Int = 4) {
  body = with_width(`{"arity":2,"cost":8,"blend":"safe_if_one_varies"}`, "{width}")
  expect admin().put("/operations/transform", body).status() == 204
}

fn with_transform(scene: fn()) {
  with_server(() => {
    record_operations_with_widths()
    record_transform()
    scene()
  })
}

// Samples x and y, given as "x" or "x:2", which each transform uv.
fn submit_two_layers(x: Str, y: Str, id: Int = 1) {
  lines = ["{x} transform a uv", "{y} transform b uv", "p sample x", "q sample y"]
  submit("uv:2", "a:4 b:4", lines.map(it => step(it)), "p q", id)
}

// What moves to the corners, what that saves, and the layout there.
fn outcome_at(corner: Int, object: Int, id: Int = 1) -> (Text, Int, Text) {
  planned = plan_at(corner, object, id)
  (moved_to(:corner, planned).join(" "), planned.savings, spots(planned, planned.corner_slots))
}

test "nodes' own widths make room in their shader alone, and count for nothing under slot_limit" {
  with_transform(() => {
    catalog = admin().get("/operations").body
    submit_two_layers("x:2", "y:2")
    expect outcome_at(1, 2) == ("x y", 15_984_000, "x 0.0, y 0.2")

    submit_two_layers("x", "y", id: 2)
    expect outcome_at(1, 2, id: 2) == ("", 0, "uv 0.0")
    for id in [1, 2] {
      for (limit, savings) in [(3, 0), (4, 15_984_000)] {
        counted = json.decode<Placement>(ask("slot_limit={limit}", id).body)
        expect counted.savings == savings and counted.is_optimal
      }
    }

    listed = admin().get("/operations")
    expect listed.body == catalog
    expect listed.text_at("items.5.name") == "transform" and listed.int_at("items.5.width") == 4
  })
}

test "a node that gives no width has its operation's, as the catalog has it now" {
  with_transform(() => {
    submit_two_layers("x:2", "y")
    expect traced_widths() == "a:4 uv:2 x:2 p:4 b:4 y:4 q:4"
    fetched = admin().get("/shaders/1")
    expect fetched.int_at("nodes.0.width") == 2 and fetched.json_at("nodes").count("width") == 1
    expect outcome_at(1, 2) == ("x", 7_992_000, "uv 0.0, x 0.2")
    expect outcome_at(2, 2) == ("x y", 15_984_000, "x 1.0, y 0.0")

    record_transform(16)
    expect traced_widths() == "a:4 uv:2 x:2 p:4 b:4 y:16 q:4"
    expect outcome_at(2, 2) == ("x", 7_992_000, "uv 0.0, x 0.2")

    record_transform()
    expect plan_at(2, 2).nodes.map(node => node.width) == [4, 2, 2, 4, 4, 4, 4]
  })
}

test "a node's width replaces that of its widest input, and counts for its readers' own" {
  with_transform(() => {
    nodes = ["x:2 transform a uv", "s add x shift", "t add x k", "u:1 mul uv a"].map(it => step(it))
    submit("uv:2", "a:4 shift:2 k:3", nodes, "s t u")
    expect traced_widths() == "a:4 uv:2 x:2 shift:2 s:2 k:3 t:3 u:1"
    expect outcome_at(1, 3) == ("x u", 8_991_000, "x 0.0, u 0.2")
    expect outcome_at(2, 3) == ("x s t u", 10_989_000, "s 1.0, t 0.0, u 0.3")
  })
}

test "a node can be wider than its operation" {
  with_transform(() => {
    submit("n:3", "l:3", [Step { ..step("d:9 dot n l"), stage: :corner }], "d")
    expect is_refused_at(2, 1)
    expect ask("corner_slots=2&object_slots=1").contains("takes 3 corner slots and 1 object slot.")
    planned = plan_at(3, 1)
    expect planned.savings == 0
    expect planned.corner_slots?.layout == [Spot { id: 2, slot: 0, offset: 0, width: 9 }]
  })
}

// Its inputs are m and uv, and its output is its last node.
fn add_group(nodes: [Step]) -> Int {
  outputs = [Output { name: "out", from: nodes[nodes.size - 1].name }]
  body = json.encode(definition.Group { name: "case", inputs: ["m", "uv"], nodes, outputs })
  id = admin().post("/groups", body).int_at("id")
  expect admin().get("/groups/{id}").body == body
  id
}

test "a node's width holds in each use of its group, however deep" {
  with_transform(() => {
    inner = add_group([step("x:2 transform m uv")])
    expect admin().get("/groups/{inner}").int_at("nodes.0.width") == 2
    outer =
      add_group([Step { name: "at", group: inner, inputs: ["m", "uv"] }, step("p sample at.out")])

    shader = definition.Shader {
      name: "case",
      inputs: inputs_in(:corner, "uv:2") + inputs_in(:object, "m0:4 m1:4 m2:4 m3:4"),
      nodes: List.filled_by(4, at => Step {
        name: "use{at}",
        group: outer,
        inputs: ["m{at}", "uv"],
      }),
      outputs: List.filled_by(4, at => Output { name: "out{at}", from: "use{at}.out" }),
    }

    expect admin().post("/shaders", json.encode(shader)).status() == 201
    for (corner, moved, savings) in [(2, 4, 31_968_000), (1, 1, 7_992_000)] {
      planned = plan_at(corner, 4)
      expect moved_to(:corner, planned).size == moved and planned.savings == savings
    }
  })
}

test "a calculation that's written twice with two widths is costed and passed once, at the wider" {
  with_transform(() => {
    (x, y) = each(("x:2", "y"), ("x", "y:2"), ("x:2", "y:4"))
    lines = ["{x} transform a uv", "{y} transform a uv", "p sample x", "q add y y"]
    submit("uv:2", "a:4", lines.map(it => step(it)), "p q y")
    expect traced_widths().starts_with("a:4 uv:2 x=y:4 ")
    expect ask("slot_limit=2").int_at("before.per_pixel") == 8 + 20 + 1

    planned = plan_at(1, 1)
    expect planned.savings == 7_992_000 and planned.passed == [0, 2]
    expect planned.corner_slots?.layout == [Spot { id: 2, slot: 0, offset: 0, width: 4 }]
  })
}

test "a wider repeat doesn't widen a node's readers, nor the node itself if it's unused" {
  with_transform(() => {
    nodes = ["x:2 transform a uv", "y:9 transform a uv", "s add x uv", "t add uv y"]
    (outputs, traced) = each(("s t", "a:4 uv:2 x=y:9 s:2 t:9"), ("s", "a:4 uv:2 x:2 s:2"))
    submit("uv:2", "a:4", nodes.map(it => step(it)), outputs)
    expect traced_widths() == traced
  })
}

test "twins keep their own widths, and one joins the other only if there's room for the wider" {
  with_transform(() => {
    nodes = [Step { ..step("x:2 transform a uv"), stage: :corner }, step("y:9 transform a uv")]
    submit("uv:2", "a:4", nodes, each("x y", "y x"))
    expect traced_widths().contains("x:2") and traced_widths().contains("y:9")
    expect outcome_at(each(1, 2), 1) == ("", 0, "uv 0.0, x 0.2")

    joined = plan_at(3, 1)
    expect joined.savings == 8_000_000 and joined.nodes[3].same_as == 2
    expect joined.nodes[2..].map(node => node.width).sorted() == [2, 9]
    expect joined.corner_slots?.layout == [Spot { id: 2, slot: 0, offset: 0, width: 9 }]
  })
}

// ## Rolling back

// The migrations of the last build from before nodes had widths.
type BeforeNodeWidths {}
BeforeNodeWidths is db.Schema { steps = database.Migrations.steps[..7] }

test "the build from before nodes had widths won't start once this one has opened the database" {
  test_db.run(main, BeforeNodeWidths.steps, () => {
    record_operations_with_widths()
    submit("", "a:1", [step("b:9 sin a")], "b")
    expect plan_at(1, 8).object_slots?.used == 3

    var older = test_db.of_scene()
    expect older.migrate<BeforeNodeWidths>() fails _
  })
}

type OneStepBehind {}

OneStepBehind is db.Schema {
  steps = database.Migrations.steps[..database.Migrations.steps.size - 1]
}

test "nor will any build that lacks the latest migration" {
  test_db.run(main, OneStepBehind.steps, () => {
    var opened = test_db.of_scene()
    expect opened.migrate<OneStepBehind>() fails _
    expect opened.migrate<database.Migrations>() succeeds
  })
}

// ## Layered materials

fn layer(inputs: Str, nodes: [Str], gives: Str) -> Layer {
  Layer {
    inputs: inputs_in(:object, inputs),
    nodes: nodes.map(line => step(line)),
    gives: gives.words().map(word => Reference(word)),
  }
}

fn submit_material(kinds: [Layer], count: Int, calculations: Int, shared_inputs: [Input] = []) {
  material = layers.material(shared_inputs, kinds, count)
  expect material.nodes.size == calculations
  expect admin().post("/shaders", json.encode(material)).int_at("id") == 1
}

// The plan's nodes have to have the same ids as the trace's.
fn savings_at(limits: Str) -> Int {
  reply = ask(limits)
  expect reply.status() == 200
  traced = json.decode<report.Trace>(admin().get("/shaders/1/trace").body)
  planned = json.decode<Placement>(reply.body)
  expect planned.nodes.map(node => (node.id, copy node.names, copy node.inputs))
    == traced.nodes.map(node => (node.id, copy node.names, copy node.inputs))
  planned.savings
}

fn products_and_waves() -> List<Layer> {
  [
    layer("a b c", ["ab mul a b", "x add ab c", "ac mul a c", "y add ac b"], "x y"),
    layer("q", ["v sin q", "x mul v v", "y mul q q"], "x y"),
  ]
}

test "a material of 16 layers and two outputs gets a plan at every limit that it can fit" {
  with_transform(() => {
    submit_material(products_and_waves(), 16, calculations: 118)
    expect [26, 25, 24].map(limit => savings_at("slot_limit={limit}"))
      == [51_999_948, 41_999_958, 31_999_968]
    expect ask("slot_limit=23").status() == 422

    savings = [24, 25, 26, 27, 28].map(limit => savings_at("corner_slots=8&object_slots={limit}"))
    expect savings[0] == 39_991_968 and savings[4] == 75_995_928 and savings.is_sorted()
  })
}

test "so does one of 12 layers" {
  with_transform(() => {
    submit_material(products_and_waves(), 12, calculations: 88)
    expect savings_at("corner_slots=8&object_slots=18") == 29_993_976
    expect savings_at("corner_slots=8&object_slots=19") == 38_994_966
  })
}

test "each further slot adds to the savings of a material whose layers share an input" {
  with_transform(() => {
    kinds = [
      layer("p s", ["v mul p time", "x mul s v", "y transform v s"], "x y"),
      layer("q", ["x sin q", "y mul q q"], "x y"),
    ]

    submit_material(kinds, 16, calculations: 102, shared_inputs: inputs_in(:object, "time"))
    expect [24, 25, 26, 27].map(limit => savings_at("slot_limit={limit}"))
      == [79_999_920, 88_999_911, 97_999_902, 106_999_893]
  })
}

test "a material of 20 layers and three outputs gets its best savings under two limits" {
  set_time_limit(2m)
  with_transform(() => {
    kinds = [
      layer("p:4 s:1", ["w sin s", "m mul p w", "x add m w", "a add p s", "y sin a"], "x y"),
      layer("p:4 s:2", ["v mul s n", "x sin s", "y mul v time", "z:2 transform p v"], "x y z"),
    ]

    shared_inputs = inputs_in(:corner, "n:3") + inputs_in(:object, "time:1")
    submit_material(kinds, 20, calculations: 187, shared_inputs: shared_inputs)
    expect ask("slot_limit=999").int_at("before.total") == 1_417_000_000
    expect savings_at("corner_slots=16&object_slots=32") == 217_897_884
    expect savings_at("corner_slots=10&object_slots=36") == 257_939_802
    expect savings_at("corner_slots=11&object_slots=36") == 258_938_802
  })
}

// ## Drawn shaders

fn record(applied: Operation) {
  body = json.object()
    .put("arity", applied.arity)
    .put("cost", applied.cost)
    .text("blend", applied.blend.name)
    .text("earliest", applied.earliest.name)
    .put("width", applied.width.value)
  expect admin().put("/operations/{applied.name}", body.finish()).status() == 204
}

// Whether a reply is a 422 for one of these faults.
fn refuses(reply: Reply, faults: [(expand.Fault, Text)]) -> Bool {
  reply.status() == 422
    and faults.any(
      ((fault, path)) => reply.text_at("code") == fault.name and reply.text_at("field") == path
    )
}

// Compares a saved shader's reports with what the test's own copy of the library gives.
fn expect_reports(
  edit rng: random.Rng,
  engineer: TestClient,
  id: Int,
  shader: definition.Shader,
  known: Library,
) {
  frame = Workload {
    objects: 1 + rng.below(9),
    corners: 1 + rng.below(99),
    pixels: 1 + rng.below(999),
  }

  slot_limit = rng.below(6)
  traced = engineer.get("/shaders/{id}/trace")
  planned = engineer.get(
    "/shaders/{id}/plan?slot_limit={slot_limit}&objects={frame.objects}&corners={frame.corners}&pixels={frame.pixels}"
  )
  faults = reading.of(shader, known).faults_once_saved()
  if not faults.is_empty() {
    expect refuses(traced, faults) and refuses(planned, faults)
    return
  }

  expanded = expand.shader(shader, known)
  expect traced.body == json.encode(report.trace(expanded))

  built = expanded.network
  if planned.status() != 200 {
    expect planned.status() == 422 and planned.text_at("code") == "too_few_slots"
    expect model.slots(built, plan.written_stages(built)) is some(taken) and taken > slot_limit
    expect proposal.propose(built, :in_all(slot_limit), frame) fails proposal.NoFit { .. }
    return
  }

  expect planned.body
    == json.encode(report.placement(proposal.propose(built, :in_all(slot_limit), frame)))

  stages = json.decode<report.Placement>(planned.body).nodes.map(node => node.placed)
  expect model.is_legal(built, stages, slot_limit)
  expect planned.int_at("savings")
    == model.cost(built, built.nodes.map(node => node.written), frame)
      - model.cost(built, stages, frame)
}

test "drawn groups and shaders come through the database unchanged, and follow the catalog" (
  seed: u32,
) {
  with_server(() => {
    var rng = random.new(seed), ann = add_account("ann")
    var known = drawn.library(edit rng)
    drawn.vary_widths(edit rng, edit known)
    for _, applied in known.operations { record(applied) }
    gives_widths = rng.below(2) == 0
    for id, edit group in known.groups {
      if gives_widths { group.nodes = drawn.with_widths(edit rng, group.nodes) }
      expect ann.post("/groups", json.encode(group)).int_at("id") == id
    }

    for _ in 0..6 {
      var shader = drawn.shader(edit rng, known)
      if gives_widths { shader.nodes = drawn.with_widths(edit rng, shader.nodes) }
      faults = reading.of(shader, known).faults()
      added = ann.post("/shaders", json.encode(shader))
      if not faults.is_empty() {
        expect refuses(added, faults)
        continue
      }

      expect_reports(edit rng, ann, added.int_at("id"), shader, known)
      expect ann.get("/shaders/{added.int_at("id")}").body == json.encode(shader)

      drawn.vary_widths(edit rng, edit known)
      for _, edit applied in known.operations {
        applied.cost = rng.below(20)
        applied.blend = Blend.all[rng.below(3)]
        applied.earliest = if rng.below(4) == 0 { Stage.all[rng.below(3)] } else { :object }
        record(applied)
      }

      expect_reports(edit rng, ann, added.int_at("id"), shader, known)
    }
  })
}

// ## Access

// The access test copies the inputs and outputs of the first group and shader that it sees, and
// makes up one node, which reads nothing. So their outputs need no node, and there's an operation
// and a group that take no inputs.
fn submit_for_made_up_nodes(engineer: TestClient, name: Str) {
  expect admin().put("/operations/one", `{"arity":0,"cost":1,"blend":"safe"}`).status() == 204
  for (path, body) in [
    ("/groups", with_one_node(`"x"`, `"operation":"one"`, "x")),
    ("/groups", with_one_node("", `"operation":"one"`, "spare")),
    ("/groups", with_one_node(`"x"`, `"group":2`, "x")),
    (
      "/shaders",
      with_one_node(`{"name":"NAME_uv","stage":"object","width":2}`, `"group":2`, "NAME_uv"),
    ),
  ] {
    expect engineer.post(path, body.replace("NAME", name)).status() == 201
  }
}

fn with_one_node(inputs: Str, node: Str, from: Str) -> Text {
  `{"name":"NAME","inputs":[`
    + inputs
    + `],"nodes":[{"name":"spare",`
    + node
    + `}],`
    + `"outputs":[{"name":"color","from":"`
    + from
    + `"}]}`
}

fn set_up_engineer(name: Str) -> Customer {
  record_operations()
  engineer = add_account(name)
  submit_for_made_up_nodes(engineer, name)
  group = engineer.post("/groups", sway).int_at("id")

  // A leak is recognized by the name, so reports need it too.
  shader =
    water.replace("water", name).replace("texel", name).replace(`"group":1`, "\"group\":{group}")
  for _ in 0..2 { expect engineer.post("/shaders", shader).status() == 201 }
  _ = engineer.get("/shaders?after={engineer.get("/shaders?limit=1").text_at("next")}")
  id = engineer.get("/shaders").int_at("items.0.id")
  _ = plan_for(engineer, 8, id)
  _ = engineer.get(
    "/shaders/{id}/plan?corner_slots=8&object_slots=8&objects=1&corners=100&pixels=10000"
  )
  maintainer = add_account("{name}_maintainer", "maintainer")
  Customer {
    people: [engineer],
    staff: [admin(), maintainer],
    staff_only: ["/accounts/*", "PUT /operations/:name"],
    refused: [(maintainer, "/accounts/*")],
    never_changes: [
      ([engineer], "select * from operation"),
      ([engineer, maintainer], "select id, name, role, token_hash::text from account"),
      ([engineer], "select * from node_group where id <= 4"),
      ([admin()], "select * from shader where owner_id <> 1"),
      (
        [maintainer],
        "select shader.* from shader join account on account.id = owner_id where account.name <> {maintainer.name}",
      ),
    ],
    never_sees: [([admin(), maintainer], "select name || '_uv' from account where id <> 1")],
  }
}

// This finds each route by itself, and fails if one engineer can see or change another's data.
// It notes that no request worked with a node's `inputs`, `stage` or `width`. It only tries those
// in a node that has neither an operation nor a group, which is always refused.
test "each route keeps engineers apart" {
  set_time_limit(5m)
  access_test.run(
    with_server,
    set_up_engineer,
    [:shared("GET /operations"), :shared("/groups/*"), :shared_input("POST /shaders", "group")],
    read_rows: test_db.rows,
  )
}

// Nobody else can read Ann's values by naming them, or repeat her request by its key.
fn pry(outsider: TestClient) {
  for node in [
    `"operation":"sin","inputs":["texel"]`,
    `"operation":"sin","inputs":["texel"],"width":2`,
    `"group":1,"inputs":["uv","a.at"],"stage":"corner"`,
  ] {
    _ = outsider.post("/shaders", with_one_node(`{"name":"uv","stage":"corner"}`, node, "uv"))
  }

  _ = outsider.with_header("idempotency-key", "k").post("/shaders", water.replace("sample", "none"))
}

// An id comes from one counter, so a new shader's shows how many there have been (NOTES.md).
test "no reply to another account depends on whether Ann has a shader, except for a new id" {
  set_time_limit(5m)
  two_worlds.run(
    with_server,
    worlds => {
      record_operations()
      (ann, bo, mo) = (add_account("ann"), add_account("bo"), add_account("mo", "maintainer"))
      expect ann.post("/groups", sway).status() == 201
      expect bo.post("/shaders", water.replace("water", "pond")).status() == 201
      _ = worlds.secretly(owner: ann, outsiders: [bo, mo, admin(), anonymous()], () => {
        ann.with_header("idempotency-key", "k").post("/shaders", water)
      })

      for outsider in [bo, mo] { pry(outsider) }
      worlds.also_get([
        "/shaders?limit=1", "/shaders/2/plan?slot_limit=3&corners=100&pixels=10000",
        "/shaders/2/plan?corner_slots=2&object_slots=1&corners=100&pixels=10000",
      ])
    },
    except: ["POST /shaders"],
  )
}

test "no reply to another account depends on what's in Ann's shader" {
  set_time_limit(5m)
  two_worlds.run(with_server, worlds => {
    record_operations()
    (ann, bo, mo) = (add_account("ann"), add_account("bo"), add_account("mo", "maintainer"))
    expect ann.post("/groups", sway).status() == 201
    keyed = ann.with_header("idempotency-key", "k")
    _ = worlds.secretly_either(
      owner: ann,
      outsiders: [bo, mo],
      () => keyed.post("/shaders", water),
      () => keyed.post(
        "/shaders",
        with_one_node(`{"name":"n","stage":"pixel"}`, `"operation":"sin","inputs":["n"]`, "spare"),
      ),
    )

    for outsider in [bo, mo] {
      pry(outsider)
      expect outsider.post("/shaders", water).status() == 201
      expect outsider.post("/shaders", water.replace(`"mul"`, `"mul","width":2`)).status() == 201
    }

    // A maintainer's change is accepted whether or not it breaks someone's shader.
    _ = mo.put("/operations/mul", `{"arity":2,"cost":2,"blend":"unsafe","earliest":"pixel"}`)
    worlds.also_get([
      "/shaders?limit=1", "/shaders/1/plan?slot_limit=1&corners=100&pixels=10000",
      "/shaders/1/plan?corner_slots=0&object_slots=0&corners=100&pixels=10000",
    ])
  })
}

test "no request gets a 500" (seed: request_search.Seed) {
  set_time_limit(5m)
  request_search.run(with_server, seed, set_up_engineer)
}

// What the scenes share. A scene runs the real server beside an empty database, on a simulated
// network and clock.
import json
import keys { FakeKeys }
import server/db { Schema }
import server/scenarios { Reply, TestClient, as_user }
import server/test_db
import ../database
import ../fault { Fault }
import ../main
import ../notation { group_json, operation_json, shader_json }
import ../operation { Stage }
import ../packing { Slots }
import ../report { Placement, Trace }

// ## The server and its callers

const admin_token: Str = "the admin's token for tests"

// The test database accepts any client, so its password is empty.
pub fn fake_keys() -> FakeKeys {
  FakeKeys.with_keys([("DATABASE_URL", "".bytes), ("ADMIN_TOKEN", admin_token.bytes)])
}

pub fn with_server(scene: fn()) { test_db.run(main.main, database.Migrations.steps, scene) }

pub fn with_token(name: Str, token: Str) -> TestClient {
  as_user(name).with_header("authorization", "Bearer {token}")
}

pub fn admin() -> TestClient { with_token("admin", admin_token) }

pub fn add_account(name: Str, role: Str = "engineer") -> TestClient {
  body = json.object().text("name", name).text("role", role).finish()
  id = admin().post("/accounts", body).int_at("id")
  with_token(name, admin().post("/accounts/{id}/token", "").text_at("token"))
}

// ## The catalog

pub const widest: Str = `"widest"`

// Neither an operation, an input nor a node can have one of these.
pub const bad_widths: List<Text> = ["0", "17", "-1", "2.5", `"wide"`, `"2"`, "null", "[2]", "true"]

pub fn record(name: Str, declaration: Str) {
  expect admin().put("/operations/{name}", declaration).status() == 204
}

pub fn record_catalog() {
  record("add", operation_json(2, cost: 1, blend: :safe, width: widest))
  record("dear", operation_json(1, cost: 999_999, blend: :unsafe, width: "4"))
  record("dot", operation_json(2, cost: 2, blend: :safe_if_one_varies, width: "1"))
  record("mul", operation_json(2, cost: 1, blend: :safe_if_one_varies, width: widest))
  record("noise", operation_json(1, cost: 5, blend: :unsafe, width: "4"))
  record("one", operation_json(0, cost: 3, blend: :unsafe, width: "1"))
  record("sample", operation_json(1, cost: 20, blend: :unsafe, earliest: :pixel))
  record("sin", operation_json(1, cost: 8, blend: :unsafe, width: widest))
  record("transform", operation_json(2, cost: 8, blend: :safe_if_one_varies, width: "4"))
}

pub fn with_catalog(scene: fn()) {
  with_server(() => {
    record_catalog()
    scene()
  })
}

// ## Groups and shaders

pub fn sway() -> Text {
  group_json("sway", "t at", ["wave = sin(t)", "moved = add(at, wave)"], "at=moved")
}

// It uses sway twice on the same inputs, so both uses are one calculation. A test may give sway's
// id, rename the node texel, or write the node glow another way.
pub fn water(
  name: Str = "water",
  group: Int = 1,
  texel: Str = "texel",
  glow: Str = "glow = dot(b.at, uv)",
) -> Text {
  shader_json(
    name,
    object: "time",
    corner: "uv",
    pixel: "depth",
    nodes: ["a = #{group}(time, uv)", "b = #{group}(time, uv)", "{texel} = sample(a.at)", glow],
    outputs: "color={texel} glow",
  )
}

// Ann adds sway as group 1, and water as shader 1. Returns her.
pub fn submit_water() -> TestClient {
  ann = add_account("ann")
  expect ann.post("/groups", sway()).int_at("id") == 1
  expect ann.post("/shaders", water()).int_at("id") == 1
  ann
}

// The admin adds a shader, which is the server's first unless it has another id.
pub fn submit(shader: Str, id: Int = 1) {
  expect admin().post("/shaders", shader).int_at("id") == id
  expect admin().get("/shaders/{id}").body == shader
}

// The admin adds a group. Returns its id.
pub fn submit_group(group: Str) -> Int {
  id = admin().post("/groups", group).int_at("id")
  expect admin().get("/groups/{id}").body == group
  id
}

// ## Reports and refusals

pub const usual_frame: Str = "corners=1000&pixels=1000000"

pub fn ask_plan(
  limits: Str,
  id: Int = 1,
  by: TestClient = admin(),
  frame: Str = usual_frame,
) -> Reply {
  by.get("/shaders/{id}/plan?{frame}&{limits}")
}

// Whether a reply is a 422 for this fault, in what this path names.
pub fn refuses(reply: Reply, fault: Fault, path: Str) -> Bool {
  reply.status() == 422 and reply.text_at("code") == fault.name and reply.text_at("field") == path
}

pub fn is_refused_at(corner: Int, object: Int) -> Bool {
  reply = ask_plan("corner_slots={corner}&object_slots={object}")
  reply.status() == 422 and reply.text_at("code") == "too_few_slots"
}

// The plan under two limits, which has to be known to be optimal.
pub fn plan_at(corner: Int, object: Int, id: Int = 1) -> Placement {
  reply = ask_plan("corner_slots={corner}&object_slots={object}", id)
  expect reply.int_at("corner_slots.limit") == corner
    and reply.int_at("object_slots.limit") == object
  expect reply.json_at("is_optimal") == "true" and not reply.body.contains("slot_limit")
  json.decode<Placement>(reply.body)
}

// Such as "uv 0.0, c 0.2", which has each value's slot and offset.
pub fn spots(planned: Placement, slots: Slots?) -> Text {
  (slots?.layout else panic("it has layouts"))
    .map(spot => "{planned.nodes[spot.id].names[0]} {spot.slot}.{spot.offset}")
    .join(", ")
}

pub fn moved_to(stage: Stage, planned: Placement) -> List<Text> {
  planned.nodes
    .filter(node => node.placed == stage and node.written != stage)
    .map(node => copy node.names[0])
}

pub fn first_trace() -> Trace { json.decode<Trace>(admin().get("/shaders/1/trace").body) }

// Such as "uv:2 x=y:4", which has each node's names and width.
pub fn traced_widths() -> Text {
  first_trace().nodes.map(node => "{node.names.join("=")}:{node.width}").join(" ")
}

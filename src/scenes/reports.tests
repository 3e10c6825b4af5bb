// What a trace and a plan say, and how they follow the catalog.
import json
import keys
import server/scenarios { Reply }
import ../notation { chain, group_json, operation_json, shader_json }
import ../packing { Spot }
import ../report { Placement }
import ./helpers {
  add_account, admin, ask_plan, fake_keys, first_trace, plan_at, record, record_catalog, refuses,
  submit, submit_water, with_catalog,
}

with scenarios
with Keys, keys.KeyChecks = fake_keys()

// ## Traces

test "a trace says what each result depends on, and what holds it back" {
  with_catalog(() => {
    traced = submit_water().get("/shaders/1/trace")
    expect traced.json_at("outputs.0") == `{"name":"color","node":4,"depends_on":["uv","time"]}`
    expect traced.json_at("nodes.2")
      == `{"id":2,"names":["a/wave","b/wave"],"operation":"sin","inputs":[1],"width":4,`
        + `"depends_on":["time"],"written":"pixel","earliest":"object"}`
    expect [0, 3, 4, 5].map(id => traced.text_at("nodes.{id}.earliest"))
      == ["corner", "corner", "pixel", "pixel"]
    expect [0, 3, 4, 5].map(id => traced.text_at("nodes.{id}.held_by"))
      == ["is_supplied", "reads_later_value", "stage_lacks_operation", "unsafe_to_blend"]
    expect traced.json_at("unused") == `["depth"]`
    expect add_account("bo").get("/shaders/1/trace").status() == 404
  })
}

// ## Plans

// The stages of water's wave, moved, texel and glow.
fn placed(planned: Reply) -> List<Text> {
  [2, 3, 4, 5].map(id => planned.text_at("nodes.{id}.placed"))
}

test "a plan moves what the slots have room for, and reports the savings" {
  with_catalog(() => {
    ann = submit_water()
    roomy = ask_plan("slot_limit=3", by: ann)
    expect placed(roomy) == ["object", "corner", "pixel", "pixel"]
    expect roomy.json_at("passed") == "[0,2,3]" and roomy.json_at("is_optimal") == "true"
    expect roomy.json_at("before")
      == `{"per_object":0,"per_corner":0,"per_pixel":31,"total":31000000}`
    expect roomy.json_at("after")
      == `{"per_object":8,"per_corner":1,"per_pixel":22,"total":22001008}`
    expect roomy.int_at("savings") == 8_998_992

    tight = ask_plan("slot_limit=2", by: ann)
    expect placed(tight) == ["object", "pixel", "pixel", "pixel"]
    expect tight.json_at("passed") == "[0,2]" and tight.int_at("savings") == 7_999_992

    refused = ask_plan("slot_limit=1", by: ann)
    expect refused.status() == 422 and refused.text_at("code") == "too_few_slots"
    expect ask_plan("slot_limit=-1", by: ann).status() == 400
    expect ask_plan("slot_limit=3", by: ann, frame: "corners=0&pixels=1").status() == 400
    expect ask_plan("slot_limit=3", by: add_account("bo")).status() == 404
  })
}

// It sways the mesh at the corners and the texture at pixels, so sin(time) is written in both.
fn flag() -> Text {
  shader_json(
    "flag",
    object: "time",
    corner: "position uv",
    nodes: [
      "mesh = #1(time, position) @corner",
      "cloth = #1(time, uv)",
      "texel = sample(cloth.at)",
    ],
    outputs: "position=mesh.at color=texel",
  )
}

test "a calculation that's written in two stages and placed in one is costed and passed once" {
  with_catalog(() => {
    ann = submit_water()
    id = ann.post("/shaders", flag()).int_at("id")
    for slot_limit in [8, 3] {
      planned = ask_plan("slot_limit={slot_limit}", id, by: ann)
      expect planned.json_at("after")
        == `{"per_object":8,"per_corner":2,"per_pixel":20,"total":20002008}`
      expect planned.int_at("passed.size") == 3 and planned.json_at("is_optimal") == "true"

      nodes = json.decode<Placement>(planned.body).nodes
      repeats = nodes.filter_map(node => (copy node.names, copy nodes[try node.same_as].names))
      expect repeats == [(["cloth/wave"], ["mesh/wave"])]
    }

    expect ask_plan("slot_limit=2", id, by: ann).text_at("code") == "too_few_slots"
  })
}

test "work that depends on no input can be done per object, given a slot for its result" {
  with_catalog(() => {
    submit(shader_json(nodes: ["k = one()", "w = sin(k)", "color = sample(w)"], outputs: "color"))
    traced = first_trace()
    expect traced.outputs[0].depends_on.is_empty()
    expect traced.nodes.map(node => (copy node.names[0], node.earliest))
      == [("k", :object), ("w", :object), ("color", :pixel)]

    expect ask_plan("slot_limit=0").int_at("savings") == 0 and plan_at(1, 0).savings == 0
    expect ask_plan("slot_limit=1").int_at("savings") == 10_999_989
    moved = plan_at(0, 1)
    expect moved.savings == 10_999_989
    expect moved.object_slots?.layout == [Spot { id: 1, slot: 0, offset: 0, width: 1 }]
  })
}

test "totals are exact, even if they're too large for a JavaScript number" {
  with_catalog(() => {
    submit(shader_json(object: "x", nodes: chain("dear", 11, from: "x"), outputs: "n11"))
    planned = ask_plan("slot_limit=1", frame: "corners=1&pixels=999999999")
    expect planned.json_at("before.total") == "10999988989000011"
    expect planned.json_at("after.total") == "10999989"
    expect planned.json_at("savings") == "10999988978000022"
  })
}

// ## When the catalog changes

test "a plan follows the catalog as it is now" {
  with_catalog(() => {
    ann = submit_water()
    expect placed(ask_plan("slot_limit=8", by: ann))[1] == "corner"
    record("add", operation_json(2, cost: 5, blend: :unsafe))
    later = ask_plan("slot_limit=8", by: ann)
    expect placed(later)[1] == "pixel" and later.int_at("after.per_pixel") == 27

    id = ann.post("/shaders", flag()).int_at("id")
    record("add", operation_json(2, cost: 5, blend: :safe, earliest: :pixel))
    expect refuses(ask_plan("slot_limit=8", id, by: ann), :stage_lacks_operation, "mesh/moved")
  })
}

// A shader's trace, and a plan under each kind of limit.
fn reports_on(id: Int) -> List<Reply> {
  [
    admin().get("/shaders/{id}/trace"),
    ask_plan("slot_limit=2", id),
    ask_plan("corner_slots=1&object_slots=1", id),
  ]
}

fn confine_noise_to_pixels() {
  record("noise", operation_json(1, cost: 5, blend: :unsafe, earliest: :pixel, width: "4"))
}

test "when an operation loses a stage, a saved shader is only refused if an output needs it there" {
  with_catalog(() => {
    // The group is used at the corners, so its noise is there whether or not it says so.
    (grain, status_of_group): (Text, Int) =
      each(("grain = noise(at)", 201), ("grain = noise(at) @corner", 422))
    group = group_json("grainy", "at", ["twice = add(at, at)", grain], "twice grain")
    expect add_account("bo").post("/groups", group).int_at("id") == 1

    nodes: List<Text> = [
      "g = #1(uv) @corner",
      "wave = sin(time)",
      "moved = add(g.twice, wave)",
      "texel = sample(moved)",
    ]
    smooth_and_grainy = ["color=texel", "color=texel grain=g.grain"].map(
      outputs => shader_json(object: "time:1", corner: "uv:2", nodes: nodes, outputs: outputs)
    )
    expect smooth_and_grainy.map(body => admin().post("/shaders", body).int_at("id")) == [1, 2]

    before = reports_on(1).map(reply => copy reply.body)
    confine_noise_to_pixels()
    expect reports_on(1).map(reply => copy reply.body) == before
    expect admin().get("/shaders/1/trace").json_at("unused") == `["g/grain"]`
    expect ask_plan("slot_limit=2").int_at("savings") == 8_998_992

    for reply in reports_on(2) + smooth_and_grainy.map(body => admin().post("/shaders", body)) {
      expect refuses(reply, :stage_lacks_operation, "g/grain")
    }

    expect admin().post("/groups", group).status() == status_of_group
  })
}

test "a refusal for a lost stage names the repeat that's needed, and ends once the stage is back" {
  with_catalog(() => {
    repeats: List<Text> = ["x = noise(uv) @corner", "y = noise(uv) @corner"]
    submit(shader_json(corner: "uv:2", nodes: each(repeats, repeats.reversed()), outputs: "y"))
    expect first_trace().unused == ["x"]
    before = reports_on(1)
    expect before.all(reply => reply.status() == 200)

    confine_noise_to_pixels()
    expect reports_on(1).all(reply => refuses(reply, :stage_lacks_operation, "y"))

    record_catalog()
    expect reports_on(1).map(reply => copy reply.body) == before.map(reply => copy reply.body)
  })
}

// Nodes that give a width of their own.
import json
import keys
import server/scenarios
import ../notation { group_json, operation_json, shader_json }
import ../packing { Spot }
import ../report { Placement }
import ./helpers {
  admin, ask_plan, fake_keys, is_refused_at, moved_to, plan_at, record, spots, submit, submit_group,
  traced_widths, with_catalog,
}

with scenarios
with Keys, keys.KeyChecks = fake_keys()

// Samples x and y, given as "x" or "x:2", which each transform uv.
fn submit_two_layers(x: Str, y: Str, id: Int = 1) {
  nodes: List<Text> = [
    "{x} = transform(a, uv)",
    "{y} = transform(b, uv)",
    "p = sample(x)",
    "q = sample(y)",
  ]
  submit(shader_json(object: "a:4 b:4", corner: "uv:2", nodes: nodes, outputs: "p q"), id)
}

// What moves to the corners, what that saves, and the layout there.
fn outcome_at(corner: Int, object: Int, id: Int = 1) -> (Text, Int, Text) {
  planned = plan_at(corner, object, id)
  (moved_to(:corner, planned).join(" "), planned.savings, spots(planned, planned.corner_slots))
}

test "nodes' own widths make room in their shader alone, and count for nothing under slot_limit" {
  with_catalog(() => {
    catalog = admin().get("/operations").body
    submit_two_layers("x:2", "y:2")
    expect outcome_at(1, 2) == ("x y", 15_984_000, "x 0.0, y 0.2")

    submit_two_layers("x", "y", id: 2)
    expect outcome_at(1, 2, id: 2) == ("", 0, "uv 0.0")
    for id in [1, 2] {
      for (limit, savings) in [(3, 0), (4, 15_984_000)] {
        counted = json.decode<Placement>(ask_plan("slot_limit={limit}", id).body)
        expect counted.savings == savings and counted.is_optimal
      }
    }

    listed = admin().get("/operations")
    expect listed.body == catalog
    expect listed.text_at("items.8.name") == "transform" and listed.int_at("items.8.width") == 4
  })
}

fn record_transform(width: Int) {
  record("transform", operation_json(2, cost: 8, blend: :safe_if_one_varies, width: "{width}"))
}

test "a node that gives no width has its operation's, as the catalog has it now" {
  with_catalog(() => {
    submit_two_layers("x:2", "y")
    expect traced_widths() == "a:4 uv:2 x:2 p:4 b:4 y:4 q:4"
    fetched = admin().get("/shaders/1")
    expect fetched.int_at("nodes.0.width") == 2 and fetched.json_at("nodes").count("width") == 1
    expect outcome_at(1, 2) == ("x", 7_992_000, "uv 0.0, x 0.2")
    expect outcome_at(2, 2) == ("x y", 15_984_000, "x 1.0, y 0.0")

    record_transform(16)
    expect traced_widths() == "a:4 uv:2 x:2 p:4 b:4 y:16 q:4"
    expect outcome_at(2, 2) == ("x", 7_992_000, "uv 0.0, x 0.2")

    record_transform(4)
    expect plan_at(2, 2).nodes.map(node => node.width) == [4, 2, 2, 4, 4, 4, 4]
  })
}

test "a node's width replaces that of its widest input, and counts for its readers' own" {
  with_catalog(() => {
    nodes: List<Text> = [
      "x:2 = transform(a, uv)",
      "s = add(x, shift)",
      "t = add(x, k)",
      "u:1 = mul(uv, a)",
    ]
    submit(shader_json(object: "a:4 shift:2 k:3", corner: "uv:2", nodes: nodes, outputs: "s t u"))
    expect traced_widths() == "a:4 uv:2 x:2 shift:2 s:2 k:3 t:3 u:1"
    expect outcome_at(1, 3) == ("x u", 8_991_000, "x 0.0, u 0.2")
    expect outcome_at(2, 3) == ("x s t u", 10_989_000, "s 1.0, t 0.0, u 0.3")
  })
}

test "a node can be wider than its operation" {
  with_catalog(() => {
    submit(
      shader_json(object: "l:3", corner: "n:3", nodes: ["d:9 = dot(n, l) @corner"], outputs: "d")
    )
    expect is_refused_at(2, 1)
    expect ask_plan("corner_slots=2&object_slots=1")
      .contains("takes 3 corner slots and 1 object slot.")
    planned = plan_at(3, 1)
    expect planned.savings == 0
    expect planned.corner_slots?.layout == [Spot { id: 2, slot: 0, offset: 0, width: 9 }]
  })
}

test "a node's width holds in each use of its group, however deep" {
  with_catalog(() => {
    inner = submit_group(group_json("inner", "m uv", ["x:2 = transform(m, uv)"], "out=x"))
    expect admin().get("/groups/{inner}").int_at("nodes.0.width") == 2
    outer = submit_group(
      group_json("outer", "m uv", ["at = #{inner}(m, uv)", "p = sample(at.out)"], "out=p")
    )

    uses = List.filled_by(4, at => "use{at} = #{outer}(m{at}, uv)")
    outputs = "out0=use0.out out1=use1.out out2=use2.out out3=use3.out"
    submit(
      shader_json(object: "m0:4 m1:4 m2:4 m3:4", corner: "uv:2", nodes: uses, outputs: outputs)
    )
    for (corner, moved, savings) in [(2, 4, 31_968_000), (1, 1, 7_992_000)] {
      planned = plan_at(corner, 4)
      expect moved_to(:corner, planned).size == moved and planned.savings == savings
    }
  })
}

// ## Repeats that differ in width

test "a calculation that's written twice with two widths is costed and passed once, at the wider" {
  with_catalog(() => {
    (x, y) = each(("x:2", "y"), ("x", "y:2"), ("x:2", "y:4"))
    nodes: List<Text> = [
      "{x} = transform(a, uv)",
      "{y} = transform(a, uv)",
      "p = sample(x)",
      "q = add(y, y)",
    ]
    submit(shader_json(object: "a:4", corner: "uv:2", nodes: nodes, outputs: "p q y"))
    expect traced_widths().starts_with("a:4 uv:2 x=y:4 ")
    expect ask_plan("slot_limit=2").int_at("before.per_pixel") == 8 + 20 + 1

    planned = plan_at(1, 1)
    expect planned.savings == 7_992_000 and planned.passed == [0, 2]
    expect planned.corner_slots?.layout == [Spot { id: 2, slot: 0, offset: 0, width: 4 }]
  })
}

test "a wider repeat doesn't widen a node's readers, nor the node itself if it's unused" {
  with_catalog(() => {
    nodes: List<Text> = [
      "x:2 = transform(a, uv)",
      "y:9 = transform(a, uv)",
      "s = add(x, uv)",
      "t = add(uv, y)",
    ]
    (outputs, traced) = each(("s t", "a:4 uv:2 x=y:9 s:2 t:9"), ("s", "a:4 uv:2 x:2 s:2"))
    submit(shader_json(object: "a:4", corner: "uv:2", nodes: nodes, outputs: outputs))
    expect traced_widths() == traced
  })
}

test "twins keep their own widths, and one joins the other only if there's room for the wider" {
  with_catalog(() => {
    nodes: List<Text> = ["x:2 = transform(a, uv) @corner", "y:9 = transform(a, uv)"]
    submit(shader_json(object: "a:4", corner: "uv:2", nodes: nodes, outputs: each("x y", "y x")))
    expect traced_widths().contains("x:2") and traced_widths().contains("y:9")
    expect outcome_at(each(1, 2), 1) == ("", 0, "uv 0.0, x 0.2")

    joined = plan_at(3, 1)
    expect joined.savings == 8_000_000 and joined.nodes[3].same_as == 2
    expect joined.nodes[2..].map(node => node.width).sorted() == [2, 9]
    expect joined.corner_slots?.layout == [Spot { id: 2, slot: 0, offset: 0, width: 9 }]
  })
}

// Plans under two limits, and the layouts that they give.
import keys
import server/scenarios
import ../notation { group_json, operation_json, shader_json }
import ../packing { Slots, Spot }
import ./helpers {
  ask_plan, fake_keys, is_refused_at, moved_to, plan_at, record, spots, submit, submit_group,
  traced_widths, with_catalog, with_server,
}

with scenarios
with Keys, keys.KeyChecks = fake_keys()

test "each kind of value is packed in its own slots, and slot_limit still counts values" {
  with_server(() => {
    submit(
      shader_json(object: "m:9 t:1 k", corner: "a:3 b:2 c:1 d:2 e:3", outputs: "a b c d e m t k")
    )
    planned = plan_at(3, 5)
    expect planned.savings == 0 and planned.corner_slots?.used == 3
    expect spots(planned, planned.corner_slots) == "a 0.0, b 2.0, c 0.3, d 2.2, e 1.0"
    expect ask_plan("corner_slots=3&object_slots=5").json_at("object_slots")
      == `{"limit":5,"used":5,"layout":[{"id":5,"slot":0,"offset":0,"width":9},`
        + `{"id":6,"slot":4,"offset":0,"width":1},{"id":7,"slot":3,"offset":0,"width":4}]}`
    expect is_refused_at(2, 5) and is_refused_at(3, 4)

    counted = ask_plan("slot_limit=8")
    expect counted.int_at("slot_limit") == 8 and not counted.body.contains("_slots")
    expect ask_plan("slot_limit=7").text_at("code") == "too_few_slots"
  })
}

test "no value is split to make a shader fit" {
  with_server(() => {
    submit(shader_json(corner: "a:3 b:3 c:3 d:3", outputs: "a b c d"))
    planned = plan_at(4, 0)
    expect is_refused_at(3, 0)
      and spots(planned, planned.corner_slots) == "a 0.0, b 1.0, c 2.0, d 3.0"
  })
}

test "work moves to make narrower values, and a refusal says what each kind takes as it's written" {
  with_catalog(() => {
    submit(
      shader_json(
        object: "l:3",
        corner: "n:3 p:3",
        nodes: ["x = dot(n, l)", "y = dot(p, l)", "a = sin(x)", "b = sin(y)"],
        outputs: "a b",
      )
    )
    planned = plan_at(1, 1)
    expect planned.savings == 3_996_000 and spots(planned, planned.corner_slots) == "x 0.0, y 0.1"
    expect is_refused_at(0, 1)
    expect ask_plan("corner_slots=0&object_slots=1")
      .contains("takes 2 corner slots and 1 object slot.")
  })
}

test "the room goes to the work that saves most, by the widths in the catalog as it is now" {
  with_catalog(() => {
    nodes: List<Text> = [
      "m = mul(uv, big)", "a = add(m, big)", "b = mul(uv, small)", "c = dot(uv, small)",
    ]
    submit(shader_json(object: "big:4 small:2", corner: "uv:2", nodes: nodes, outputs: "uv a b c"))
    expect traced_widths() == "uv:2 big:4 m:4 a:4 small:2 b:2 c:1"

    for (corner, moved, savings, layout) in [
      (1, "c", 1_998_000, "uv 0.0, c 0.2"),
      (2, "m a c", 3_996_000, "uv 1.0, a 0.0, c 1.2"),
      (3, "m a b c", 4_995_000, "uv 1.0, a 0.0, b 1.2, c 2.0"),
    ] {
      planned = plan_at(corner, 2)
      expect moved_to(:corner, planned).join(" ") == moved and planned.savings == savings
      expect spots(planned, planned.corner_slots) == layout
    }

    record("dot", operation_json(2, cost: 2, blend: :safe_if_one_varies))
    wider = plan_at(1, 2)
    expect wider.nodes[6].width == 4
      and moved_to(:corner, wider) == ["b"]
      and wider.savings == 999_000
  })
}

test "work on per-object values goes to whichever kind of slot has room" {
  with_catalog(() => {
    submit(
      shader_json(object: "t:1 k:3", nodes: ["s = sin(t)", "u = add(t, t)"], outputs: "t k s u")
    )
    expect plan_at(0, 1).nodes.all(node => node.placed == node.written)

    blended = plan_at(8, 1)
    expect moved_to(:corner, blended) == ["u"] and moved_to(:object, blended).is_empty()
    expect blended.savings == 999_000

    roomy = plan_at(0, 2)
    expect moved_to(:object, roomy) == ["s", "u"] and roomy.savings == 8_999_991
    expect spots(roomy, roomy.object_slots) == "t 0.3, k 0.0, s 1.0, u 1.1"
  })
}

test "a value that's written at the corners can give up its corner slot, and is laid out once" {
  with_catalog(() => {
    submit(
      shader_json(
        object: "time:3",
        nodes: ["x = sin(time) @corner", "y = sin(time)"],
        outputs: "x y",
      )
    )
    planned = plan_at(0, 1)
    expect moved_to(:object, planned) == ["x", "y"] and planned.nodes[2].same_as == 1
    expect planned.savings == 8_007_992
    expect planned.object_slots?.layout == [Spot { id: 1, slot: 0, offset: 0, width: 3 }]
    expect planned.corner_slots == Slots { limit: 0, used: 0, layout: [] }
  })
}

test "a shader is made to fit fewer corner slots at a loss, and is refused if it can't be" {
  with_catalog(() => {
    submit(shader_json(corner: "a:3 b:3", nodes: ["sum = add(a, b)"], outputs: "sum"))
    replies = [2, 1, 0].map(
      corner => ask_plan("corner_slots={corner}&object_slots=0", frame: "corners=3000&pixels=1000")
    )
    expect replies[0].int_at("savings") == 0 and replies[1].int_at("savings") == -2_000
    expect replies[2].status() == 422 and replies[2].text_at("code") == "too_few_slots"
    expect replies[2].contains("takes 2 corner slots and 0 object slots.")
  })
}

test "as many of a group's 30 uses move as the corner slots have room for" {
  with_catalog(() => {
    layer: List<Text> = ["m = mul(uv, tiling)", "a = add(m, shift)", "texel = sample(a)"]
    group = submit_group(group_json("layer", "uv tiling shift", layer, "texel"))
    var nodes = List<Text>(), object_inputs = "", sum = "use0.texel"
    for at in 0..30 {
      object_inputs.add(" tiling{at}:2 shift{at}:2")
      nodes.push("use{at} = #{group}(uv, tiling{at}, shift{at})")
      if at == 0 { continue }
      nodes.push("sum{at} = add({sum}, use{at}.texel)")
      sum = "sum{at}"
    }

    submit(shader_json(object: object_inputs, corner: "uv:2", nodes: nodes, outputs: sum))
    for (corner, uses, savings) in [
      (8, 15, 29_970_000),
      (14, 27, 53_946_000),
      (15, 30, 59_940_000),
    ] {
      planned = plan_at(corner, 30)
      expect moved_to(:corner, planned).size == 2 * uses and planned.savings == savings
      expect spots(planned, planned.corner_slots).contains("uv") == (uses < 30)
    }

    expect is_refused_at(15, 29)
  })
}

test "a plan takes slot_limit alone, or both of the other limits" {
  with_server(() => {
    submit(shader_json(corner: "uv:2", outputs: "uv"))
    for limits in [
      "",
      "corner_slots=1",
      "object_slots=1",
      "slot_limit=1&corner_slots=1",
      "slot_limit=1&object_slots=1",
      "slot_limit=1&corner_slots=1&object_slots=1",
      "slot_limit=&corner_slots=1&object_slots=1",
      "corner_slots=-1&object_slots=1",
      "corner_slots=1&object_slots=-1",
    ] {
      expect ask_plan(limits).status() == 400
    }

    expect plan_at(1 << 56, 1 << 56).corner_slots?.used == 1
  })
}

// Materials of many layers, whose searches are the likeliest to be cut short.
import json
import keys
import server/scenarios
import ../definition { Input }
import ../layers { Layer, layer }
import ../notation { parse_inputs }
import ../report { Placement }
import ./helpers { admin, ask_plan, fake_keys, first_trace, with_catalog }

with scenarios
with Keys, keys.KeyChecks = fake_keys()

fn submit_material(kinds: [Layer], count: Int, calculations: Int, shared_inputs: [Input] = []) {
  material = layers.material(shared_inputs, kinds, count)
  expect material.nodes.size == calculations
  expect admin().post("/shaders", json.encode(material)).int_at("id") == 1
}

// The plan's nodes have to have the same ids as the trace's.
fn savings_at(limits: Str) -> Int {
  reply = ask_plan(limits)
  expect reply.status() == 200
  planned = json.decode<Placement>(reply.body)
  expect planned.nodes.map(node => (node.id, copy node.names, copy node.inputs))
    == first_trace().nodes.map(node => (node.id, copy node.names, copy node.inputs))
  planned.savings
}

fn products_and_waves() -> List<Layer> {
  [
    layer("a b c", ["ab = mul(a, b)", "x = add(ab, c)", "ac = mul(a, c)", "y = add(ac, b)"], "x y"),
    layer("q", ["v = sin(q)", "x = mul(v, v)", "y = mul(q, q)"], "x y"),
  ]
}

test "a material of 16 layers and two outputs gets a plan at every limit that it can fit" {
  with_catalog(() => {
    submit_material(products_and_waves(), 16, calculations: 118)
    expect [26, 25, 24].map(limit => savings_at("slot_limit={limit}"))
      == [51_999_948, 41_999_958, 31_999_968]
    expect ask_plan("slot_limit=23").status() == 422

    savings = [24, 25, 26, 27, 28].map(limit => savings_at("corner_slots=8&object_slots={limit}"))
    expect savings[0] == 39_991_968 and savings[4] == 75_995_928 and savings.is_sorted()
  })
}

test "a material of 12 layers and two outputs gets a plan at the tightest limits that it can fit" {
  with_catalog(() => {
    submit_material(products_and_waves(), 12, calculations: 88)
    expect savings_at("corner_slots=8&object_slots=18") == 29_993_976
    expect savings_at("corner_slots=8&object_slots=19") == 38_994_966
  })
}

test "each further slot adds to the savings of a material whose layers share an input" {
  with_catalog(() => {
    kinds = [
      layer("p s", ["v = mul(p, time)", "x = mul(s, v)", "y = transform(v, s)"], "x y"),
      layer("q", ["x = sin(q)", "y = mul(q, q)"], "x y"),
    ]

    submit_material(kinds, 16, calculations: 102, shared_inputs: parse_inputs(:object, "time"))
    expect [24, 25, 26, 27].map(limit => savings_at("slot_limit={limit}"))
      == [79_999_920, 88_999_911, 97_999_902, 106_999_893]
  })
}

test "a material of 20 layers and three outputs gets its best savings under two limits" {
  set_time_limit(2m)
  with_catalog(() => {
    kinds = [
      layer(
        "p:4 s:1",
        ["w = sin(s)", "m = mul(p, w)", "x = add(m, w)", "a = add(p, s)", "y = sin(a)"],
        "x y",
      ),
      layer(
        "p:4 s:2",
        ["v = mul(s, n)", "x = sin(s)", "y = mul(v, time)", "z:2 = transform(p, v)"],
        "x y z",
      ),
    ]

    shared_inputs = parse_inputs(:corner, "n:3") + parse_inputs(:object, "time:1")
    submit_material(kinds, 20, calculations: 187, shared_inputs: shared_inputs)
    expect ask_plan("slot_limit=999").int_at("before.total") == 1_417_000_000
    expect savings_at("corner_slots=16&object_slots=32") == 217_897_884
    expect savings_at("corner_slots=10&object_slots=36") == 257_939_802
    expect savings_at("corner_slots=11&object_slots=36") == 258_938_802
  })
}

import random
import ./definition { Input }
import ./expand
import ./flatten { Library }
import ./layers
import ./model
import ./operation { Operation, Stage }
import ./passing { Passed }
import ./rules
import ./samples {
  add, apply, frame, input, mul, network_with_random_widths, random_shader, repetitive_shader,
  square, swizzle, usual_or_random_frame,
}

fn sum_of_two_corner_inputs() -> Network {
  var shader = Network()
  (a, b) = (input(edit shader, "a", :corner), input(edit shader, "b", :corner))
  shader.add_output("color", apply(edit shader, add, [a, b]))
  shader
}

test "the savings are what the frame cost, less what it will" {
  proposed = propose(sum_of_two_corner_inputs(), :in_all(2), frame)
  expect (proposed.before.total, proposed.after.total, proposed.savings) == (10_000, 100, 9_900)
  expect proposed.is_optimal
}

test "a shader that takes too many slots is made to fit, even at a loss" {
  dense = Workload { ..frame, corners: 15_000 }
  expect propose(sum_of_two_corner_inputs(), :in_all(2), dense).savings == 0
  expect propose(sum_of_two_corner_inputs(), :in_all(1), dense).savings == -5_000
  expect propose(sum_of_two_corner_inputs(), :in_all(0), dense) fails NoFit {
    as_written: Taken { in_all: 2, corner: 2, object: 0 },
    is_certain: true,
  }
}

test "a shader is left alone if moving its work saves nothing" {
  var shader = Network()
  shader.add_output("color", apply(edit shader, swizzle, [input(edit shader, "uv", :corner)]))
  expect propose(shader, :in_all(8), frame).plan.stages == [:corner, :pixel]
}

test "work that several nodes come to share is paid for once, and takes one slot" (seed: u32) {
  var rng = random.new(seed)
  shader = repetitive_shader(edit rng, 1 + rng.below(5), uses: 2 + rng.below(2))
  workload = usual_or_random_frame(edit rng)

  rivals = model.placements(shader).map(stages => {
    (model.slots(shader, stages) else panic("it's legal"), model.cost(shader, stages, workload))
  })

  for slot_limit in 0..=shader.nodes.size {
    lowest = rivals.filter(((slots, _)) => slots <= slot_limit).map(((_, cost)) => cost).min()
    proposed = propose(shader, :in_all(slot_limit), workload) catch no_fit {
      expect no_fit.is_certain and lowest is none
      continue
    }

    stages = proposed.plan.stages
    expect proposed.after.total == model.cost(shader, stages, workload)
    expect proposed.plan.passed.size == model.slots(shader, stages)
    expect proposed.is_optimal and proposed.after.total == lowest
    expect draw(shader, stages) == draw(shader, rules.written_stages(shader))
  }
}

test "under two limits, a plan is the cheapest that can be packed, and has the model's layouts" (
  seed: u32,
) {
  var rng = random.new(seed)
  drawn = if rng.below(2) == 0 {
    random_shader(edit rng, rng.below(12))
  } else {
    repetitive_shader(edit rng, 1 + rng.below(5), uses: 2)
  }

  shader = network_with_random_widths(edit rng, drawn)
  expect_cheapest_layouts(edit rng, shader)
}

test "a plan is the cheapest that can be packed, even if nodes that come to share a value differ in width" {
  var rng = random.new(each(0..8))
  for _ in 0..50 {
    drawn = repetitive_shader(edit rng, 1 + rng.below(4), uses: 2 + rng.below(2))
    shader = network_with_random_widths(edit rng, drawn, may_give: true)
    expect_cheapest_layouts(edit rng, shader)
  }
}

fn expect_cheapest_layouts(edit rng: random.Rng, shader: Network) {
  workload = usual_or_random_frame(edit rng)

  written = rules.written_stages(shader)
  for (corner, object), lowest in model.lowest_costs_by_kind(shader, workload) {
    proposed = propose(shader, :by_kind(corner, object), workload) catch no_fit {
      expect no_fit.is_certain and lowest is none
      expect (no_fit.as_written.corner, no_fit.as_written.object)
        == model.slots_by_kind(shader, written)
      continue
    }

    stages = proposed.plan.stages
    expect proposed.is_optimal and proposed.after.total == lowest
    expect proposed.after.total == model.cost(shader, stages, workload)
    expect proposed.plan.corner_slots == model.laid_out(shader, stages, :corner, corner)
    expect proposed.plan.object_slots == model.laid_out(shader, stages, :object, object)
    expect draw(shader, stages) == draw(shader, written)
  }
}

test "the repetitive shaders often have work to share" {
  var rng = random.new(1), sharing = 0
  for _ in 0..100 {
    shader = repetitive_shader(edit rng, 4, uses: 2)
    if Set.of(model.work(shader, rules.earliest_stages(shader))).size < shader.nodes.size {
      sharing += 1
    }
  }

  expect sharing > 30
}

test "a material of up to 20 layers gets its cheapest plan, however many outputs it has" (
  seed: u32,
) {
  set_time_limit(5m)
  expect_cheapest_material(seed)
}

test "forty fixed materials of up to 20 layers get their cheapest plans" {
  set_time_limit(5m)
  expect_cheapest_material(u32(each(0..40)))
}

fn expect_cheapest_material(seed: u32) {
  var rng = random.new(seed)
  operations = [add, mul, square].map(applied => Operation { ..copy applied, cost: rng.below(20) })
  known = Library {
    operations: Map.of(operations + [samples.sample], each => (copy each.name, each)),
    groups: Map(),
  }

  common =
    List.filled_by(rng.below(3), at => Input { name: "shared{at}", stage: Stage.all[rng.below(2)] })

  kinds = List.filled_by(1 + rng.below(4), _ => layers.random_layer(edit rng, common, operations))
  alone = kinds.map(kind => expand.shader(layers.material(common, [kind], 1), known).network)
  count = if rng.below(4) == 0 { 1 + rng.below(20) } else { 20 }
  best = model.savings_by_slots(
    List.filled_by(count, at => copy alone[at % alone.size]),
    common.map(each => Text(each.name)),
    frame,
  )

  material =
    layers.material(common, kinds, count, max_outputs: if rng.below(5) == 0 { 1 } else { 32 })
  shader = expand.shader(material, known).network
  slots = best.keys().sorted()
  for limit in [slots[0] - 1, slots[0], slots[slots.size / 4], slots[rng.below(slots.size)]] {
    most =
      best.filter_map((taken, savings) => if taken <= limit { some(savings) } else { none }).max()
    proposed = propose(shader, :in_all(limit), frame) catch _ {
      expect most is none
      continue
    }

    expect proposed.savings == most
  }
}

// So no shader that's accepted is too large to plan. It can have 128 inputs beside its nodes.
expect definition.max_nodes + 128 <= estimate.max_costed_nodes

// ## Drawing
// The arithmetic is modulo a prime, so that blending is exact and two pictures can be compared.

const prime = 1_000_003
const weights = [7, 11, prime - 17]  // One pixel's share of each corner. They add up to 1.

// Works out the shader's outputs at one pixel. Each node gets its value at the three corners, and
// then at the pixel.
fn draw(shader: Network, stages: [Stage]) -> List<Int> {
  var values = List<List<Int>>()
  for at, node in shader.nodes {
    in_place = List.filled_by(4, place => {
      from = if stages[at] == :object { 0 } else { place }
      arguments = node.inputs.map(input => values[input][from])
      :calculation(applied) = node.kind else return (at + 2) * (from + 3).pow(at + 2)
      match applied.name {
        "add" => (arguments[0] + arguments[1]) % prime
        "mul" => arguments[0] * arguments[1] % prime
        "square" => arguments[0] * arguments[0] % prime
        "swizzle" => arguments[0]
        "slope" => if stages[at] == :pixel { arguments[0] } else { 0 }
        else => panic("an unknown operation")
      }
    })

    blended = [0, 1, 2].sum(corner => in_place[corner] * weights[corner]) % prime
    values.push(if stages[at] == :corner { in_place[..3] + [blended] } else { in_place })
  }

  shader.outputs.map(output => values[output.node][3])
}

test "drawing notices an unsafe move" {
  var shader = Network()
  uv = input(edit shader, "uv", :corner)
  shader.add_output("color", apply(edit shader, samples.mul, [uv, uv]))
  expect draw(shader, [:corner, :corner]) != draw(shader, [:corner, :pixel])
}

test "a plan never changes the picture" {
  var rng = random.new(2), improved = 0
  for _ in 0..300 {
    shader = random_shader(edit rng, rng.below(40))
    written = rules.written_stages(shader)
    slot_limit = Passed(shader, written).values.size + rng.below(8)
    proposed = propose(shader, :in_all(slot_limit), frame)
    expect draw(shader, proposed.plan.stages) == draw(shader, written)
    expect model.is_legal(shader, proposed.plan.stages, slot_limit)
    expect proposed.savings
      == model.cost(shader, written, frame) - model.cost(shader, proposed.plan.stages, frame)
    if proposed.savings > 0 { improved += 1 }
  }

  expect improved > 200
}

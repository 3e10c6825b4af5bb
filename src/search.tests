import random
import ./model
import ./operation { Operation }
import ./passing { Passed }
import ./rules
import ./samples {
  add, apply, frame, input, network_with_random_widths, operation_with_width, random_frame,
  random_shader, random_width, repetitive_shader, square, usual_or_random_frame,
}

test "the last slot goes to the work that saves most" {
  var shader = Network()
  time = input(edit shader, "time", :object)
  shader.add_output("raw", time)
  for cost in [5, 9, 7] {
    shader.add_output("out", apply(edit shader, Operation { ..copy square, cost }, [time]))
  }

  expect cheapest(shader, :in_all(2), frame).stages == [:object, :pixel, :object, :pixel]
  expect cheapest(shader, :in_all(0), frame) == Outcome { stages: none, is_exact: true }
}

test "moves that only fit together are found" {
  var shader = Network()
  time = input(edit shader, "time", :object)
  (wave, doubled) = (apply(edit shader, square, [time]), apply(edit shader, add, [time, time]))
  sum = apply(edit shader, add, [wave, doubled])
  shader.add_output("a", apply(edit shader, square, [sum]))
  shader.add_output("b", apply(edit shader, add, [sum, sum]))
  expect cheapest(shader, :in_all(1), frame).stages
    == [:object, :object, :object, :object, :pixel, :pixel]
}

test "work stays at pixels if a mesh has more corners than pixels" {
  var shader = Network()
  uv = input(edit shader, "uv", :corner)
  shader.add_output("color", apply(edit shader, add, [uv, uv]))
  expect cheapest(shader, :in_all(8), Workload { ..frame, corners: 20_000 }).stages
    == [:corner, :pixel]
}

test "the search finds what trying every placement does" {
  var rng = random.new(each(0..8))
  for _ in 0..100 {
    shader = random_shader(edit rng, rng.below(8))
    slot_limit = rng.below(6)
    workload = usual_or_random_frame(edit rng, most_runs: 5)

    found = cheapest(shader, :in_all(slot_limit), workload)
    expect found.is_exact
    expect found.stages.map(stages => model.cost(shader, stages, workload))
      == model.lowest_cost(shader, slot_limit, workload)
    if found.stages is some(stages) { expect model.is_legal(shader, stages, slot_limit) }
  }
}

// The claims would hold of a search that never called itself exact, so this also expects that it
// is.
test "on larger shaders, an exact search is the cheapest for every slot limit" (seed: u32) {
  var rng = random.new(seed)
  shader = random_shader(edit rng, 8 + rng.below(23), reach: 2 + rng.below(12))
  expect_cheapest(edit rng, shader)
}

test "on shaders with twins, an exact search is the cheapest for every slot limit" (seed: u32) {
  var rng = random.new(seed)
  shader = repetitive_shader(edit rng, 3 + rng.below(5), uses: 2)
  expect_cheapest(edit rng, shader)
}

fn expect_cheapest(edit rng: random.Rng, shader: Network) {
  placements = model.placements(shader)
  slots = placements.map(stages => model.slots(shader, stages) else panic("it's legal"))
  for workload in [frame, random_frame(edit rng)] {
    costs = placements.map(stages => model.cost(shader, stages, workload))
    for slot_limit in 0..=(slots.max() else 0) {
      lowest = List
        .filled_by(costs.size, at => at)
        .filter(at => slots[at] <= slot_limit)
        .map(at => costs[at])
        .min()
      full = cheapest(shader, :in_all(slot_limit), workload)
      expect full.is_exact
      for found in [full, cheapest(shader, :in_all(slot_limit), workload, effort: rng.below(100))] {
        if found.stages is some(stages) { expect model.is_legal(shader, stages, slot_limit) }
        if found.is_exact {
          expect found.stages.map(stages => model.cost(shader, stages, workload)) == lowest
        }
      }
    }
  }
}

test "under two limits, an exact search is the cheapest, and any search finds a fit if it's written so" (
  seed: u32,
) {
  set_time_limit(10m)  // A few shaders have a great many placements for the model to try.

  var rng = random.new(seed)
  drawn = if rng.below(2) == 0 {
    random_shader(edit rng, 8 + rng.below(23), reach: 2 + rng.below(12))
  } else {
    repetitive_shader(edit rng, 3 + rng.below(5), uses: 2)
  }

  shader = network_with_random_widths(edit rng, drawn)
  as_written = model.slots_by_kind(shader, rules.written_stages(shader))
  for (corner, object) in compare_under_two_limits(edit rng, shader) {
    expect as_written.0 > corner or as_written.1 > object
  }
}

// Here a hurried search can lose the placement that was written, which `propose` then falls back
// on.
test "when twins differ in width, an exact search is the cheapest, and any search's answer fits" (
  seed: u32,
) {
  set_time_limit(10m)

  var rng = random.new(seed)
  drawn = repetitive_shader(edit rng, 3 + rng.below(5), uses: 2)
  shader = network_with_random_widths(edit rng, drawn, may_give: true)
  _ = compare_under_two_limits(edit rng, shader)
}

// Compares a full search and a hurried one with the model. Returns the limits at which either of
// them found nothing.
fn compare_under_two_limits(edit rng: random.Rng, shader: Network) -> List<(Size, Size)> {
  var refused = List<(Size, Size)>()
  for (corner, object), lowest in model.lowest_costs_by_kind(shader, frame) {
    full = cheapest(shader, :by_kind(corner, object), frame)
    expect full.is_exact
    for found in [full, cheapest(shader, :by_kind(corner, object), frame, effort: rng.below(100))] {
      if found.stages is some(stages) {
        taken = model.slots_by_kind(shader, stages)
        expect taken.0 <= corner and taken.1 <= object
      } else {
        refused.push((corner, object))
      }

      if found.is_exact {
        expect found.stages.map(stages => model.cost(shader, stages, frame)) == lowest
      }
    }
  }

  refused
}

// Each term can go in either kind of slot, so there's a best plan for every way to divide them.
test "a generous limit on one kind of slot doesn't cut the search short" {
  var rng = random.new(5), shader = Network()
  for at in 0..100 {
    given = input(edit shader, "in{at}", :object, 1)
    applied = operation_with_width(
      Operation { ..copy add, cost: 1 + rng.below(999) },
      :fixed(random_width(edit rng)),
    )
    shader.add_output("term", apply(edit shader, applied, [given, given]))
    shader.add_output("raw", given)
  }

  dear_objects = Workload { objects: 100, corners: 1, pixels: 10_000 }
  expect cheapest(shader, :by_kind(8, 1_000), dear_objects).is_exact
  expect cheapest(shader, :by_kind(1_000, 40), frame).is_exact
}

test "a search that's cut short says so, and its answer is still legal" {
  var rng = random.new(1), inexact = 0
  for _ in 0..100 {
    shader = random_shader(edit rng, 30)
    slot_limit = Passed(shader, rules.written_stages(shader)).values.size + rng.below(3)
    hurried = cheapest(shader, :in_all(slot_limit), frame, effort: 60)
    stages = hurried.stages else panic("it fits as it's written")
    expect model.is_legal(shader, stages, slot_limit)
    if hurried.is_exact {
      expect hurried == cheapest(shader, :in_all(slot_limit), frame)
    } else {
      inexact += 1
    }
  }

  expect inexact > 20
}

// Each cluster has to move whole, so that its eight inputs give up their slots for one. Its two
// last calculations could move too, but there's no slot for that.
test "a hurried search finds a fit that takes long runs of moves" {
  var rng = random.new(3), shader = Network()
  for cluster in 0..8 {
    var values = List.filled_by(8, at => input(edit shader, "in{cluster}_{at}", :object))
    for _ in 0..40 {
      inputs = List.filled_by(2, _ => values[rng.below(values.size)])
      values.push(apply(edit shader, Operation { ..copy add, cost: 1 + rng.below(20) }, inputs))
    }

    var sum = values[0]
    for value in values[1..] { sum = apply(edit shader, add, [sum, value]) }
    shader.add_output("a", apply(edit shader, square, [sum]))
    shader.add_output("b", apply(edit shader, add, [sum, sum]))
  }

  stages =
    cheapest(shader, :in_all(8), frame, effort: 50_000).stages else panic("eight slots fit it")
  expect model.is_legal(shader, stages, 8) and stages.count(stage => stage == :pixel) == 16
}

test "a hurried search still finds a fit for a shader with twins that fits as it's written" (
  seed: u32,
) {
  var rng = random.new(seed)
  shader = repetitive_shader(edit rng, 30, uses: 3)
  slot_limit = Passed(shader, rules.written_stages(shader)).values.size
  stages = cheapest(shader, :in_all(slot_limit), frame, effort: 200).stages else panic("it fits")
  expect model.is_legal(shader, stages, slot_limit)
}

test "thinning bounds its bands, and keeps what fits apart from what doesn't" {
  amounts = [-2, -1, 0, 1, 0]
  for spare in [amounts.map(amount => (amount, 0)), amounts.map(amount => (0, amount))] {
    expect ranks(spare, 9) == [0, 0, 0, 0, 1]
    expect ranks(spare, 2) == [0, 1, 0, 1, 2]
  }

  expect ranks([(0, 0), (3, 0), (1, 1), (0, 3), (2, 1), (0, 0)], 4) == [0, 0, 1, 0, 1, 2]
}

test "if the earliest stages fit, even the most hurried search finds a fit" {
  var rng = random.new(4)
  dense = Workload { objects: 30_000, corners: 20_000, pixels: 10_000 }
  for _ in 0..300 {
    var shader = Network()
    var values = List.filled_by(6, at => input(edit shader, "in{at}", :object))
    for _ in 0..12 {
      values.push(apply(edit shader, add, List.filled_by(2, _ => values[rng.below(values.size)])))
    }

    var sum = values[0]
    for value in values[1..] { sum = apply(edit shader, add, [sum, value]) }
    shader.add_output("color", sum)
    stages = cheapest(shader, :in_all(1), dense, effort: 0).stages else panic("one slot fits it")
    expect model.is_legal(shader, stages, 1)
  }
}

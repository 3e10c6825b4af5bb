// Which values a placement passes between stages, and the slots that they take.
part proofs/passing

import ./limits { Taken }
import ./network { Network }
import ./operation { Stage, Width }
import ./packing { Slots, Spot }
import ./sharing { Position }

// ## What's passed

// Whether a value is read in a later stage than its own, by a calculation or as an output.
pub spec fn is_passed(shader: Network, stages: [Stage], value: Int) -> Bool {
  stages.size == shader.nodes.size
    and 0 <= value < stages.size
    and ((stages[value] != :pixel and any output in shader.outputs { output.node == value })
      or any reader in 0..stages.size {
        Int(stages[reader]) > Int(stages[value]) and shader.nodes[reader].inputs.has(value)
      })
}

// Nodes that are the same calculation have one slot between them, which is the first one's.
pub spec fn takes_slot(shader: Network, stages: [Stage], first: Int) -> Bool {
  any value in 0..stages.size {
    sharing.first_of(shader, stages, value) == first and is_passed(shader, stages, value)
  }
}

pub spec fn slots_taken(shader: Network, stages: [Stage]) -> Int {
  range_list(0, shader.nodes.size).count(value => takes_slot(shader, stages, value))
}

pub spec fn passed_from(shader: Network, stages: [Stage], stage: Stage) -> [Int] {
  range_list(0, shader.nodes.size)
    .filter(value => takes_slot(shader, stages, value))
    .filter(value => stages.get(value) == some(stage))
}

pub spec fn widths_of(shader: Network, stages: [Stage], values: [Int]) -> [Width] {
  values.map(value => sharing.shared_width(shader, stages, value, stages.size))
}

// The fewest slots that the values passed from one stage can be packed into.
pub spec fn packed_slots(shader: Network, stages: [Stage], stage: Stage) -> Int {
  packing.slots_needed(widths_of(shader, stages, passed_from(shader, stages, stage)))
}

// ## What a layout has to be

// Whether these slots hold just the values that are passed from a stage, as tightly as they can be
// packed, and within the limit.
pub spec fn is_laid_out(
  slots: Slots,
  limit: Int,
  shader: Network,
  stages: [Stage],
  stage: Stage,
) -> Bool {
  lists_passed(slots.layout, shader, stages, stage)
    and packing.is_packing(slots.layout, slots.used)
    and slots.used == packed_slots(shader, stages, stage)
    and slots.used <= slots.limit == limit
}

// Whether a layout has each value that's passed from a stage once, in order, and as wide as the
// widest node that shares it.
pub spec fn lists_passed(layout: [Spot], shader: Network, stages: [Stage], stage: Stage) -> Bool {
  values = passed_from(shader, stages, stage)
  layout.size == values.size and every at, spot in layout {
    spot.id == values[at]
      and spot.width == sharing.shared_width(shader, stages, spot.id, stages.size)
  }
}

// Whether a value that's this wide has room at the first's spot, before the limit.
pub spec fn has_room(slots: Slots?, first: Int, width: Int) -> Bool {
  slots is some(given) and any spot in given.layout {
    spot.id == first and spot.width >= width and spot.lies_within(given.limit)
  }
}

// ## Working them out

// What one placement passes. It's slow to find, so counting slots and laying them out share it.
pub type Passed {
  pub readonly shader: read Network,
  pub readonly stages: [Stage],
  pub readonly firsts: List<Position>,  // For each node, the one that does its work.
  pub readonly values: List<Size>,      // The firsts that take a slot, in order.
  widths: List<Width>,                  // For each first, the widest node that shares it.
}
  claim sharing.are_firsts(@firsts, @shader, @stages)
  claim @values.size == slots_taken(@shader, @stages)
  claim @values.map(value => Int(value))
    == range_list(0, @shader.nodes.size).filter(value => takes_slot(@shader, @stages, value))
  claim every value in @values { takes_slot(@shader, @stages, value) }
  claim every value in 0..@stages.size {
    if takes_slot(@shader, @stages, value) { @values.has(value) }
  }

  claim @widths.size == @stages.size and every first, width in @widths {
    width == sharing.shared_width(@shader, @stages, first, @stages.size)
  }

pub fn Passed.new(shader: Network, stages: [Stage]) -> Passed {
  require stages.size == shader.nodes.size <= sharing.position_count
  claim never panics
  claim identical(result.shader, shader) and result.stages == stages

  firsts = sharing.firsts(shader, stages)
  values = values_taking_slots(shader, stages, firsts)
  widths = sharing.shared_widths(shader, stages, firsts)
  Passed { shader, stages, firsts, values, widths }
}

pub fn Passed.taken(self) -> Taken {
  claim never panics
  claim result.in_all == slots_taken(@shader, @stages)
  claim result.corner == packed_slots(@shader, @stages, :corner)
  claim result.object == packed_slots(@shader, @stages, :object)

  Taken {
    in_all: @values.size,
    corner: packing.fewest_slots(@made_in(:corner).widths),
    object: packing.fewest_slots(@made_in(:object).widths),
  }
}

pub fn Passed.laid_out(self, stage: Stage, limit: Size) -> Slots {
  proved require packed_slots(@shader, @stages, stage) <= limit
  claim never panics
  claim is_laid_out(result, limit, @shader, @stages, stage)

  made = @made_in(stage)
  packing.lay_out(made.values, made.widths, limit)
}

// The values that go in one kind of slot, and the width of each.
data ToPack { values: List<Size>, widths: List<Width> }

fn Passed.made_in(self, stage: Stage) -> ToPack {
  claim never panics
  claim result.values.map(value => Int(value)) == passed_from(@shader, @stages, stage)
  claim result.widths == widths_of(@shader, @stages, passed_from(@shader, @stages, stage))

  values = @values.filter(value => @stages[value] == stage)
  widths = values.map(value => @widths[value])
  ToPack { values, widths }
}

fn values_taking_slots(shader: Network, stages: [Stage], firsts: [Position]) -> List<Size> {
  proved require sharing.are_firsts(firsts, shader, stages)
  claim every value in result { takes_slot(shader, stages, value) }
  claim every value in 0..stages.size {
    if takes_slot(shader, stages, value) { result.has(value) }
  }

  claim every at in 1..result.size { result[at - 1] < result[at] }
  claim result.size == slots_taken(shader, stages)
  claim result.map(value => Int(value))
    == range_list(0, shader.nodes.size).filter(value => takes_slot(shader, stages, value))

  var is_taken = List.filled(stages.size, false)
  for value, first in firsts {
    invariant is_taken.size == stages.size and every slot, taken in is_taken {
      taken == any done in 0..value {
        sharing.first_of(shader, stages, done) == slot and is_passed(shader, stages, done)
      }
    }

    is_read = is_read_after(shader, stages, value, stages[value])

    // This makes the proof quick.
    prove is_read == is_passed(shader, stages, value)
      and first == sharing.first_of(shader, stages, value)
    if is_read { is_taken[first] = true }
  }

  var passed = List<Size>()
  for value, taken in is_taken {
    if taken { passed.push(value) }
  }

  passed
}

fn is_read_after(shader: Network, stages: [Stage], value: Size, stage: Stage) -> Bool {
  if stage == :pixel { return false }
  if shader.outputs.any(output => output.node == value) { return true }
  for reader, node in shader.nodes {
    if Int(stages[reader]) > Int(stage) and node.inputs.has(value) { return true }
  }

  false
}

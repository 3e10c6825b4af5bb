// Which values a placement passes between stages, and the slots that they take.
part proofs/passing

import ./limits { Taken }
import ./network { Network }
import ./operation { Stage, Width }
import ./packing { Slots, Spot }
import ./sharing { Position }

// ## What's passed

// Whether a value is read in a later stage than its own, by a calculation or as an output.
pub spec fn is_passed(shader: Network, stages: [Stage], value: Int) -> Bool {
  stages.size == shader.nodes.size
    and 0 <= value < stages.size
    and ((stages[value] != :pixel and any output in shader.outputs { output.node == value })
      or any reader in 0..stages.size {
        Int(stages[reader]) > Int(stages[value]) and shader.nodes[reader].inputs.has(value)
      })
}

// Nodes that are the same calculation have one slot between them, which is the first one's.
pub spec fn takes_slot(shader: Network, stages: [Stage], first: Int) -> Bool {
  any value in 0..stages.size {
    sharing.first_of(shader, stages, value) == first and is_passed(shader, stages, value)
  }
}

pub spec fn slots_taken(shader: Network, stages: [Stage]) -> Int {
  range_list(0, shader.nodes.size).count(value => takes_slot(shader, stages, value))
}

pub spec fn passed_from(shader: Network, stages: [Stage], stage: Stage) -> [Int] {
  range_list(0, shader.nodes.size)
    .filter(value => takes_slot(shader, stages, value))
    .filter(value => stages.get(value) == some(stage))
}

pub spec fn widths_of(shader: Network, stages: [Stage], values: [Int]) -> [Width] {
  values.map(value => sharing.shared_width(shader, stages, value, stages.size))
}

// The fewest slots that the values passed from one stage can be packed into.
pub spec fn packed_slots(shader: Network, stages: [Stage], stage: Stage) -> Int {
  packing.slots_needed(widths_of(shader, stages, passed_from(shader, stages, stage)))
}

// ## What a layout has to be

// Whether these slots hold just the values that are passed from a stage, as tightly as they can be
// packed, and within the limit.
pub spec fn is_laid_out(
  slots: Slots,
  limit: Int,
  shader: Network,
  stages: [Stage],
  stage: Stage,
) -> Bool {
  lists_passed(slots.layout, shader, stages, stage)
    and packing.is_packing(slots.layout, slots.used)
    and slots.used == packed_slots(shader, stages, stage)
    and slots.used <= slots.limit == limit
}

// Whether a layout has each value that's passed from a stage once, in order, and as wide as the
// widest node that shares it.
pub spec fn lists_passed(layout: [Spot], shader: Network, stages: [Stage], stage: Stage) -> Bool {
  values = passed_from(shader, stages, stage)
  layout.size == values.size and every at, spot in layout {
    spot.id == values[at]
      and spot.width == sharing.shared_width(shader, stages, spot.id, stages.size)
  }
}

// Whether a value that's this wide has room at the first's spot, before the limit.
pub spec fn has_room(slots: Slots?, first: Int, width: Int) -> Bool {
  slots is some(given) and any spot in given.layout {
    spot.id == first and spot.width >= width and spot.lies_within(given.limit)
  }
}

// ## Working them out

// The values that take a slot, in order.
pub fn passed_values(shader: Network, stages: [Stage]) -> List<Size> {
  require stages.size == shader.nodes.size <= sharing.position_count

  passed_firsts(shader, stages, sharing.firsts(shader, stages))
}

pub fn passed_firsts(shader: Network, stages: [Stage], firsts: [Position]) -> List<Size> {
  proved require sharing.are_firsts(firsts, shader, stages)
  claim every value in result { takes_slot(shader, stages, value) }
  claim every value in 0..stages.size {
    if takes_slot(shader, stages, value) { result.has(value) }
  }

  claim every at in 1..result.size { result[at - 1] < result[at] }
  claim result.size == slots_taken(shader, stages)
  claim result.map(value => Int(value))
    == range_list(0, shader.nodes.size).filter(value => takes_slot(shader, stages, value))

  var is_taken = List.filled(stages.size, false)
  for value, first in firsts {
    invariant is_taken.size == stages.size and every slot, taken in is_taken {
      taken == any done in 0..value {
        sharing.first_of(shader, stages, done) == slot and is_passed(shader, stages, done)
      }
    }

    is_read = is_read_after(shader, stages, value, stages[value])

    // This makes the proof quick.
    prove is_read == is_passed(shader, stages, value)
      and first == sharing.first_of(shader, stages, value)
    if is_read { is_taken[first] = true }
  }

  var passed = List<Size>()
  for value, taken in is_taken {
    if taken { passed.push(value) }
  }

  passed
}

fn is_read_after(shader: Network, stages: [Stage], value: Size, stage: Stage) -> Bool {
  if stage == :pixel { return false }
  if shader.outputs.any(output => output.node == value) { return true }
  for reader, node in shader.nodes {
    if Int(stages[reader]) > Int(stage) and node.inputs.has(value) { return true }
  }

  false
}

pub fn taken(shader: Network, stages: [Stage]) -> Taken {
  require stages.size == shader.nodes.size <= sharing.position_count
  claim never panics
  claim result.in_all == slots_taken(shader, stages)
  claim result.corner == packed_slots(shader, stages, :corner)
  claim result.object == packed_slots(shader, stages, :object)

  firsts = sharing.firsts(shader, stages)
  passed = passed_firsts(shader, stages, firsts)
  widths = sharing.shared_widths(shader, stages, firsts)
  Taken {
    in_all: passed.size,
    corner: packing.fewest_slots(made_in(:corner, shader, stages, passed, widths).1),
    object: packing.fewest_slots(made_in(:object, shader, stages, passed, widths).1),
  }
}

// Those of the values that are placed in this stage, and their widths.
fn made_in(
  stage: Stage,
  shader: Network,
  stages: [Stage],
  values: [Size],
  widths: [Width],
) -> (List<Size>, List<Width>) {
  proved require stages.size == shader.nodes.size == widths.size
  proved require every first, width in widths {
    width == sharing.shared_width(shader, stages, first, stages.size)
  }

  proved require values.map(value => Int(value))
    == range_list(0, shader.nodes.size).filter(value => takes_slot(shader, stages, value))
  claim never panics
  claim result.0.map(value => Int(value)) == passed_from(shader, stages, stage)
  claim result.1 == widths_of(shader, stages, passed_from(shader, stages, stage))

  made = values.filter(value => stages[value] == stage)
  made_widths = made.map(value => widths[value])
  (made, made_widths)
}

pub fn laid_out(
  stage: Stage,
  limit: Size,
  shader: Network,
  stages: [Stage],
  firsts: [Position],
  passed: [Size],
) -> Slots {
  proved require sharing.are_firsts(firsts, shader, stages)
  proved require packed_slots(shader, stages, stage) <= limit
  proved require passed.map(value => Int(value))
    == range_list(0, shader.nodes.size).filter(value => takes_slot(shader, stages, value))
  claim never panics
  claim is_laid_out(result, limit, shader, stages, stage)

  (values, widths) =
    made_in(stage, shader, stages, passed, sharing.shared_widths(shader, stages, firsts))
  packing.lay_out(values, widths, limit)
}

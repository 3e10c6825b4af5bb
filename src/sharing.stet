// Which nodes are one calculation once they're placed. A network merges those that are written
// alike, but a group that's used in two stages leaves twins, which a plan may bring together.
part proofs/sharing

import ./network { Network }
import ./operation { Stage, Width }

// A node's position. It's small, since the search holds thousands of lists of them.
pub type Position = u16

// How many nodes a Position can tell apart, which is far more than any shader can have.
pub const position_count = 1 << 16

// Whether two nodes apply the same operation to the same values, in the same stage.
pub spec fn are_same(shader: Network, stages: [Stage], a: Int, b: Int) -> Bool {
  decreases max(a, 0)

  one = shader.nodes.get(a) else return false
  other = shader.nodes.get(b) else return false
  one.kind == other.kind
    and stages.get(a) == stages.get(b)
    and one.inputs.size == other.inputs.size
    and every i in 0..one.inputs.size { are_same(shader, stages, one.inputs[i], other.inputs[i]) }
}

// The first node that's the same as this one. That does the work and takes the slot for them all.
pub spec fn first_of(shader: Network, stages: [Stage], at: Int) -> Int {
  opaque

  claim result == at or (0 <= result < at and are_same(shader, stages, at, result))
  claim every before in 0..result { not are_same(shader, stages, at, before) }

  range_list(0, at).find_where(before => are_same(shader, stages, at, before)) else at
}

pub fn firsts(shader: Network, stages: [Stage]) -> List<Position> {
  require stages.size == shader.nodes.size <= position_count
  claim never panics
  claim result.size == stages.size
  claim every at, first in result { first == first_of(shader, stages, at) }

  var found = List<Position>()
  for at in 0..stages.size {
    invariant found.size == at
      and every before, first in found { first == first_of(shader, stages, before) }

    found.push(find_first(shader, stages, found, at, from: 0))
  }

  found
}

pub spec fn are_firsts(known: [Position], shader: Network, stages: [Stage]) -> Bool {
  known.size == stages.size == shader.nodes.size
    and every at, first in known { first == first_of(shader, stages, at) }
}

// A node's first, given those of the nodes before it, and a position that it can't be before.
pub fn find_first(
  shader: Network,
  stages: [Stage],
  known: [Position],
  at: Size,
  from: Size,
) -> Position {
  proved require stages.size == shader.nodes.size <= position_count
  proved require at < stages.size and at <= known.size
  proved require every before in 0..at { known[before] == first_of(shader, stages, before) }
  proved require from <= first_of(shader, stages, at)
  claim never panics
  claim result == first_of(shader, stages, at)

  node = shader.nodes[at]
  for before in from..at {
    other = shader.nodes[before]
    proof inputs_are_same_by_firsts(shader, stages, at, before)
    if stages[before] == stages[at]
        and have_same_firsts(other.inputs, node.inputs, known)
        and other.kind == node.kind {
      return Position(before)
    }
  }

  Position(at)
}

fn have_same_firsts(values: [Size], others: [Size], known: [Position]) -> Bool {
  values.size == others.size and every i in 0..values.size { known[values[i]] == known[others[i]] }
}

// The width of the widest node whose work `first` does, counting itself and those before `end`.
pub spec fn shared_width(shader: Network, stages: [Stage], first: Int, end: Int) -> Width {
  opaque

  claim every at, width in shader.widths {
    if at == first or (at < end and first_of(shader, stages, at) == first) { width <= result }
  }

  claim shader.widths.get(first) is none or any at, width in shader.widths {
    (at == first or (at < end and first_of(shader, stages, at) == first)) and width == result
  }

  decreases max(end, 0)

  if end <= 0 { return shader.widths.get(first) else 1 }
  so_far = shared_width(shader, stages, first, end - 1)
  width = shader.widths.get(end - 1) else return so_far
  if first_of(shader, stages, end - 1) == first { max(so_far, width) } else { so_far }
}

// For each first, how wide its value is. That's enough for any of the nodes that share it.
pub fn shared_widths(shader: Network, stages: [Stage], known: [Position]) -> List<Width> {
  proved require are_firsts(known, shader, stages)
  claim never panics
  claim result.size == stages.size
  claim every first, width in result { width == shared_width(shader, stages, first, stages.size) }

  var widths = copy shader.widths
  for at, first in known {
    invariant widths.size == stages.size
      and every other, width in widths { width == shared_width(shader, stages, other, at) }

    widths[first] = max(widths[first], shader.widths[at])
  }

  widths
}

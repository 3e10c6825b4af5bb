// Which nodes are one calculation once they're placed. A network merges those that are written
// alike, but a group that's used in two stages leaves twins, which a plan may bring together.
import ./network { Network }
import ./operation { Stage, Width }

// A node's position. It's small, since the search holds thousands of lists of them.
pub type Position = u16

// How many nodes a Position can tell apart, which is far more than any shader can have.
pub const position_count = 1 << 16

// Whether two nodes apply the same operation to the same values, in the same stage.
pub spec fn are_same(shader: Network, stages: [Stage], a: Int, b: Int) -> Bool {
  decreases max(a, 0)

  one = shader.nodes.get(a) else return false
  other = shader.nodes.get(b) else return false
  one.kind == other.kind
    and stages.get(a) == stages.get(b)
    and one.inputs.size == other.inputs.size
    and every i in 0..one.inputs.size { are_same(shader, stages, one.inputs[i], other.inputs[i]) }
}

// The first node that's the same as this one. That does the work and takes the slot for them all.
pub spec fn first_of(shader: Network, stages: [Stage], at: Int) -> Int {
  opaque

  claim result == at or (0 <= result < at and are_same(shader, stages, at, result))
  claim every before in 0..result { not are_same(shader, stages, at, before) }

  range_list(0, at).find_where(before => are_same(shader, stages, at, before)) else at
}

pub fn firsts(shader: Network, stages: [Stage]) -> List<Position> {
  require stages.size == shader.nodes.size <= position_count
  claim never panics
  claim result.size == stages.size
  claim every at, first in result { first == first_of(shader, stages, at) }

  var found = List<Position>()
  for at in 0..stages.size {
    invariant found.size == at
      and every before, first in found { first == first_of(shader, stages, before) }

    found.push(find_first(shader, stages, found, at, from: 0))
  }

  found
}

pub spec fn are_firsts(known: [Position], shader: Network, stages: [Stage]) -> Bool {
  known.size == stages.size == shader.nodes.size
    and every at, first in known { first == first_of(shader, stages, at) }
}

// A node's first, given those of the nodes before it, and a position that it can't be before.
pub fn find_first(
  shader: Network,
  stages: [Stage],
  known: [Position],
  at: Size,
  from: Size,
) -> Position {
  proved require stages.size == shader.nodes.size <= position_count
  proved require at < stages.size and at <= known.size
  proved require every before in 0..at { known[before] == first_of(shader, stages, before) }
  proved require from <= first_of(shader, stages, at)
  claim never panics
  claim result == first_of(shader, stages, at)

  node = shader.nodes[at]
  for before in from..at {
    other = shader.nodes[before]
    proof inputs_are_same_by_firsts(shader, stages, at, before)
    if stages[before] == stages[at]
        and have_same_firsts(other.inputs, node.inputs, known)
        and other.kind == node.kind {
      return Position(before)
    }
  }

  Position(at)
}

fn have_same_firsts(values: [Size], others: [Size], known: [Position]) -> Bool {
  values.size == others.size and every i in 0..values.size { known[values[i]] == known[others[i]] }
}

// The width of the widest node whose work `first` does, counting itself and those before `end`.
pub spec fn shared_width(shader: Network, stages: [Stage], first: Int, end: Int) -> Width {
  opaque

  claim every at, width in shader.widths {
    if at == first or (at < end and first_of(shader, stages, at) == first) { width <= result }
  }

  claim shader.widths.get(first) is none or any at, width in shader.widths {
    (at == first or (at < end and first_of(shader, stages, at) == first)) and width == result
  }

  decreases max(end, 0)

  if end <= 0 { return shader.widths.get(first) else 1 }
  so_far = shared_width(shader, stages, first, end - 1)
  width = shader.widths.get(end - 1) else return so_far
  if first_of(shader, stages, end - 1) == first { max(so_far, width) } else { so_far }
}

// For each first, how wide its value is. That's enough for any of the nodes that share it.
pub fn shared_widths(shader: Network, stages: [Stage], known: [Position]) -> List<Width> {
  proved require are_firsts(known, shader, stages)
  claim never panics
  claim result.size == stages.size
  claim every first, width in result { width == shared_width(shader, stages, first, stages.size) }

  var widths = copy shader.widths
  for at, first in known {
    invariant widths.size == stages.size
      and every other, width in widths { width == shared_width(shader, stages, other, at) }

    widths[first] = max(widths[first], shader.widths[at])
  }

  widths
}

// ## Lemmas

proof fn same_as_itself(shader: Network, stages: [Stage], at: Int) {
  require 0 <= at < shader.nodes.size
  claim are_same(shader, stages, at, at)
  decreases at

  prove every input in shader.nodes[at].inputs { are_same(shader, stages, input, input) } by {
    same_as_itself(shader, stages, input)
  }
}

proof fn same_as_a_third(shader: Network, stages: [Stage], third: Int, a: Int, b: Int) {
  require are_same(shader, stages, third, a), are_same(shader, stages, third, b)
  claim are_same(shader, stages, a, b)
  decreases third

  nodes = shader.nodes
  prove every i in 0..nodes[a].inputs.size {
    are_same(shader, stages, nodes[a].inputs[i], nodes[b].inputs[i])
  } by {
    same_as_a_third(shader, stages, nodes[third].inputs[i], nodes[a].inputs[i], nodes[b].inputs[i])
  }
}

// Two nodes have one first just if they're the same.
pub proof fn firsts_tell(shader: Network, stages: [Stage], a: Int, b: Int) {
  require 0 <= a < shader.nodes.size, 0 <= b < shader.nodes.size
  claim (first_of(shader, stages, a) == first_of(shader, stages, b))
    == are_same(shader, stages, a, b)

  (first_a, first_b) = (first_of(shader, stages, a), first_of(shader, stages, b))
  same_as_itself(shader, stages, a)
  same_as_itself(shader, stages, b)
  same_as_a_third(shader, stages, a, first_a, a)
  if are_same(shader, stages, a, b) { same_as_a_third(shader, stages, a, b, a) }
}

// `are_same` without its recursion.
pub spec fn are_alike(shader: Network, stages: [Stage], a: Int, b: Int) -> Bool {
  one = shader.nodes.get(a) else return false
  other = shader.nodes.get(b) else return false
  one.kind == other.kind
    and stages.get(a) == stages.get(b)
    and one.inputs.size == other.inputs.size
    and every i in 0..one.inputs.size {
      first_of(shader, stages, one.inputs[i]) == first_of(shader, stages, other.inputs[i])
    }
}

pub proof fn inputs_are_same_by_firsts(shader: Network, stages: [Stage], a: Int, b: Int) {
  require 0 <= a < shader.nodes.size, 0 <= b < shader.nodes.size
  claim are_same(shader, stages, a, b) == are_alike(shader, stages, a, b)

  (one, other) = (shader.nodes[a].inputs, shader.nodes[b].inputs)
  prove every i in 0..min(one.size, other.size) {
    (first_of(shader, stages, one[i]) == first_of(shader, stages, other[i]))
      == are_same(shader, stages, one[i], other[i])
  } by {
    firsts_tell(shader, stages, one[i], other[i])
  }
}

proof fn same_either_way(shader: Network, stages: [Stage], other: [Stage], a: Int, b: Int) {
  require 0 <= a < shader.nodes.size, 0 <= b < shader.nodes.size
  require every at in 0..=max(a, b) { stages.get(at) == other.get(at) }
  claim are_same(shader, stages, a, b) == are_same(shader, other, a, b)
  decreases a

  (one, two) = (shader.nodes[a].inputs, shader.nodes[b].inputs)
  prove every i in 0..min(one.size, two.size) {
    are_same(shader, stages, one[i], two[i]) == are_same(shader, other, one[i], two[i])
  } by {
    same_either_way(shader, stages, other, one[i], two[i])
  }
}

// A node's first doesn't depend on where later nodes are placed.
pub proof fn only_earlier_nodes_matter(shader: Network, stages: [Stage], other: [Stage], end: Int) {
  require end <= shader.nodes.size, every at in 0..end { stages.get(at) == other.get(at) }
  claim every at in 0..end { first_of(shader, stages, at) == first_of(shader, other, at) } by {
    prove every before in 0..at {
      are_same(shader, stages, at, before) == are_same(shader, other, at, before)
    } by {
      same_either_way(shader, stages, other, at, before)
    }
  }
}

// As a network is written, no node repeats another.
pub proof fn none_is_written_twice(shader: Network, stages: [Stage], a: Int, b: Int) {
  require stages.size == shader.nodes.size,
    every at, node in shader.nodes { stages[at] == node.written }
  require are_same(shader, stages, a, b)
  claim a == b
  decreases a

  (one, other) = (shader.nodes[a].inputs, shader.nodes[b].inputs)
  prove every i in 0..one.size { one[i] == other[i] } by {
    none_is_written_twice(shader, stages, one[i], other[i])
  }
}

// A value is at least as wide in a placement where the same nodes, and perhaps others, share it.
pub proof fn sharing_more_is_no_narrower(
  shader: Network,
  first: Int,
  fewer: [Stage],
  fewer_end: Int,
  more: [Stage],
  more_end: Int,
) {
  require 0 <= first < shader.nodes.size
  require every at in 0..min(fewer_end, shader.nodes.size) {
    if at != first and first_of(shader, fewer, at) == first {
      at < more_end and first_of(shader, more, at) == first
    }
  }

  claim shared_width(shader, fewer, first, fewer_end) <= shared_width(shader, more, first, more_end)
}

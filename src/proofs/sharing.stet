// What follows from two nodes being the same calculation.
part of sharing

proof fn same_as_itself(shader: Network, stages: [Stage], at: Int) {
  require 0 <= at < shader.nodes.size
  claim are_same(shader, stages, at, at)
  decreases at

  prove every input in shader.nodes[at].inputs { are_same(shader, stages, input, input) } by {
    same_as_itself(shader, stages, input)
  }
}

proof fn same_as_a_third(shader: Network, stages: [Stage], third: Int, a: Int, b: Int) {
  require are_same(shader, stages, third, a), are_same(shader, stages, third, b)
  claim are_same(shader, stages, a, b)
  decreases third

  nodes = shader.nodes
  prove every i in 0..nodes[a].inputs.size {
    are_same(shader, stages, nodes[a].inputs[i], nodes[b].inputs[i])
  } by {
    same_as_a_third(shader, stages, nodes[third].inputs[i], nodes[a].inputs[i], nodes[b].inputs[i])
  }
}

// Two nodes have one first just if they're the same.
pub proof fn firsts_tell(shader: Network, stages: [Stage], a: Int, b: Int) {
  require 0 <= a < shader.nodes.size, 0 <= b < shader.nodes.size
  claim (first_of(shader, stages, a) == first_of(shader, stages, b))
    == are_same(shader, stages, a, b)

  (first_a, first_b) = (first_of(shader, stages, a), first_of(shader, stages, b))
  same_as_itself(shader, stages, a)
  same_as_itself(shader, stages, b)
  same_as_a_third(shader, stages, a, first_a, a)
  if are_same(shader, stages, a, b) { same_as_a_third(shader, stages, a, b, a) }
}

// `are_same` without its recursion.
pub spec fn are_alike(shader: Network, stages: [Stage], a: Int, b: Int) -> Bool {
  one = shader.nodes.get(a) else return false
  other = shader.nodes.get(b) else return false
  one.kind == other.kind
    and stages.get(a) == stages.get(b)
    and one.inputs.size == other.inputs.size
    and every i in 0..one.inputs.size {
      first_of(shader, stages, one.inputs[i]) == first_of(shader, stages, other.inputs[i])
    }
}

pub proof fn inputs_are_same_by_firsts(shader: Network, stages: [Stage], a: Int, b: Int) {
  require 0 <= a < shader.nodes.size, 0 <= b < shader.nodes.size
  claim are_same(shader, stages, a, b) == are_alike(shader, stages, a, b)

  (one, other) = (shader.nodes[a].inputs, shader.nodes[b].inputs)
  prove every i in 0..min(one.size, other.size) {
    (first_of(shader, stages, one[i]) == first_of(shader, stages, other[i]))
      == are_same(shader, stages, one[i], other[i])
  } by {
    firsts_tell(shader, stages, one[i], other[i])
  }
}

proof fn same_either_way(shader: Network, stages: [Stage], other: [Stage], a: Int, b: Int) {
  require 0 <= a < shader.nodes.size, 0 <= b < shader.nodes.size
  require every at in 0..=max(a, b) { stages.get(at) == other.get(at) }
  claim are_same(shader, stages, a, b) == are_same(shader, other, a, b)
  decreases a

  (one, two) = (shader.nodes[a].inputs, shader.nodes[b].inputs)
  prove every i in 0..min(one.size, two.size) {
    are_same(shader, stages, one[i], two[i]) == are_same(shader, other, one[i], two[i])
  } by {
    same_either_way(shader, stages, other, one[i], two[i])
  }
}

// A node's first doesn't depend on where later nodes are placed.
pub proof fn only_earlier_nodes_matter(shader: Network, stages: [Stage], other: [Stage], end: Int) {
  require end <= shader.nodes.size, every at in 0..end { stages.get(at) == other.get(at) }
  claim every at in 0..end { first_of(shader, stages, at) == first_of(shader, other, at) } by {
    prove every before in 0..at {
      are_same(shader, stages, at, before) == are_same(shader, other, at, before)
    } by {
      same_either_way(shader, stages, other, at, before)
    }
  }
}

// As a network is written, no node repeats another.
pub proof fn none_is_written_twice(shader: Network, stages: [Stage], a: Int, b: Int) {
  require stages.size == shader.nodes.size,
    every at, node in shader.nodes { stages[at] == node.written }
  require are_same(shader, stages, a, b)
  claim a == b
  decreases a

  (one, other) = (shader.nodes[a].inputs, shader.nodes[b].inputs)
  prove every i in 0..one.size { one[i] == other[i] } by {
    none_is_written_twice(shader, stages, one[i], other[i])
  }
}

// A value is at least as wide in a placement where the same nodes, and perhaps others, share it.
pub proof fn sharing_more_is_no_narrower(
  shader: Network,
  first: Int,
  fewer: [Stage],
  fewer_end: Int,
  more: [Stage],
  more_end: Int,
) {
  require 0 <= first < shader.nodes.size
  require every at in 0..min(fewer_end, shader.nodes.size) {
    if at != first and first_of(shader, fewer, at) == first {
      at < more_end and first_of(shader, more, at) == first
    }
  }

  claim shared_width(shader, fewer, first, fewer_end) <= shared_width(shader, more, first, more_end)
}

// Why the search only has to look for a node's first among its twins.
part of search

import ../rules

spec fn are_earliest(shader: Network, earliest: [Stage]) -> Bool {
  rules.is_allowed(shader, earliest)
    and every at, node in shader.nodes { rules.is_first_stage(node, earliest[at], earliest) }
}

// Two nodes that are the same in any placement are the same at their earliest stages.
proof fn same_means_twins(shader: Network, earliest: [Stage], stages: [Stage], a: Int, b: Int) {
  require are_earliest(shader, earliest), rules.is_allowed(shader, stages)
  require sharing.are_same(shader, stages, a, b)
  claim sharing.are_same(shader, earliest, a, b)
  decreases a

  (one, other) = (shader.nodes[a], shader.nodes[b])
  prove every i in 0..one.inputs.size {
    sharing.are_same(shader, earliest, one.inputs[i], other.inputs[i])
  } by {
    same_means_twins(shader, earliest, stages, one.inputs[i], other.inputs[i])
  }

  rules.nothing_is_earlier(shader, earliest, stages)

  // Their inputs have the same earliest stages, so neither can be earlier than the other.
  as_early_as_its_twin(shader, earliest, stages, a, b)

  // And the other way round.
  as_early_as_its_twin(shader, earliest, stages, b, a)
}

proof fn as_early_as_its_twin(shader: Network, earliest: [Stage], stages: [Stage], a: Int, b: Int) {
  require are_earliest(shader, earliest), rules.is_allowed(shader, stages)
  require 0 <= a < stages.size, 0 <= b < stages.size, stages[a] == stages[b]
  require Int(earliest[a]) <= Int(stages[a])
  require shader.nodes[a].kind == shader.nodes[b].kind
  require shader.nodes[a].inputs.size == shader.nodes[b].inputs.size
  require every i in 0..shader.nodes[a].inputs.size {
    earliest[shader.nodes[a].inputs[i]] == earliest[shader.nodes[b].inputs[i]]
  }

  claim Int(earliest[a]) <= Int(earliest[b])
}

spec fn are_twins(shader: Network, twins: [Position]) -> Bool {
  twins.size == shader.nodes.size
    and (every at, twin in twins { twin <= at })
    and firsts_are_twins(shader, twins)
    and twins_read_twins(shader, twins)
}

spec fn firsts_are_twins(shader: Network, twins: [Position]) -> Bool {
  opaque
  every stages: List<Stage> {
    if rules.is_allowed(shader, stages) {
      every at in 0..stages.size {
        twins.get(sharing.first_of(shader, stages, at)) == twins.get(at)
      }
    }
  }
}

spec fn twins_read_twins(shader: Network, twins: [Position]) -> Bool {
  opaque
  every a, one in shader.nodes {
    every b, other in shader.nodes {
      if twins.get(a) == twins.get(b) {
        one.inputs.size == other.inputs.size and every i in 0..one.inputs.size {
          twins.get(one.inputs[i]) == twins.get(other.inputs[i])
        }
      }
    }
  }
}

proof fn twins_are_found(shader: Network, earliest: [Stage], twins: [Position]) {
  require are_earliest(shader, earliest), twins.size == earliest.size
  require every at, twin in twins { twin == sharing.first_of(shader, earliest, at) }
  claim are_twins(shader, twins)

  prove every stages: List<Stage> {
    if rules.is_allowed(shader, stages) {
      every at in 0..stages.size {
        twins.get(sharing.first_of(shader, stages, at)) == twins.get(at)
      }
    }
  } by {
    prove every at in 0..stages.size {
      twins.get(sharing.first_of(shader, stages, at)) == twins.get(at)
    } by {
      first = sharing.first_of(shader, stages, at)
      if first != at {
        same_means_twins(shader, earliest, stages, at, first)
        sharing.firsts_tell(shader, earliest, at, first)
      }
    }
  }
}

// A node's first is one of its twins, so a node that has no earlier twin is its own first.
proof fn firsts_are_among_twins(problem: Problem, stages: [Stage]) {
  require rules.is_allowed(problem.shader, stages)
  claim every at, twin in problem.twins {
    twin <= sharing.first_of(problem.shader, stages, at) <= at
      and problem.twins[sharing.first_of(problem.shader, stages, at)] == twin
  }
}

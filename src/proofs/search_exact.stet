// Why an exact search finds the cheapest placement. Take any legal placement as a rival. At every
// step, some candidate can be finished with the rival's remaining stages into a legal placement
// that's no dearer. Only thinning can lose that candidate.
part of search

// These stages before `at`, and the rival's from there on.
spec fn finished(stages: [Stage], at: Int, rival: [Stage]) -> [Stage] {
  opaque

  claim result.size == rival.size
  claim every other, stage in result {
    stage == if other < at and other < stages.size { stages[other] } else { rival[other] }
  }

  range_list(0, rival.size).map(
    other => (if other < at { stages.get(other) } else { none })
      else rival.get(other)
      else Stage.pixel
  )
}

spec fn Problem.is_legal(self, stages: [Stage]) -> Bool {
  plan.is_legal(@shader, @slot_limit, stages)
}

spec fn Problem.can_match(self, stages: [Stage], at: Int, rival: [Stage]) -> Bool {
  @is_legal(finished(stages, at, rival)) and @cost(finished(stages, at, rival)) <= @cost(rival)
}

spec fn Problem.misses_nothing(self, candidates: [Candidate], at: Int) -> Bool {
  opaque
  every rival: List<Stage> {
    if @is_legal(rival) {
      any candidate in candidates { @can_match(candidate.stages, at, rival) }
    }
  }
}

// ## The earliest stages

proof fn earliest_is_cheapest(shader: Network, workload: Workload, earliest: [Stage]) {
  require workload.objects <= workload.corners <= workload.pixels, plan.is_allowed(shader, earliest)
  require every at, node in shader.nodes { plan.is_first_stage(node, earliest[at], earliest) }
  claim every rival: List<Stage> {
    if plan.is_allowed(shader, rival) {
      estimate.frame_cost(shader, earliest, workload)
        <= estimate.frame_cost(shader, rival, workload)
    }
  } by {
    plan.nothing_is_earlier(shader, earliest, rival)
  }
}

spec fn only_these_move(shader: Network, can_move: [Bool]) -> Bool {
  opaque
  can_move.size == shader.nodes.size and every rival: List<Stage> {
    if plan.is_allowed(shader, rival) {
      every at, node in shader.nodes { can_move[at] or rival[at] == node.written }
    }
  }
}

proof fn nothing_else_moves(shader: Network, earliest: [Stage], can_move: [Bool]) {
  require plan.is_allowed(shader, earliest), can_move.size == shader.nodes.size
  require every at, node in shader.nodes {
    plan.is_first_stage(node, earliest[at], earliest)
      and can_move[at] == (earliest[at] != node.written)
  }

  claim only_these_move(shader, can_move)

  prove every rival: List<Stage> {
    if plan.is_allowed(shader, rival) {
      every at, node in shader.nodes { can_move[at] or rival[at] == node.written }
    }
  } by {
    plan.nothing_is_earlier(shader, earliest, rival)
  }
}

// ## Deciding a node

proof fn start_misses_nothing(problem: Problem, candidates: [Candidate]) {
  require candidates.size > 0
  claim problem.misses_nothing(candidates, 0)
}

proof fn skipping_misses_nothing(
  problem: Problem,
  candidates: [Candidate],
  frontier: [Size],
  at: Int,
) {
  require 0 <= at < problem.can_move.size,
    not problem.can_move[at],
    problem.are_sound(candidates, at)
  claim if problem.is_frontier(frontier, at) { problem.is_frontier(frontier, at + 1) }
  claim if problem.misses_nothing(candidates, at) { problem.misses_nothing(candidates, at + 1) }

  prove every rival: List<Stage> {
    if problem.is_legal(rival) {
      every candidate in candidates {
        finished(candidate.stages, at + 1, rival) == finished(candidate.stages, at, rival)
      }
    }
  }
}

spec fn Problem.sure_slots(self, stages: [Stage], at: Int) -> Int {
  range_list(0, @shader.nodes.size).count(value => is_sure(@readers, stages, at, value))
}

proof fn sure_slots_are_counted(problem: Problem, candidate: Candidate, at: Int) {
  require problem.is_sound(candidate, at)
  claim candidate.is_passed.count(it => it) == problem.sure_slots(candidate.stages, at)
}

// Whether `next` has the candidate with the node `at` in this stage, if that's allowed and could
// fit.
spec fn Problem.has_branch(
  self,
  next: [Candidate],
  candidate: Candidate,
  at: Int,
  stage: Stage,
) -> Bool {
  if 0 <= at < @shader.nodes.size
      and at < candidate.stages.size
      and (stage == @shader.nodes[at].written
        or plan.may_move(@shader.nodes[at], stage, candidate.stages))
      and @sure_slots(candidate.stages.with_item_at(at, stage), at + 1) <= @slot_limit {
    any tried in next { tried.stages == candidate.stages.with_item_at(at, stage) }
  }
}

proof fn a_branch_can_match(
  problem: Problem,
  candidate: Candidate,
  next: [Candidate],
  at: Int,
  rival: [Stage],
) {
  require 0 <= at < problem.shader.nodes.size == rival.size, problem.is_sound(candidate, at)
  require problem.can_match(candidate.stages, at, rival),
    problem.has_branch(next, candidate, at, rival[at])
  claim any tried in next { problem.can_match(tried.stages, at + 1, rival) }

  (whole, moved) =
    (finished(candidate.stages, at, rival), candidate.stages.with_item_at(at, rival[at]))
  plan.only_inputs_matter(problem.shader.nodes[at], whole, candidate.stages)
  sure_slots_are_taken(problem, moved, whole, at + 1)
}

proof fn sure_slots_are_taken(problem: Problem, stages: [Stage], whole: [Stage], at: Int) {
  require problem.has_decided(whole, whole.size), stages.size == whole.size
  require plan.is_allowed(problem.shader, whole)
  require every other, node in problem.shader.nodes {
    stages[other] == if other < at { whole[other] } else { node.written }
  }

  claim problem.sure_slots(stages, at) <= plan.slots_taken(problem.shader, whole)
}

proof fn branching_misses_nothing(
  problem: Problem,
  candidates: [Candidate],
  next: [Candidate],
  at: Int,
) {
  require 0 <= at < problem.shader.nodes.size, problem.are_sound(candidates, at)
  require every candidate in candidates {
    every stage: Stage { problem.has_branch(next, candidate, at, stage) }
  }

  claim if problem.misses_nothing(candidates, at) { problem.misses_nothing(next, at + 1) }

  prove every rival: List<Stage> {
    every candidate in candidates {
      if problem.is_legal(rival) and problem.can_match(candidate.stages, at, rival) {
        any tried in next { problem.can_match(tried.stages, at + 1, rival) }
      }
    }
  } by {
    a_branch_can_match(problem, candidate, next, at, rival)
  }
}

// ## Dropping dominated candidates

// Whether it has each value that a decision has affected, and that an undecided node reads.
spec fn Problem.is_frontier(self, frontier: [Size], at: Int) -> Bool {
  (every value in frontier { value < @readers.size }) and every value, found in @readers {
    if ((value < at and @can_move[value]) or any reader in found.movable { reader < at })
        and (any reader in found.movable { reader >= at }) {
      frontier.has(value)
    }
  }
}

spec fn agree(a: Candidate, b: Candidate, frontier: [Size]) -> Bool {
  every value in frontier {
    a.stages.get(value) == b.stages.get(value) and a.is_passed.get(value) == b.is_passed.get(value)
  }
}

spec fn dominates(a: Candidate, b: Candidate, frontier: [Size]) -> Bool {
  agree(a, b, frontier) and a.slots <= b.slots and a.cost <= b.cost
}

spec fn is_key(key: [u8], candidate: Candidate, frontier: [Size]) -> Bool {
  key.size == frontier.size and every at, value in frontier {
    value < candidate.stages.size
      and value < candidate.is_passed.size
      and Int(key[at]) == Int(candidate.stages[value]) * 2 + Int(candidate.is_passed[value])
  }
}

// Finishing two candidates that agree on the frontier does the same to a value's need of a slot.
proof fn finishing_is_alike(
  problem: Problem,
  a: Candidate,
  b: Candidate,
  frontier: [Size],
  at: Int,
  rival: [Stage],
  value: Int,
) {
  require problem.is_sound(a, at), problem.is_sound(b, at), problem.has_decided(rival, rival.size)
  require problem.is_frontier(frontier, at), agree(a, b, frontier), 0 <= value < rival.size
  claim Int(plan.is_passed(problem.shader, finished(a.stages, at, rival), value))
      - Int(plan.is_passed(problem.shader, a.stages, value))
    == Int(plan.is_passed(problem.shader, finished(b.stages, at, rival), value))
      - Int(plan.is_passed(problem.shader, b.stages, value))

  (whole_a, whole_b) = (finished(a.stages, at, rival), finished(b.stages, at, rival))
  passed_is_sure(problem, a.stages, value)
  passed_is_sure(problem, b.stages, value)
  passed_is_sure(problem, whole_a, value)
  passed_is_sure(problem, whole_b, value)
  (readers, size) = (problem.readers, rival.size)
  if value >= at or any reader in readers[value].movable { reader >= at } {
    open_values_agree(problem, a, b, frontier, at, value)
    prove is_sure(readers, a.stages, size, value) == is_sure(readers, b.stages, size, value)
  } else {
    prove is_sure(readers, a.stages, size, value) == is_sure(readers, whole_a, size, value)
    prove is_sure(readers, b.stages, size, value) == is_sure(readers, whole_b, size, value)
  }
}

// They agree on each value that's still undecided or still to be read, whether or not it's listed.
proof fn open_values_agree(
  problem: Problem,
  a: Candidate,
  b: Candidate,
  frontier: [Size],
  at: Int,
  value: Int,
) {
  require problem.is_sound(a, at), problem.is_sound(b, at), 0 <= value < a.stages.size
  require problem.is_frontier(frontier, at), agree(a, b, frontier)
  require value >= at or any reader in problem.readers[value].movable { reader >= at }
  claim a.stages[value] == b.stages[value]
  claim is_sure(problem.readers, a.stages, at, value)
    == is_sure(problem.readers, b.stages, at, value)
}

proof fn a_dominator_can_match(
  problem: Problem,
  a: Candidate,
  b: Candidate,
  frontier: [Size],
  at: Int,
  rival: [Stage],
) {
  require problem.is_sound(a, at), problem.is_sound(b, at), problem.adds_up(a), problem.adds_up(b)
  require problem.is_frontier(frontier, at), dominates(a, b, frontier)
  require problem.has_decided(rival, rival.size), problem.can_match(b.stages, at, rival)
  claim problem.can_match(a.stages, at, rival)

  shader = problem.shader
  (whole_a, whole_b) = (finished(a.stages, at, rival), finished(b.stages, at, rival))
  prove every other, node in shader.nodes {
    whole_a[other] == node.written or plan.may_move(node, whole_a[other], whole_a)
  } by {
    if other < at {
      plan.only_inputs_matter(node, a.stages, whole_a)
    } else if problem.can_move[other] {
      prove every input in node.inputs { a.stages[input] == b.stages[input] } by {
        open_values_agree(problem, a, b, frontier, at, input)
      }

      plan.only_inputs_matter(node, whole_b, whole_a)
    }
  }

  prove every value in 0..rival.size {
    Int(plan.is_passed(shader, whole_a, value)) - Int(plan.is_passed(shader, a.stages, value))
      == Int(plan.is_passed(shader, whole_b, value)) - Int(plan.is_passed(shader, b.stages, value))
  } by {
    finishing_is_alike(problem, a, b, frontier, at, rival, value)
  }

  prove plan.slots_taken(shader, whole_a) - plan.slots_taken(shader, a.stages)
    == plan.slots_taken(shader, whole_b) - plan.slots_taken(shader, b.stages)
  prove problem.cost(whole_a) - problem.cost(a.stages)
    == problem.cost(whole_b) - problem.cost(b.stages)
}

proof fn dominance_misses_nothing(
  problem: Problem,
  all: [Candidate],
  kept: [Candidate],
  frontier: [Size],
  at: Int,
) {
  require problem.are_sound(all, at), problem.is_frontier(frontier, at)
  require every candidate in all { problem.adds_up(candidate) }
  require every a in kept { all.has(a) }
  require every b in all {
    any a in kept { dominates(a, b, frontier) }
  }

  claim if problem.misses_nothing(all, at) { problem.misses_nothing(kept, at) }

  prove every rival: List<Stage> {
    every b in all {
      every a in kept {
        if problem.is_legal(rival)
            and problem.can_match(b.stages, at, rival)
            and dominates(a, b, frontier) {
          problem.can_match(a.stages, at, rival)
        }
      }
    }
  } by {
    a_dominator_can_match(problem, a, b, frontier, at, rival)
  }
}

// ## The end

proof fn the_end_has_the_cheapest(problem: Problem, candidates: [Candidate]) {
  require problem.are_sound(candidates, problem.shader.nodes.size)
  require every candidate in candidates { problem.adds_up(candidate) }
  claim every rival: List<Stage> {
    if problem.misses_nothing(candidates, problem.shader.nodes.size) and problem.is_legal(rival) {
      any candidate in candidates {
        candidate.slots <= problem.slot_limit and candidate.cost <= problem.cost(rival)
      }
    }
  }
}

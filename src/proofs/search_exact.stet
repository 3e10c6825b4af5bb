// Why an exact search finds the cheapest placement. Take any legal placement as a rival. At every
// step, some candidate can be finished with the rival's remaining stages into a legal placement
// that's no dearer. Only thinning can lose that candidate.
part of search

import ../rules

// These stages before `at`, and the rival's from there on.
spec fn finished(stages: [Stage], at: Int, rival: [Stage]) -> [Stage] {
  opaque

  claim result.size == rival.size
  claim every other, stage in result {
    stage == if other < at and other < stages.size { stages[other] } else { rival[other] }
  }

  range_list(0, rival.size).map(
    other => (if other < at { stages.get(other) } else { none })
      else rival.get(other)
      else Stage.pixel
  )
}

spec fn Problem.is_legal(self, stages: [Stage]) -> Bool { rules.is_legal(@shader, @limits, stages) }

spec fn Problem.can_match(self, stages: [Stage], at: Int, rival: [Stage]) -> Bool {
  @is_legal(finished(stages, at, rival)) and @cost(finished(stages, at, rival)) <= @cost(rival)
}

spec fn Problem.misses_nothing(self, candidates: [Candidate], at: Int) -> Bool {
  opaque
  every rival: List<Stage> {
    if @is_legal(rival) {
      any candidate in candidates { @can_match(candidate.stages, at, rival) }
    }
  }
}

// ## The earliest stages

proof fn earliest_is_cheapest(shader: Network, workload: Workload, earliest: [Stage]) {
  require workload.objects <= workload.corners <= workload.pixels, are_earliest(shader, earliest)
  claim every rival: List<Stage> {
    if rules.is_allowed(shader, rival) {
      estimate.frame_cost(shader, earliest, workload)
        <= estimate.frame_cost(shader, rival, workload)
    }
  } by {
    rules.nothing_is_earlier(shader, earliest, rival)
    prove every at in 0..earliest.size {
      estimate.node_cost(shader, earliest, workload, at)
        <= estimate.node_cost(shader, rival, workload, at)
    } by {
      first = sharing.first_of(shader, rival, at)
      if first != at { same_means_twins(shader, earliest, rival, at, first) }
    }
  }
}

spec fn only_these_move(shader: Network, can_change: [Bool]) -> Bool {
  opaque
  can_change.size == shader.nodes.size and every rival: List<Stage> {
    if rules.is_allowed(shader, rival) {
      every at, node in shader.nodes { can_change[at] or rival[at] == node.written }
    }
  }
}

proof fn nothing_else_moves(shader: Network, earliest: [Stage], can_change: [Bool]) {
  require rules.is_allowed(shader, earliest), can_change.size == shader.nodes.size
  require every at, node in shader.nodes {
    rules.is_first_stage(node, earliest[at], earliest)
      and (can_change[at] or earliest[at] == node.written)
  }

  claim only_these_move(shader, can_change)

  prove every rival: List<Stage> {
    if rules.is_allowed(shader, rival) {
      every at, node in shader.nodes { can_change[at] or rival[at] == node.written }
    }
  } by {
    rules.nothing_is_earlier(shader, earliest, rival)
  }
}

// ## Deciding a node

proof fn skipping_misses_nothing(problem: Problem, candidates: [Candidate], at: Int) {
  require 0 <= at < problem.can_change.size,
    not problem.can_change[at],
    problem.are_sound(candidates, at)
  claim if problem.misses_nothing(candidates, at) { problem.misses_nothing(candidates, at + 1) }

  prove every rival: List<Stage> {
    if problem.is_legal(rival) {
      every candidate in candidates {
        finished(candidate.stages, at + 1, rival) == finished(candidate.stages, at, rival)
      }
    }
  }
}

// Whether `next` has the candidate with the node `at` in this stage, if that's allowed and could
// fit.
spec fn Problem.has_branch(
  self,
  next: [Candidate],
  candidate: Candidate,
  at: Int,
  stage: Stage,
) -> Bool {
  if 0 <= at < @shader.nodes.size
      and at < candidate.stages.size
      and (stage == @shader.nodes[at].written
        or rules.may_move(@shader.nodes[at], stage, candidate.stages))
      and @may_fit(candidate.stages.with_item_at(at, stage), at + 1) {
    any tried in next { tried.stages == candidate.stages.with_item_at(at, stage) }
  }
}

proof fn a_branch_can_match(
  problem: Problem,
  candidate: Candidate,
  next: [Candidate],
  at: Int,
  rival: [Stage],
) {
  require 0 <= at < problem.shader.nodes.size == rival.size, problem.is_sound(candidate, at)
  require problem.can_match(candidate.stages, at, rival),
    problem.has_branch(next, candidate, at, rival[at])
  claim any tried in next { problem.can_match(tried.stages, at + 1, rival) }

  (whole, moved) =
    (finished(candidate.stages, at, rival), candidate.stages.with_item_at(at, rival[at]))
  sure_slots_are_taken(problem, moved, whole, at + 1)
}

// Whether a value is passed because of where the nodes from `at` on are placed.
spec fn Problem.is_passed_late(self, whole: [Stage], at: Int, value: Int) -> Bool {
  0 <= value < whole.size == @readers.size
    and ((value >= at
        and @can_change[value]
        and Int(@readers[value].last_fixed) > Int(whole[value]))
      or any reader in @readers[value].changeable {
        at <= reader < whole.size and Int(whole[reader]) > Int(whole[value])
      })
}

spec fn Problem.gains_slot(self, whole: [Stage], at: Int, first: Int) -> Bool {
  any value in 0..whole.size {
    sharing.first_of(@shader, whole, value) == first and @is_passed_late(whole, at, value)
  }
}

// A finished placement has the slots that were sure, and those that it gains from `at` on.
proof fn sure_slots_stay(problem: Problem, stages: [Stage], whole: [Stage], at: Int) {
  require problem.has_decided(whole, whole.size), stages.size == whole.size, 0 <= at <= whole.size
  require rules.is_allowed(problem.shader, whole)
  require every other, node in problem.shader.nodes {
    stages[other] == if other < at { whole[other] } else { node.written }
  }

  claim every first in 0..whole.size {
    problem.has_slot(whole, whole.size, first)
      == (problem.has_slot(stages, at, first) or problem.gains_slot(whole, at, first))
  }

  sharing.only_earlier_nodes_matter(problem.shader, stages, whole, at)

  // It's true of each value, and a slot is taken if any value that shares it is passed.
  prove every value in 0..whole.size {
    problem.is_sure(whole, whole.size, value)
      == (problem.is_sure(stages, at, value) or problem.is_passed_late(whole, at, value))
  }
}

// What a finished placement adds to the sure load, by passing one value or by widening it.
spec fn Problem.gained_weight(
  self,
  stages: [Stage],
  whole: [Stage],
  at: Int,
  first: Int,
  measure: Measure,
) -> Int {
  if @gains_slot(whole, at, first) or @has_slot(stages, at, first) {
    @weight(whole, first, sharing.shared_width(@shader, whole, first, whole.size), measure)
      - @sure_weight(stages, at, first, measure)
  } else {
    0
  }
}

spec fn Problem.gained_load(
  self,
  stages: [Stage],
  whole: [Stage],
  at: Int,
  measure: Measure,
) -> Int {
  range_list(0, whole.size).sum(first => @gained_weight(stages, whole, at, first, measure))
}

// Finishing a placement can widen an open value, up to its widest twin, and no other.
proof fn finishing_only_widens(
  problem: Problem,
  stages: [Stage],
  whole: [Stage],
  at: Int,
  first: Int,
) {
  require rules.is_allowed(problem.shader, whole), stages.size == whole.size
  require 0 <= at <= whole.size, 0 <= first < whole.size
  require every other in 0..at { stages[other] == whole[other] }

  spec so_far = sharing.shared_width(problem.shader, stages, first, at)
  spec final = sharing.shared_width(problem.shader, whole, first, whole.size)
  claim so_far <= final <= problem.widest[problem.twins[first]]
  claim problem.is_open(first, at) or so_far == final

  sharing.only_earlier_nodes_matter(problem.shader, stages, whole, at)
}

proof fn sure_weight_stays(
  problem: Problem,
  stages: [Stage],
  whole: [Stage],
  at: Int,
  first: Int,
  measure: Measure,
) {
  require problem.has_decided(whole, whole.size), stages.size == whole.size, 0 <= at <= whole.size
  require rules.is_allowed(problem.shader, whole), 0 <= first < whole.size
  require every other, node in problem.shader.nodes {
    stages[other] == if other < at { whole[other] } else { node.written }
  }

  spec gained = problem.gained_weight(stages, whole, at, first, measure)
  claim gained >= 0
  claim problem.sure_weight(whole, whole.size, first, measure)
    == problem.sure_weight(stages, at, first, measure) + gained

  sure_slots_stay(problem, stages, whole, at)

  finishing_only_widens(problem, stages, whole, at, first)
  load.wider_takes_no_less(
    problem.limits,
    whole[first],
    sharing.shared_width(problem.shader, stages, first, at),
    sharing.shared_width(problem.shader, whole, first, whole.size),
  )
}

proof fn sure_load_stays(problem: Problem, stages: [Stage], whole: [Stage], at: Int) {
  require problem.has_decided(whole, whole.size), stages.size == whole.size, 0 <= at <= whole.size
  require rules.is_allowed(problem.shader, whole)
  require every other, node in problem.shader.nodes {
    stages[other] == if other < at { whole[other] } else { node.written }
  }

  claim every measure: Measure {
    problem.gained_load(stages, whole, at, measure) >= 0
      and problem.sure_load(whole, whole.size, measure)
        == problem.sure_load(stages, at, measure) + problem.gained_load(stages, whole, at, measure)
  } by {
    prove every first in 0..whole.size {
      problem.gained_weight(stages, whole, at, first, measure) >= 0
        and problem.sure_weight(whole, whole.size, first, measure)
          == problem.sure_weight(stages, at, first, measure)
            + problem.gained_weight(stages, whole, at, first, measure)
    } by {
      sure_weight_stays(problem, stages, whole, at, first, measure)
    }

    sums_add(
      whole.size,
      first => problem.sure_weight(whole, whole.size, first, measure),
      first => problem.sure_weight(stages, at, first, measure),
      first => problem.gained_weight(stages, whole, at, first, measure),
    )
  }
}

proof fn sums_add(size: Int, whole: fn(Int) -> Int, one: fn(Int) -> Int, other: fn(Int) -> Int) {
  require every at in 0..size { whole(at) == one(at) + other(at) }
  claim range_list(0, size).sum(whole)
    == range_list(0, size).sum(one) + range_list(0, size).sum(other)
}

proof fn sure_slots_are_taken(problem: Problem, stages: [Stage], whole: [Stage], at: Int) {
  require problem.has_decided(whole, whole.size), stages.size == whole.size
  require rules.is_allowed(problem.shader, whole)
  require every other, node in problem.shader.nodes {
    stages[other] == if other < at { whole[other] } else { node.written }
  }

  require 0 <= at <= whole.size
  claim if problem.is_legal(whole) { problem.may_fit(stages, at) }

  sure_load_stays(problem, stages, whole, at)
  all_slots_are_sure(problem, whole)
}

proof fn branching_misses_nothing(
  problem: Problem,
  candidates: [Candidate],
  next: [Candidate],
  at: Int,
) {
  require 0 <= at < problem.shader.nodes.size, problem.are_sound(candidates, at)
  require every candidate in candidates {
    every stage: Stage { problem.has_branch(next, candidate, at, stage) }
  }

  claim if problem.misses_nothing(candidates, at) { problem.misses_nothing(next, at + 1) }

  prove every rival: List<Stage> {
    every candidate in candidates {
      if problem.is_legal(rival) and problem.can_match(candidate.stages, at, rival) {
        any tried in next { problem.can_match(tried.stages, at + 1, rival) }
      }
    }
  } by {
    a_branch_can_match(problem, candidate, next, at, rival)
  }
}

// ## Dropping dominated candidates

// Whether each decision is within the span of its node's twins, and of its inputs' twins.
spec fn are_spans(
  shader: Network,
  twins: [Position],
  can_change: [Bool],
  spans: [Span],
  end: Int,
) -> Bool {
  end <= shader.nodes.size == can_change.size and every at in 0..end {
    if can_change[at] {
      covers(twins, spans, at, at)
        and every input in shader.nodes[at].inputs { covers(twins, spans, input, at) }
    }
  }
}

spec fn covers(twins: [Position], spans: [Span], value: Int, at: Int) -> Bool {
  0 <= value < twins.size
    and twins[value] < spans.size
    and spans[twins[value]].first <= at <= spans[twins[value]].last
}

// Whether a value may matter to a decision from `at` on.
spec fn Problem.is_open(self, value: Int, at: Int) -> Bool {
  0 <= value < @twins.size and at <= @spans[@twins[value]].last
}

spec fn Problem.is_frontier(self, frontier: [Size], at: Int) -> Bool {
  every value, twin in @twins {
    if @spans[twin].first < at <= @spans[twin].last { frontier.has(value) }
  }
}

spec fn agree(a: Candidate, b: Candidate, frontier: [Size], twins: [Position]) -> Bool {
  every value in frontier {
    a.stages.get(value) == b.stages.get(value)
      and a.is_passed.get(value) == b.is_passed.get(value)
      and (value >= twins.size
        or twins[value] == value
        or a.firsts.get(value) == b.firsts.get(value))
  }
}

spec fn dominates(
  a: Candidate,
  b: Candidate,
  frontier: [Size],
  twins: [Position],
  harmless: Load,
) -> Bool {
  agree(a, b, frontier, twins) and a.cost <= b.cost and every measure: Measure {
    a.sure.of(measure) <= max(b.sure.of(measure), harmless.of(measure))
  }
}

// The most that a value can add to a load from `at` on.
spec fn Problem.most_weight(self, at: Int, value: Int, measure: Measure) -> Int {
  if not @is_open(value, at) { return 0 }
  width = @widest[@twins[value]]
  load.of_value(@limits, :corner, width).of(measure)
    + load.of_value(@limits, :object, width).of(measure)
}

spec fn Problem.most_load(self, at: Int, measure: Measure) -> Int {
  range_list(0, @twins.size).sum(value => @most_weight(at, value, measure))
}

spec fn Problem.is_harmless(self, harmless: Load, at: Int) -> Bool {
  every measure: Measure {
    harmless.of(measure) <= 0
      or harmless.of(measure) + @most_load(at, measure) <= load.capacity(@limits).of(measure)
  }
}

spec fn is_key(
  key: (List<u8>, List<Position>),
  candidate: Candidate,
  frontier: [Size],
  may_repeat: [Size],
) -> Bool {
  key.0.size == frontier.size
    and key.1.size == may_repeat.size
    and (every at, value in frontier {
      value < candidate.stages.size
        and value < candidate.is_passed.size
        and Int(key.0[at]) == Int(candidate.stages[value]) * 2 + Int(candidate.is_passed[value])
    })
    and every at, value in may_repeat { candidate.firsts.get(value) == some(key.1[at]) }
}

spec fn Problem.agree_where_open(self, a: Candidate, b: Candidate, at: Int) -> Bool {
  every value in 0..@twins.size {
    if @is_open(value, at) {
      a.stages.get(value) == b.stages.get(value)
        and a.firsts.get(value) == b.firsts.get(value)
        and a.is_passed.get(value) == b.is_passed.get(value)
    }
  }
}

// A value that no decision has been about is the same in every candidate.
proof fn untouched_is_as_written(problem: Problem, candidate: Candidate, at: Int, value: Int) {
  require problem.is_sound(candidate, at), 0 <= value < problem.twins.size
  require at <= problem.spans[problem.twins[value]].first
  claim candidate.stages[value] == problem.shader.nodes[value].written
  claim candidate.firsts[value] == value
  claim candidate.is_passed[value]
    == (problem.is_settled(value)
      and Int(problem.readers[value].last_fixed) > Int(problem.shader.nodes[value].written))

  firsts_are_among_twins(problem, candidate.stages)
}

proof fn open_values_agree(
  problem: Problem,
  a: Candidate,
  b: Candidate,
  frontier: [Size],
  at: Int,
) {
  require problem.is_sound(a, at), problem.is_sound(b, at)
  require problem.is_frontier(frontier, at), agree(a, b, frontier, problem.twins)
  claim problem.agree_where_open(a, b, at)

  firsts_are_among_twins(problem, a.stages)
  firsts_are_among_twins(problem, b.stages)
  prove every value in 0..problem.twins.size {
    if problem.is_open(value, at) {
      a.stages[value] == b.stages[value]
        and a.firsts[value] == b.firsts[value]
        and a.is_passed[value] == b.is_passed[value]
    }
  } by {
    if at <= problem.spans[problem.twins[value]].first {
      untouched_is_as_written(problem, a, at, value)
      untouched_is_as_written(problem, b, at, value)
    }
  }
}

// So those are shared by the same nodes, and are as wide.
proof fn open_widths_agree(problem: Problem, a: Candidate, b: Candidate, at: Int, first: Int) {
  require problem.is_sound(a, at), problem.is_sound(b, at)
  require problem.agree_where_open(a, b, at), problem.is_open(first, at)
  claim a.widths.value[first] == b.widths.value[first]

  firsts_are_among_twins(problem, a.stages)
  firsts_are_among_twins(problem, b.stages)

  // It's no narrower in b than in a.
  sharing.sharing_more_is_no_narrower(problem.shader, first, a.stages, at, b.stages, at)

  // And the other way round.
  sharing.sharing_more_is_no_narrower(problem.shader, first, b.stages, at, a.stages, at)
}

// Whether two finished placements agree on each open value's stage, and on the decided ones'
// firsts.
spec fn Problem.are_alike(self, a: [Stage], b: [Stage], at: Int) -> Bool {
  rules.is_allowed(@shader, a) and rules.is_allowed(@shader, b) and every value in 0..a.size {
    if @is_open(value, at) {
      a[value] == b[value]
        and (value >= at
          or sharing.first_of(@shader, a, value) == sharing.first_of(@shader, b, value))
    }
  }
}

// Then the undecided ones find the same firsts too.
proof fn firsts_are_alike(problem: Problem, a: [Stage], b: [Stage], at: Int, value: Int) {
  require problem.are_alike(a, b, at), problem.is_open(value, at)
  claim sharing.first_of(problem.shader, a, value) == sharing.first_of(problem.shader, b, value)
  decreases value

  shader = problem.shader
  firsts_are_among_twins(problem, a)
  firsts_are_among_twins(problem, b)
  if value >= at and problem.can_change[value] {
    prove every before in 0..value {
      if problem.is_open(before, at) {
        sharing.first_of(shader, a, before) == sharing.first_of(shader, b, before)
      }
    } by {
      firsts_are_alike(problem, a, b, at, before)
    }

    prove every before in 0..value {
      if problem.twins[before] == problem.twins[value] {
        sharing.are_same(shader, a, value, before) == sharing.are_same(shader, b, value, before)
      }
    } by {
      twins_read_open_values(problem, at, value, before)
      sharing.inputs_are_same_by_firsts(shader, a, value, before)
      sharing.inputs_are_same_by_firsts(shader, b, value, before)
    }
  }
}

proof fn twins_read_open_values(problem: Problem, at: Int, value: Int, twin: Int) {
  require 0 <= value < problem.twins.size, at <= value, problem.can_change[value]
  require 0 <= twin < problem.twins.size, problem.twins[twin] == problem.twins[value]
  claim every input in problem.shader.nodes[value].inputs { problem.is_open(input, at) }
  claim every input in problem.shader.nodes[twin].inputs { problem.is_open(input, at) }
}

// So the two gain the same slots, which are those of open values.
proof fn gains_are_alike(problem: Problem, a: [Stage], b: [Stage], at: Int) {
  require problem.are_alike(a, b, at),
    every value in 0..a.size { value < at or a[value] == b[value] }
  claim every first in 0..a.size {
    if problem.gains_slot(a, at, first) {
      problem.gains_slot(b, at, first) and problem.is_open(first, at)
    }
  }

  prove every value in 0..a.size {
    if problem.is_passed_late(a, at, value) {
      problem.is_open(value, at)
        and problem.is_passed_late(b, at, value)
        and sharing.first_of(problem.shader, a, value) == sharing.first_of(problem.shader, b, value)
    }
  } by {
    firsts_are_alike(problem, a, b, at, value)
  }
}

// Whether `whole` is a candidate's stages before `at`, with any that are allowed from there on.
spec fn Problem.finishes(self, whole: [Stage], candidate: Candidate, at: Int) -> Bool {
  0 <= at <= whole.size
    and @is_sound(candidate, at)
    and rules.is_allowed(@shader, whole)
    and @has_decided(whole, whole.size)
    and every value in 0..at { whole[value] == candidate.stages[value] }
}

// An open value is shared by the same nodes in both, so it's as wide.
proof fn widths_are_alike(problem: Problem, a: [Stage], b: [Stage], at: Int, first: Int, end: Int) {
  require problem.are_alike(a, b, at), problem.is_open(first, at)
  claim sharing.shared_width(problem.shader, a, first, end)
    == sharing.shared_width(problem.shader, b, first, end)

  shader = problem.shader

  // In either placement, only its twins can share it, and they're open too.
  firsts_are_among_twins(problem, a)
  firsts_are_among_twins(problem, b)
  prove every value in 0..a.size {
    if problem.is_open(value, at) {
      sharing.first_of(shader, a, value) == sharing.first_of(shader, b, value)
    }
  } by {
    firsts_are_alike(problem, a, b, at, value)
  }

  sharing.sharing_more_is_no_narrower(shader, first, a, end, b, end)

  // And the other way round.
  sharing.sharing_more_is_no_narrower(shader, first, b, end, a, end)
}

// Only an open value gains weight, and by no more than its widest twin could take.
proof fn gains_are_bounded(
  problem: Problem,
  candidate: Candidate,
  whole: [Stage],
  at: Int,
  first: Int,
  measure: Measure,
) {
  require problem.finishes(whole, candidate, at), 0 <= first < whole.size
  require problem.is_open(first, at) or not problem.gains_slot(whole, at, first)

  spec gained = problem.gained_weight(candidate.stages, whole, at, first, measure)
  claim gained <= problem.most_weight(at, first, measure)
  claim problem.is_open(first, at) or gained == 0

  finishing_only_widens(problem, candidate.stages, whole, at, first)
  prove problem.is_open(first, at) or candidate.stages[first] == whole[first]
  load.wider_takes_no_less(
    problem.limits,
    whole[first],
    sharing.shared_width(problem.shader, whole, first, whole.size),
    problem.widest[problem.twins[first]],
  )
}

proof fn finishing_takes_the_same_slots(
  problem: Problem,
  a: Candidate,
  b: Candidate,
  whole_a: [Stage],
  whole_b: [Stage],
  at: Int,
) {
  require problem.finishes(whole_a, a, at), problem.finishes(whole_b, b, at)
  require problem.agree_where_open(a, b, at), problem.are_alike(whole_a, whole_b, at)
  require every value in at..whole_a.size { whole_a[value] == whole_b[value] }
  claim every measure: Measure {
    problem.sure_load(whole_a, whole_a.size, measure) - a.sure.of(measure)
      == problem.sure_load(whole_b, whole_b.size, measure) - b.sure.of(measure)
  }

  claim every measure: Measure {
    problem.sure_load(whole_a, whole_a.size, measure) - a.sure.of(measure)
      <= problem.most_load(at, measure)
  }

  gains_are_alike(problem, whole_a, whole_b, at)
  gains_are_alike(problem, whole_b, whole_a, at)
  sure_load_stays(problem, a.stages, whole_a, at)
  sure_load_stays(problem, b.stages, whole_b, at)
  prove every measure: Measure {
    problem.gained_load(a.stages, whole_a, at, measure)
        == problem.gained_load(b.stages, whole_b, at, measure)
      and problem.gained_load(a.stages, whole_a, at, measure) <= problem.most_load(at, measure)
  } by {
    all = range_list(0, whole_a.size)
    prove every first in 0..whole_a.size {
      problem.gained_weight(a.stages, whole_a, at, first, measure)
          == problem.gained_weight(b.stages, whole_b, at, first, measure)
        and problem.gained_weight(a.stages, whole_a, at, first, measure)
          <= problem.most_weight(at, first, measure)
    } by {
      gains_are_bounded(problem, a, whole_a, at, first, measure)
      gains_are_bounded(problem, b, whole_b, at, first, measure)
      if problem.is_open(first, at) {
        widths_are_alike(problem, whole_a, whole_b, at, first, whole_a.size)
        prove a.widths.value[first] == b.widths.value[first] by {
          open_widths_agree(problem, a, b, at, first)
        }
      }
    }

    sum_same(
      all,
      first => problem.gained_weight(a.stages, whole_a, at, first, measure),
      first => problem.gained_weight(b.stages, whole_b, at, first, measure),
    )
    sum_le(
      all,
      first => problem.gained_weight(a.stages, whole_a, at, first, measure),
      first => problem.most_weight(at, first, measure),
    )
  }
}

proof fn finishing_costs_the_same(
  problem: Problem,
  a: Candidate,
  b: Candidate,
  whole_a: [Stage],
  whole_b: [Stage],
  at: Int,
) {
  require problem.finishes(whole_a, a, at), problem.finishes(whole_b, b, at)
  require problem.are_alike(whole_a, whole_b, at)
  require every value in at..whole_a.size { whole_a[value] == whole_b[value] }
  claim problem.cost(whole_a) - a.cost == problem.cost(whole_b) - b.cost

  (shader, workload) = (problem.shader, problem.workload)
  sharing.only_earlier_nodes_matter(shader, a.stages, whole_a, at)
  sharing.only_earlier_nodes_matter(shader, b.stages, whole_b, at)
  firsts_are_among_twins(problem, whole_a)
  firsts_are_among_twins(problem, whole_b)
  prove every value in 0..whole_a.size {
    estimate.node_cost(shader, whole_a, workload, value) - problem.node_cost(a.stages, at, value)
      == estimate.node_cost(shader, whole_b, workload, value)
        - problem.node_cost(b.stages, at, value)
  } by {
    if value >= at and problem.can_change[value] {
      firsts_are_alike(problem, whole_a, whole_b, at, value)
    }
  }
}

proof fn a_dominator_can_match(
  problem: Problem,
  a: Candidate,
  b: Candidate,
  frontier: [Size],
  harmless: Load,
  at: Int,
  rival: [Stage],
) {
  require problem.is_harmless(harmless, at)
  require 0 <= at <= rival.size, problem.is_sound(a, at), problem.is_sound(b, at)
  require problem.is_frontier(frontier, at), dominates(a, b, frontier, problem.twins, harmless)
  require problem.has_decided(rival, rival.size), problem.can_match(b.stages, at, rival)
  claim problem.can_match(a.stages, at, rival)

  shader = problem.shader
  (whole_a, whole_b) = (finished(a.stages, at, rival), finished(b.stages, at, rival))
  open_values_agree(problem, a, b, frontier, at)
  prove every other, node in shader.nodes {
    whole_a[other] == node.written or rules.may_move(node, whole_a[other], whole_a)
  } by {
    if other >= at and problem.can_change[other] {
      twins_read_open_values(problem, at, other, other)
      rules.only_inputs_matter(node, whole_b, whole_a)
    }
  }

  sharing.only_earlier_nodes_matter(shader, a.stages, whole_a, at)
  sharing.only_earlier_nodes_matter(shader, b.stages, whole_b, at)
  finishing_takes_the_same_slots(problem, a, b, whole_a, whole_b, at)
  finishing_costs_the_same(problem, a, b, whole_a, whole_b, at)
  all_slots_are_sure(problem, whole_a)
  all_slots_are_sure(problem, whole_b)
}

proof fn dominance_misses_nothing(
  problem: Problem,
  all: [Candidate],
  kept: [Candidate],
  frontier: [Size],
  harmless: Load,
  at: Int,
) {
  require problem.is_harmless(harmless, at)
  require problem.are_sound(all, at), problem.is_frontier(frontier, at)
  require 0 <= at <= problem.shader.nodes.size
  require every a in kept { all.has(a) }
  require every b in all {
    any a in kept { dominates(a, b, frontier, problem.twins, harmless) }
  }

  claim if problem.misses_nothing(all, at) { problem.misses_nothing(kept, at) }

  prove every rival: List<Stage> {
    every b in all {
      every a in kept {
        if problem.is_legal(rival)
            and problem.can_match(b.stages, at, rival)
            and dominates(a, b, frontier, problem.twins, harmless) {
          problem.can_match(a.stages, at, rival)
        }
      }
    }
  } by {
    a_dominator_can_match(problem, a, b, frontier, harmless, at, rival)
  }
}

// ## The end

proof fn the_end_has_the_cheapest(problem: Problem, candidates: [Candidate]) {
  require problem.are_sound(candidates, problem.shader.nodes.size)
  claim every rival: List<Stage> {
    if problem.misses_nothing(candidates, problem.shader.nodes.size) and problem.is_legal(rival) {
      any candidate in candidates {
        candidate.sure.is_within(load.capacity(problem.limits))
          and candidate.cost <= problem.cost(rival)
      }
    }
  }

  the_end_has_the_totals(problem, candidates)
}

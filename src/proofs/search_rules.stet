// Why the search keeps the rules: each candidate is an allowed placement at every step, and once
// every node is decided, its sure slots are all that it takes.
part of search

import ../rules
import ../passing

// ## Who reads what

spec fn are_readers(shader: Network, can_change: [Bool], readers: [Readers]) -> Bool {
  can_change.size == shader.nodes.size
    and readers.size == shader.nodes.size
    and every value, found in readers {
      are_readers_before(readers.size, found, shader, can_change, value)
    }
}

// Whether `found` describes the outputs, and the nodes before `end`, that read a value.
spec fn are_readers_before(
  end: Int,
  found: Readers,
  shader: Network,
  can_change: [Bool],
  value: Int,
) -> Bool {
  0 <= end <= shader.nodes.size == can_change.size
    and (every reader in found.changeable {
      reader < end and can_change[reader] and shader.nodes[reader].inputs.has(value)
    })
    and (every reader in 0..end {
      if shader.nodes[reader].inputs.has(value) {
        if can_change[reader] {
          found.changeable.has(reader)
        } else {
          Int(shader.nodes[reader].written) <= Int(found.last_fixed)
        }
      }
    })
    and if any output in shader.outputs { output.node == value } {
      found.last_fixed == :pixel
    } else {
      found.last_fixed == :object or any reader in 0..end {
        not can_change[reader]
          and shader.nodes[reader].inputs.has(value)
          and shader.nodes[reader].written == found.last_fixed
      }
    }
}

// ## Candidates

// A node's first, if the nodes from `at` on do their own work.
spec fn Problem.first_so_far(self, stages: [Stage], at: Int, value: Int) -> Int {
  if value < at { sharing.first_of(@shader, stages, value) } else { value }
}

// Whether a value is passed, and its first is settled, wherever the nodes from `at` on are placed.
spec fn Problem.is_sure(self, stages: [Stage], at: Int, value: Int) -> Bool {
  0 <= value < stages.size == @readers.size
    and (value < at or @is_settled(value))
    and (Int(@readers[value].last_fixed) > Int(stages[value])
      or any reader in @readers[value].changeable {
        reader < at and reader < stages.size and Int(stages[reader]) > Int(stages[value])
      })
}

spec fn Problem.has_slot(self, stages: [Stage], at: Int, first: Int) -> Bool {
  any value in 0..stages.size {
    @first_so_far(stages, at, value) == first and @is_sure(stages, at, value)
  }
}

// What it takes to pass a value that's this wide, by one measure.
spec fn Problem.weight(self, stages: [Stage], value: Int, width: Width, measure: Measure) -> Int {
  claim 0 <= result <= 16

  stage = stages.get(value) else return 0
  load.of_value(@limits, stage, width).of(measure)
}

spec fn Problem.sure_weight(self, stages: [Stage], at: Int, first: Int, measure: Measure) -> Int {
  if @has_slot(stages, at, first) {
    @weight(stages, first, sharing.shared_width(@shader, stages, first, at), measure)
  } else {
    0
  }
}

spec fn Problem.sure_load(self, stages: [Stage], at: Int, measure: Measure) -> Int {
  range_list(0, @shader.nodes.size).sum(first => @sure_weight(stages, at, first, measure))
}

spec fn Problem.may_fit(self, stages: [Stage], at: Int) -> Bool {
  every measure: Measure {
    @sure_load(stages, at, measure) <= load.capacity(@limits).of(measure)
  }
}

// What's true of a candidate once the nodes before `at` are decided.
spec fn Problem.is_sound(self, candidate: Candidate, at: Int) -> Bool {
  rules.is_allowed(@shader, candidate.stages)
    and @has_decided(candidate.stages, at)
    and candidate.firsts.size == @shader.nodes.size
    and candidate.is_passed.size == @shader.nodes.size
    and (every value, first in candidate.firsts {
      first == @first_so_far(candidate.stages, at, value)
    })
    and @are_widths(candidate.widths.value, candidate.stages, at)
    and (every first, is_passed in candidate.is_passed {
      is_passed == @has_slot(candidate.stages, at, first)
    })
    and (every measure: Measure {
      candidate.sure.of(measure) == @sure_load(candidate.stages, at, measure)
    })
    and candidate.cost == @cost_so_far(candidate.stages, at)
    and candidate.sure.is_between(0, 16 * estimate.max_costed_nodes)
    and candidate.waiting.is_between(
      -(at + 1) * 16 * estimate.max_costed_nodes,
      (at + 1) * 16 * estimate.max_costed_nodes,
    )
}

spec fn Problem.are_widths(self, widths: [SmallWidth], stages: [Stage], at: Int) -> Bool {
  widths.size == @shader.nodes.size and every first, width in widths {
    Int(width) == sharing.shared_width(@shader, stages, first, at)
  }
}

spec fn Problem.are_sound(self, candidates: [Candidate], at: Int) -> Bool {
  every candidate in candidates { @is_sound(candidate, at) }
}

// Whether only changeable nodes before `at` have left the stages that they're written in.
spec fn Problem.has_decided(self, stages: [Stage], at: Int) -> Bool {
  stages.size == @shader.nodes.size and every other, node in @shader.nodes {
    (other < at and @can_change[other]) or stages[other] == node.written
  }
}

// Whether placing the node `at` in this stage has a value read in a later stage than its own.
spec fn Problem.passes(self, stages: [Stage], at: Int, stage: Stage, value: Int) -> Bool {
  0 <= value < stages.size == @readers.size
    and 0 <= at < stages.size
    and if value == at {
      Int(@readers[at].last_fixed) > Int(stage)
    } else {
      @shader.nodes[at].inputs.has(value) and Int(stage) > Int(stages[value])
    }
}

// ## A candidate's running load

// What a value weighs if the candidate has marked it as passed.
spec fn Problem.marked_weight(self, candidate: Candidate, value: Int, measure: Measure) -> Int {
  claim 0 <= result <= 16

  width = candidate.widths.value.get(value) else return 0
  if candidate.is_passed.get(value) != some(true) { return 0 }
  @weight(candidate.stages, value, Int(width), measure)
}

spec fn Problem.marked_load(self, candidate: Candidate, measure: Measure) -> Int {
  claim 0 <= result <= 16 * @shader.nodes.size

  range_list(0, @shader.nodes.size).sum(value => @marked_weight(candidate, value, measure))
}

// Whether a candidate's sure load is that of the values that it has marked.
spec fn Problem.is_counted(self, candidate: Candidate) -> Bool {
  candidate.is_passed.size
      == candidate.widths.value.size
      == candidate.stages.size
      == @shader.nodes.size
    and every measure: Measure {
      candidate.sure.of(measure) == @marked_load(candidate, measure)
    }
}

proof fn one_weight_changes(problem: Problem, before: Candidate, after: Candidate, first: Int) {
  require 0 <= first < problem.shader.nodes.size, before.stages == after.stages
  require every value in 0..problem.shader.nodes.size {
    value == first
      or (before.is_passed.get(value) == after.is_passed.get(value)
        and before.widths.value.get(value) == after.widths.value.get(value))
  }

  claim every measure: Measure {
    problem.marked_load(after, measure) - problem.marked_weight(after, first, measure)
      == problem.marked_load(before, measure) - problem.marked_weight(before, first, measure)
  } by {
    sum_differs_at(
      range_list(0, problem.shader.nodes.size),
      first,
      value => problem.marked_weight(before, value, measure),
      value => problem.marked_weight(after, value, measure),
    )
  }
}

// A node that's counted before it's decided takes the same room wherever it goes.
proof fn moving_keeps_the_count(
  problem: Problem,
  before: Candidate,
  after: Candidate,
  at: Int,
  stage: Stage,
) {
  require 0 <= at < problem.can_change.size, problem.can_change[at], problem.is_sound(before, at)
  require after.stages == before.stages.with_item_at(at, stage), after.sure == before.sure
  require after.is_passed == before.is_passed, after.widths == before.widths
  claim problem.is_counted(after)

  prove every measure: Measure {
    after.sure.of(measure) == problem.marked_load(after, measure)
  } by {
    sum_same(
      range_list(0, problem.shader.nodes.size),
      value => problem.marked_weight(after, value, measure),
      value => problem.sure_weight(before.stages, at, value, measure),
    )
  }
}

proof fn sure_load_is_counted(problem: Problem, candidate: Candidate, at: Int) {
  spec stages = candidate.stages

  require problem.is_counted(candidate), problem.are_widths(candidate.widths.value, stages, at)
  require every first, mark in candidate.is_passed { mark == problem.has_slot(stages, at, first) }

  claim candidate.sure.is_between(0, 16 * stages.size)
  claim every measure: Measure {
    candidate.sure.of(measure) == problem.sure_load(stages, at, measure)
  } by {
    sum_same(
      range_list(0, problem.shader.nodes.size),
      value => problem.marked_weight(candidate, value, measure),
      value => problem.sure_weight(stages, at, value, measure),
    )
  }
}

// ## Deciding a node

// What deciding the node `at` does to the rules, the firsts and the slots.
proof fn placing_is_sound(
  problem: Problem,
  before: [Stage],
  after: [Stage],
  at: Int,
  stage: Stage,
) {
  require 0 <= at < before.size, after == before.with_item_at(at, stage)
  require rules.is_allowed(problem.shader, before), problem.has_decided(before, at)
  require problem.can_change[at]
  require stage == problem.shader.nodes[at].written
    or rules.may_move(problem.shader.nodes[at], stage, before)
  claim rules.is_allowed(problem.shader, after) and problem.has_decided(after, at + 1)
  claim every value in 0..at {
    sharing.first_of(problem.shader, after, value)
      == sharing.first_of(problem.shader, before, value)
  }

  claim every first in 0..after.size {
    problem.has_slot(after, at + 1, first)
      == (problem.has_slot(before, at, first) or any value in 0..=at {
        sharing.first_of(problem.shader, after, value) == first
          and problem.passes(before, at, stage, value)
      })
  }

  shader = problem.shader

  sharing.only_earlier_nodes_matter(shader, before, after, at)
  prove every value in 0..after.size {
    problem.is_sure(after, at + 1, value)
      == (problem.is_sure(before, at, value) or problem.passes(before, at, stage, value))
  }
}

// Deciding the node `at` can only widen the value that it comes to share.
proof fn placing_widens_one(
  problem: Problem,
  before: [Stage],
  after: [Stage],
  at: Int,
  stage: Stage,
) {
  require 0 <= at < before.size == problem.shader.nodes.size,
    after == before.with_item_at(at, stage)
  claim every first in 0..after.size {
    sharing.shared_width(problem.shader, after, first, at + 1) == max(
      sharing.shared_width(problem.shader, before, first, at),
      if sharing.first_of(problem.shader, after, at) == first {
        problem.shader.widths[at]
      } else {
        1
      },
    )
  } by {
    sharing.only_earlier_nodes_matter(problem.shader, before, after, at)
  }
}

proof fn skipping_is_sound(problem: Problem, candidates: [Candidate], at: Int) {
  require 0 <= at < problem.can_change.size,
    not problem.can_change[at],
    problem.are_sound(candidates, at)
  claim problem.are_sound(candidates, at + 1)

  prove every candidate in candidates { problem.is_sound(candidate, at + 1) } by {
    skipping_keeps_one_sound(problem, candidate, at)
  }
}

proof fn skipping_keeps_one_sound(problem: Problem, candidate: Candidate, at: Int) {
  require 0 <= at < problem.can_change.size, not problem.can_change[at]
  require problem.is_sound(candidate, at)
  claim problem.is_sound(candidate, at + 1)

  stages = candidate.stages
  firsts_are_among_twins(problem, stages)
  prove every value in 0..stages.size {
    problem.first_so_far(stages, at + 1, value) == problem.first_so_far(stages, at, value)
      and problem.is_sure(stages, at + 1, value) == problem.is_sure(stages, at, value)
  }

  prove every first in 0..stages.size {
    problem.has_slot(stages, at + 1, first) == problem.has_slot(stages, at, first)
  }

  prove every measure: Measure {
    problem.sure_load(stages, at + 1, measure) == problem.sure_load(stages, at, measure)
  }
}

proof fn all_slots_are_sure(problem: Problem, stages: [Stage]) {
  require problem.has_decided(stages, stages.size)
  claim every first in 0..stages.size {
    passing.takes_slot(problem.shader, stages, first)
      == problem.has_slot(stages, stages.size, first)
  }

  claim rules.fits(problem.shader, problem.limits, stages) == problem.may_fit(stages, stages.size)

  (shader, size) = (problem.shader, stages.size)
  prove every first in 0..size {
    passing.takes_slot(shader, stages, first) == problem.has_slot(stages, size, first)
  }

  if problem.limits is :in_all(_) {
    prove problem.sure_load(stages, size, :values) == passing.slots_taken(shader, stages)
    prove every measure: Measure {
      measure == :values or problem.sure_load(stages, size, measure) == 0
    }
  } else {
    prove problem.sure_load(stages, size, :values) == 0
    widths_add_up(problem, stages, :corner, :corner_numbers, width => packing.numbers_in(width))
    widths_add_up(problem, stages, :corner, :corner_halves, width => packing.halves_in(width))
    widths_add_up(problem, stages, :object, :object_numbers, width => packing.numbers_in(width))
    widths_add_up(problem, stages, :object, :object_halves, width => packing.halves_in(width))
  }
}

proof fn widths_add_up(
  problem: Problem,
  stages: [Stage],
  stage: Stage,
  measure: Measure,
  amount: fn(Width) -> Int,
) {
  require stages.size == problem.shader.nodes.size
  require every first in 0..stages.size {
    problem.sure_weight(stages, stages.size, first, measure)
      == if passing.takes_slot(problem.shader, stages, first) and stages[first] == stage {
        amount(sharing.shared_width(problem.shader, stages, first, stages.size))
      } else {
        0
      }
  }

  claim problem.sure_load(stages, stages.size, measure)
    == passing.widths_of(problem.shader, stages, passing.passed_from(problem.shader, stages, stage))
      .sum(amount)

  (shader, all) = (problem.shader, range_list(0, stages.size))
  passed = all.filter(value => passing.takes_slot(shader, stages, value))
  prove passing.widths_of(shader, stages, passing.passed_from(shader, stages, stage)).sum(amount)
    == passing.passed_from(shader, stages, stage)
      .sum(value => amount(sharing.shared_width(shader, stages, value, stages.size)))
  filter_sum(
    passed,
    value => stages.get(value) == some(stage),
    value => amount(sharing.shared_width(shader, stages, value, stages.size)),
  )
  filter_sum(
    all,
    value => passing.takes_slot(shader, stages, value),
    value => if stages.get(value) == some(stage) {
      amount(sharing.shared_width(shader, stages, value, stages.size))
    } else {
      0
    },
  )
  sum_same(
    all,
    value => problem.sure_weight(stages, stages.size, value, measure),
    value => if passing.takes_slot(shader, stages, value) {
      if stages.get(value) == some(stage) {
        amount(sharing.shared_width(shader, stages, value, stages.size))
      } else {
        0
      }
    } else {
      0
    },
  )
}

proof fn the_end_has_the_totals(problem: Problem, candidates: [Candidate]) {
  require problem.are_sound(candidates, problem.shader.nodes.size)
  claim every candidate in candidates {
    candidate.sure.is_within(load.capacity(problem.limits)) == problem.is_legal(candidate.stages)
      and candidate.cost == problem.cost(candidate.stages)
  } by {
    all_slots_are_sure(problem, candidate.stages)
  }
}

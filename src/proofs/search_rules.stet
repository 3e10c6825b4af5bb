// Why the search keeps the rules: each candidate is an allowed placement at every step, and its
// running count of slots is the true one.
part of search

// ## Who reads what

spec fn are_readers(shader: Network, can_move: [Bool], readers: [Readers]) -> Bool {
  can_move.size == shader.nodes.size
    and readers.size == shader.nodes.size
    and every value, found in readers {
      are_readers_before(readers.size, found, shader, can_move, value)
    }
}

// Whether `found` describes the outputs, and the nodes before `end`, that read a value.
spec fn are_readers_before(
  end: Int,
  found: Readers,
  shader: Network,
  can_move: [Bool],
  value: Int,
) -> Bool {
  0 <= end <= shader.nodes.size == can_move.size
    and (every reader in found.movable {
      reader < end and can_move[reader] and shader.nodes[reader].inputs.has(value)
    })
    and (every reader in found.movable { reader <= found.movable[found.movable.size - 1] })
    and (every reader in 0..end {
      if shader.nodes[reader].inputs.has(value) {
        if can_move[reader] {
          found.movable.has(reader)
        } else {
          Int(shader.nodes[reader].written) <= Int(found.last_fixed)
        }
      }
    })
    and if any output in shader.outputs { output.node == value } {
      found.last_fixed == :pixel
    } else {
      found.last_fixed == :object or any reader in 0..end {
        not can_move[reader]
          and shader.nodes[reader].inputs.has(value)
          and shader.nodes[reader].written == found.last_fixed
      }
    }
}

spec fn is_last_read(last: Stage, shader: Network, readers: Readers, from: Int) -> Bool {
  (every reader in readers.movable {
    if from <= reader < shader.nodes.size { Int(shader.nodes[reader].written) <= Int(last) }
  })
    and (last == :object or any reader in readers.movable {
      from <= reader < shader.nodes.size and shader.nodes[reader].written == last
    })
}

spec fn are_affected(affected: [Affected], shader: Network, readers: [Readers], at: Int) -> Bool {
  0 <= at < shader.nodes.size
    and has_no_repeats(affected)
    and affects(affected, at)
    and (every input in shader.nodes[at].inputs { affects(affected, input) })
    and every each in affected {
      (each.value == at or shader.nodes[at].inputs.has(each.value))
        and each.value < readers.size
        and is_last_read(each.read_before, shader, readers[each.value], at)
        and is_last_read(each.read_after, shader, readers[each.value], at + 1)
    }
}

spec fn affects(affected: [Affected], value: Int) -> Bool {
  any each in affected { each.value == value }
}

spec fn has_no_repeats(affected: [Affected]) -> Bool {
  every i, each in affected {
    every j in 0..i { affected[j].value != each.value }
  }
}

// ## Candidates

// Whether a value takes a slot wherever the nodes from `at` on are placed.
spec fn is_sure(readers: [Readers], stages: [Stage], at: Int, value: Int) -> Bool {
  0 <= value < stages.size == readers.size
    and (Int(readers[value].last_fixed) > Int(stages[value])
      or any reader in readers[value].movable {
        reader < at and reader < stages.size and Int(stages[reader]) > Int(stages[value])
      })
}

// What's true of a candidate once the nodes before `at` are decided.
spec fn Problem.is_sound(self, candidate: Candidate, at: Int) -> Bool {
  plan.is_allowed(@shader, candidate.stages)
    and @has_decided(candidate.stages, at)
    and candidate.is_passed.size == @shader.nodes.size
    and (every value, is_passed in candidate.is_passed {
      is_passed == is_sure(@readers, candidate.stages, at, value)
    })
    and candidate.slots == plan.slots_taken(@shader, candidate.stages)
}

spec fn Problem.are_sound(self, candidates: [Candidate], at: Int) -> Bool {
  every candidate in candidates { @is_sound(candidate, at) }
}

// Whether only movable nodes before `at` have left the stages that they're written in.
spec fn Problem.has_decided(self, stages: [Stage], at: Int) -> Bool {
  stages.size == @shader.nodes.size and every other, node in @shader.nodes {
    (other < at and @can_move[other]) or stages[other] == node.written
  }
}

spec fn holds_slot(candidate: Candidate, value: Int, undecided_read: Stage) -> Bool {
  0 <= value < candidate.stages.size
    and value < candidate.is_passed.size
    and (candidate.is_passed[value] or Int(undecided_read) > Int(candidate.stages[value]))
}

spec fn is_placed(
  before: Candidate,
  after: Candidate,
  at: Int,
  stage: Stage,
  last_fixed: Stage,
  affected: [Affected],
) -> Bool {
  0 <= at < before.stages.size
    and after.stages == before.stages.with_item_at(at, stage)
    and after.is_passed.size == before.is_passed.size
    and (every value in 0..min(after.stages.size, after.is_passed.size) {
      after.is_passed[value]
        == (before.is_passed[value]
          or (affects(affected, value)
            and Int(if value == at { last_fixed } else { stage }) > Int(after.stages[value])))
    })
    and after.slots
      == before.slots
        - affected.count(each => holds_slot(before, each.value, each.read_before))
        + affected.count(each => holds_slot(after, each.value, each.read_after))
}

proof fn passed_is_sure(problem: Problem, stages: [Stage], value: Int) {
  require problem.has_decided(stages, stages.size)
  claim plan.is_passed(problem.shader, stages, value)
    == is_sure(problem.readers, stages, stages.size, value)
}

proof fn skipping_is_sound(problem: Problem, candidates: [Candidate], at: Int) {
  require 0 <= at < problem.can_move.size,
    not problem.can_move[at],
    problem.are_sound(candidates, at)
  claim problem.are_sound(candidates, at + 1)
}

// If two lists of flags agree on each value that isn't affected, their counts differ only by those
// that are.
proof fn only_affected_differ(affected: [Affected], a: [Bool], b: [Bool]) {
  require has_no_repeats(affected), a.size == b.size, every each in affected { each.value < a.size }
  require every value in 0..a.size { affects(affected, value) or a[value] == b[value] }
  claim a.count(it => it) - affected.count(each => a.get(each.value) == some(true))
    == b.count(it => it) - affected.count(each => b.get(each.value) == some(true))
  decreases affected.size

  if affected.last() is some(last) {
    only_affected_differ(
      affected[..affected.size - 1],
      a.with_item_at(last.value, b[last.value]),
      b,
    )
  }
}

spec fn passed_flags(shader: Network, stages: [Stage]) -> [Bool] {
  claim result.size == shader.nodes.size
  claim every value, flag in result { flag == plan.is_passed(shader, stages, value) }
  claim result.count(it => it) == plan.slots_taken(shader, stages)

  range_list(0, shader.nodes.size).map(value => plan.is_passed(shader, stages, value))
}

proof fn placing_is_sound(
  problem: Problem,
  before: Candidate,
  after: Candidate,
  at: Int,
  stage: Stage,
  affected: [Affected],
) {
  require are_affected(affected, problem.shader, problem.readers, at)
  require problem.is_sound(before, at), problem.can_move[at]
  require stage == problem.shader.nodes[at].written
    or plan.may_move(problem.shader.nodes[at], stage, before.stages)
  require is_placed(before, after, at, stage, problem.readers[at].last_fixed, affected)
  claim problem.is_sound(after, at + 1)

  (shader, readers) = (problem.shader, problem.readers)
  prove every other, node in shader.nodes {
    after.stages[other] == node.written or plan.may_move(node, after.stages[other], after.stages)
  } by {
    if other <= at { plan.only_inputs_matter(node, before.stages, after.stages) }
  }

  prove every value in 0..shader.nodes.size {
    after.is_passed[value] == is_sure(readers, after.stages, at + 1, value)
  }

  prove every each in affected {
    holds_slot(before, each.value, each.read_before)
      == plan.is_passed(shader, before.stages, each.value)
  } by {
    passed_is_sure(problem, before.stages, each.value)
  }

  prove every each in affected {
    holds_slot(after, each.value, each.read_after)
      == plan.is_passed(shader, after.stages, each.value)
  } by {
    passed_is_sure(problem, after.stages, each.value)
  }

  (was, now) = (passed_flags(shader, before.stages), passed_flags(shader, after.stages))
  prove every value in 0..was.size { affects(affected, value) or was[value] == now[value] }
  only_affected_differ(affected, was, now)
  count_same(
    affected,
    each => holds_slot(before, each.value, each.read_before),
    each => was.get(each.value) == some(true),
  )
  count_same(
    affected,
    each => holds_slot(after, each.value, each.read_after),
    each => now.get(each.value) == some(true),
  )
}

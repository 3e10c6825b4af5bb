// Looks for the cheapest stages that fit the slots.
//
// Moving a node pays off only together with its inputs, and may take or free slots, so this is a
// knapsack problem on a graph. The search starts from the shader as it's written, and decides each
// node that can move in turn, trying every allowed stage on every candidate. Candidates that the
// remaining nodes can't tell apart are merged, which leaves few in a typical shader, and the answer
// is then exact. If too many are left, it keeps the cheapest for each number of slots.
part proofs/search_rules, proofs/search_totals, proofs/search_exact

import ./estimate { Workload }
import ./network { Network, Node }
import ./operation { Stage }
import ./plan

pub data Outcome {
  stages: List<Stage>?,  // None if nothing was found that fits.
  is_exact: Bool,        // Whether there's known to be nothing better.
}

// How many candidates are looked at in all, which bounds the time that a request takes.
const default_effort = 500_000

// How many are kept at once, which bounds its memory, since each holds a stage for every node.
const max_width = 4_000

// What's asked, and what's worked out about the shader before the search starts.
type Problem {
  shader: read Network,
  slot_limit: Size,
  workload: Workload,
  can_move: [Bool],
  readers: [Readers],
}
  claim are_readers(@shader, @can_move, @readers)
  claim only_these_move(@shader, @can_move)
  claim @shader.nodes.size <= estimate.max_costed_nodes

// A whole placement, in which the nodes that haven't been decided are where they're written.
data Candidate {
  stages: List<Stage>,
  is_passed: List<Bool>,  // For each node, whether a reader that can no longer move is later.
  sure_slots: Int,        // How many of those are true.
  slots: Int,             // Those, and the slots that undecided readers could still free.
  cost: Int,
}

// Who reads a value.
data Readers {
  last_fixed: Stage = :object,  // The last stage in which an output or an unmovable node does.
  movable: List<Size> = [],     // The other nodes that do, in order.
}

// A value whose need of a slot a decision can change. The stages are the last in which an undecided
// node reads it, before and after that decision.
data Affected { value: Size, read_before: Stage, read_after: Stage }

pub fn cheapest(
  shader: Network,
  slot_limit: Size,
  workload: Workload,
  effort: Size = default_effort,
) -> Outcome {
  require shader.nodes.size <= estimate.max_costed_nodes
  claim never panics
  claim if result.stages is some(found) { plan.is_legal(shader, slot_limit, found) }

  // An exact search has found a placement if there is one, and no other is cheaper.
  claim every rival: List<Stage> {
    if result.is_exact and plan.is_legal(shader, slot_limit, rival) {
      result.stages is some(found)
        and estimate.frame_cost(shader, found, workload)
          <= estimate.frame_cost(shader, rival, workload)
    }
  }

  // Even one that's cut short finds a placement if the earliest stages fit.
  claim if plan.slots_taken(shader, plan.earliest_stages(shader)) <= slot_limit {
    result.stages is not none
  }

  earliest = plan.earliest_stages(shader)
  is_earlier_cheaper = workload.objects <= workload.corners <= workload.pixels
  earliest_fits = plan.passed_values(shader, earliest).size <= slot_limit
  if is_earlier_cheaper and earliest_fits {
    proof earliest_is_cheapest(shader, workload, earliest)
    return Outcome { stages: earliest, is_exact: true }
  }

  can_move = List.filled_by(earliest.size, at => earliest[at] != shader.nodes[at].written)
  proof nothing_else_moves(shader, earliest, can_move)
  readers = readers_of(shader, can_move)
  width = min(effort / max(can_move.count(it => it), 1), max_width)

  problem = Problem { shader, slot_limit, workload, can_move, readers }
  var candidates: List<Candidate> = [problem.as_written()]
  var frontier = List<Size>()  // The values that both a decided and an undecided node depend on.
  var is_exact = true
  proof start_misses_nothing(problem, candidates)
  for at in 0..shader.nodes.size {
    // Each candidate keeps the rules, and has the true slots and cost.
    invariant problem.are_sound(candidates, at)

    // Those totals and the frontier are what candidates are compared by.
    invariant problem.is_frontier(frontier, at)
      and every candidate in candidates { problem.adds_up(candidate) }

    // Until they're thinned, one of them can still become the cheapest placement.
    invariant if is_exact { problem.misses_nothing(candidates, at) }

    if not can_move[at] {
      proof skipping_is_sound(problem, candidates, at)
      proof skipping_misses_nothing(problem, candidates, frontier, at)
      continue
    }

    affected = affected_by(shader, readers, at)
    next = problem.branches(candidates, at, affected)
    proof branching_misses_nothing(problem, candidates, next, at)
    problem.advance(edit frontier, at, affected)

    spec branched = next
    candidates = without_dominated(next, frontier)
    proof dominance_misses_nothing(problem, branched, candidates, frontier, at + 1)
    if candidates.size > width {
      is_exact = false
      candidates = thinned(candidates, slot_limit, width)
    }
  }

  proof the_end_has_the_cheapest(problem, candidates)
  candidates.retain(candidate => candidate.slots <= slot_limit)
  if candidates.min_by(candidate => (candidate.cost, candidate.slots)) is some(best) {
    return Outcome { stages: best.stages, is_exact }
  }

  // Thinning may have dropped everything that fits.
  Outcome { stages: if earliest_fits { earliest } else { none }, is_exact }
}

fn later(a: Stage, b: Stage) -> Stage {
  if Int(a) > Int(b) { a } else { b }
}

fn readers_of(shader: Network, can_move: [Bool]) -> List<Readers> {
  proved require can_move.size == shader.nodes.size
  claim are_readers(shader, can_move, result)

  var readers = List.filled(shader.nodes.size, Readers {})
  for output in shader.outputs { readers[output.node].last_fixed = :pixel }
  for at, node in shader.nodes {
    for done, input in node.inputs {
      invariant every value, found in readers {
        are_readers_before(
          if node.inputs[..done].has(value) { at + 1 } else { at },
          found,
          shader,
          can_move,
          value,
        )
      }

      edit found = readers[input]
      if can_move[at] {
        found.movable.push(at)
      } else {
        found.last_fixed = later(found.last_fixed, node.written)
      }
    }
  }

  readers
}

fn Problem.as_written(self) -> Candidate {
  claim @is_sound(result, 0) and @adds_up(result)

  stages = plan.written_stages(@shader)
  is_passed = List.filled_by(stages.size, at => Int(@readers[at].last_fixed) > Int(stages[at]))
  Candidate {
    sure_slots: is_passed.count(it => it),
    slots: plan.passed_values(@shader, stages).size,
    cost: estimate.estimate(@shader, stages, @workload).total,
    stages,
    is_passed,
  }
}

// Each candidate with the node `at` in each stage that allows it, if it could still fit.
fn Problem.branches(
  self,
  candidates: [Candidate],
  at: Size,
  affected: [Affected],
) -> List<Candidate> {
  proved require @are_sound(candidates, at)
    and are_affected(affected, @shader, @readers, at)
    and @can_move[at]
  proved require every candidate in candidates { @adds_up(candidate) }
  claim never panics
  claim @are_sound(result, at + 1)
  claim every tried in result { @adds_up(tried) }
  claim every candidate in candidates {
    every stage: Stage { @has_branch(result, candidate, at, stage) }
  }

  node = @shader.nodes[at]
  var next = List<Candidate>()
  for done, candidate in candidates {
    invariant @are_sound(next, at + 1)
    invariant every other in candidates[..done] {
      every stage: Stage { @has_branch(next, other, at, stage) }
    }

    invariant every tried in next { @adds_up(tried) }

    for position, stage in reverse Stage.all {
      invariant @are_sound(next, at + 1)
      invariant every other in candidates[..done] {
        every other_stage: Stage { @has_branch(next, other, at, other_stage) }
      }

      invariant every other_stage: Stage {
        if Int(other_stage) >= position { @has_branch(next, candidate, at, other_stage) }
      }

      invariant every tried in next { @adds_up(tried) }

      if not plan.allows(node, stage, candidate.stages) { continue }
      var tried = copy candidate
      tried.place(at, stage, @readers[at].last_fixed, affected)
      tried.cost += node.cost() * (@workload.runs(stage) - @workload.runs(node.written))
      proof placing_is_sound(self, candidate, tried, at, stage, affected)
      proof cost_of_one_move(self, candidate.stages, at, stage)
      proof sure_slots_are_counted(self, tried, at + 1)
      if tried.sure_slots <= @slot_limit { next.push(tried) }
    }
  }

  next
}

// Moves the frontier past the node `at`.
fn Problem.advance(self, edit frontier: List<Size>, at: Size, affected: [Affected]) {
  proved require @is_frontier(frontier, at) and are_affected(affected, @shader, @readers, at)
  claim @is_frontier(frontier, at + 1)

  for done, each in affected {
    invariant every value in old frontier { frontier.has(value) }
    invariant every other in affected[..done] { frontier.has(other.value) }
    invariant every value in frontier { value < @readers.size }

    frontier.push_unique(each.value)
  }

  frontier.retain(value => @readers[value].movable.last() is some(last) and last > at)
}

// The node itself and each of its inputs, once.
fn affected_by(shader: Network, readers: [Readers], at: Size) -> List<Affected> {
  proved require at < shader.nodes.size == readers.size
  proved require every found in readers {
    every reader in found.movable { reader < shader.nodes.size }
  }

  claim never panics
  claim are_affected(result, shader, readers, at)

  var values: List<Size> = [at]
  for done, input in shader.nodes[at].inputs {
    invariant every i, value in values {
      every j in 0..i { values[j] != value }
    }

    invariant every value in values { value == at or shader.nodes[at].inputs.has(value) }
    invariant values.has(at) and every j in 0..done { values.has(shader.nodes[at].inputs[j]) }

    values.push_unique(input)
  }

  values.map(value => Affected {
    value,
    read_before: last_read(shader, readers[value], from: at),
    read_after: last_read(shader, readers[value], from: at + 1),
  })
}

// The last stage that a movable reader is written in, of those from a position on.
fn last_read(shader: Network, readers: Readers, from: Int) -> Stage {
  claim is_last_read(result, shader, readers, from)

  var last = Stage.object
  for reader in readers.movable {
    if reader >= from { last = later(last, shader.nodes[reader].written) }
  }

  last
}

fn Candidate.place(edit self, at: Size, stage: Stage, last_fixed: Stage, affected: [Affected]) {
  proved require at < @stages.size == @is_passed.size
    and every each in affected { each.value < @stages.size }
  proved require 0 <= @slots <= @stages.size and @sure_slots == @is_passed.count(it => it)
  claim never panics
  claim is_placed(old self, self, at, stage, last_fixed, affected)
  claim @cost == old @cost
  claim @sure_slots - @is_passed.count(it => it)
    == old @sure_slots - (old @is_passed).count(it => it)

  @slots -= affected.count(each => @takes_slot(each.value, each.read_before))
  @stages[at] = stage
  for done, each in affected {
    invariant every value in 0..min(@stages.size, @is_passed.size) {
      @is_passed[value]
        == ((old @is_passed)[value]
          or (affects(affected[..done], value)
            and Int(if value == at { last_fixed } else { stage }) > Int(@stages[value])))
    }

    read_in = if each.value == at { last_fixed } else { stage }
    if Int(read_in) > Int(@stages[each.value]) and not @is_passed[each.value] {
      @is_passed[each.value] = true
      @sure_slots += 1
    }
  }

  @slots += affected.count(each => @takes_slot(each.value, each.read_after))
}

fn Candidate.takes_slot(self, value: Size, undecided_read: Stage) -> Bool {
  @is_passed[value] or Int(undecided_read) > Int(@stages[value])
}

// Two candidates that agree on the frontier have the same moves left, at the same prices. So one is
// dropped if the other is no dearer and takes no more slots.
fn without_dominated(take candidates: List<Candidate>, frontier: [Size]) -> List<Candidate> {
  proved require every candidate in candidates {
    every value in frontier { value < candidate.stages.size == candidate.is_passed.size }
  }

  claim never panics
  claim every kept in result { (old candidates).has(kept) }
  claim every dropped in old candidates {
    any kept in result { dominates(kept, dropped, frontier) }
  }

  candidates.sort_by(candidate => (candidate.slots, candidate.cost, candidate.sure_slots))
  spec sorted = candidates

  var kept = List<Candidate>(), lowest_cost = Map<List<u8>, Int>()
  for done, candidate in take candidates {
    invariant every one in kept { sorted[..done].has(one) }
    invariant every dropped in sorted[..done] {
      any one in kept { dominates(one, dropped, frontier) }
    }

    invariant every key, cost in lowest_cost {
      any one in kept { one.cost == cost and is_key(key, one, frontier) }
    }

    key = frontier.map(value => {
      u8(Int(candidate.stages[value]) * 2 + if candidate.is_passed[value] { 1 } else { 0 })
    })

    // They're sorted by slots, so only their costs are left to compare.
    prove every one in kept { one.slots <= candidate.slots }
    if lowest_cost.get(key) is some(cost) and cost <= candidate.cost { continue }
    lowest_cost[key] = candidate.cost
    kept.push(candidate)
  }

  kept
}

// Keeps the cheapest candidate for each number of slots, and then the next cheapest for each, until
// there are `width`. Keeping just the cheapest of all would spend every slot on the first nodes.
// Slots are counted both ways, so that a candidate halfway through moves that free them survives.
fn thinned(take candidates: List<Candidate>, slot_limit: Size, width: Int) -> List<Candidate> {
  proved require every candidate in candidates {
    0 <= candidate.slots <= candidate.stages.size
      and 0 <= candidate.sure_slots <= candidate.is_passed.size
  }

  claim never panics
  claim every kept in result { (old candidates).has(kept) }

  candidates.sort_by_int(candidate => candidate.cost)
  prove every candidate in candidates {
    0 <= candidate.slots <= 1 << 48 and 0 <= candidate.sure_slots <= 1 << 48
  }

  bands = max(width / 2, 1)
  by_slots = ranks(candidates.map(candidate => slot_limit - candidate.slots), bands)
  by_sure_slots = ranks(candidates.map(candidate => slot_limit - candidate.sure_slots), bands)

  var ranked = List<(Int, Candidate)>()
  for at, candidate in take candidates {
    // This makes the proof quick.
    invariant every pair in ranked { (old candidates).has(pair.1) }

    ranked.push((min(by_slots[at], by_sure_slots[at]), candidate))
  }

  ranked.sort_by_int(((rank, _)) => rank)
  ranked.truncate(max(width, ranked.count(((rank, _)) => rank == 0)))

  var kept = List<Candidate>()
  for (_, candidate) in take ranked { kept.push(candidate) }
  kept
}

// For each number of spare slots, how many before it are in the same band. A band is one number, or
// more if it would otherwise take too many bands. None has both candidates that fit and ones that
// don't, so the cheapest that fits is always first in its band.
fn ranks(spare_slots: [Int], bands: Int) -> List<Int> {
  proved require bands > 0 and every spare in spare_slots { spare.abs() <= 1 << 56 }
  claim never panics
  claim result.size == spare_slots.size

  lowest = spare_slots.min() else return []
  highest = spare_slots.max() else return []
  band_size = (highest - lowest + 1).ceil_div(bands)

  var found = List<Int>(), seen = Map<Int, Int>()
  for done, spare in spare_slots {
    invariant every _, count in seen { count <= done }

    edit count = seen.get_or_insert(spare.floor_div(band_size), 0)
    found.push(count)
    count += 1
  }

  found
}

// Looks for the cheapest stages that fit the slots.
//
// Moving a node pays off only together with its inputs, and may take or free slots, so this is a
// knapsack problem on a graph. The search starts from the shader as it's written, and decides each
// node that can change in turn, trying every allowed stage on every candidate. Candidates that the
// remaining nodes can't tell apart are merged, which leaves few in a typical shader, and the answer
// is then exact. If too many are left, it keeps the cheapest for each number of slots.
// Slots that are shared can't be counted a value at a time, so a candidate has a Load instead.
part search/setup, search/branching, search/dominance, search/thinning
part proofs/search_twins, proofs/search_rules, proofs/search_totals, proofs/search_exact

import ./estimate { Workload }
import ./limits { Limits }
import ./load { Load, Measure }
import ./network { Network }
import ./operation { Stage, Width }
import ./packing
import ./passing { Passed }
import ./rules
import ./sharing { Position }

pub data Outcome {
  stages: List<Stage>?,  // None if nothing was found that fits.
  is_exact: Bool,        // Whether there's known to be nothing better.
}

// How many candidates are looked at in all, which bounds the time that a request takes.
const default_effort = 500_000

// A whole placement, in which each node that hasn't been decided does its own work where it's
// written.
data Candidate {
  stages: List<Stage>,
  firsts: List<Position>,
  // For each first, the widest node whose work it does. Few decisions change that, so candidates
  // share the list.
  widths: Frozen<List<SmallWidth>>,
  // For each first, whether it takes at least that much room whatever is decided next.
  is_passed: List<Bool>,
  sure: Load,     // The room that those take.
  waiting: Load,  // At most how much more it takes as it stands. This only guides thinning.
  cost: Int,
}

type SmallWidth = u8 where 1 <= it <= 16

pub fn cheapest(
  shader: Network,
  limits: Limits,
  workload: Workload,
  effort: Size = default_effort,
) -> Outcome {
  require shader.nodes.size <= estimate.max_costed_nodes
  claim never panics
  claim if result.stages is some(found) { rules.is_legal(shader, limits, found) }

  // An exact search has found a placement if there is one, and no other is cheaper.
  claim every rival: List<Stage> {
    if result.is_exact and rules.is_legal(shader, limits, rival) {
      result.stages is some(found)
        and estimate.frame_cost(shader, found, workload)
          <= estimate.frame_cost(shader, rival, workload)
    }
  }

  // Even one that's cut short finds a placement if the earliest stages fit.
  claim if rules.fits(shader, limits, rules.earliest_stages(shader)) { result.stages is not none }

  earliest = rules.earliest_stages(shader)
  is_earlier_cheaper = workload.objects <= workload.corners <= workload.pixels
  earliest_fits = limits.allow(Passed(shader, earliest).taken())
  if is_earlier_cheaper and earliest_fits {
    proof earliest_is_cheapest(shader, workload, earliest)
    return Outcome { stages: earliest, is_exact: true }
  }

  problem = Problem(shader, limits, workload, earliest)
  most_kept = problem.most_to_keep(effort)
  var candidates: List<Candidate> = [problem.as_written()]
  var is_exact = true
  for at in 0..shader.nodes.size {
    // Each candidate keeps the rules, and has the true slots and cost.
    invariant problem.are_sound(candidates, at)

    // Until they're thinned, one of them can still become the cheapest placement.
    invariant if is_exact { problem.misses_nothing(candidates, at) }

    if not problem.can_change[at] {
      proof skipping_is_sound(problem, candidates, at)
      proof skipping_misses_nothing(problem, candidates, at)
      continue
    }

    next = problem.branches(candidates, at)
    proof branching_misses_nothing(problem, candidates, next, at)

    spec branched = next
    (frontier, harmless) = (problem.frontier(at + 1), problem.harmless_load(at + 1))
    candidates = without_dominated(next, frontier, problem.twins, harmless)
    proof dominance_misses_nothing(problem, branched, candidates, frontier, harmless, at + 1)
    if candidates.size > most_kept {
      is_exact = false
      candidates = thinned(candidates, limits, harmless, most_kept)
    }
  }

  proof the_end_has_the_totals(problem, candidates)
  proof the_end_has_the_cheapest(problem, candidates)
  candidates.retain(candidate => candidate.sure.is_within(load.capacity(limits)))
  if candidates.min_by(candidate => (candidate.cost, candidate.sure.total())) is some(best) {
    return Outcome { stages: best.stages, is_exact }
  }

  // Thinning may have dropped everything that fits.
  Outcome { stages: if earliest_fits { earliest } else { none }, is_exact }
}

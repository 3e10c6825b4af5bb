// Turns the search's answer into a checked plan, with its savings.
import ./estimate { Estimate, Workload }
import ./network { Network }
import ./operation { Stage }
import ./plan { Plan }
import ./search

pub data Proposal {
  plan: Plan,
  before: Estimate,
  after: Estimate,
  savings: Int,      // For each frame. It's negative if fitting the slots takes dearer stages.
  is_optimal: Bool,  // If it's false, a cheaper plan may exist.
}

// `is_certain` is false if the search was cut short, so that a placement may fit after all.
pub data NoFit { slots_as_written: Size, is_certain: Bool }

pub fn propose(shader: Network, slot_limit: Size, workload: Workload) -> Proposal {
  require shader.nodes.size <= estimate.max_costed_nodes
  claim never panics

  claim if succeeds {
    identical(result.plan.shader, shader) and result.plan.limits == :in_all(slot_limit)
  }

  claim if succeeds {
    result.before == estimate.estimate(shader, plan.written_stages(shader), workload)
      and result.after == estimate.estimate(shader, result.plan.stages, workload)
      and result.savings == result.before.total - result.after.total
  }

  // A shader that already fits always gets a plan, and is only changed if that saves something.
  claim if plan.passed_values(shader, plan.written_stages(shader)).size <= slot_limit {
    succeeds
      and result.savings >= 0
      and (result.savings > 0 or result.plan.stages == plan.written_stages(shader))
  }

  // If a plan is called optimal, no legal placement is cheaper. If a refusal is called certain, no
  // placement is legal.
  claim every rival: List<Stage> {
    if succeeds and result.is_optimal and plan.is_legal(shader, :in_all(slot_limit), rival) {
      result.after.total <= estimate.frame_cost(shader, rival, workload)
    }
  }

  claim every rival: List<Stage> {
    if fails NoFit { is_certain: true, .. } {
      not plan.is_legal(shader, :in_all(slot_limit), rival)
    }
  }

  // A shader always gets a plan if it fits with every node at its earliest stage.
  claim if plan.slots_taken(shader, plan.earliest_stages(shader)) <= slot_limit { succeeds }

  written = plan.written_stages(shader)
  before = estimate.estimate(shader, written, workload)
  slots_as_written = plan.passed_values(shader, written).size
  fits_as_written = slots_as_written <= slot_limit

  found = search.cheapest(shader, slot_limit, workload)
  stages = if found.stages is some(best)
      and (not fits_as_written or estimate.estimate(shader, best, workload).total < before.total) {
    best
  } else if fits_as_written {
    written
  } else {
    fail NoFit { slots_as_written, is_certain: found.is_exact }
  }

  // So the check below never refuses them.
  prove plan.is_legal(shader, :in_all(slot_limit), stages)

  after = estimate.estimate(shader, stages, workload)
  Proposal {
    plan: Plan.checked(shader, :in_all(slot_limit), stages)
      else panic("the search keeps the rules"),
    before,
    after,
    savings: before.total - after.total,
    is_optimal: found.is_exact,
  }
}

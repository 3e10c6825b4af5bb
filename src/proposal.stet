// Turns the search's answer into a checked plan, with its savings.
import ./estimate { Estimate, Workload }
import ./limits { Limits, Taken }
import ./network { Network }
import ./operation { Stage }
import ./passing { Passed }
import ./plan { Plan }
import ./rules
import ./search

pub data Proposal {
  plan: Plan,
  before: Estimate,
  after: Estimate,
  savings: Int,      // For each frame. It's negative if fitting the slots takes dearer stages.
  is_optimal: Bool,  // If it's false, a cheaper plan may exist.
}

// `is_certain` is false if the search was cut short, so that a placement may fit after all.
pub data NoFit { as_written: Taken, is_certain: Bool }

pub fn propose(shader: Network, limits: Limits, workload: Workload) -> Proposal {
  require shader.nodes.size <= estimate.max_costed_nodes
  claim never panics

  claim if succeeds {
    identical(result.plan.shader, shader) and result.plan.limits == limits
  }

  claim if succeeds {
    result.before == estimate.estimate(shader, rules.written_stages(shader), workload)
      and result.after == estimate.estimate(shader, result.plan.stages, workload)
      and result.savings == result.before.total - result.after.total
  }

  // A shader that already fits always gets a plan, and is only changed if that saves something.
  claim if rules.fits(shader, limits, rules.written_stages(shader)) {
    succeeds
      and result.savings >= 0
      and (result.savings > 0 or result.plan.stages == rules.written_stages(shader))
  }

  // If a plan is called optimal, no legal placement is cheaper. If a refusal is called certain, no
  // placement is legal.
  claim every rival: List<Stage> {
    if succeeds and result.is_optimal and rules.is_legal(shader, limits, rival) {
      result.after.total <= estimate.frame_cost(shader, rival, workload)
    }
  }

  claim every rival: List<Stage> {
    if fails NoFit { is_certain: true, .. } { not rules.is_legal(shader, limits, rival) }
  }

  // A shader always gets a plan if it fits with every node at its earliest stage.
  claim if rules.fits(shader, limits, rules.earliest_stages(shader)) { succeeds }

  written = rules.written_stages(shader)
  before = estimate.estimate(shader, written, workload)
  as_written = Passed(shader, written).taken()
  fits_as_written = limits.allow(as_written)

  found = search.cheapest(shader, limits, workload)
  stages = if found.stages is some(best)
      and (not fits_as_written or estimate.estimate(shader, best, workload).total < before.total) {
    best
  } else if fits_as_written {
    written
  } else {
    fail NoFit { as_written, is_certain: found.is_exact }
  }

  // So the check below never refuses them.
  prove rules.is_legal(shader, limits, stages)

  after = estimate.estimate(shader, stages, workload)
  Proposal {
    plan: Plan.checked(shader, limits, stages) else panic("the search keeps the rules"),
    before,
    after,
    savings: before.total - after.total,
    is_optimal: found.is_exact,
  }
}

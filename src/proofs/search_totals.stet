// A candidate's running cost and its count of sure slots are the true ones.
part of search

spec fn Problem.cost(self, stages: [Stage]) -> Int {
  estimate.frame_cost(@shader, stages, @workload)
}

spec fn Problem.adds_up(self, candidate: Candidate) -> Bool {
  candidate.cost == @cost(candidate.stages)
    and candidate.sure_slots == candidate.is_passed.count(it => it)
}

proof fn cost_of_one_move(problem: Problem, stages: [Stage], at: Int, stage: Stage) {
  require 0 <= at < stages.size == problem.shader.nodes.size
  claim problem.cost(stages.with_item_at(at, stage))
    == problem.cost(stages) + problem.shader.nodes[at].cost() * (
      problem.workload.runs(stage) - problem.workload.runs(stages[at])
    )

  sum_differs_at(
    range_list(0, stages.size),
    at,
    other => estimate.node_cost(problem.shader, stages, problem.workload, other),
    other => estimate.node_cost(
      problem.shader,
      stages.with_item_at(at, stage),
      problem.workload,
      other,
    ),
  )
}

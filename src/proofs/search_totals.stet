// A candidate's running cost is the true one.
part of search

spec fn Problem.cost(self, stages: [Stage]) -> Int {
  estimate.frame_cost(@shader, stages, @workload)
}

// What a frame costs if the nodes from `at` on do their own work.
spec fn Problem.cost_so_far(self, stages: [Stage], at: Int) -> Int {
  claim 0 <= result <= @shader.nodes.size * 1_000_000 * 1_000_000_000 by {
    sum_bounds(
      range_list(0, @shader.nodes.size),
      value => @node_cost(stages, at, value),
      0,
      1_000_000 * 1_000_000_000,
    )
  }

  range_list(0, @shader.nodes.size).sum(value => @node_cost(stages, at, value))
}

spec fn Problem.node_cost(self, stages: [Stage], at: Int, value: Int) -> Int {
  claim 0 <= result <= 1_000_000 * 1_000_000_000

  if @first_so_far(stages, at, value) == value {
    estimate.cost_alone(@shader, stages, @workload, value)
  } else {
    0
  }
}

proof fn cost_as_written(problem: Problem, stages: [Stage]) {
  require problem.has_decided(stages, 0)
  claim problem.cost_so_far(stages, 0) == problem.cost(stages)

  prove every at in 0..stages.size { sharing.first_of(problem.shader, stages, at) == at } by {
    first = sharing.first_of(problem.shader, stages, at)
    if first != at {
      sharing.none_is_written_twice(problem.shader, stages, at, first)
    }
  }
}

proof fn cost_of_one_move(
  problem: Problem,
  before: [Stage],
  after: [Stage],
  at: Int,
  stage: Stage,
) {
  require 0 <= at < before.size == problem.shader.nodes.size,
    after == before.with_item_at(at, stage)
  claim problem.cost_so_far(after, at + 1)
    == problem.cost_so_far(before, at)
      - problem.shader.nodes[at].cost() * problem.workload.runs(before[at])
      + if sharing.first_of(problem.shader, after, at) == at {
        problem.shader.nodes[at].cost() * problem.workload.runs(stage)
      } else {
        0
      }

  sharing.only_earlier_nodes_matter(problem.shader, before, after, at)
  sum_differs_at(
    range_list(0, before.size),
    at,
    value => problem.node_cost(before, at, value),
    value => problem.node_cost(after, at + 1, value),
  )
}

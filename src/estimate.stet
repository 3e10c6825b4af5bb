// What it costs to draw a frame with each node in a given stage.
import json { Json }
import ./network { Network }
import ./operation { Stage }
import ./sharing

pub type Runs = Int where 1 <= it <= 1_000_000_000

// How many times each stage runs in a frame.
pub data Workload { objects: Runs, corners: Runs, pixels: Runs }

pub fn Workload.runs(self, stage: Stage) -> Runs {
  match stage {
    :object => @objects
    :corner => @corners
    :pixel => @pixels
  }
}

// The cost of one run of each stage, and of the whole frame.
pub data Estimate { per_object: Int, per_corner: Int, per_pixel: Int, total: Int }
pub Estimate is Json

// The most nodes whose total is sure to fit in an Int.
pub const max_costed_nodes = 4_000

pub fn estimate(shader: Network, stages: [Stage], workload: Workload) -> Estimate {
  require stages.size == shader.nodes.size
  require shader.nodes.size <= max_costed_nodes
  claim never panics

  // Each calculation is costed once, in its own stage, however many nodes repeat it or read it.
  claim result.per_object == cost_in(shader, stages, :object)
  claim result.per_corner == cost_in(shader, stages, :corner)
  claim result.per_pixel == cost_in(shader, stages, :pixel)
  claim result.per_object + result.per_corner + result.per_pixel
    == range_list(0, shader.nodes.size).sum(at => own_cost(shader, stages, at))
  claim result.total
    == result.per_object * workload.objects
      + result.per_corner * workload.corners
      + result.per_pixel * workload.pixels
  claim result.total == frame_cost(shader, stages, workload)

  firsts = sharing.firsts(shader, stages)
  var per_object = 0, per_corner = 0, per_pixel = 0
  for at, node in shader.nodes {
    invariant per_object * workload.objects
        + per_corner * workload.corners
        + per_pixel * workload.pixels
      == range_list(0, at).sum(done => node_cost(shader, stages, workload, done))

    if firsts[at] != at { continue }
    match stages[at] {
      :object => per_object += node.cost()
      :corner => per_corner += node.cost()
      :pixel => per_pixel += node.cost()
    }
  }

  prove per_object * workload.objects + per_corner * workload.corners + per_pixel * workload.pixels
    == frame_cost(shader, stages, workload)
  total =
    per_object * workload.objects + per_corner * workload.corners + per_pixel * workload.pixels
  Estimate { per_object, per_corner, per_pixel, total }
}

spec fn cost_in(shader: Network, stages: [Stage], stage: Stage) -> Int {
  range_list(0, shader.nodes.size).sum(at => {
    if stages.get(at) == some(stage) { own_cost(shader, stages, at) } else { 0 }
  })
}

// What one run of a node costs. That's nothing if an earlier node is the same calculation.
spec fn own_cost(shader: Network, stages: [Stage], at: Int) -> Int {
  node = shader.nodes.get(at) else return 0
  :calculation(applied) = node.kind else return 0
  if sharing.first_of(shader, stages, at) == at { applied.cost } else { 0 }
}

// Each calculation's cost, times how often its stage runs.
pub spec fn frame_cost(shader: Network, stages: [Stage], workload: Workload) -> Int {
  claim 0 <= result <= shader.nodes.size * 1_000_000 * 1_000_000_000 by {
    sum_bounds(
      range_list(0, shader.nodes.size),
      at => node_cost(shader, stages, workload, at),
      0,
      1_000_000 * 1_000_000_000,
    )
  }

  range_list(0, shader.nodes.size).sum(at => node_cost(shader, stages, workload, at))
}

pub spec fn node_cost(shader: Network, stages: [Stage], workload: Workload, at: Int) -> Int {
  claim 0 <= result <= 1_000_000 * 1_000_000_000

  if sharing.first_of(shader, stages, at) == at {
    cost_alone(shader, stages, workload, at)
  } else {
    0
  }
}

// What a node costs in a frame if it does its own work.
pub spec fn cost_alone(shader: Network, stages: [Stage], workload: Workload, at: Int) -> Int {
  claim 0 <= result <= 1_000_000 * 1_000_000_000

  node = shader.nodes.get(at) else return 0
  :calculation(applied) = node.kind else return 0
  stage = stages.get(at) else return 0
  match stage {
    :object => applied.cost * workload.objects
    :corner => applied.cost * workload.corners
    :pixel => applied.cost * workload.pixels
  }
}

// What it costs to draw a frame with each node in a given stage.
import json { Json }
import ./network { Network }
import ./operation { Stage }

pub type Runs = Int where 1 <= it <= 1_000_000_000

// How many times each stage runs in a frame.
pub data Workload { objects: Runs, corners: Runs, pixels: Runs }

pub fn Workload.runs(self, stage: Stage) -> Runs {
  match stage {
    :object => @objects
    :corner => @corners
    :pixel => @pixels
  }
}

// The cost of one run of each stage, and of the whole frame.
pub data Estimate { per_object: Int, per_corner: Int, per_pixel: Int, total: Int }
pub Estimate is Json

pub fn estimate(shader: Network, stages: [Stage], workload: Workload) -> Estimate {
  require stages.size == shader.nodes.size

  // Each node is costed once, in its own stage, however many read it.
  claim result.per_object == cost_in(shader, stages, :object)
  claim result.per_corner == cost_in(shader, stages, :corner)
  claim result.per_pixel == cost_in(shader, stages, :pixel)
  claim result.per_object + result.per_corner + result.per_pixel
    == shader.nodes.sum(node => node.cost())
  claim result.total
    == result.per_object * workload.objects
      + result.per_corner * workload.corners
      + result.per_pixel * workload.pixels
  claim result.total == frame_cost(shader, stages, workload)

  var per_object = 0, per_corner = 0, per_pixel = 0
  for at, node in shader.nodes {
    invariant per_object * workload.objects
        + per_corner * workload.corners
        + per_pixel * workload.pixels
      == range_list(0, at).sum(done => node_cost(shader, stages, workload, done))

    match stages[at] {
      :object => per_object += node.cost()
      :corner => per_corner += node.cost()
      :pixel => per_pixel += node.cost()
    }
  }

  total =
    per_object * workload.objects + per_corner * workload.corners + per_pixel * workload.pixels
  Estimate { per_object, per_corner, per_pixel, total }
}

spec fn cost_in(shader: Network, stages: [Stage], stage: Stage) -> Int {
  range_list(0, shader.nodes.size).sum(at => {
    if shader.nodes.get(at) is some(node)
        and node.kind is :calculation(applied)
        and stages.get(at) == some(stage) {
      applied.cost
    } else {
      0
    }
  })
}

// Each node's cost, times how often its stage runs.
pub spec fn frame_cost(shader: Network, stages: [Stage], workload: Workload) -> Int {
  range_list(0, shader.nodes.size).sum(at => node_cost(shader, stages, workload, at))
}

pub spec fn node_cost(shader: Network, stages: [Stage], workload: Workload, at: Int) -> Int {
  node = shader.nodes.get(at) else return 0
  stage = stages.get(at) else return 0
  node.cost() * workload.runs(stage)
}

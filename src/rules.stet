// The rules of placement. The search is proved to keep them, as `is_legal` states them.
part proofs/rules

import json { Json }
import ./limits { Limits }
import ./network { Network, Node }
import ./operation { Stage }
import ./passing

// ## What the rules are

// Whether a placement keeps every rule.
pub spec fn is_legal(shader: Network, limits: Limits, stages: [Stage]) -> Bool {
  is_allowed(shader, stages) and fits(shader, limits, stages)
}

// Whether a placement keeps every rule but the limits on slots.
pub spec fn is_allowed(shader: Network, stages: [Stage]) -> Bool {
  stages.size == shader.nodes.size and every at, node in shader.nodes {
    stages[at] == node.written or may_move(node, stages[at], stages)
  }
}

// Only a calculation moves, and only to an earlier stage that can run it, that has all its inputs,
// and that's safe if it's the corners.
pub spec fn may_move(node: Node, stage: Stage, stages: [Stage]) -> Bool {
  node.kind is :calculation(applied)
    and Int(applied.earliest) <= Int(stage) < Int(node.written)
    and (every input in node.inputs { input < stages.size and Int(stages[input]) <= Int(stage) })
    and (stage != :corner or is_declared_safe(node, stages))
}

pub spec fn is_declared_safe(node: Node, stages: [Stage]) -> Bool {
  :calculation(applied) = node.kind else return false
  varying = node.inputs.count(input => stages.get(input) != some(Stage.object))
  applied.blend == :safe or (applied.blend == :safe_if_one_varies and varying <= 1)
}

// Whether the values that are passed between stages fit the limits.
pub spec fn fits(shader: Network, limits: Limits, stages: [Stage]) -> Bool {
  match limits {
    :in_all(limit) => passing.slots_taken(shader, stages) <= limit
    :by_kind(corner, object) => passing.packed_slots(shader, stages, :corner) <= corner
      and passing.packed_slots(shader, stages, :object) <= object
  }
}

// ## Applying them to a node

// Whether a node may be placed in `stage`. It can always stay where it's written.
pub fn allows(node: Node, stage: Stage, stages: [Stage]) -> Bool {
  claim result == (stage == node.written or may_move(node, stage, stages))

  stage == node.written
    or (Int(stage) < Int(node.written) and obstacle(node, stage, stages) is none)
}

// Why a node can't be moved to an earlier stage.
pub type Obstacle = is_supplied | reads_later_value | stage_lacks_operation | unsafe_to_blend
pub Obstacle is Json

// What keeps a node from moving up to `stage`, given the stages of the nodes before it.
pub fn obstacle(node: Node, stage: Stage, stages: [Stage]) -> Obstacle? {
  claim if result is some(reason) { stands_in_the_way(reason, node, stage, stages) }

  :calculation(applied) = node.kind else return :is_supplied
  if node.inputs.any(input => Int(stages[input]) > Int(stage)) { return :reads_later_value }
  if Int(stage) < Int(applied.earliest) { return :stage_lacks_operation }
  if stage != :corner { return none }

  survives = match applied.blend {
    :safe => true
    :safe_if_one_varies => node.inputs.count(input => stages[input] != :object) <= 1
    :unsafe => false
  }

  if survives { none } else { :unsafe_to_blend }
}

pub spec fn stands_in_the_way(reason: Obstacle, node: Node, stage: Stage, stages: [Stage]) -> Bool {
  :calculation(applied) = node.kind else return reason == :is_supplied
  match reason {
    :is_supplied => false
    :reads_later_value => any input in node.inputs {
      input < stages.size and Int(stages[input]) > Int(stage)
    }
    :stage_lacks_operation => Int(applied.earliest) > Int(stage)
    :unsafe_to_blend => stage == :corner and not is_declared_safe(node, stages)
  }
}

// ## The latest and the earliest placements

pub fn written_stages(shader: Network) -> List<Stage> {
  claim result.size == shader.nodes.size
  claim every at, node in shader.nodes { result[at] == node.written }

  shader.nodes.map(node => node.written)
}

// Each node in the first stage that allows it, however many slots that takes.
pub fn earliest_stages(shader: Network) -> List<Stage> {
  claim never panics
  claim result.size == shader.nodes.size
  claim is_allowed(shader, result)
  claim every at, node in shader.nodes { is_first_stage(node, result[at], result) }

  var stages = List<Stage>()
  for node in shader.nodes {
    stage: Stage = if allows(node, :object, stages) {
      :object
    } else if allows(node, :corner, stages) {
      :corner
    } else {
      node.written
    }

    stages.push(stage)
  }

  stages
}

// Whether a node can't move to any stage before this one.
pub spec fn is_first_stage(node: Node, stage: Stage, stages: [Stage]) -> Bool {
  (stage == :object or not may_move(node, :object, stages))
    and (stage != :pixel or not may_move(node, :corner, stages))
}

// What an engineer is told about a shader. A node's `id` is its position in the report's `nodes`.
import json { Json }
import ./estimate { Estimate }
import ./expand { Expanded }
import ./network { Node }
import ./operation { Name, Stage }
import ./plan { Obstacle }
import ./proposal { Proposal }

pub data Trace { outputs: List<TracedOutput>, nodes: List<TracedNode>, unused: List<Text> }
pub Trace is Json

pub data TracedOutput { name: Name, node: Size, depends_on: List<Text> }

pub data TracedNode {
  id: Size,
  names: List<Text>,  // More than one if the calculation is repeated.
  operation: Name?,   // None for an input.
  inputs: List<Size>,
  depends_on: List<Text>,  // The shader's inputs that it reads, directly or not.
  written: Stage,
  earliest: Stage,     // Where it could run if there were slots enough.
  held_by: Obstacle?,  // Why it can't be one stage earlier still.
}

pub fn trace(expanded: Expanded) -> Trace {
  shader = expanded.network
  earliest = plan.earliest_stages(shader)
  depends_on = shader.sources().map(sources => sources.map(input => copy shader.names[input][0]))
  Trace {
    outputs: shader.outputs.map(output => {
      TracedOutput { name: output.name, node: output.node, depends_on: depends_on[output.node] }
    }),
    nodes: List.filled_by(shader.nodes.size, id => {
      node = shader.nodes[id]
      TracedNode {
        id,
        names: shader.names[id],
        operation: operation_of(node),
        inputs: node.inputs,
        depends_on: depends_on[id],
        written: node.written,
        earliest: earliest[id],
        held_by: match earliest[id] {
          :object => none
          :corner => plan.obstacle(node, :object, earliest)
          :pixel => plan.obstacle(node, :corner, earliest)
        },
      }
    }),
    unused: expanded.unused,
  }
}

pub data Placement {
  savings: Int,
  before: Estimate,
  after: Estimate,
  is_optimal: Bool,
  slot_limit: Size,
  passed: List<Size>,  // The nodes whose values take a slot.
  nodes: List<PlacedNode>,
}

pub Placement is Json

pub data PlacedNode {
  id: Size,
  names: List<Text>,
  operation: Name?,
  inputs: List<Size>,
  written: Stage,
  placed: Stage,
}

pub fn placement(proposed: Proposal) -> Placement {
  // What's sent is the plan that was checked.
  claim result.passed == proposed.plan.passed and result.slot_limit == proposed.plan.slot_limit
  claim result.nodes.size == proposed.plan.stages.size
  claim every id, node in result.nodes {
    node.id == id
      and node.placed == proposed.plan.stages[id]
      and node.written == proposed.plan.shader.nodes[id].written
      and node.inputs == proposed.plan.shader.nodes[id].inputs
  }

  claim result.savings == proposed.savings
    and result.before == proposed.before
    and result.after == proposed.after
    and result.is_optimal == proposed.is_optimal

  shader = proposed.plan.shader
  Placement {
    savings: proposed.savings,
    before: proposed.before,
    after: proposed.after,
    is_optimal: proposed.is_optimal,
    slot_limit: proposed.plan.slot_limit,
    passed: proposed.plan.passed,
    nodes: List.filled_by(shader.nodes.size, id => {
      node = shader.nodes[id]
      PlacedNode {
        id,
        names: shader.names[id],
        operation: operation_of(node),
        inputs: node.inputs,
        written: node.written,
        placed: proposed.plan.stages[id],
      }
    }),
  }
}

fn operation_of(node: Node) -> Name? {
  match node.kind {
    :input(_) => none
    :calculation(applied) => applied.name
  }
}

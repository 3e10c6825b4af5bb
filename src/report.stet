// What an engineer is told about a shader. A node's `id` is its position in the report's `nodes`.
import json { Json }
import ./estimate { Estimate }
import ./expand { Expanded }
import ./network { Network, Node }
import ./operation { Name, Stage, Width }
import ./packing { Slots }
import ./proposal { Proposal }
import ./rules { Obstacle }

pub data Trace { outputs: List<TracedOutput>, nodes: List<TracedNode>, unused: List<Text> }
pub Trace is Json

pub data TracedOutput { name: Name, node: Size, depends_on: List<Text> }

pub data TracedNode {
  id: Size,
  names: List<Text>,  // More than one if the calculation is repeated.
  operation: Name?,   // None for an input.
  inputs: List<Size>,
  width: Width,
  depends_on: List<Text>,  // The shader's inputs that it reads, directly or not.
  written: Stage,
  earliest: Stage,     // Where it could run if there were slots enough.
  held_by: Obstacle?,  // Why it can't be one stage earlier still.
}

pub fn trace(expanded: Expanded) -> Trace {
  spec network = expanded.network
  spec stages = result.nodes.map(node => node.earliest)
  claim never panics
  claim result.nodes.size == network.nodes.size and result.outputs.size == network.outputs.size
  claim result.unused == expanded.unused
  claim every id, node in result.nodes {
    node.id == id
      and node.names == network.names[id]
      and is_operation_of(node.operation, network.nodes[id])
      and node.inputs == network.nodes[id].inputs
      and node.width == network.widths[id]
      and node.written == network.nodes[id].written
  }

  // `depends_on` names the inputs that a node or an output can reach, and no others.
  claim every id, node in result.nodes { names_sources(node.depends_on, network, id) }
  claim every at, output in result.outputs {
    output.name == network.outputs[at].name
      and output.node == network.outputs[at].node
      and names_sources(output.depends_on, network, output.node)
  }

  // Given slots enough, all the nodes could be at their `earliest` at once, and none could ever be
  // earlier.
  claim rules.is_allowed(network, stages)
  claim every rival: List<Stage> {
    if rules.is_allowed(network, rival) {
      every id, node in result.nodes { Int(node.earliest) <= Int(rival[id]) }
    }
  }

  // Each node that can't run per object has a reason, which is true of the stage before its own.
  claim every id, node in result.nodes {
    if node.held_by is some(reason) {
      node.earliest != :object
        and rules.stands_in_the_way(
          reason,
          network.nodes[id],
          if node.earliest == :pixel { :corner } else { :object },
          stages,
        )
    } else {
      node.earliest == :object
    }
  }

  shader = expanded.network
  earliest = rules.earliest_stages(shader)
  prove every rival: List<Stage> {
    if rules.is_allowed(shader, rival) {
      every id, stage in earliest { Int(stage) <= Int(rival[id]) }
    }
  } by {
    rules.nothing_is_earlier(shader, earliest, rival)
  }

  depends_on = shader.sources().map(sources => sources.map(input => name_of(shader.nodes[input])))
  Trace {
    outputs: shader.outputs.map(output => {
      TracedOutput { name: output.name, node: output.node, depends_on: depends_on[output.node] }
    }),
    nodes: List.filled_by(shader.nodes.size, id => {
      node = shader.nodes[id]
      TracedNode {
        id,
        names: shader.names[id],
        operation: operation_of(node),
        inputs: node.inputs,
        width: shader.widths[id],
        depends_on: depends_on[id],
        written: node.written,
        earliest: earliest[id],
        held_by: match earliest[id] {
          :object => none
          :corner => rules.obstacle(node, :object, earliest)
          :pixel => rules.obstacle(node, :corner, earliest)
        },
      }
    }),
    unused: expanded.unused,
  }
}

pub data Placement {
  savings: Int,
  before: Estimate,
  after: Estimate,
  is_optimal: Bool,
  slot_limit: Size?,  // It has either this or the next two.
  corner_slots: Slots?,
  object_slots: Slots?,
  passed: List<Size>,  // The nodes whose values take a slot.
  nodes: List<PlacedNode>,
}

pub Placement is Json

pub data PlacedNode {
  id: Size,
  names: List<Text>,
  operation: Name?,
  inputs: List<Size>,
  width: Width,
  written: Stage,
  placed: Stage,
  same_as: Size?,  // An earlier node that does this one's work, now that they're placed alike.
}

pub fn placement(proposed: Proposal) -> Placement {
  claim never panics

  // What's sent is the plan that was checked.
  claim result.passed == proposed.plan.passed
  claim if proposed.plan.limits is :in_all(limit) {
    result.slot_limit == some(limit)
  } else {
    result.slot_limit is none
  }

  claim result.corner_slots == proposed.plan.corner_slots
    and result.object_slots == proposed.plan.object_slots
  claim result.nodes.size == proposed.plan.stages.size
  claim every id, node in result.nodes {
    node.id == id
      and node.names == proposed.plan.shader.names[id]
      and is_operation_of(node.operation, proposed.plan.shader.nodes[id])
      and node.placed == proposed.plan.stages[id]
      and (node.same_as else id) == proposed.plan.firsts[id]
      and node.same_as != some(id)
      and node.written == proposed.plan.shader.nodes[id].written
      and node.inputs == proposed.plan.shader.nodes[id].inputs
      and node.width == proposed.plan.shader.widths[id]
  }

  claim result.savings == proposed.savings
    and result.before == proposed.before
    and result.after == proposed.after
    and result.is_optimal == proposed.is_optimal

  shader = proposed.plan.shader
  Placement {
    savings: proposed.savings,
    before: proposed.before,
    after: proposed.after,
    is_optimal: proposed.is_optimal,
    slot_limit: if proposed.plan.limits is :in_all(limit) { limit } else { none },
    corner_slots: proposed.plan.corner_slots,
    object_slots: proposed.plan.object_slots,
    passed: proposed.plan.passed,
    nodes: List.filled_by(shader.nodes.size, id => {
      (node, first) = (shader.nodes[id], proposed.plan.firsts[id])
      PlacedNode {
        id,
        names: shader.names[id],
        operation: operation_of(node),
        inputs: node.inputs,
        width: shader.widths[id],
        written: node.written,
        placed: proposed.plan.stages[id],
        same_as: if first == id { none } else { first },
      }
    }),
  }
}

fn operation_of(node: Node) -> Name? {
  match node.kind {
    :input(_, _) => none
    :calculation(applied) => applied.name
  }
}

fn name_of(input: Node) -> Text {
  :input(name, _) = input.kind else panic("a source is an input")
  name
}

spec fn is_operation_of(name: Name?, node: Node) -> Bool {
  if node.kind is :calculation(applied) { name == some(applied.name) } else { name is none }
}

spec fn names_sources(names: [Text], shader: Network, at: Int) -> Bool {
  (every name in names {
    any source, node in shader.nodes {
      shader.depends_on(at, source) and node.kind is :input(given, _) and given == name
    }
  })
    and every source, node in shader.nodes {
      if shader.depends_on(at, source) and node.kind is :input(given, _) { names.has(given) }
    }
}

// Shaders and groups as engineers write them.
import json { Json }
import ./operation { Name, Stage, Width }

// The most nodes in a shader, counting those in each use of a group.
pub const max_nodes = 2_000

// The largest request, which has room for that many operations with the longest names. A use of a
// group can have more inputs, so fewer of those may fit.
pub const max_bytes = 2 << 20

// An input's name, an operation node's name, or `node.output` for a node that uses a group.
pub type Reference = Text where 1 <= it.size <= 81

// A node applies an operation or uses a group. Nodes may be listed in any order.
pub data Step {
  name: Name,
  operation: Name? = none,
  group: Int? = none,
  inputs: List<Reference> = [],
  stage: Stage? = none,  // By default, the stage that its group is used in, or else pixels.

  // In place of its operation's. A null is `some(none)`, so that it can be refused here alone.
  width: Width?? = none,
}
  where (operation is none) != (group is none), "needs either an operation or a group",
    width is not some(none), "can't have a width of null",
    width is none or group is none, "uses a group, so it can't have a width"

pub data Input { name: Name, stage: Stage, width: Width? = none }
pub Input is Json { null_is_none = false }

pub data Output { name: Name, from: Reference }

pub type Steps = List<Step> where it.size <= max_nodes, "can't have more than 2,000 nodes"
pub type Outputs = List<Output> where 1 <= it.size <= 32, "must have 1 to 32 outputs"
pub type Inputs = List<Input> where it.size <= 128, "can't have more than 128 inputs"
pub type Parameters = List<Name> where it.size <= 32, "can't have more than 32 inputs"

pub data Shader { name: Name, inputs: Inputs, nodes: Steps, outputs: Outputs }
pub Shader is Json { is_saved = true }

pub data Group { name: Name, inputs: Parameters, nodes: Steps, outputs: Outputs }
pub Group is Json { is_saved = true }

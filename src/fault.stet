// What can be wrong with a shader or a group whose JSON is well formed.

pub table Fault         | message: Literal {
  duplicate_name        | "has a name that's already in use"
  unknown_operation     | "uses an operation that isn't in the catalog"
  unknown_group         | "uses a group that doesn't exist"
  unknown_reference     | "reads a value that doesn't exist"
  wrong_arity           | "has the wrong number of inputs"
  cycle                 | "depends on itself"
  reads_later_value     | "is written in an earlier stage than one of its inputs"
  stage_lacks_operation | "is written in a stage that can't run its operation"
  too_large             | "expands to more than 2,000 nodes"
  too_deep              | "nests groups more than 16 deep"
}

// `path` names what's at fault, as in "ripple/wave" for the node wave in the group used by ripple.
pub data Invalid { fault: Fault, path: Text }

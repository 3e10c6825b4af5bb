// Writes out a definition's groups, and follows its names, to give one list of nodes. It refuses
// what can't be written out, and leaves the nodes' stages for expand.stet to judge.
import graph
import ./definition { Group, Output, Shader, Step, max_nodes }
import ./fault { Fault, Invalid }
import ./network { Kind, Node }
import ./operation { Name, Operation, Stage, Width, default_width }

const max_nesting = 16

// The operations and groups that a definition may use.
pub data Library { operations: Map<Text, Operation>, groups: Map<Int, Group> }

// A name, and the position of its node.
pub type Binding = (Name, Size)

// Every input and calculation, each after those that it reads, including repeats and unused ones.
// Widths are worked out here, so that a node's readers don't go by a wider repeat of it.
pub type Flat {
  pub readonly nodes: List<Node> = [],
  pub readonly paths: List<Text> = [],
  pub readonly widths: List<Width> = [],
  pub readonly outputs: List<Binding> = [],
  size: Int = 0,  // How many steps count towards `max_nodes`.
}

pub fn Flat.new() -> Flat { Flat {} }

// If this or `add_group` fails, the nodes that came before the fault are kept.
pub fn Flat.add_shader(edit self, library: Library, defined: Shader) {
  inputs = defined.inputs.map(input => {
    kind: Kind = :input(input.name, input.width else default_width)
    (copy input.name, @add(input.name, Node { kind, written: input.stage }))
  })

  @outputs = @add_body(library, Scope {}, inputs, defined.nodes, defined.outputs)
}

// Adds a group as if one node of a shader used it at pixels, on per-object inputs.
pub fn Flat.add_group(edit self, library: Library, defined: Group) {
  inputs = defined.inputs.map(name => {
    (copy name, @add(name, Node { kind: :input(name, default_width), written: :object }))
  })

  @size += 1
  @outputs = @add_body(library, Scope { depth: 1 }, inputs, defined.nodes, defined.outputs)
}

// For each node, whether an output needs it.
pub fn Flat.are_needed(self) -> List<Bool> {
  var is_needed = List.filled(@nodes.size, false)
  for (_, node) in @outputs { is_needed[node] = true }
  for at, node in reverse @nodes {
    if not is_needed[at] { continue }
    for input in node.inputs { is_needed[input] = true }
  }

  is_needed
}

// ## Adding nodes

fn Flat.add(edit self, path: Str, take node: Node, width: Width? = none) -> Size {
  claim @widths.size == (old @widths).size + 1 and @widths[..@widths.size - 1] == old @widths
  claim (old node).has_width(@widths[@widths.size - 1], width, old @widths)

  @widths.push(node.width(width, @widths))
  @nodes.push(node)
  @paths.push(path)
  @nodes.size - 1
}

// Adds the nodes of a shader or of one use of a group, and returns its outputs.
fn Flat.add_body(
  edit self,
  library: Library,
  take scope: Scope,
  inputs: [Binding],
  steps: [Step],
  outputs: [Output],
) -> List<Binding> {
  @size += steps.size
  if @size > max_nodes { fail Invalid { fault: :too_large, path: "nodes" } }
  scope.check_unique(inputs.map(((name, _)) => copy name) + steps.map(step => copy step.name))
  scope.check_unique(outputs.map(output => copy output.name))

  for (name, node) in inputs { scope.values[name] = node }
  for at in scope.in_order(steps) {
    step = steps[at]
    arguments = step.inputs.map(reference => scope.look_up(reference, step.name))
    if step.group is some(id) {
      // allow(may-not-terminate): use_group stops at max_nesting.
      for (name, node) in @use_group(library, scope, step, id, arguments) {
        scope.values["{step.name}.{name}"] = node
      }
    } else {
      scope.values[step.name] = @apply(library, scope, step, arguments)
    }
  }

  outputs.map(output => (copy output.name, scope.look_up(output.from, output.name)))
}

fn Flat.apply(edit self, library: Library, scope: Scope, step: Step, inputs: [Size]) -> Size {
  name = step.operation else panic("a step that has no group has an operation")
  applied = library.operations.get(name) else fail scope.invalid(:unknown_operation, step.name)
  if inputs.size != applied.arity { fail scope.invalid(:wrong_arity, step.name) }

  node = Node { kind: :calculation(applied), inputs, written: step.stage else scope.stage }
  @add(scope.prefix + step.name, node, step.width else none)
}

fn Flat.use_group(
  edit self,
  library: Library,
  scope: Scope,
  step: Step,
  id: Int,
  arguments: [Size],
) -> List<Binding> {
  group = library.groups.get(id) else fail scope.invalid(:unknown_group, step.name)
  if arguments.size != group.inputs.size { fail scope.invalid(:wrong_arity, step.name) }
  if scope.depth >= max_nesting { fail scope.invalid(:too_deep, step.name) }

  inner = Scope {
    prefix: "{scope.prefix}{step.name}/",
    stage: step.stage else scope.stage,
    depth: scope.depth + 1,
  }

  inputs = List.filled_by(arguments.size, at => (copy group.inputs[at], arguments[at]))
  @add_body(library, inner, inputs, group.nodes, group.outputs)
}

// ## Names

// One use of a group, or the shader itself.
data Scope {
  prefix: Text = "",
  stage: Stage = :pixel,
  depth: Int = 0,
  values: Map<Text, Size> = Map(),  // By reference.
}

fn Scope.invalid(self, fault: Fault, name: Str) -> Invalid {
  Invalid { fault, path: @prefix + name }
}

fn Scope.look_up(self, reference: Str, reader: Str) -> Size {
  @values.get(reference) else fail @invalid(:unknown_reference, reader)
}

fn Scope.check_unique(self, names: [Name]) {
  var seen = Set<Text>()
  for name in names {
    if seen.has(name) { fail @invalid(:duplicate_name, name) }
    seen.add(name)
  }
}

// The positions of the steps, each after the steps that it reads.
fn Scope.in_order(self, steps: [Step]) -> List<Int> {
  var positions = Map<Text, Int>(), edges = List<(Int, Int)>()
  for at, step in steps { positions[step.name] = at }
  for at, step in steps {
    for reference in step.inputs {
      (name, _) = reference.cut('.')
      if positions.get(name) is some(needed) { edges.push((at, needed)) }
    }
  }

  match take graph.dependency_order(List.filled_by(steps.size, at => at), edges) {
    :sorted(order) => order
    :cycle(ring) => fail @invalid(:cycle, steps[ring[0]].name)
  }
}

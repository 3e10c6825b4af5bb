// Turns a shader's definition into a flat network, or says what's wrong with it.
import graph
import ./definition { Group, Output, Shader, Step, max_nodes }
import ./network { Kind, Network, Node }
import ./operation { Name, Operation, Stage, Width, default_width }
import ./ordering

const max_nesting = 16

// The operations and groups that a definition may use.
pub data Library { operations: Map<Text, Operation>, groups: Map<Int, Group> }

pub table Fault         | message: Literal {
  duplicate_name        | "has a name that's already in use"
  unknown_operation     | "uses an operation that isn't in the catalog"
  unknown_group         | "uses a group that doesn't exist"
  unknown_reference     | "reads a value that doesn't exist"
  wrong_arity           | "has the wrong number of inputs"
  cycle                 | "depends on itself"
  reads_later_value     | "is written in an earlier stage than one of its inputs"
  stage_lacks_operation | "is written in a stage that can't run its operation"
  too_large             | "expands to more than 2,000 nodes"
  too_deep              | "nests groups more than 16 deep"
}

// `path` names what's at fault, as in "ripple/wave" for the node wave in the group used by ripple.
pub data Invalid { fault: Fault, path: Text }

pub data Expanded {
  network: Network,
  unused: List<Text>,  // The inputs and calculations that no output needs. The network omits them.
}

// Expands a saved shader. An operation may have lost a stage since it was checked, which only
// matters in a node that an output needs.
pub fn shader(defined: Shader, library: Library) -> Expanded {
  var expansion = Expansion { is_saved: true }
  outputs = expansion.add_shader(library, defined)
  expanded = expansion.finish(outputs)
  unused = Set.of(expanded.unused)
  if expansion.lacking_stage.first_where(path => not unused.has(path)) is some(path) {
    fail Invalid { fault: :stage_lacks_operation, path }
  }

  expanded
}

// To be submitted, a shader has to be valid in every node, whether or not an output needs it.
pub fn check_shader(defined: Shader, library: Library) {
  var expansion = Expansion {}
  _ = expansion.add_shader(library, defined)
}

// A group has to work when it's used at pixels, on per-object inputs.
pub fn check_group(defined: Group, library: Library) {
  var expansion = Expansion { size: 1 }
  inputs = defined.inputs.map(name => {
    (copy name, expansion.add(name, Node { kind: :input(name, default_width), written: :object }))
  })

  _ = expansion.add_body(library, Scope { depth: 1 }, inputs, defined.nodes, defined.outputs)
}

// A name, and the position of its node.
type Binding = (Name, Size)

// One use of a group, or the shader itself.
data Scope {
  prefix: Text = "",
  stage: Stage = :pixel,
  depth: Int = 0,
  values: Map<Text, Size> = Map(),  // By reference.
}

fn Scope.invalid(self, fault: Fault, name: Str) -> Invalid {
  Invalid { fault, path: @prefix + name }
}

fn Scope.look_up(self, reference: Str, reader: Str) -> Size {
  @values.get(reference) else fail @invalid(:unknown_reference, reader)
}

fn Scope.check_unique(self, names: [Name]) {
  var seen = Set<Text>()
  for name in names {
    if seen.has(name) { fail @invalid(:duplicate_name, name) }
    seen.add(name)
  }
}

// The positions of the steps, each after the steps that it reads.
fn Scope.in_order(self, steps: [Step]) -> List<Int> {
  var positions = Map<Text, Int>(), edges = List<(Int, Int)>()
  for at, step in steps { positions[step.name] = at }
  for at, step in steps {
    for reference in step.inputs {
      (name, _) = reference.cut('.')
      if positions.get(name) is some(needed) { edges.push((at, needed)) }
    }
  }

  match take graph.dependency_order(List.filled_by(steps.size, at => at), edges) {
    :sorted(order) => order
    :cycle(ring) => fail @invalid(:cycle, steps[ring[0]].name)
  }
}

// Every node so far, with its path, before repeats are merged and unused ones are dropped. Widths
// are worked out here, so that a node's readers don't go by a wider repeat of it.
data Expansion {
  nodes: List<Node> = [],
  paths: List<Text> = [],
  widths: List<Width> = [],
  size: Int = 0,
  is_saved: Bool = false,
  lacking_stage: List<Text> = [],  // If so, the nodes written where their operations can't run.
}

fn Expansion.add(edit self, path: Str, take node: Node, width: Width? = none) -> Size {
  claim @widths.size == (old @widths).size + 1 and @widths[..@widths.size - 1] == old @widths
  claim (old node).has_width(@widths[@widths.size - 1], width, old @widths)

  @widths.push(node.width(width, @widths))
  @nodes.push(node)
  @paths.push(path)
  @nodes.size - 1
}

fn Expansion.add_shader(edit self, library: Library, defined: Shader) -> List<Binding> {
  inputs = defined.inputs.map(input => {
    kind: Kind = :input(input.name, input.width else default_width)
    (copy input.name, @add(input.name, Node { kind, written: input.stage }))
  })

  @add_body(library, Scope {}, inputs, defined.nodes, defined.outputs)
}

// Adds the nodes of a shader or of one use of a group, and returns its outputs.
fn Expansion.add_body(
  edit self,
  library: Library,
  take scope: Scope,
  inputs: [Binding],
  steps: [Step],
  outputs: [Output],
) -> List<Binding> {
  @size += steps.size
  if @size > max_nodes { fail Invalid { fault: :too_large, path: "nodes" } }
  scope.check_unique(inputs.map(((name, _)) => copy name) + steps.map(step => copy step.name))
  scope.check_unique(outputs.map(output => copy output.name))

  for (name, node) in inputs { scope.values[name] = node }
  for at in scope.in_order(steps) {
    step = steps[at]
    arguments = step.inputs.map(reference => scope.look_up(reference, step.name))
    if step.group is some(id) {
      // allow(may-not-terminate): use_group stops at max_nesting.
      for (name, node) in @use_group(library, scope, step, id, arguments) {
        scope.values["{step.name}.{name}"] = node
      }
    } else {
      scope.values[step.name] = @apply(library, scope, step, arguments)
    }
  }

  outputs.map(output => (copy output.name, scope.look_up(output.from, output.name)))
}

fn Expansion.apply(edit self, library: Library, scope: Scope, step: Step, inputs: [Size]) -> Size {
  name = step.operation else panic("a step that has no group has an operation")
  applied = library.operations.get(name) else fail scope.invalid(:unknown_operation, step.name)
  if inputs.size != applied.arity { fail scope.invalid(:wrong_arity, step.name) }

  written = step.stage else scope.stage
  if Int(written) < Int(applied.earliest) {
    if not @is_saved { fail scope.invalid(:stage_lacks_operation, step.name) }
    @lacking_stage.push(scope.prefix + step.name)
  }

  if inputs.any(input => Int(@nodes[input].written) > Int(written)) {
    fail scope.invalid(:reads_later_value, step.name)
  }

  @add(
    scope.prefix + step.name,
    Node { kind: :calculation(applied), inputs, written },
    step.width else none,
  )
}

fn Expansion.use_group(
  edit self,
  library: Library,
  scope: Scope,
  step: Step,
  id: Int,
  arguments: [Size],
) -> List<Binding> {
  group = library.groups.get(id) else fail scope.invalid(:unknown_group, step.name)
  if arguments.size != group.inputs.size { fail scope.invalid(:wrong_arity, step.name) }
  if scope.depth >= max_nesting { fail scope.invalid(:too_deep, step.name) }

  inner = Scope {
    prefix: "{scope.prefix}{step.name}/",
    stage: step.stage else scope.stage,
    depth: scope.depth + 1,
  }

  inputs = List.filled_by(arguments.size, at => (copy group.inputs[at], arguments[at]))
  @add_body(library, inner, inputs, group.nodes, group.outputs)
}

// Builds the network from the nodes that the outputs need. They go in depth first from the outputs,
// however the author listed them, unless another order suits the search better.
fn Expansion.finish(self, outputs: [Binding]) -> Expanded {
  // Each node that's needed has room for its own width, and none is wider than all of its names.
  claim every at, path in @paths {
    result.unused.has(path)
      or any id in 0..result.network.names.size { @is_held(at, result.network, id) }
  }

  claim every id in 0..result.network.names.size { @sets_width(result.network, id) }

  reads = graph.Graph.of(@nodes, (edges, node) => {
    for input in node.inputs { edges.add(input) }
  })

  // allow(slow-guard): it's one pass over the outputs.
  needed = @with_twins_together(reads.postorder(outputs.map(((_, node)) => Int(node))))
  var (built, positions) = @merged(needed)
  if ordering.better_ranks(built) is some(ranks) {
    (built, positions) = @merged(needed.sorted_by(at => ranks[positions[at]]))
  }

  for (name, node) in outputs { built.add_output(name, positions[node]) }

  var unused = List<Text>()
  for at, path in @paths {
    if not positions.has(at) { unused.push(path) }
  }

  Expanded { network: built, unused }
}

// A network of these nodes, in this order, and the position that each has in it.
fn Expansion.merged(self, needed: [u32]) -> (Network, Map<Size, Size>) {
  claim every at, id in result.1 { @is_held(at, result.0, id) }
  claim every id in 0..result.0.names.size { @sets_width(result.0, id) }

  var built = Network(), positions = Map<Size, Size>()
  for at in needed {
    invariant every done, id in positions { @is_held(done, built, id) }
    invariant every id in 0..built.names.size { @sets_width(built, id) }

    inputs = @nodes[at].inputs.map(input => positions[input])

    // allow(slow-guard): a node has at most eight inputs.
    positions[at] = built.add(@paths[at], Node { ..copy @nodes[at], inputs }, @widths[at])
  }

  (built, positions)
}

// Whether the network's node `id` has the path of the one at `at`, and is at least as wide.
spec fn Expansion.is_held(self, at: Size, built: Network, id: Size) -> Bool {
  at < @paths.size
    and at < @widths.size
    and id < built.names.size
    and built.names[id].has(@paths[at])
    and @widths[at] <= built.widths[id]
}

// Whether the network's node `id` is just as wide as one of those whose paths it has.
spec fn Expansion.sets_width(self, built: Network, id: Size) -> Bool {
  any at in 0..@widths.size { @is_held(at, built, id) and @widths[at] == built.widths[id] }
}

// Moves each node up beside the first that differs from it only in stages, since the search has to
// remember one until it has decided the other. Each still comes after its inputs.
fn Expansion.with_twins_together(self, order: [u32]) -> List<u32> {
  var forms = Map<(Kind, List<Int>), Int>(), ranks = Map<Int, Int>()
  for rank, at in order {
    node = @nodes[at]
    ranks[at] = forms.get_or_insert((node.kind, node.inputs.map(input => ranks[input])), rank)
  }

  order.sorted_by(at => ranks[at])
}

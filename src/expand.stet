// Turns a shader's definition into a network, or says what's wrong with it.
import graph
import ./definition { Group, Shader }
import ./fault { Fault, Invalid }
import ./flatten { Flat, Library }
import ./network { Kind, Network, Node }
import ./ordering

pub data Expanded {
  network: Network,
  unused: List<Text>,  // The inputs and calculations that no output needs. The network omits them.
}

// Expands a saved shader. An operation may have lost a stage since it was submitted, which only
// matters in a node that an output needs.
pub fn shader(defined: Shader, library: Library) -> Expanded {
  var flat = Flat()
  flat.add_shader(library, defined)
  for at, is_needed in flat.are_needed() {
    if is_needed { check_stage(flat, at) }
  }

  finish(flat)
}

// ## Judging

// To be submitted, a shader has to be valid in every node, whether or not an output needs it.
pub fn check_shader(defined: Shader, library: Library) {
  check_every_node(flat => flat.add_shader(library, defined))
}

// So does a group, when it's used at pixels on per-object inputs.
pub fn check_group(defined: Group, library: Library) {
  check_every_node(flat => flat.add_group(library, defined))
}

// Fails with the earliest fault. One that stops the flattening comes after any in the nodes so far.
fn check_every_node(add_nodes: fn(edit Flat) fails Invalid) {
  var flat = Flat(), stopped_by: Invalid? = none
  add_nodes(edit flat) catch invalid { stopped_by = invalid }
  for at in 0..flat.nodes.size { check_stage(flat, at) }
  if stopped_by is some(invalid) { fail invalid }
}

// Fails if a node is written in a stage where it can't be worked out.
fn check_stage(flat: Flat, at: Size) {
  node = flat.nodes[at]
  :calculation(applied) = node.kind else return
  if Int(node.written) < Int(applied.earliest) {
    fail Invalid { fault: :stage_lacks_operation, path: flat.paths[at] }
  }

  if node.inputs.any(input => Int(flat.nodes[input].written) > Int(node.written)) {
    fail Invalid { fault: :reads_later_value, path: flat.paths[at] }
  }
}

// ## Building the network

// Builds the network from the nodes that the outputs need. They go in depth first from the outputs,
// however the author listed them, unless another order suits the search better.
fn finish(flat: Flat) -> Expanded {
  // Each node that's needed has room for its own width, and none is wider than all of its names.
  claim every at, path in flat.paths {
    result.unused.has(path)
      or any id in 0..result.network.names.size { is_held(flat, at, result.network, id) }
  }

  claim every id in 0..result.network.names.size { sets_width(flat, result.network, id) }

  reads = graph.Graph.of(flat.nodes, (edges, node) => {
    for input in node.inputs { edges.add(input) }
  })

  // allow(slow-guard): it's one pass over the outputs.
  needed = with_twins_together(flat, reads.postorder(flat.outputs.map(((_, node)) => Int(node))))
  var (built, positions) = merged(flat, needed)
  if ordering.better_ranks(built) is some(ranks) {
    (built, positions) = merged(flat, needed.sorted_by(at => ranks[positions[at]]))
  }

  for (name, node) in flat.outputs { built.add_output(name, positions[node]) }

  var unused = List<Text>()
  for at, path in flat.paths {
    if not positions.has(at) { unused.push(path) }
  }

  Expanded { network: built, unused }
}

// A network of these nodes, in this order, and the position that each has in it.
fn merged(flat: Flat, needed: [u32]) -> (Network, Map<Size, Size>) {
  claim every at, id in result.1 { is_held(flat, at, result.0, id) }
  claim every id in 0..result.0.names.size { sets_width(flat, result.0, id) }

  var built = Network(), positions = Map<Size, Size>()
  for at in needed {
    invariant every done, id in positions { is_held(flat, done, built, id) }
    invariant every id in 0..built.names.size { sets_width(flat, built, id) }

    inputs = flat.nodes[at].inputs.map(input => positions[input])

    // allow(slow-guard): a node has at most eight inputs.
    positions[at] =
      built.add(flat.paths[at], Node { ..copy flat.nodes[at], inputs }, flat.widths[at])
  }

  (built, positions)
}

// Whether the network's node `id` has the path of the one at `at`, and is at least as wide.
spec fn is_held(flat: Flat, at: Size, built: Network, id: Size) -> Bool {
  at < flat.paths.size
    and at < flat.widths.size
    and id < built.names.size
    and built.names[id].has(flat.paths[at])
    and flat.widths[at] <= built.widths[id]
}

// Whether the network's node `id` is just as wide as one of those whose paths it has.
spec fn sets_width(flat: Flat, built: Network, id: Size) -> Bool {
  any at in 0..flat.widths.size {
    is_held(flat, at, built, id) and flat.widths[at] == built.widths[id]
  }
}

// Moves each node up beside the first that differs from it only in stages, since the search has to
// remember one until it has decided the other. Each still comes after its inputs.
fn with_twins_together(flat: Flat, order: [u32]) -> List<u32> {
  var forms = Map<(Kind, List<Int>), Int>(), ranks = Map<Int, Int>()
  for rank, at in order {
    node = flat.nodes[at]
    ranks[at] = forms.get_or_insert((node.kind, node.inputs.map(input => ranks[input])), rank)
  }

  order.sorted_by(at => ranks[at])
}

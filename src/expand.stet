// Turns a shader's definition into a network, or says what's wrong with it. flatten.stet writes out
// its groups, this judges its nodes, ordering.stet sorts them, and merging.stet merges the repeats.
import ./definition { Group, Shader }
import ./fault { Invalid }
import ./flatten { Flat, Library }
import ./merging { is_held, sets_width }
import ./network { Network }
import ./ordering

pub data Expanded {
  network: Network,
  unused: List<Text>,  // The inputs and calculations that no output needs. The network omits them.
}

// Expands a saved shader. An operation may have lost a stage since it was submitted, which only
// matters in a node that an output needs.
pub fn shader(defined: Shader, library: Library) -> Expanded {
  var flat = Flat()
  flat.add_shader(library, defined)
  for at, is_needed in flat.are_needed() {
    if is_needed { check_stage(flat, at) }
  }

  finish(flat)
}

fn finish(flat: Flat) -> Expanded {
  // Each node that's needed has room for its own width, and none is wider than all of its names.
  claim every at, path in flat.paths {
    result.unused.has(path)
      or any id in 0..result.network.names.size { is_held(flat, at, result.network, id) }
  }

  claim every id in 0..result.network.names.size { sets_width(flat, result.network, id) }

  merged = ordering.arrange(flat)
  var unused = List<Text>()
  for at, path in flat.paths {
    if not merged.ids.has(at) { unused.push(path) }
  }

  Expanded { network: take merged.network, unused }
}

// ## Judging

// To be submitted, a shader has to be valid in every node, whether or not an output needs it.
pub fn check_shader(defined: Shader, library: Library) {
  check_every_node(flat => flat.add_shader(library, defined))
}

// So does a group, when it's used at pixels on per-object inputs.
pub fn check_group(defined: Group, library: Library) {
  check_every_node(flat => flat.add_group(library, defined))
}

// Fails with the earliest fault. One that stops the flattening comes after any in the nodes so far.
fn check_every_node(add_nodes: fn(edit Flat) fails Invalid) {
  var flat = Flat(), stopped_by: Invalid? = none
  add_nodes(edit flat) catch invalid { stopped_by = invalid }
  for at in 0..flat.nodes.size { check_stage(flat, at) }
  if stopped_by is some(invalid) { fail invalid }
}

// Fails if a node is written in a stage where it can't be worked out.
fn check_stage(flat: Flat, at: Size) {
  node = flat.nodes[at]
  :calculation(applied) = node.kind else return
  if Int(node.written) < Int(applied.earliest) {
    fail Invalid { fault: :stage_lacks_operation, path: flat.paths[at] }
  }

  if node.inputs.any(input => Int(flat.nodes[input].written) > Int(node.written)) {
    fail Invalid { fault: :reads_later_value, path: flat.paths[at] }
  }
}

// Builds a network from a flattened shader, in which the repeats of a calculation are one node.
import ./flatten { Flat }
import ./network { Network, Node }

pub data Merged {
  network: Network,
  ids: Map<Size, Size>,  // For each flat node that it was built from, its position in the network.
}

// Adds the flat nodes in this order, which has the outputs, and has each node after its inputs.
pub fn merge(flat: Flat, order: [u32]) -> Merged {
  claim keeps_widths(flat, result.network, result.ids)

  var built = Network(), ids = Map<Size, Size>()
  for at in order {
    invariant every done, id in ids { is_held(flat, done, built, id) }
    invariant every id in 0..built.names.size { sets_width(flat, built, id) }

    inputs = flat.nodes[at].inputs.map(input => ids[input])

    // allow(slow-guard): a node has at most eight inputs.
    ids[at] = built.add(flat.paths[at], Node { ..copy flat.nodes[at], inputs }, flat.widths[at])
  }

  for (name, node) in flat.outputs { built.add_output(name, ids[node]) }
  Merged { network: built, ids }
}

// Whether each of the network's nodes is as wide as the widest of those that were merged into it.
pub spec fn keeps_widths(flat: Flat, built: Network, ids: Map<Size, Size>) -> Bool {
  (every at, id in ids { is_held(flat, at, built, id) })
    and every id in 0..built.names.size { sets_width(flat, built, id) }
}

// Whether the network's node `id` has the path of the flat one at `at`, and is at least as wide.
pub spec fn is_held(flat: Flat, at: Size, built: Network, id: Size) -> Bool {
  at < flat.paths.size
    and at < flat.widths.size
    and id < built.names.size
    and built.names[id].has(flat.paths[at])
    and flat.widths[at] <= built.widths[id]
}

// Whether the network's node `id` is just as wide as one of those whose paths it has.
pub spec fn sets_width(flat: Flat, built: Network, id: Size) -> Bool {
  any at in 0..flat.widths.size {
    is_held(flat, at, built, id) and flat.widths[at] == built.widths[id]
  }
}

// Chooses the order of a network's nodes, which gives them their ids, and is the order that the
// search decides them in. Any order gives legal plans, so this only affects which of the cheapest
// is found, and how soon the search is cut short.
import graph
import ./flatten { Flat }
import ./merging { Merged }
import ./network { Kind, Network }
import ./rules
import ./search { Decisions }
import ./sharing { Position }

// The network of the nodes that the outputs need, however the author listed them.
pub fn arrange(flat: Flat) -> Merged {
  claim merging.keeps_widths(flat, result.network, result.ids)

  order = with_lookalikes_together(flat, depth_first(flat))

  // The last step has to know what the search will decide, which is only known of a network. A
  // network's order is fixed as it's built, so if a better one is found, it's built again.
  draft = merging.merge(flat, order)
  ranks = better_ranks(draft.network) else return draft
  merging.merge(flat, order.sorted_by(at => ranks[draft.ids[at]]))
}

// ## First, depth first from each output in turn

fn depth_first(flat: Flat) -> List<u32> {
  reads = graph.Graph.of(flat.nodes, (edges, node) => {
    for input in node.inputs { edges.add(input) }
  })

  // allow(slow-guard): it's one pass over the outputs.
  reads.postorder(flat.outputs.map(((_, node)) => Int(node)))
}

// ## Then, with lookalikes together

// Lookalikes differ only in the stages that they, and the nodes that they read, are written in. A
// plan may make them one calculation, so the search has to remember one until it has decided the
// other. This moves each up beside the first, which still leaves it after its inputs.
fn with_lookalikes_together(flat: Flat, order: [u32]) -> List<u32> {
  var forms = Map<(Kind, List<Int>), Int>(), ranks = Map<Int, Int>()
  for rank, at in order {
    node = flat.nodes[at]
    ranks[at] = forms.get_or_insert((node.kind, node.inputs.map(input => ranks[input])), rank)
  }

  order.sorted_by(at => ranks[at])
}

// ## Last, with fewer values open at once
// A value is open from the first decision that's about it or one of its readers, until the last.
// Each open value multiplies the candidates that the search has to keep. Going depth first from the
// outputs leaves few open if there's one output. But if each layer of a material feeds several, it
// leaves every layer open until the last output. So this finishes what's open before it goes on.
//
// The search's twins stay side by side, and count as one node here, which is the first of them.

// The search copes with this many open values, so such an order is left alone.
const few_open = 4

// With more than this, the search is likely to be cut short anyway, and another order may then do
// much worse.
const max_open = 12

// How many decisions ahead a choice looks, which bounds the time that it takes.
const lookahead = 16

// For each node, its rank in an order that has fewer values open at once, if one is found. Each
// node still comes after its inputs, and twins have the same rank.
fn better_ranks(shader: Network) -> List<Int>? {
  Decisions { twins, can_change } = search.decisions_for(shader, rules.earliest_stages(shader))
  reads = graph.Graph.of(shader.nodes, (edges, node) => {
    for input in node.inputs { edges.add(twins[input]) }
  })

  start = Progress(shader, twins, can_change)
  most_open = most_open_in_order(start)
  if most_open <= few_open { return none }
  decisions = try closing_order(start, reads, min(most_open - 1, max_open))

  var ranks = List.filled(twins.size, 0)

  // allow(slow-guard): it's one pass over the nodes.
  for rank, at in reads.postorder(decisions + twins.map(twin => Size(twin))) { ranks[at] = rank }
  twins.map(twin => ranks[twin])
}

// How far a search has got.
type Progress {
  undecided: List<Size>,
  about: List<List<Size>>,    // For each decision, its node and that node's inputs.
  pending: List<List<Size>>,  // For each value, the decisions about it that are still to be made.
  open: Set<Size> = Set(),
}

fn Progress.new(shader: Network, twins: [Position], can_change: [Bool]) -> Progress {
  var undecided = List<Size>()
  var about = List.filled(twins.size, List<Size>()), pending = List.filled(twins.size, List<Size>())
  for at, twin in twins {
    if not can_change[at] or not about[twin].is_empty() { continue }
    undecided.push(twin)
    about[twin].push(twin)
    for input in shader.nodes[at].inputs { about[twin].push_unique(twins[input]) }
    for value in about[twin] { pending[value].push(twin) }
  }

  Progress { undecided: undecided.sorted(), about, pending }
}

fn Progress.decide(edit self, at: Size) {
  @undecided.retain(other => other != at)
  for value in @about[at] {
    @pending[value].retain(other => other != at)
    if @pending[value].is_empty() { _ = @open.swap_remove(value) } else { @open.add(value) }
  }
}

// How many more values would be open after these decisions, which is negative if it's fewer.
fn Progress.growth(self, decisions: [Size]) -> Int {
  var made = Map<Size, Int>()
  for at in decisions {
    for value in @about[at] { made.increment(value) }
  }

  made.count((value, count) => count < @pending[value].size)
    - made.count((value, _) => @open.has(value))
}

// The decisions that it takes to close a value, in order. A node's inputs are decided before it is.
fn Progress.to_close(self, value: Size, reads: graph.Graph) -> List<Size> {
  // allow(slow-guard): `reached` goes through the same list anyway.
  is_needed = reads.reached(@pending[value])
  @undecided.filter(at => is_needed[at])
}

// The most values that are open at once if the nodes are decided in the order that they're in.
fn most_open_in_order(start: Progress) -> Int {
  var progress = copy start, most = 0
  for at in start.undecided {
    progress.decide(at)
    most = max(most, progress.open.size)
  }

  most
}

// Each decision is the next towards closing whichever open value is easiest to close. An input that
// many layers share is the hardest, so it waits. Returns none if more than `limit` come to be open.
fn closing_order(take progress: Progress, reads: graph.Graph, limit: Int) -> List<Size>? {
  var order = List<Size>(), ways = Map<Size, List<Size>>()
  while progress.undecided.first() is some(first) {
    for value in progress.open {
      _ = ways.get_or_insert_by(value, () => progress.to_close(value, reads))
    }

    // Leaving a value open is about as bad as two more decisions.
    easiest = ways
      .map((_, way) => (way.size + 2 * progress.growth(way.first_items(lookahead)), way[0]))
      .min()
    next = if easiest is some((_, at)) { at } else { first }
    order.push(next)
    progress.decide(next)
    if progress.open.size > limit { return none }

    ways.retain((value, _) => progress.open.has(value))
    for _, edit way in ways { way.retain(at => at != next) }
  }

  order
}

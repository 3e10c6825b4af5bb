// A slow, plain model of placement, from the words of SPEC.md and NOTES.md. It calls none of the
// code that it checks.
import ./estimate { Workload }
import ./network { Kind, Network }
import ./operation { Stage, Width }
import ./packing { Slots, Spot }

pub fn is_legal(shader: Network, stages: [Stage], slot_limit: Int) -> Bool {
  slots(shader, stages) is some(taken) and taken <= slot_limit
}

// For each node, a number that stands for the work it does. Two nodes do the same work if they
// apply one operation to the same values in one stage, wherever they were written.
pub fn work(shader: Network, stages: [Stage]) -> List<Int> {
  var numbers = Map<(Kind, Stage, List<Int>), Int>(), found = List<Int>()
  for at, node in shader.nodes {
    reads = node.inputs.map(input => found[input])
    found.push(numbers.get_or_insert((node.kind, stages[at], reads), at))
  }

  found
}

// How many slots a placement takes. Returns none if it breaks any other rule.
pub fn slots(shader: Network, stages: [Stage]) -> Int? { (try passed(shader, stages)).size }

// The values that are passed. Returns none if the placement breaks a rule other than a limit.
fn passed(shader: Network, stages: [Stage]) -> Set<Int>? {
  var values = Set<Int>()
  for output in shader.outputs {
    if stages[output.node] != :pixel { values.add(output.node) }
  }

  for at, node in shader.nodes {
    stage = stages[at]
    for input in node.inputs {
      if Int(stages[input]) > Int(stage) { return none }
      if stages[input] != stage { values.add(input) }
    }

    if stage == node.written { continue }
    :calculation(applied) = node.kind else return none
    if Int(stage) > Int(node.written) or Int(stage) < Int(applied.earliest) { return none }
    if stage == :corner and applied.blend != :safe {
      varying = node.inputs.count(input => stages[input] == :corner)
      if applied.blend == :unsafe or varying > 1 { return none }
    }
  }

  numbers = work(shader, stages)
  Set.of(values.map(at => numbers[at]))
}

pub fn cost(shader: Network, stages: [Stage], workload: Workload) -> Int {
  runs = [workload.objects, workload.corners, workload.pixels]
  var costs = Map<Int, Int>()
  for at, number in work(shader, stages) {
    if shader.nodes[at].kind is :calculation(applied) {
      costs[number] = applied.cost * runs[Int(stages[at])]
    }
  }

  costs.values().sum()
}

// Tries every stage for every calculation. Returns none if no placement is legal.
pub fn lowest_cost(shader: Network, slot_limit: Int, workload: Workload) -> Int? {
  var costs = List<Int>()
  for number in 0..3.pow(shader.nodes.count(node => node.kind is :calculation(_))) {
    var stages = shader.nodes.map(node => node.written), digits = number
    for at, node in shader.nodes {
      if node.kind is :input(_, _) { continue }
      stages[at] = Stage.all[digits % 3]
      digits /= 3
    }

    if is_legal(shader, stages, slot_limit) { costs.push(cost(shader, stages, workload)) }
  }

  costs.min()
}

// Every placement that's legal given slots enough. It moves one node at a time, and leaves the rest
// where they're written, so it never tries to build on an illegal move.
pub fn placements(shader: Network) -> List<List<Stage>> {
  var found: List<List<Stage>> = [shader.nodes.map(node => node.written)]
  for at, node in shader.nodes {
    for before in 0..found.size {
      for stage in Stage.all {
        var moved = copy found[before]
        moved[at] = stage
        if stage != node.written and slots(shader, moved) is not none { found.push(moved) }
      }
    }
  }

  found
}

// ## Layers

// What some layers pass: which of the inputs that they share, and how many values of their own.
type Passing = (List<Bool>, Int)

// For each number of slots that a material can take, the most that it then saves. Its layers have
// nothing in common but the named inputs, so every placement of each is tried by itself.
pub fn savings_by_slots(
  layers: [Network],
  shared_names: [Text],
  workload: Workload,
) -> Map<Int, Int> {
  var so_far: Map<Passing, Int> = Map.of_pairs([((shared_names.map(_ => false), 0), 0)])
  for layer in layers {
    var next = Map<Passing, Int>()
    for (is_passed, own), savings in layer_savings(layer, shared_names, workload) {
      for (was_passed, own_before), saved_before in so_far {
        either = List.filled_by(is_passed.size, at => is_passed[at] or was_passed[at])
        keep_most(edit next, (either, own_before + own), saved_before + savings)
      }
    }

    so_far = next
  }

  var found = Map<Int, Int>()
  for (is_passed, own), savings in so_far {
    keep_most(edit found, own + is_passed.count(it => it), savings)
  }

  found
}

fn layer_savings(layer: Network, shared_names: [Text], workload: Workload) -> Map<Passing, Int> {
  as_written = cost(layer, layer.nodes.map(node => node.written), workload)
  var found = Map<Passing, Int>()
  for stages in placements(layer) {
    values = passed(layer, stages) else panic("the placement keeps the other rules")
    is_passed = shared_names.map(name => values.any(at => layer.names[at].has(name)))
    own = values.size - is_passed.count(it => it)
    keep_most(edit found, (is_passed, own), as_written - cost(layer, stages, workload))
  }

  found
}

fn keep_most<K: Key + Copy + Owned>(edit found: Map<K, Int>, key: K, savings: Int) {
  edit most = found.get_or_insert(key, savings)
  most = max(most, savings)
}

// ## Packing

// Tries each value in every slot that has room for it. Slots are told apart only by how many
// numbers they hold, so a packing is how many slots hold 1, 2, 3 and 4.
pub fn fewest_slots(widths: [Width]) -> Int {
  var packings = Set.of([[0, 0, 0, 0]])
  for width in widths.filter(width => width <= 4) {
    var next = Set<[Int; 4]>()
    for packing in packings {
      for held in 0..=4 - width {
        if held > 0 and packing[held - 1] == 0 { continue }
        var added = copy packing
        if held > 0 { added[held - 1] -= 1 }
        added[held + width - 1] += 1
        next.add(added)
      }
    }

    packings = next
  }

  narrow = packings.map(packing => packing.sum()).min() else panic("each can have its own slot")
  narrow + widths.filter(width => width > 4).sum(width => (width + 3) / 4)
}

// The slot and the offset of each value, found by marking off the numbers that each one takes.
pub fn starts(widths: [Width]) -> List<(Int, Int)> {
  var taken = Set<Int>(), found = List.filled(widths.size, (0, 0))
  for at in List.filled_by(widths.size, at => at).sorted_by(at => (-widths[at], at)) {
    size = if widths[at] > 4 { (widths[at] + 3) / 4 * 4 } else { widths[at] }
    var start = 0
    while taken.has(start) or (start % 4 > 0 and start % 4 + size > 4) { start += 1 }
    for number in start..start + size {
      expect not taken.has(number)
      taken.add(number)
    }

    found[at] = (start / 4, start % 4)
  }

  found
}

// A passed value has room for the widest of the nodes that do its work.
fn passed_widths(shader: Network, stages: [Stage], values: [Int]) -> List<Width> {
  numbers = work(shader, stages)
  values.map(value => {
    List
        .filled_by(numbers.size, at => at)
        .filter(at => numbers[at] == value)
        .map(at => shader.widths[at])
        .max()
      else panic("a node does its own work")
  })
}

// The fewest corner slots and object slots that a placement can be packed into.
pub fn slots_by_kind(shader: Network, stages: [Stage]) -> (Int, Int) {
  values = (passed(shader, stages) else panic("the placement keeps the other rules")).keys()
  (
    fewest_slots(passed_widths(shader, stages, values.filter(at => stages[at] == :corner))),
    fewest_slots(passed_widths(shader, stages, values.filter(at => stages[at] == :object))),
  )
}

pub fn laid_out(shader: Network, stages: [Stage], stage: Stage, limit: Size) -> Slots {
  values = passed(shader, stages) else panic("the placement keeps the other rules")
  ids = values.keys().filter(at => stages[at] == stage).sorted()
  widths = passed_widths(shader, stages, ids)
  found = starts(widths)
  layout = List.filled_by(ids.size, at => {
    Spot { id: ids[at], slot: found[at].0, offset: found[at].1, width: widths[at] }
  })

  Slots { limit, used: fewest_slots(widths), layout }
}

// For each pair of limits that some placement just fits, or just fails to, the lowest cost of any
// that fits. It's none if nothing does.
pub fn lowest_costs_by_kind(shader: Network, workload: Workload) -> Map<(Size, Size), Int?> {
  var cheapest = Map<(Int, Int), Int>()
  for stages in placements(shader) {
    total = cost(shader, stages, workload)
    edit lowest = cheapest.get_or_insert(slots_by_kind(shader, stages), total)
    lowest = min(lowest, total)
  }

  var found = Map<(Size, Size), Int?>()
  for (corner, object), _ in cheapest {
    for pair in [(corner, object), (corner - 1, object), (corner, object - 1)] {
      if pair.0 < 0 or pair.1 < 0 { continue }
      found[(pair.0, pair.1)] = cheapest
        .filter_map((taken, total) => if taken.0 <= pair.0 and taken.1 <= pair.1 {
          some(total)
        } else {
          none
        })
        .min()
    }
  }

  found
}

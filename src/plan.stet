// The rules of placement. The search is proved to keep them, as `is_legal` states them. To be
// reported, its stages still have to become a Plan, and only this module can make one.
import json { Json }
import ./limits { Limits, Taken }
import ./network { Network, Node }
import ./operation { Stage, Width }
import ./packing { Slots, Spot }
import ./sharing { Position }

// Why a node can't be moved to an earlier stage.
pub type Obstacle = is_supplied | reads_later_value | stage_lacks_operation | unsafe_to_blend
pub Obstacle is Json

// What keeps a node from moving up to `stage`, given the stages of the nodes before it.
pub fn obstacle(node: Node, stage: Stage, stages: [Stage]) -> Obstacle? {
  claim if result is some(reason) { stands_in_the_way(reason, node, stage, stages) }

  :calculation(applied) = node.kind else return :is_supplied
  if node.inputs.any(input => Int(stages[input]) > Int(stage)) { return :reads_later_value }
  if Int(stage) < Int(applied.earliest) { return :stage_lacks_operation }
  if stage != :corner { return none }

  survives = match applied.blend {
    :safe => true
    :safe_if_one_varies => node.inputs.count(input => stages[input] != :object) <= 1
    :unsafe => false
  }

  if survives { none } else { :unsafe_to_blend }
}

pub spec fn stands_in_the_way(reason: Obstacle, node: Node, stage: Stage, stages: [Stage]) -> Bool {
  :calculation(applied) = node.kind else return reason == :is_supplied
  match reason {
    :is_supplied => false
    :reads_later_value => any input in node.inputs {
      input < stages.size and Int(stages[input]) > Int(stage)
    }
    :stage_lacks_operation => Int(applied.earliest) > Int(stage)
    :unsafe_to_blend => stage == :corner and not is_declared_safe(node, stages)
  }
}

// Whether a node may be placed in `stage`. It can always stay where it's written.
pub fn allows(node: Node, stage: Stage, stages: [Stage]) -> Bool {
  claim result == (stage == node.written or may_move(node, stage, stages))

  stage == node.written
    or (Int(stage) < Int(node.written) and obstacle(node, stage, stages) is none)
}

pub spec fn is_declared_safe(node: Node, stages: [Stage]) -> Bool {
  :calculation(applied) = node.kind else return false
  varying = node.inputs.count(input => stages.get(input) != some(Stage.object))
  applied.blend == :safe or (applied.blend == :safe_if_one_varies and varying <= 1)
}

// Only a calculation moves, and only to an earlier stage that can run it, that has all its inputs,
// and that's safe if it's the corners.
pub spec fn may_move(node: Node, stage: Stage, stages: [Stage]) -> Bool {
  node.kind is :calculation(applied)
    and Int(applied.earliest) <= Int(stage) < Int(node.written)
    and (every input in node.inputs { input < stages.size and Int(stages[input]) <= Int(stage) })
    and (stage != :corner or is_declared_safe(node, stages))
}

// Whether a placement keeps every rule but the limits on slots.
pub spec fn is_allowed(shader: Network, stages: [Stage]) -> Bool {
  stages.size == shader.nodes.size and every at, node in shader.nodes {
    stages[at] == node.written or may_move(node, stages[at], stages)
  }
}

// Whether a placement keeps every rule.
pub spec fn is_legal(shader: Network, limits: Limits, stages: [Stage]) -> Bool {
  is_allowed(shader, stages) and fits(shader, limits, stages)
}

pub spec fn fits(shader: Network, limits: Limits, stages: [Stage]) -> Bool {
  match limits {
    :in_all(limit) => slots_taken(shader, stages) <= limit
    :by_kind(corner, object) => packed_slots(shader, stages, :corner) <= corner
      and packed_slots(shader, stages, :object) <= object
  }
}

// The fewest slots that the values passed from one stage can be packed into.
pub spec fn packed_slots(shader: Network, stages: [Stage], stage: Stage) -> Int {
  packing.slots_needed(widths_of(shader, stages, passed_from(shader, stages, stage)))
}

pub spec fn passed_from(shader: Network, stages: [Stage], stage: Stage) -> [Int] {
  range_list(0, shader.nodes.size)
    .filter(value => takes_slot(shader, stages, value))
    .filter(value => stages.get(value) == some(stage))
}

pub spec fn widths_of(shader: Network, stages: [Stage], values: [Int]) -> [Width] {
  values.map(value => sharing.shared_width(shader, stages, value, stages.size))
}

// Whether a layout has each value that's passed from a stage once, in order, and as wide as the
// widest node that shares it.
pub spec fn lists_passed(layout: [Spot], shader: Network, stages: [Stage], stage: Stage) -> Bool {
  values = passed_from(shader, stages, stage)
  layout.size == values.size and every at, spot in layout {
    spot.id == values[at]
      and spot.width == sharing.shared_width(shader, stages, spot.id, stages.size)
  }
}

// However a placement's values are packed, they take no fewer slots than `fits` counts. So nothing
// is refused, or passed over for a dearer plan, because of poor packing.
pub proof fn packed_slots_are_fewest(
  shader: Network,
  stages: [Stage],
  stage: Stage,
  layout: [Spot],
  slots: Size,
) {
  require lists_passed(layout, shader, stages, stage), packing.is_packing(layout, slots)
  claim packed_slots(shader, stages, stage) <= slots

  packing.no_packing_is_tighter(layout, slots)
  prove layout.map(spot => spot.width)
    == widths_of(shader, stages, passed_from(shader, stages, stage))
}

pub spec fn slots_taken(shader: Network, stages: [Stage]) -> Int {
  range_list(0, shader.nodes.size).count(value => takes_slot(shader, stages, value))
}

// Nodes that are the same calculation have one slot between them, which is the first one's.
pub spec fn takes_slot(shader: Network, stages: [Stage], first: Int) -> Bool {
  any value in 0..stages.size {
    sharing.first_of(shader, stages, value) == first and is_passed(shader, stages, value)
  }
}

// Whether a value is read in a later stage than its own, by a calculation or as an output.
pub spec fn is_passed(shader: Network, stages: [Stage], value: Int) -> Bool {
  stages.size == shader.nodes.size
    and 0 <= value < stages.size
    and ((stages[value] != :pixel and any output in shader.outputs { output.node == value })
      or any reader in 0..stages.size {
        Int(stages[reader]) > Int(stages[value]) and shader.nodes[reader].inputs.has(value)
      })
}

// The values that take a slot, in order.
pub fn passed_values(shader: Network, stages: [Stage]) -> List<Size> {
  require stages.size == shader.nodes.size <= sharing.position_count

  passed_firsts(shader, stages, sharing.firsts(shader, stages))
}

fn passed_firsts(shader: Network, stages: [Stage], firsts: [Position]) -> List<Size> {
  proved require sharing.are_firsts(firsts, shader, stages)
  claim every value in result { takes_slot(shader, stages, value) }
  claim every value in 0..stages.size {
    if takes_slot(shader, stages, value) { result.has(value) }
  }

  claim every at in 1..result.size { result[at - 1] < result[at] }
  claim result.size == slots_taken(shader, stages)
  claim result.map(value => Int(value))
    == range_list(0, shader.nodes.size).filter(value => takes_slot(shader, stages, value))

  var is_taken = List.filled(stages.size, false)
  for value, first in firsts {
    invariant is_taken.size == stages.size and every slot, taken in is_taken {
      taken == any done in 0..value {
        sharing.first_of(shader, stages, done) == slot and is_passed(shader, stages, done)
      }
    }

    is_read = is_read_after(shader, stages, value, stages[value])

    // This makes the proof quick.
    prove is_read == is_passed(shader, stages, value)
      and first == sharing.first_of(shader, stages, value)
    if is_read { is_taken[first] = true }
  }

  var passed = List<Size>()
  for value, taken in is_taken {
    if taken { passed.push(value) }
  }

  passed
}

fn is_read_after(shader: Network, stages: [Stage], value: Size, stage: Stage) -> Bool {
  if stage == :pixel { return false }
  if shader.outputs.any(output => output.node == value) { return true }
  for reader, node in shader.nodes {
    if Int(stages[reader]) > Int(stage) and node.inputs.has(value) { return true }
  }

  false
}

pub fn taken(shader: Network, stages: [Stage]) -> Taken {
  require stages.size == shader.nodes.size <= sharing.position_count
  claim never panics
  claim result.in_all == slots_taken(shader, stages)
  claim result.corner == packed_slots(shader, stages, :corner)
  claim result.object == packed_slots(shader, stages, :object)

  firsts = sharing.firsts(shader, stages)
  passed = passed_firsts(shader, stages, firsts)
  widths = sharing.shared_widths(shader, stages, firsts)
  Taken {
    in_all: passed.size,
    corner: packing.fewest_slots(made_in(:corner, shader, stages, passed, widths).1),
    object: packing.fewest_slots(made_in(:object, shader, stages, passed, widths).1),
  }
}

// Those of the values that are placed in this stage, and their widths.
fn made_in(
  stage: Stage,
  shader: Network,
  stages: [Stage],
  values: [Size],
  widths: [Width],
) -> (List<Size>, List<Width>) {
  proved require stages.size == shader.nodes.size == widths.size
  proved require every first, width in widths {
    width == sharing.shared_width(shader, stages, first, stages.size)
  }

  proved require values.map(value => Int(value))
    == range_list(0, shader.nodes.size).filter(value => takes_slot(shader, stages, value))
  claim never panics
  claim result.0.map(value => Int(value)) == passed_from(shader, stages, stage)
  claim result.1 == widths_of(shader, stages, passed_from(shader, stages, stage))

  made = values.filter(value => stages[value] == stage)
  made_widths = made.map(value => widths[value])
  (made, made_widths)
}

fn laid_out(
  stage: Stage,
  limit: Size,
  shader: Network,
  stages: [Stage],
  firsts: [Position],
  passed: [Size],
) -> Slots {
  proved require sharing.are_firsts(firsts, shader, stages)
  proved require packed_slots(shader, stages, stage) <= limit
  proved require passed.map(value => Int(value))
    == range_list(0, shader.nodes.size).filter(value => takes_slot(shader, stages, value))
  claim never panics
  claim is_laid_out(result, limit, shader, stages, stage)

  (values, widths) =
    made_in(stage, shader, stages, passed, sharing.shared_widths(shader, stages, firsts))
  packing.lay_out(values, widths, limit)
}

// Whether these slots hold just the values that are passed from a stage, as tightly as they can be
// packed, and within the limit.
pub spec fn is_laid_out(
  slots: Slots,
  limit: Int,
  shader: Network,
  stages: [Stage],
  stage: Stage,
) -> Bool {
  lists_passed(slots.layout, shader, stages, stage)
    and packing.is_packing(slots.layout, slots.used)
    and slots.used == packed_slots(shader, stages, stage)
    and slots.used <= slots.limit == limit
}

// Whether a value that's this wide has room at the first's spot, before the limit.
pub spec fn has_room(slots: Slots?, first: Int, width: Int) -> Bool {
  slots is some(given) and any spot in given.layout {
    spot.id == first and spot.width >= width and spot.lies_within(given.limit)
  }
}

pub type Plan {
  pub readonly shader: Network,
  pub readonly limits: Limits,
  pub readonly stages: List<Stage>,     // One for each of the shader's nodes.
  pub readonly firsts: List<Position>,  // For each node, the one that does its work.
  pub readonly passed: List<Size>,
  pub readonly corner_slots: Slots?,  // These two are none unless the limits are by kind.
  pub readonly object_slots: Slots?,
}
  claim @stages.size == @shader.nodes.size == @firsts.size

  // Two nodes are worked out as one just if they're the same calculation.
  claim every at, first in @firsts { first == sharing.first_of(@shader, @stages, at) }

  // No calculation is placed earlier than any of its inputs.
  claim every at, node in @shader.nodes {
    every input in node.inputs { Int(@stages[input]) <= Int(@stages[at]) }
  }

  // Work moves from pixels to corners only when it's declared safe to blend.
  claim every at, node in @shader.nodes {
    if node.written == :pixel and @stages[at] == :corner { is_declared_safe(node, @stages) }
  }

  // The values passed between stages never exceed the slot limit.
  claim match @limits {
    :in_all(limit) => @passed.size <= limit and @corner_slots is none and @object_slots is none
    :by_kind(corner, object) => @corner_slots is some(blended)
      and @object_slots is some(uniform)
      and is_laid_out(blended, corner, @shader, @stages, :corner)
      and is_laid_out(uniform, object, @shader, @stages, :object)
  }

  // Every value that a later stage reads has room for its whole width, even if it's a repeat.
  claim every value, first in @firsts {
    if @limits is :by_kind(_, _) and is_passed(@shader, @stages, value) {
      has_room(
        if @stages[value] == :corner { @corner_slots } else { @object_slots },
        first,
        @shader.widths[value],
      )
    }
  }

  claim every value, first in @firsts {
    if is_passed(@shader, @stages, value) { @passed.has(first) }
  }

  claim every value in @passed { takes_slot(@shader, @stages, value) }

  // Inputs stay where they're supplied. Work never moves later, or to a stage that can't run it.
  claim every at, node in @shader.nodes {
    @stages[at] == node.written
      or (node.kind is :calculation(applied)
        and Int(applied.earliest) <= Int(@stages[at]) < Int(node.written))
  }

// Returns none if the stages break a rule.
pub fn Plan.checked(shader: Network, limits: Limits, stages: [Stage]) -> Plan? {
  require stages.size == shader.nodes.size <= sharing.position_count
  claim if result is some(made) {
    identical(made.shader, shader) and made.limits == limits and made.stages == stages
  }

  claim never panics
  claim (result is not none) == is_legal(shader, limits, stages)

  for at, node in shader.nodes {
    if not allows(node, stages[at], stages) { return none }
  }

  if not limits.allow(taken(shader, stages)) { return none }

  firsts = sharing.firsts(shader, stages)
  passed = passed_firsts(shader, stages, firsts)
  (corner_slots, object_slots): (Slots?, Slots?) = match limits {
    :in_all(_) => (none, none)
    :by_kind(corner, object) => (
      laid_out(:corner, corner, shader, stages, firsts, passed),
      laid_out(:object, object, shader, stages, firsts, passed),
    )
  }

  proof repeats_have_room(shader, stages, corner_slots, :corner)
  proof repeats_have_room(shader, stages, object_slots, :object)
  Plan { shader, limits, stages, firsts, passed, corner_slots, object_slots }
}

proof fn repeats_have_room(shader: Network, stages: [Stage], slots: Slots?, stage: Stage) {
  claim every value in 0..shader.nodes.size {
    if slots is some(given)
        and is_laid_out(given, given.limit, shader, stages, stage)
        and is_passed(shader, stages, value)
        and stages[value] == stage {
      has_room(slots, sharing.first_of(shader, stages, value), shader.widths[value])
    }
  } by {
    first = sharing.first_of(shader, stages, value)
    passed_is_listed(shader, stages, first)

    // The first's spot is as wide as any node that shares it.
    prove shader.widths[value] <= sharing.shared_width(shader, stages, first, stages.size)
  }
}

proof fn passed_is_listed(shader: Network, stages: [Stage], first: Int) {
  require 0 <= first < stages.size == shader.nodes.size, takes_slot(shader, stages, first)
  claim passed_from(shader, stages, stages[first]).has(first)

  all = range_list(0, shader.nodes.size)
  prove all[first] == first
}

// Each node in the first stage that allows it, however many slots that takes.
pub fn earliest_stages(shader: Network) -> List<Stage> {
  claim never panics
  claim result.size == shader.nodes.size
  claim is_allowed(shader, result)
  claim every at, node in shader.nodes { is_first_stage(node, result[at], result) }

  var stages = List<Stage>()
  for node in shader.nodes {
    stage: Stage = if allows(node, :object, stages) {
      :object
    } else if allows(node, :corner, stages) {
      :corner
    } else {
      node.written
    }

    stages.push(stage)
  }

  stages
}

// Whether a node can't move to any stage before this one.
pub spec fn is_first_stage(node: Node, stage: Stage, stages: [Stage]) -> Bool {
  (stage == :object or not may_move(node, :object, stages))
    and (stage != :pixel or not may_move(node, :corner, stages))
}

pub proof fn only_inputs_matter(node: Node, stages: [Stage], other: [Stage]) {
  require every input in node.inputs { stages.get(input) == other.get(input) }
  claim every stage: Stage {
    may_move(node, stage, stages) == may_move(node, stage, other)
  }
}

// No placement that keeps the rules has any node before its earliest stage.
pub proof fn nothing_is_earlier(shader: Network, earliest: [Stage], other: [Stage]) {
  require is_allowed(shader, earliest), is_allowed(shader, other)
  require every at, node in shader.nodes { is_first_stage(node, earliest[at], earliest) }
  claim every at in 0..shader.nodes.size { Int(earliest[at]) <= Int(other[at]) }
}

// Nothing runs before an input that it depends on is supplied, however many nodes lie between.
pub proof fn nothing_runs_before_its_sources(
  shader: Network,
  stages: [Stage],
  at: Int,
  source: Int,
) {
  require is_allowed(shader, stages), shader.depends_on(at, source)
  claim Int(shader.nodes[source].written) <= Int(stages[at])
  decreases max(at, 0)

  if shader.nodes[at].inputs.first_where(input => shader.depends_on(input, source)) is some(input) {
    nothing_runs_before_its_sources(shader, stages, input, source)
  }
}

pub fn written_stages(shader: Network) -> List<Stage> {
  claim result.size == shader.nodes.size
  claim every at, node in shader.nodes { result[at] == node.written }

  shader.nodes.map(node => node.written)
}

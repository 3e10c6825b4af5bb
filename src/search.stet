// Looks for the cheapest stages that fit the slots.
//
// Moving a node pays off only together with its inputs, and may take or free slots, so this is a
// knapsack problem on a graph. The search starts from the shader as it's written, and decides each
// node that can change in turn, trying every allowed stage on every candidate. Candidates that the
// remaining nodes can't tell apart are merged, which leaves few in a typical shader, and the answer
// is then exact. If too many are left, it keeps the cheapest for each number of slots.
// Slots that are shared can't be counted a value at a time, so a candidate has a Load instead.
//
// Twins are nodes that are the same calculation at their earliest stages. No others can ever be the
// same. A node can change if it can move, or if it has an earlier twin that may do its work.
part proofs/search_twins, proofs/search_rules, proofs/search_totals, proofs/search_exact

import ./estimate { Workload }
import ./limits { Limits }
import ./load { Load, Measure }
import ./network { Network, Node }
import ./operation { Stage, Width }
import ./packing
import ./plan
import ./sharing { Position }

pub data Outcome {
  stages: List<Stage>?,  // None if nothing was found that fits.
  is_exact: Bool,        // Whether there's known to be nothing better.
}

// How many candidates are looked at in all, which bounds the time that a request takes.
const default_effort = 500_000

// Under two limits more of the candidates' branches fit, and each is a copy of every node. So a
// shader with more nodes than this gets half the effort.
const large_size = 1_000

// A decision looks through a node's twins, and this many take as long as the rest of it does.
const twins_per_step = 32

// How many are kept at once, which bounds its memory, since each holds a stage for every node.
const max_width = 4_000

// How many others a candidate is compared with, which bounds the time when few beat each other.
const max_rivals = 64

// What's asked, and what's worked out about the shader before the search starts.
type Problem {
  shader: read Network,
  limits: Limits,
  workload: Workload,
  twins: [Position],  // For each node, the first of its twins, which may be itself.
  can_change: [Bool],
  readers: [Readers],
  spans: [Span],    // For the first of each set of twins.
  widest: [Width],  // For those too, the most that any of them can be widened to.
}
  claim @shader.nodes.size <= estimate.max_costed_nodes
  claim are_twins(@shader, @twins)
  claim are_readers(@shader, @can_change, @readers)
  claim @spans.size == @twins.size and are_spans(@shader, @twins, @can_change, @spans, @twins.size)
  claim only_these_move(@shader, @can_change)
  claim every at, twin in @twins { @can_change[at] or twin == at }
  claim @widest.size == @twins.size
    and every at, twin in @twins { @shader.widths[at] <= @widest[twin] }

// A whole placement, in which each node that hasn't been decided does its own work where it's
// written.
data Candidate {
  stages: List<Stage>,
  firsts: List<Position>,
  // For each first, the widest node whose work it does. Few decisions change that, so candidates
  // share the list.
  widths: Frozen<List<SmallWidth>>,
  // For each first, whether it takes at least that much room whatever is decided next.
  is_passed: List<Bool>,
  sure: Load,     // The room that those take.
  waiting: Load,  // At most how much more it takes as it stands. This only guides thinning.
  cost: Int,
}

type SmallWidth = u8 where 1 <= it <= 16

// Who reads a value.
data Readers {
  last_fixed: Stage = :object,  // The last stage in which an output or a fixed node does.
  changeable: List<Size> = [],  // The other nodes that do.
}

// The first and the last decision that's about any of a set of twins, or about one of their
// readers.
data Span { first: Int, last: Int }

// A value whose need of a slot a decision can change. The stages are the last in which it's still
// to be read, before and after that decision.
data Affected { value: Size, read_before: Stage, read_after: Stage }

pub fn cheapest(
  shader: Network,
  limits: Limits,
  workload: Workload,
  effort: Size = default_effort,
) -> Outcome {
  require shader.nodes.size <= estimate.max_costed_nodes
  claim never panics
  claim if result.stages is some(found) { plan.is_legal(shader, limits, found) }

  // An exact search has found a placement if there is one, and no other is cheaper.
  claim every rival: List<Stage> {
    if result.is_exact and plan.is_legal(shader, limits, rival) {
      result.stages is some(found)
        and estimate.frame_cost(shader, found, workload)
          <= estimate.frame_cost(shader, rival, workload)
    }
  }

  // Even one that's cut short finds a placement if the earliest stages fit.
  claim if plan.fits(shader, limits, plan.earliest_stages(shader)) { result.stages is not none }

  earliest = plan.earliest_stages(shader)
  is_earlier_cheaper = workload.objects <= workload.corners <= workload.pixels
  earliest_fits = limits.allow(plan.taken(shader, earliest))
  if is_earlier_cheaper and earliest_fits {
    proof earliest_is_cheapest(shader, workload, earliest)
    return Outcome { stages: earliest, is_exact: true }
  }

  twins = sharing.firsts(shader, earliest)
  proof twins_are_found(shader, earliest, twins)
  can_change = changeable(shader, earliest, twins)
  proof nothing_else_moves(shader, earliest, can_change)
  readers = readers_of(shader, can_change)
  spans = spans_of(shader, twins, can_change)
  widest = sharing.shared_widths(shader, earliest, twins)
  is_slow = limits is :by_kind(_, _) and shader.nodes.size > large_size
  width = width_for(if is_slow { effort / 2 } else { effort }, twins, can_change)

  problem = Problem { shader, limits, workload, twins, can_change, readers, spans, widest }
  var candidates: List<Candidate> = [problem.as_written()]
  var is_exact = true
  for at in 0..shader.nodes.size {
    // Each candidate keeps the rules, and has the true slots and cost.
    invariant problem.are_sound(candidates, at)

    // Until they're thinned, one of them can still become the cheapest placement.
    invariant if is_exact { problem.misses_nothing(candidates, at) }

    if not can_change[at] {
      proof skipping_is_sound(problem, candidates, at)
      proof skipping_misses_nothing(problem, candidates, at)
      continue
    }

    next = problem.branches(candidates, at)
    proof branching_misses_nothing(problem, candidates, next, at)

    spec branched = next
    (frontier, harmless) = (problem.frontier(at + 1), problem.harmless_load(at + 1))
    candidates = without_dominated(next, frontier, twins, harmless)
    proof dominance_misses_nothing(problem, branched, candidates, frontier, harmless, at + 1)
    if candidates.size > width {
      is_exact = false
      candidates = thinned(candidates, limits, harmless, width)
    }
  }

  proof the_end_has_the_totals(problem, candidates)
  proof the_end_has_the_cheapest(problem, candidates)
  candidates.retain(candidate => candidate.sure.is_within(load.capacity(limits)))
  if candidates.min_by(candidate => (candidate.cost, candidate.sure.total())) is some(best) {
    return Outcome { stages: best.stages, is_exact }
  }

  // Thinning may have dropped everything that fits.
  Outcome { stages: if earliest_fits { earliest } else { none }, is_exact }
}

// For each node, whether the search has to decide it.
pub fn changeable(shader: Network, earliest: [Stage], twins: [Position]) -> List<Bool> {
  require earliest.size == twins.size == shader.nodes.size
  claim never panics
  claim result.size == earliest.size and every at, can_change in result {
    can_change == (earliest[at] != shader.nodes[at].written or twins[at] != at)
  }

  List.filled_by(earliest.size, at => earliest[at] != shader.nodes[at].written or twins[at] != at)
}

fn width_for(effort: Size, twins: [Position], can_change: [Bool]) -> Int {
  proved require twins.size == can_change.size <= estimate.max_costed_nodes
  claim never panics
  claim 0 <= result <= max_width

  most_twins = twins.map(twin => twins.count(other => other == twin)).max() else 0
  steps = can_change.count(it => it) * most_twins.ceil_div(twins_per_step)
  min(effort / max(steps, 1), max_width)
}

fn later(a: Stage, b: Stage) -> Stage {
  if Int(a) > Int(b) { a } else { b }
}

fn readers_of(shader: Network, can_change: [Bool]) -> List<Readers> {
  proved require can_change.size == shader.nodes.size
  claim are_readers(shader, can_change, result)

  var readers = List.filled(shader.nodes.size, Readers {})
  for output in shader.outputs { readers[output.node].last_fixed = :pixel }
  for at, node in shader.nodes {
    for done, input in node.inputs {
      invariant every value, found in readers {
        are_readers_before(
          if node.inputs[..done].has(value) { at + 1 } else { at },
          found,
          shader,
          can_change,
          value,
        )
      }

      edit found = readers[input]
      if can_change[at] {
        found.changeable.push(at)
      } else {
        found.last_fixed = later(found.last_fixed, node.written)
      }
    }
  }

  readers
}

fn spans_of(shader: Network, twins: [Position], can_change: [Bool]) -> List<Span> {
  proved require are_twins(shader, twins) and can_change.size == twins.size
  claim never panics
  claim result.size == twins.size and are_spans(shader, twins, can_change, result, twins.size)

  var spans = List.filled(shader.nodes.size, Span { first: shader.nodes.size, last: -1 })
  for at, node in shader.nodes {
    invariant are_spans(shader, twins, can_change, spans, at)

    if not can_change[at] { continue }
    spans[twins[at]].include(at)
    for done, input in node.inputs {
      invariant are_spans(shader, twins, can_change, spans, at) and covers(twins, spans, at, at)
      invariant every other in node.inputs[..done] { covers(twins, spans, other, at) }

      spans[twins[input]].include(at)
    }
  }

  spans
}

fn Span.include(edit self, at: Int) {
  @first = min(@first, at)
  @last = max(@last, at)
}

fn Problem.as_written(self) -> Candidate {
  claim never panics
  claim @is_sound(result, 0)

  stages = plan.written_stages(@shader)
  is_passed = List.filled_by(stages.size, at => {
    @is_settled(at) and Int(@readers[at].last_fixed) > Int(stages[at])
  })

  widths = @shader.widths.map(width => SmallWidth(width))

  proof cost_as_written(self, stages)
  var sure = Load {}, whole = Load {}
  for value, is_sure in is_passed {
    invariant sure.is_between(0, 16 * value)
    invariant every measure: Measure {
      sure.of(measure) == range_list(0, value)
        .sum(done => @marked_weight(is_passed, widths, stages, done, measure))
    }

    if is_sure { sure = sure.plus(@load_of(stages, widths, value)) }
  }

  for done, value in plan.passed_values(@shader, stages) {
    invariant whole.is_between(0, 16 * done)

    whole = whole.plus(@load_of(stages, widths, value))
  }

  proof sure_load_is_counted(self, sure, is_passed, widths, stages, 0)
  Candidate {
    firsts: List.filled_by(stages.size, at => Position(at)),
    widths: Frozen.of(widths),
    sure,
    waiting: whole.minus(sure),
    cost: estimate.estimate(@shader, stages, @workload).total,
    stages,
    is_passed,
  }
}

// Whether a value takes the same room wherever it's placed, so that it can be counted before it's
// decided. Under two limits, one that moves takes the other kind of slot.
fn Problem.is_settled(self, value: Size) -> Bool {
  require value < @twins.size
  claim never panics

  @twins[value] == value and (@limits is :in_all(_) or not @can_change[value])
}

fn Problem.load_of(self, stages: [Stage], widths: [SmallWidth], first: Size) -> Load {
  load.of_value(@limits, stages[first], Int(widths[first]))
}

// Each candidate with the node `at` in each stage that allows it, if it could still fit.
fn Problem.branches(self, candidates: [Candidate], at: Size) -> List<Candidate> {
  proved require at < @can_change.size and @can_change[at] and @are_sound(candidates, at)
  claim never panics
  claim @are_sound(result, at + 1)
  claim every candidate in candidates {
    every stage: Stage { @has_branch(result, candidate, at, stage) }
  }

  (affected, capacity) = (@affected_by(at), load.capacity(@limits))
  var next = List<Candidate>()
  for done, candidate in candidates {
    invariant @are_sound(next, at + 1)
    invariant every other in candidates[..done] {
      every stage: Stage { @has_branch(next, other, at, stage) }
    }

    waited = @waiting(candidate, affected, each => each.read_before)
    for position, stage in reverse Stage.all {
      invariant @are_sound(next, at + 1)
      invariant every other in candidates[..done] {
        every other_stage: Stage { @has_branch(next, other, at, other_stage) }
      }

      invariant every other_stage: Stage {
        if Int(other_stage) >= position { @has_branch(next, candidate, at, other_stage) }
      }

      if not plan.allows(@shader.nodes[at], stage, candidate.stages) { continue }
      var tried = @placed(candidate, at, stage)
      tried.waiting =
        tried.waiting.minus(waited).plus(@waiting(tried, affected, each => each.read_after))
      if tried.sure.is_within(capacity) { next.push(tried) }
    }
  }

  next
}

fn Problem.placed(self, candidate: Candidate, at: Size, stage: Stage) -> Candidate {
  proved require at < @can_change.size and @can_change[at] and @is_sound(candidate, at)
  proved require stage == @shader.nodes[at].written
    or plan.may_move(@shader.nodes[at], stage, candidate.stages)
  claim never panics
  claim result.stages == candidate.stages.with_item_at(at, stage)
  claim result.waiting == candidate.waiting and @is_sound(result, at + 1)

  node = @shader.nodes[at]
  var tried = copy candidate
  tried.stages[at] = stage
  proof placing_is_sound(self, candidate.stages, tried.stages, at, stage)
  proof firsts_are_among_twins(self, tried.stages)
  proof cost_of_one_move(self, candidate.stages, tried.stages, at, stage)
  proof moving_keeps_the_count(self, candidate, tried.stages, at, stage)
  first = sharing.find_first(@shader, tried.stages, tried.firsts, at, from: @twins[at])
  tried.firsts[at] = first
  @widen(edit tried, first, @shader.widths[at])
  proof placing_widens_one(self, candidate.stages, tried.stages, at, stage)
  prove @are_widths(tried.widths.value, tried.stages, at + 1)

  tried.cost -= node.cost() * @workload.runs(node.written)
  if first == at { tried.cost += node.cost() * @workload.runs(stage) }

  if Int(@readers[at].last_fixed) > Int(stage) { @pass(edit tried, at) }
  spec settled = tried
  for done, input in node.inputs {
    invariant tried.stages == settled.stages and tried.firsts == settled.firsts
    invariant tried.widths == settled.widths
    invariant tried.cost == settled.cost and tried.waiting == settled.waiting
    invariant @counts(tried.sure, tried.is_passed, tried.widths.value, tried.stages)
    invariant every slot, is_passed in tried.is_passed {
      is_passed
        == (settled.is_passed[slot] or any value in node.inputs[..done] {
          settled.firsts[value] == slot and Int(stage) > Int(settled.stages[value])
        })
    }

    if Int(stage) > Int(tried.stages[input]) { @pass(edit tried, input) }
  }

  proof sure_load_is_counted(
    self,
    tried.sure,
    tried.is_passed,
    tried.widths.value,
    tried.stages,
    at + 1,
  )
  tried
}

// Makes a first's value at least this wide.
fn Problem.widen(self, edit candidate: Candidate, first: Size, width: Width) {
  proved require first < candidate.stages.size
  proved require @counts(
    candidate.sure, candidate.is_passed, candidate.widths.value, candidate.stages,
  )
  claim never panics
  claim @counts(candidate.sure, candidate.is_passed, candidate.widths.value, candidate.stages)
  claim identical(candidate, Candidate {
    ..old candidate,
    widths: candidate.widths,
    sure: candidate.sure,
  })

  claim every other, found in candidate.widths.value {
    Int(found)
      == max(Int((old candidate).widths.value[other]), if other == first { width } else { 1 })
  }

  if width <= Int(candidate.widths.value[first]) { return }
  proof widening_adds_the_difference(
    self,
    candidate.sure,
    candidate.is_passed,
    candidate.widths.value,
    candidate.stages,
    first,
    SmallWidth(width),
  )
  narrow = @load_of(candidate.stages, candidate.widths.value, first)
  candidate.widths.edit_value(widths => widths[first] = SmallWidth(width))
  if candidate.is_passed[first] {
    candidate.sure =
      candidate.sure.minus(narrow).plus(@load_of(candidate.stages, candidate.widths.value, first))
  }
}

fn Problem.pass(self, edit candidate: Candidate, value: Size) {
  proved require value < candidate.firsts.size and candidate.firsts[value] < candidate.stages.size
  proved require @counts(
    candidate.sure, candidate.is_passed, candidate.widths.value, candidate.stages,
  )
  claim never panics
  claim @counts(candidate.sure, candidate.is_passed, candidate.widths.value, candidate.stages)
  claim candidate.widths == old candidate.widths
  claim candidate.stages == old candidate.stages and candidate.firsts == old candidate.firsts
  claim candidate.cost == old candidate.cost and candidate.waiting == old candidate.waiting
  claim candidate.is_passed == (old candidate.is_passed).with_item_at(candidate.firsts[value], true)

  first = candidate.firsts[value]
  proof marking_adds_its_weight(
    self, candidate.sure, candidate.is_passed, candidate.widths.value, candidate.stages, first,
  )
  if not candidate.is_passed[first] {
    candidate.is_passed[first] = true
    candidate.sure = candidate.sure.plus(@load_of(candidate.stages, candidate.widths.value, first))
  }
}

// The node itself and its inputs, with their twins.
fn Problem.affected_by(self, at: Size) -> List<Affected> {
  proved require at < @twins.size
  claim never panics
  claim result.size <= @twins.size and every each in result { each.value < @twins.size }

  inputs = @shader.nodes[at].inputs
  var affected = List<Affected>()
  for value, twin in @twins {
    if twin == @twins[at] or inputs.any(input => twin == @twins[input]) {
      affected.push(Affected {
        value,
        read_before: last_read(@shader, @readers[value], from: at),
        read_after: last_read(@shader, @readers[value], from: at + 1),
      })
    }
  }

  affected
}

// The last stage that a value is read in by what's fixed, or by a node from a position on.
fn last_read(shader: Network, readers: Readers, from: Int) -> Stage {
  var last = readers.last_fixed
  for reader in readers.changeable {
    if reader >= from { last = later(last, shader.nodes[reader].written) }
  }

  last
}

// The room for those of the values that are still to be read in a later stage, and have none yet.
fn Problem.waiting(
  self,
  candidate: Candidate,
  affected: [Affected],
  read_in: fn(Affected) -> Stage,
) -> Load {
  var total = Load {}
  for done, each in affected {
    invariant total.is_between(0, 16 * done)

    first = candidate.firsts[each.value]
    if Int(read_in(each)) > Int(candidate.stages[each.value]) and not candidate.is_passed[first] {
      total = total.plus(@load_of(candidate.stages, candidate.widths.value, first))
    }
  }

  total
}

// The values that matter both to a decision before `at` and to one that's still to be made.
fn Problem.frontier(self, at: Int) -> List<Size> {
  claim never panics
  claim @is_frontier(result, at) and every value in result { value < @twins.size }

  var frontier = List<Size>()
  for value, twin in @twins {
    if @spans[twin].first < at <= @spans[twin].last { frontier.push(value) }
  }

  frontier
}

// A load that's sure to fit, whatever is decided from `at` on, so that taking less is worth
// nothing. Without it, a generous limit on one kind of slot would multiply the candidates for the
// other.
fn Problem.harmless_load(self, at: Int) -> Load {
  claim never panics
  claim @is_harmless(result, at) and result.is_between(-(1 << 48), 1 << 58)

  // There's no other kind, and a plan that takes fewer slots wins a tie.
  if @limits is :in_all(_) { return Load {} }

  var left = load.capacity(@limits)
  for value, twin in @twins {
    invariant left.is_between(-32 * value, 1 << 58)

    // It's the room that would be left if every open value so far were passed, in both kinds.
    invariant every measure: Measure {
      left.of(measure) + range_list(0, value).sum(done => @most_weight(at, done, measure))
        == load.capacity(@limits).of(measure)
    }

    if @spans[twin].last < at { continue }
    width = @widest[twin]
    left = left
      .minus(load.of_value(@limits, :corner, width))
      .minus(load.of_value(@limits, :object, width))
  }

  left
}

data Score { sure: Load, cost: Int }

fn Score.is_as_good_as(self, other: Score) -> Bool {
  @cost <= other.cost and @sure.is_within(other.sure)
}

// Two candidates that agree on the frontier have the same moves left, at the same prices. So one is
// dropped if the other is no dearer and takes no more room by any measure.
fn without_dominated(
  take candidates: List<Candidate>,
  frontier: [Size],
  twins: [Position],
  harmless: Load,
) -> List<Candidate> {
  proved require every value in frontier { value < twins.size }
  proved require every candidate in candidates {
    candidate.stages.size == candidate.firsts.size == candidate.is_passed.size == twins.size
  }

  proved require harmless.is_between(-(1 << 48), 1 << 58)
  proved require every candidate in candidates { candidate.sure.is_between(0, 1 << 48) }
  claim never panics
  claim every kept in result { (old candidates).has(kept) }
  claim every dropped in old candidates {
    any kept in result { dominates(kept, dropped, frontier, twins, harmless) }
  }

  candidates.sort_by(candidate => {
    sure = candidate.sure.at_least(harmless)
    (sure.values + sure.corner_numbers, candidate.cost, sure.total())
  })

  spec sorted = candidates

  may_repeat = frontier.filter(value => twins[value] != value)
  var kept = List<Candidate>(), scores = Map<(List<u8>, List<Position>), List<Score>>()
  for done, candidate in take candidates {
    invariant every one in kept { sorted[..done].has(one) }
    invariant every dropped in sorted[..done] {
      any one in kept { dominates(one, dropped, frontier, twins, harmless) }
    }

    invariant every key, rivals in scores {
      every rival in rivals {
        any one in kept {
          one.cost == rival.cost
            and one.sure.is_within(rival.sure)
            and is_key(key, one, frontier, may_repeat)
        }
      }
    }

    var states = List.filled(frontier.size, u8(0))
    for at, value in frontier {
      invariant states.size == frontier.size and every before, other in frontier[..at] {
        Int(states[before]) == Int(candidate.stages[other]) * 2 + Int(candidate.is_passed[other])
      }

      states[at] =
        u8(Int(candidate.stages[value]) * 2 + if candidate.is_passed[value] { 1 } else { 0 })
    }

    key = (states, may_repeat.map(value => candidate.firsts[value]))

    score = Score { sure: candidate.sure.at_least(harmless), cost: candidate.cost }
    edit rivals = scores.get_or_insert(key, [])
    if rivals.any(rival => rival.is_as_good_as(score)) { continue }

    // They're sorted, so those to come take at least as much by the first measure that counts. A
    // rival that's only better by that one has nothing left to beat.
    lightest = Score { ..score, sure: Load { ..score.sure, values: 0, corner_numbers: 0 } }
    rivals.retain(rival => not lightest.is_as_good_as(rival))
    if rivals.size == max_rivals { rivals.remove_range(0, max_rivals / 2) }
    rivals.push(score)
    kept.push(candidate)
  }

  kept
}

// Keeps the cheapest candidate for each number of slots, and then the next cheapest for each, until
// there are `width`. Keeping just the cheapest of all would spend every slot on the first nodes.
// Slots are counted both ways, so that a candidate halfway through moves that free them survives.
fn thinned(
  take candidates: List<Candidate>,
  limits: Limits,
  harmless: Load,
  width: Int,
) -> List<Candidate> {
  proved require every candidate in candidates {
    candidate.sure.is_between(0, 1 << 48) and candidate.waiting.is_between(-(1 << 48), 1 << 48)
  }

  proved require harmless.is_between(-(1 << 48), 1 << 58) and width <= max_width
  claim never panics
  claim every kept in result { (old candidates).has(kept) }

  candidates.sort_by(candidate => (candidate.cost, candidate.sure.plus(candidate.waiting).total()))

  bands = max(width / 2, 1)
  by_slots = ranks(
    candidates.map(
      candidate => candidate.sure.plus(candidate.waiting).at_least(harmless).spare(limits)
    ),
    bands,
  )
  by_sure_slots =
    ranks(candidates.map(candidate => candidate.sure.at_least(harmless).spare(limits)), bands)

  var ranked = List<(Int, Candidate)>()
  for at, candidate in take candidates {
    // This makes the proof quick.
    invariant every pair in ranked { (old candidates).has(pair.1) }

    ranked.push((min(by_slots[at], by_sure_slots[at]), candidate))
  }

  ranked.sort_by_int(((rank, _)) => rank)
  ranked.truncate(max(width, ranked.count(((rank, _)) => rank == 0)))

  var kept = List<Candidate>()
  for (_, candidate) in take ranked { kept.push(candidate) }
  kept
}

// For each pair of amounts of spare room, how many before it are in the same band of both. A band
// is one amount, or more if it would otherwise take too many bands. None has both candidates that
// fit and ones that don't, so the cheapest that fits is always first in its band.
fn ranks(spare: [(Int, Int)], bands: Int) -> List<Int> {
  proved require bands > 0
    and every pair in spare { pair.0.abs() <= 1 << 60 and pair.1.abs() <= 1 << 60 }
  claim never panics
  claim result.size == spare.size

  // The limits share the bands evenly, unless one of them needs fewer.
  (first_range, second_range) = (range(spare.map(pair => pair.0)), range(spare.map(pair => pair.1)))
  first_bands = min(first_range, max(bands.isqrt(), bands / second_range))
  sizes = (first_range.ceil_div(first_bands), second_range.ceil_div(bands / first_bands))

  var found = List<Int>(), seen = Map<(Int, Int), Int>()
  for done, (first, second) in spare {
    invariant every _, count in seen { count <= done }

    edit count = seen.get_or_insert((first.floor_div(sizes.0), second.floor_div(sizes.1)), 0)
    found.push(count)
    count += 1
  }

  found
}

// How many whole numbers there are from the lowest of these to the highest.
fn range(amounts: [Int]) -> Int {
  proved require every amount in amounts { amount.abs() <= 1 << 60 }
  claim never panics
  claim 1 <= result <= 1 << 62

  (amounts.max() else 0) - (amounts.min() else 0) + 1
}

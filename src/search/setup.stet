// What's worked out about a shader before the search starts, and the candidate that it starts from.
part of search

import ../rules
import ../passing

// What's asked, and what's worked out about the shader before the search starts.
type Problem {
  shader: read Network,
  limits: Limits,
  workload: Workload,
  twins: List<Position>,  // This and the next are as in Decisions.
  can_change: List<Bool>,
  readers: List<Readers>,
  spans: List<Span>,    // For the first of each set of twins.
  widest: List<Width>,  // For those too, the most that any of them can be widened to.
}
  claim @shader.nodes.size <= estimate.max_costed_nodes
  claim are_twins(@shader, @twins)
  claim are_readers(@shader, @can_change, @readers)
  claim @spans.size == @twins.size and are_spans(@shader, @twins, @can_change, @spans, @twins.size)
  claim only_these_move(@shader, @can_change)
  claim every at, twin in @twins { @can_change[at] or twin == at }
  claim @widest.size == @twins.size
    and every at, twin in @twins { @shader.widths[at] <= @widest[twin] }

fn Problem.new(shader: Network, limits: Limits, workload: Workload, earliest: [Stage]) -> Problem {
  proved require shader.nodes.size <= estimate.max_costed_nodes and are_earliest(shader, earliest)
  claim never panics
  claim identical(result.shader, shader) and result.limits == limits and result.workload == workload

  Decisions { twins, can_change } = decisions_for(shader, earliest)
  proof twins_are_found(shader, earliest, twins)
  proof nothing_else_moves(shader, earliest, can_change)
  readers = readers_of(shader, can_change)
  spans = spans_of(shader, twins, can_change)
  widest = sharing.shared_widths(shader, earliest, twins)
  Problem { shader, limits, workload, twins, can_change, readers, spans, widest }
}

// ## What there is to decide

// Twins are nodes that are the same calculation at their earliest stages. No others can ever be the
// same. A node can change if it can move, or if it has an earlier twin that may do its work.
pub data Decisions {
  twins: List<Position>,   // For each node, the first of its twins, which may be itself.
  can_change: List<Bool>,  // For each node, whether the search has to decide it.
}

pub fn decisions_for(shader: Network, earliest: [Stage]) -> Decisions {
  require earliest.size == shader.nodes.size <= sharing.position_count
  claim never panics
  claim sharing.are_firsts(result.twins, shader, earliest)
  claim result.can_change.size == earliest.size and every at, can_change in result.can_change {
    can_change == (earliest[at] != shader.nodes[at].written or result.twins[at] != at)
  }

  twins = sharing.firsts(shader, earliest)
  can_change =
    List.filled_by(earliest.size, at => earliest[at] != shader.nodes[at].written or twins[at] != at)
  Decisions { twins, can_change }
}

// ## Which decisions a value matters to

// Who reads a value.
data Readers {
  last_fixed: Stage = :object,  // The last stage in which an output or a fixed node does.
  changeable: List<Size> = [],  // The other nodes that do.
}

fn readers_of(shader: Network, can_change: [Bool]) -> List<Readers> {
  proved require can_change.size == shader.nodes.size
  claim are_readers(shader, can_change, result)

  var readers = List.filled(shader.nodes.size, Readers {})
  for output in shader.outputs { readers[output.node].last_fixed = :pixel }
  for at, node in shader.nodes {
    for done, input in node.inputs {
      invariant every value, found in readers {
        are_readers_before(
          if node.inputs[..done].has(value) { at + 1 } else { at },
          found,
          shader,
          can_change,
          value,
        )
      }

      edit found = readers[input]
      if can_change[at] {
        found.changeable.push(at)
      } else {
        found.last_fixed = later(found.last_fixed, node.written)
      }
    }
  }

  readers
}

fn later(a: Stage, b: Stage) -> Stage {
  if Int(a) > Int(b) { a } else { b }
}

// The first and the last decision that's about any of a set of twins, or about one of their
// readers.
data Span { first: Int, last: Int }

fn spans_of(shader: Network, twins: [Position], can_change: [Bool]) -> List<Span> {
  proved require are_twins(shader, twins) and can_change.size == twins.size
  claim never panics
  claim result.size == twins.size and are_spans(shader, twins, can_change, result, twins.size)

  var spans = List.filled(shader.nodes.size, Span { first: shader.nodes.size, last: -1 })
  for at, node in shader.nodes {
    invariant are_spans(shader, twins, can_change, spans, at)

    if not can_change[at] { continue }
    spans[twins[at]].include(at)
    for done, input in node.inputs {
      invariant are_spans(shader, twins, can_change, spans, at) and covers(twins, spans, at, at)
      invariant every other in node.inputs[..done] { covers(twins, spans, other, at) }

      spans[twins[input]].include(at)
    }
  }

  spans
}

fn Span.include(edit self, at: Int) {
  @first = min(@first, at)
  @last = max(@last, at)
}

// ## The first candidate

fn Problem.as_written(self) -> Candidate {
  claim never panics
  claim @is_sound(result, 0)

  stages = rules.written_stages(@shader)
  proof cost_as_written(self, stages)
  var start = Candidate {
    stages,
    firsts: List.filled_by(stages.size, at => Position(at)),
    widths: Frozen.of(@shader.widths.map(width => SmallWidth(width))),
    is_passed: List.filled(stages.size, false),
    sure: Load {},
    waiting: Load {},
    cost: estimate.estimate(@shader, stages, @workload).total,
  }

  spec unmarked = start
  for value, stage in stages {
    invariant start.stages == stages and start.firsts == unmarked.firsts
    invariant start.widths == unmarked.widths and start.cost == unmarked.cost
    invariant @is_counted(start)
    invariant every other, is_passed in start.is_passed {
      is_passed == (other < value and @is_sure(stages, 0, other))
    }

    if @is_settled(value) and Int(@readers[value].last_fixed) > Int(stage) {
      @pass(edit start, value)
    }
  }

  proof sure_load_is_counted(self, start, 0)
  var whole = Load {}
  for done, value in Passed(@shader, stages).values {
    invariant whole.is_between(0, 16 * done)

    whole = whole.plus(@load_of(start, value))
  }

  start.waiting = whole.minus(start.sure)
  start
}

// Whether a value takes the same room wherever it's placed, so that it can be counted before it's
// decided. Under two limits, one that moves takes the other kind of slot.
fn Problem.is_settled(self, value: Size) -> Bool {
  require value < @twins.size
  claim never panics

  @twins[value] == value and (@limits is :in_all(_) or not @can_change[value])
}

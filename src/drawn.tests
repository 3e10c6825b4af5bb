// Draws shaders that are built from nested groups, as an engineer would send them.
import random
import ./definition { Group, Input, Output, Reference, Shader, Step }
import ./fault { Fault }
import ./flatten { Library }
import ./operation { Name, Operation, Stage }
import ./reading
import ./samples { add, mul, operation_with_random_width, random_width, slope, square, swizzle }

const constant = Operation { name: "constant", arity: 0, cost: 1, blend: :safe }

const mix = Operation {
  name: "mix",
  arity: 3,
  cost: 5,
  blend: :safe_if_one_varies,
  earliest: :corner,
}

const operations: List<Operation> = [add, add, mul, square, square, swizzle, slope, constant, mix]

// Every body takes its names from these, so that a name means something else in each of them.
const names: List<Name> = ["a", "b", "c", "d", "e", "f", "g", "h", "i", "j"]

// Five groups with the ids 1 to 5, each of which the service would accept.
pub fn library(edit rng: random.Rng) -> Library {
  var known = Library { operations: Map(), groups: Map() }
  for applied in operations {
    known.operations[applied.name] = Operation { ..copy applied, cost: rng.below(20) }
  }

  while known.groups.size < 5 {
    next = group(edit rng, known)
    if faults_of_group(next, known).is_empty() { known.groups[known.groups.size + 1] = next }
  }

  known
}

pub fn redraw_operation_widths(edit rng: random.Rng, edit known: Library) {
  for _, edit applied in known.operations {
    applied = operation_with_random_width(edit rng, applied)
  }
}

// The same nodes, with a width on about a third of those that apply an operation.
pub fn nodes_with_random_widths(edit rng: random.Rng, steps: [Step]) -> List<Step> {
  steps.map(each => if each.group is none and rng.below(3) == 0 {
    Step { ..copy each, width: some(some(random_width(edit rng))) }
  } else {
    copy each
  })
}

// Its names and arities are right, but a node may be written in a stage that can't work.
pub fn shader(edit rng: random.Rng, known: Library) -> Shader {
  (parameters, nodes, outputs) = body(edit rng, known, 1 + rng.below(3), 3 + rng.below(5))
  stages = [Stage.object, :object, :object, :corner, :corner, :pixel]
  inputs = parameters.map(name => Input {
    name,
    stage: stages[rng.below(stages.size)],
    width: if rng.below(4) == 0 { none } else { random_width(edit rng) },
  })

  Shader { name: "drawn", inputs, nodes, outputs }
}

pub fn group(edit rng: random.Rng, known: Library) -> Group {
  (inputs, nodes, outputs) = body(edit rng, known, 1 + rng.below(2), rng.below(8))
  Group { name: "drawn", inputs, nodes, outputs }
}

// What's wrong with a group when it's used at pixels on per-object inputs.
pub fn faults_of_group(defined: Group, known: Library) -> List<(Fault, Text)> {
  inputs = defined.inputs.map(name => Input { name, stage: :object })
  alone = Shader { name: defined.name, inputs, nodes: defined.nodes, outputs: defined.outputs }
  var used = reading.of(alone, known)
  used.size += 1  // For the node that uses it.
  used.faults()
}

fn body(
  edit rng: random.Rng,
  known: Library,
  input_count: Int,
  size: Int,
) -> (List<Name>, List<Step>, List<Output>) {
  var free = copy names
  rng.shuffle(edit free)
  inputs = copy free[..input_count]

  var references: List<Reference> = inputs.map(name => Reference(name)), steps = List<Step>()
  for name in free[input_count..input_count + size] {
    var next = step(edit rng, known, name, references)

    // Some repeat an earlier node, perhaps in another stage.
    if rng.below(4) == 0 and rng.choice(steps) is some(earlier) {
      next = Step { ..copy earlier, name, stage: next.stage }
    }

    if next.group is some(id) {
      for output in known.groups[id].outputs { references.push("{name}.{output.name}") }
    } else {
      references.push(name)
    }

    steps.push(next)
  }

  rng.shuffle(edit steps)
  rng.shuffle(edit free)

  // Most outputs are values that nothing else reads, so that most nodes are needed.
  var unread = references.filter(value => not steps.any(each => each.inputs.has(value)))
  outputs = free[..1 + rng.below(4)].map(name => {
    from = (if rng.below(8) > 0 { unread.pop() } else { none }) else pick(edit rng, references)
    Output { name, from }
  })

  (inputs, steps, outputs)
}

fn step(edit rng: random.Rng, known: Library, name: Name, references: [Reference]) -> Step {
  stage: Stage? = if rng.below(8) == 0 {
    [Stage.object, :corner, :corner, :pixel][rng.below(4)]
  } else {
    none
  }

  if not known.groups.is_empty() and rng.below(2) == 0 {
    id = 1 + max(rng.below(known.groups.size), rng.below(known.groups.size))
    inputs = known.groups[id].inputs.map(_ => pick(edit rng, references))
    return Step { name, group: id, inputs, stage }
  }

  applied = operations[rng.below(operations.size)]
  inputs = List.filled_by(applied.arity, _ => pick(edit rng, references))
  Step { name, operation: applied.name, inputs, stage }
}

fn pick(edit rng: random.Rng, references: [Reference]) -> Reference {
  references[if rng.below(2) == 0 { references.size - 1 } else { rng.below(references.size) }]
}

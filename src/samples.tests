// Operations, frames and networks that several files' tests use.
import json
import random
import ./estimate { Workload }
import ./network { Kind, Network, Node }
import ./operation { Operation, ResultWidth, Stage, Width }

// ## Operations

pub const add = Operation { name: "add", arity: 2, cost: 1, blend: :safe }
pub const mul = Operation { name: "mul", arity: 2, cost: 3, blend: :safe_if_one_varies }
pub const square = Operation { name: "square", arity: 1, cost: 8, blend: :unsafe }
pub const swizzle = Operation { name: "swizzle", arity: 1, cost: 0, blend: :safe }
pub const slope = Operation { name: "slope", arity: 1, cost: 2, blend: :safe, earliest: :pixel }

pub const sample = Operation {
  name: "sample",
  arity: 1,
  cost: 20,
  blend: :unsafe,
  earliest: :pixel,
}

pub fn operation_with_width(applied: Operation, width: ResultWidth) -> Operation {
  Operation { ..copy applied, width: json.AsText(width) }
}

// Most are narrow enough to share a slot.
pub fn random_width(edit rng: random.Rng) -> Width {
  1 + rng.below(if rng.below(6) == 0 { 16 } else { 4 })
}

pub fn operation_with_random_width(edit rng: random.Rng, applied: Operation) -> Operation {
  if applied.arity > 0 and rng.below(2) == 0 {
    return operation_with_width(applied, :like_input(:widest))
  }

  operation_with_width(applied, :fixed(random_width(edit rng)))
}

// ## Frames

pub const frame = Workload { objects: 1, corners: 100, pixels: 10_000 }

// Each stage runs from once to this many times, so a later stage isn't always dearer.
pub fn random_frame(
  edit rng: random.Rng,
  objects: Int = 9,
  corners: Int = 9,
  pixels: Int = 9,
) -> Workload {
  Workload {
    objects: 1 + rng.below(objects),
    corners: 1 + rng.below(corners),
    pixels: 1 + rng.below(pixels),
  }
}

// Two times in three, it's `frame`.
pub fn usual_or_random_frame(edit rng: random.Rng, most_runs: Int = 9) -> Workload {
  if rng.below(3) > 0 { frame } else { random_frame(edit rng, most_runs, most_runs, most_runs) }
}

// ## Networks

pub fn input(edit shader: Network, name: Str, written: Stage, width: Width = 4) -> Size {
  shader.add(name, Node { kind: :input(name, width), written }, width)
}

pub fn apply(
  edit shader: Network,
  applied: Operation,
  inputs: [Size],
  written: Stage = :pixel,
  width: Width? = none,
) -> Size {
  node = Node { kind: :calculation(applied), inputs, written }
  shader.add(applied.name, node, node.width(width, shader.widths))
}

const operations: List<Operation> = [add, add, mul, square, swizzle, slope]

// A shader with four inputs and up to `size` calculations, most of them written at pixels. Each
// reads from the `reach` values before it, or from an input. What nothing reads is an output.
pub fn random_shader(edit rng: random.Rng, size: Int, reach: Int = 6) -> Network {
  var shader = Network()
  for at, stage in [Stage.pixel, :object, :corner, :corner] {
    _ = input(edit shader, "in{at}", stage)
  }

  for _ in 0..size {
    applied = operations[rng.below(if rng.below(4) == 0 { 6 } else { 3 })]
    var inputs = List<Size>()
    var written: Stage = if rng.below(4) == 0 { Stage.all[rng.below(3)] } else { :pixel }
    if Int(written) < Int(applied.earliest) { written = applied.earliest }
    for _ in 0..applied.arity {
      count = shader.nodes.size
      from = if rng.below(2) == 0 {
        1 + rng.below(3)
      } else {
        count - 1 - rng.below(min(reach, count))
      }

      if Int(shader.nodes[from].written) > Int(written) { written = shader.nodes[from].written }
      inputs.push(from)
    }

    _ = apply(edit shader, Operation { ..copy applied, cost: rng.below(20) }, inputs, written)
  }

  add_outputs(edit rng, edit shader)
  shader
}

// A random shader with its calculations written `uses` times over, as if they were a group that's
// used in several stages. A few read from an earlier use, or read another value altogether.
pub fn repetitive_shader(edit rng: random.Rng, size: Int, uses: Int) -> Network {
  group = random_shader(edit rng, size)
  var shader = Network(), copies = List.filled(group.nodes.size, List<Size>())
  for use in 0..uses {
    used_in = [Stage.pixel, :corner, :object][(use + rng.below(2)) % 3]
    for at, node in group.nodes {
      :calculation(applied) = node.kind else {
        copies[at].push(shader.add("in{at}", node, group.widths[at]))
        continue
      }

      var inputs = List<Size>()
      var written = Stage.all[max(Int(used_in), Int(applied.earliest))]
      for input in node.inputs {
        from = match rng.below(12) {
          0 => rng.below(shader.nodes.size)
          1 | 2 => copies[input][rng.below(use + 1)]
          else => copies[input][use]
        }

        if Int(shader.nodes[from].written) > Int(written) { written = shader.nodes[from].written }
        inputs.push(from)
      }

      copies[at].push(apply(edit shader, applied, inputs, written))
    }
  }

  add_outputs(edit rng, edit shader)
  shader
}

// The same shader, with a drawn width for each input and each operation. If nodes may give their
// own, half of them do, so that twins often differ.
pub fn network_with_random_widths(
  edit rng: random.Rng,
  shader: Network,
  may_give: Bool = false,
) -> Network {
  var varied = Network(), kinds = Map<Kind, Kind>()
  for at, node in shader.nodes {
    kind = kinds.get_or_insert_by(node.kind, () => match node.kind {
      :input(name, _) => Kind.input(name, random_width(edit rng))
      :calculation(applied) => Kind.calculation(operation_with_random_width(edit rng, applied))
    })

    changed = Node { ..copy node, kind }
    given: Width? = if may_give and node.kind is :calculation(_) and rng.below(2) == 0 {
      random_width(edit rng)
    } else {
      none
    }

    expect varied.add(shader.names[at][0], changed, changed.width(given, varied.widths)) == at
  }

  for output in shader.outputs { varied.add_output(output.name, output.node) }
  varied
}

fn add_outputs(edit rng: random.Rng, edit shader: Network) {
  for at in 4..shader.nodes.size {
    is_read = shader.nodes.any(node => node.inputs.has(at))
    if not is_read or rng.below(20) == 0 { shader.add_output("out{at}", at) }
  }
}

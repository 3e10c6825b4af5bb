// A slow, plain reading of what an engineer wrote, from the words of README.md and NOTES.md. It
// follows each name by itself, in no order, and calls none of the code that it checks.
import ./definition { Group, Shader, Step }
import ./fault { Fault }
import ./flatten { Library }
import ./operation { Operation, Stage }

// An input, or one calculation in one use of a group. `reads` are the paths of other values.
pub data Value {
  applied: Operation?,
  reads: List<Text> = [],
  stage: Stage,
  given_width: Int? = none,
}

pub data Reading {
  values: Map<Text, Value>,  // By path.
  outputs: List<Text>,       // The path of each.
  size: Int,                 // How many nodes there are, counting those in each use of a group.
}

// Every name has to exist, and nothing may depend on itself.
pub fn of(shader: Shader, library: Library) -> Reading {
  var values = Map<Text, Value>(), size = 0
  for input in shader.inputs {
    values[input.name] = Value { applied: none, stage: input.stage, given_width: input.width }
  }

  // Each of these is a chain of uses, from a node of the shader inward.
  var waiting: List<List<Step>> = [[]]
  while waiting.pop() is some(uses) {
    for step in steps_in(shader, library, uses) {
      size += 1
      chain = uses + [copy step]
      if step.operation is some(name) {
        values[path(chain)] = Value {
          applied: library.operations[name],
          reads: step.inputs.map(reference => origin(shader, library, uses, reference)),
          stage: chain.filter_map(link => link.stage).last() else :pixel,
          given_width: if step.width is some(some(width)) { width } else { none },
        }
      } else {
        waiting.push(chain)
      }
    }
  }

  Reading {
    values,
    size,
    outputs: shader.outputs.map(output => origin(shader, library, [], output.from)),
  }
}

fn path(chain: [Step]) -> Text { chain.map(step => copy step.name).join("/") }

fn group_of(library: Library, step: Step) -> Group {
  library.groups[step.group else panic("it uses a group")]
}

fn steps_in(shader: Shader, library: Library, uses: [Step]) -> List<Step> {
  if uses.last() is some(step) { group_of(library, step).nodes } else { shader.nodes }
}

// The path of the value that a reference means, inside these uses.
fn origin(shader: Shader, library: Library, uses: [Step], reference: Str) -> Text {
  (name, output) = reference.cut('.')
  if steps_in(shader, library, uses).first_where(step => step.name == name) is some(step) {
    chain = uses + [copy step]
    wanted = output else return path(chain)
    found = group_of(library, step).outputs.first_where(each => each.name == wanted)
    return origin(shader, library, chain, found?.from else panic("the group has that output"))
  }

  outer = uses.last() else return name
  at = group_of(library, outer).inputs.find_where(input => input == name)
  origin(shader, library, uses[..uses.size - 1], outer.inputs[at else panic("it's an input")])
}

// Each value that's written in a stage where it can't be worked out, and any excess of nodes.
pub fn Reading.faults(self) -> List<(Fault, Text)> {
  var faults = List<(Fault, Text)>()
  if @size > 2_000 { faults.push((:too_large, "nodes")) }
  for at, value in @values {
    applied = value.applied else continue
    if Int(applied.earliest) > Int(value.stage) { faults.push((:stage_lacks_operation, at)) }
    if value.reads.any(other => Int(@values[other].stage) > Int(value.stage)) {
      faults.push((:reads_later_value, at))
    }
  }

  faults
}

// Once a shader is saved, only the nodes that an output needs can be at fault.
pub fn Reading.faults_once_saved(self) -> List<(Fault, Text)> {
  needed = @needed_by(@outputs)
  @faults().filter(((_, at)) => needed.has(at))
}

// These paths, and all that they read, directly or not.
pub fn Reading.needed_by(self, paths: [Text]) -> Set<Text> {
  var needed = Set<Text>(), waiting = copy paths
  while waiting.pop() is some(next) {
    if not needed.has(next) { waiting.extend(@values[next].reads) }
    needed.add(next)
  }

  needed
}

// A value's own width, whatever its repeats have.
pub fn Reading.width(self, at: Str) -> Int {
  value = @values[at]
  if value.given_width is some(width) { return width }
  applied = value.applied else return 4
  if applied.width.value is :fixed(width) { return width }
  Set.of(value.reads).map(other => @width(other)).max() else panic("it has inputs")
}

// Whether two paths are the same calculation, as NOTES.md defines that.
pub fn Reading.are_same(self, a: Str, b: Str) -> Bool {
  if a == b { return true }
  (first, second) = (@values[a], @values[b])
  first.applied is not none
    and first.applied == second.applied
    and first.stage == second.stage
    and List
      .filled_by(first.reads.size, at => at)
      .all(at => @are_same(first.reads[at], second.reads[at]))
}

// What one run of a stage costs as it's written, with each needed calculation counted once.
pub fn Reading.cost_in(self, stage: Stage) -> Int {
  var counted = List<Text>()
  for at in @needed_by(@outputs) {
    if @values[at].stage == stage and not counted.any(other => @are_same(at, other)) {
      counted.push(at)
    }
  }

  counted.sum(at => @values[at].applied?.cost else 0)
}

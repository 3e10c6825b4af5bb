// A shader as one flat list of values, with its groups expanded and its repeats merged.
import ./operation { Name, Operation, Stage, Width }

pub type Kind = input(Name, Width) | calculation(Operation)

// One value. `inputs` are the positions of the nodes that it reads, and `written` is the stage that
// its author gave it. The same operation on the same inputs is another value in another stage,
// since blending a sine isn't taking the sine of a blend.
pub data Node { kind: Kind, inputs: List<Size> = [], written: Stage }

// What it costs to run once. An input is supplied, so it's free.
pub fn Node.cost(self) -> operation.Cost {
  match @kind {
    :input(_, _) => 0
    :calculation(applied) => applied.cost
  }
}

// How many numbers it has, given how many the nodes before it have. A width that its author gave it
// takes the place of its operation's.
pub fn Node.width(self, given: Width?, widths: [Width]) -> Width {
  claim @has_width(result, given, widths)

  if given is some(width) { return width }
  match @kind {
    :input(_, width) => width
    :calculation(applied) => match applied.width.value {
      :fixed(width) => width
      :like_input(:widest) => @inputs.map(input => widths[input]).max()
        else panic("the catalog only lets an operation that has inputs be as wide as them")
    }
  }
}

pub spec fn Node.has_width(self, width: Int, given: Width?, widths: [Width]) -> Bool {
  if given is some(own) { return width == own }
  match @kind {
    :input(_, declared) => width == declared
    :calculation(applied) => if applied.width.value is :fixed(declared) {
      width == declared
    } else {
      (every input in @inputs { input < widths.size and widths[input] <= width })
        and any input in @inputs { widths[input] == width }
    }
  }
}

// A result of the shader. Every one is read at each pixel.
pub data Output { name: Name, node: Size }

pub type Network {
  pub readonly nodes: List<Node> = [],
  pub readonly names: List<List<Text>> = [],  // For each node, every name that it was added under.
  pub readonly widths: List<Width> = [],      // And the widest that it was added as.
  pub readonly outputs: List<Output> = [],
}
  claim @names.size == @nodes.size == @widths.size
  claim every output in @outputs { output.node < @nodes.size }

  // A node comes after its inputs, both in the list and in the stage that it's written in.
  claim every at, node in @nodes {
    every input in node.inputs {
      input < at and Int(@nodes[input].written) <= Int(node.written)
    }
  }

  // A shared calculation is there once.
  claim every at, node in @nodes {
    every before in 0..at { @nodes[before] != node }
  }

pub fn Network.new() -> Network { Network {} }

// Returns the node's position. If the network has it already, it only gains another name, and is
// widened if need be.
pub fn Network.add(edit self, name: Str, take node: Node, width: Width) -> Size {
  require node.inputs.all(
    input => input < @nodes.size and Int(@nodes[input].written) <= Int(node.written)
  )
  claim result < @nodes.size and @nodes[result] == old node
  claim @nodes == if (old @nodes).has(old node) { old @nodes } else { old @nodes + [old node] }
  claim @widths
    == if result < (old @widths).size {
      (old @widths).with_item_at(result, max((old @widths)[result], width))
    } else {
      old @widths + [width]
    }

  if @nodes.find(node) is some(at) {
    @names[at].push(name)
    @widths[at] = max(@widths[at], width)
    return at
  }

  @widths.push(width)
  @nodes.push(node)
  @names.push([name])
  @nodes.size - 1
}

pub fn Network.add_output(edit self, name: Name, node: Size) {
  require node < @nodes.size

  @outputs.push(Output { name, node })
}

// For each node, the positions of the shader's inputs that it depends on, in order.
pub fn Network.sources(self) -> List<List<Size>> {
  claim never panics
  claim result.size == @nodes.size
  claim every at, found in result { @are_sources(found, at) }

  var sources = List<List<Size>>()
  for at, node in @nodes {
    invariant sources.size == at and every before, found in sources { @are_sources(found, before) }

    var found: List<Size> = if node.kind is :input(_, _) { [at] } else { [] }
    for done, input in node.inputs {
      invariant every source: Size {
        found.has(source)
          == ((source == at and node.kind is :input(_, _))
            or any other in node.inputs[..done] { @depends_on(other, source) })
      }

      found.extend(sources[input])
    }

    found.sort()
    found.dedup()
    sources.push(found)
  }

  sources
}

// Whether `source` is one of the shader's inputs, and a chain of reads leads to it from `at`.
pub spec fn Network.depends_on(self, at: Int, source: Int) -> Bool {
  claim if result {
    0 <= source <= at < @nodes.size and @nodes[source].kind is :input(_, _)
  }

  decreases max(at, 0)

  node = @nodes.get(at) else return false
  (at == source and node.kind is :input(_, _))
    or any input in node.inputs { @depends_on(input, source) }
}

// Whether these are just the inputs that a node depends on, each of them once.
pub spec fn Network.are_sources(self, found: [Size], at: Int) -> Bool {
  (every source: Size { found.has(source) == @depends_on(at, source) })
    and every next in 1..found.size { found[next - 1] < found[next] }
}

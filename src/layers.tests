// Writes materials that are made of layers, as an engineer would send them.
import random
import ./definition { Input, Output, Reference, Shader, Step }
import ./notation { parse_inputs, parse_nodes }
import ./operation { Operation }

// Its nodes and `gives` may also name the inputs that all layers share.
pub data Layer { inputs: List<Input>, nodes: List<Step>, gives: List<Reference> }

// A layer whose own inputs are all per object.
pub fn layer(inputs: Str, nodes: [Text], gives: Str) -> Layer {
  Layer {
    inputs: parse_inputs(:object, inputs),
    nodes: parse_nodes(nodes),
    gives: gives.words().map(word => Reference(word)),
  }
}

// The layers take turns between the kinds. Each value that one gives is sampled. The first output
// adds up the layers' first samples in order, the second their second samples, and so on. The last
// of `max_outputs` adds up all that are left.
pub fn material(
  shared_inputs: [Input],
  kinds: [Layer],
  count: Int,
  max_outputs: Int = 32,
) -> Shader {
  var inputs = copy shared_inputs, nodes = List<Step>(), sums = List<Reference>()
  for number in 0..count {
    kind = kinds[number % kinds.size]
    for input in kind.inputs {
      inputs.push(Input { ..copy input, name: "layer{number}_{input.name}" })
    }

    for node in kind.nodes {
      reads = node.inputs.map(value => in_layer(number, value, shared_inputs))
      nodes.push(Step { ..copy node, name: "layer{number}_{node.name}", inputs: reads })
    }

    for at, value in kind.gives {
      (texel, sum) = ("texel{at}_{number}", "sum{at}_{number}")
      sampled = in_layer(number, value, shared_inputs)
      nodes.push(Step { name: texel, operation: "sample", inputs: [sampled] })
      output = min(at, max_outputs - 1)
      if output == sums.size {
        sums.push(texel)
      } else {
        nodes.push(Step { name: sum, operation: "add", inputs: [sums[output], texel] })
        sums[output] = sum
      }
    }
  }

  outputs = List.filled_by(sums.size, at => Output { name: "out{at}", from: sums[at] })
  Shader { name: "material", inputs, nodes, outputs }
}

fn in_layer(number: Int, value: Reference, shared_inputs: [Input]) -> Reference {
  if shared_inputs.any(input => input.name == value) { value } else { "layer{number}_{value}" }
}

// It has two to five calculations. Each reads one of the layer's own values, so no other layer
// repeats it.
pub fn random_layer(
  edit rng: random.Rng,
  shared_inputs: [Input],
  operations: [Operation],
) -> Layer {
  inputs = List.filled_by(1 + rng.below(3), at => Input {
    name: "in{at}",
    stage: if rng.below(10) == 0 { :corner } else { :object },
  })

  var own = inputs.map(input => Reference(input.name)), nodes = List<Step>()
  for at in 0..2 + rng.below(4) {
    applied = operations[rng.below(operations.size)]
    readable = own + shared_inputs.map(input => Reference(input.name))
    var reads = List.filled_by(applied.arity - 1, _ => copy readable[rng.below(readable.size)])
    reads.push(own[rng.below(own.size)])
    rng.shuffle(edit reads)
    nodes.push(Step { name: "node{at}", operation: applied.name, inputs: reads })
    own.push("node{at}")
  }

  var gives = own[inputs.size..].filter(value => not nodes.any(node => node.inputs.has(value)))
  while gives.size < 2 or rng.below(5) == 0 { gives.push(own[rng.below(own.size)]) }
  rng.shuffle(edit gives)
  Layer { inputs, nodes, gives }
}

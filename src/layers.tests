// Writes materials that are made of layers, as an engineer would send them.
import ./definition { Input, Output, Reference, Shader, Step }

// Its nodes and `gives` may also name the inputs that all layers share.
pub data Layer { inputs: List<Input>, nodes: List<Step>, gives: List<Reference> }

// The layers take turns between the kinds. Each value that one gives is sampled. The first output
// adds up the layers' first samples in order, the second their second samples, and so on.
pub fn material(shared_inputs: [Input], kinds: [Layer], count: Int) -> Shader {
  var inputs = copy shared_inputs, nodes = List<Step>(), sums = List<Reference>()
  for number in 0..count {
    layer = kinds[number % kinds.size]
    for input in layer.inputs {
      inputs.push(Input { ..copy input, name: "{input.name}_{number}" })
    }

    for node in layer.nodes {
      reads = node.inputs.map(value => in_layer(number, value, shared_inputs))
      nodes.push(Step { ..copy node, name: "{node.name}_{number}", inputs: reads })
    }

    for at, value in layer.gives {
      (texel, sum) = ("texel{at}_{number}", "sum{at}_{number}")
      sampled = in_layer(number, value, shared_inputs)
      nodes.push(Step { name: texel, operation: "sample", inputs: [sampled] })
      if at == sums.size {
        sums.push(texel)
      } else {
        nodes.push(Step { name: sum, operation: "add", inputs: [sums[at], texel] })
        sums[at] = sum
      }
    }
  }

  outputs = List.filled_by(sums.size, at => Output { name: "out{at}", from: sums[at] })
  Shader { name: "material", inputs, nodes, outputs }
}

fn in_layer(number: Int, value: Reference, shared_inputs: [Input]) -> Reference {
  if shared_inputs.any(input => input.name == value) { value } else { "{value}_{number}" }
}

// How tests write shaders, groups and operations. It makes their JSON without the program's own
// writer, so it can also make what the service has to refuse.
//
//   uv:2 k                 Inputs. uv has the width 2, and k gives none.
//   x:2 = dot(n, l)        A node that applies an operation, and gives a width.
//   a = #1(t, uv) @corner  A node that uses group 1, and is written at the corners.
//   k = one                A node that leaves out its `inputs`.
//   color=a.out glow       Outputs. color is from a.out, and glow is from the value of that name.
//
// A width can be any JSON. A node that's written as a JSON object is left as it is.
import json
import ./definition { Group, Input, Step }
import ./operation { Blend, Stage }

// The inputs are given by the stage that they're supplied in.
pub fn shader_json(
  name: Str = "case",
  object: Str = "",
  corner: Str = "",
  pixel: Str = "",
  nodes: [Text] = [],
  outputs: Str,
) -> Text {
  supplied =
    inputs_json(:object, object) + inputs_json(:corner, corner) + inputs_json(:pixel, pixel)
  definition_json(name, supplied, nodes, outputs)
}

pub fn group_json(name: Str = "case", inputs: Str = "", nodes: [Text] = [], outputs: Str) -> Text {
  definition_json(name, inputs.words().map(word => json.quote(word)), nodes, outputs)
}

pub fn operation_json(
  arity: Int,
  cost: Int,
  blend: Blend,
  earliest: Stage? = none,
  width: Str? = none,
) -> Text {
  object_of([
    ("arity", "{arity}"),
    ("cost", "{cost}"),
    ("blend", json.quote(blend.name)),
    ("earliest", earliest.map(stage => json.quote(stage.name))),
    ("width", width.map(given => Text(given))),
  ])
}

// Nodes that each apply an operation to the last one's result. They're named n1, n2 and so on.
pub fn chain(applied: Str, length: Int, from: Str) -> List<Text> {
  List.filled_by(length, at => if at == 0 {
    "n1 = {applied}({from})"
  } else {
    "n{at + 1} = {applied}(n{at})"
  })
}

pub fn parse_inputs(stage: Stage, words: Str) -> List<Input> {
  json.decode<List<Input>>(array_of(inputs_json(stage, words)))
}

pub fn parse_nodes(lines: [Text]) -> List<Step> {
  json.decode<Group>(group_json(nodes: lines, outputs: "any")).nodes
}

fn definition_json(name: Str, inputs: [Text], nodes: [Text], outputs: Str) -> Text {
  object_of([
    ("name", json.quote(name)),
    ("inputs", array_of(inputs)),
    ("nodes", array_of(nodes.map(line => node_json(line)))),
    ("outputs", array_of(outputs.words().map(word => output_json(word)))),
  ])
}

fn inputs_json(stage: Stage, words: Str) -> List<Text> {
  words.words().map(word => {
    (name, width) = word.cut(':')
    object_of([
      ("name", json.quote(name)),
      ("stage", json.quote(stage.name)),
      ("width", width.map(given => Text(given))),
    ])
  })
}

fn node_json(line: Str) -> Text {
  if line.starts_with("\{") { return line }

  (body, stage) = line.cut('@')
  (target, call) = body.cut('=')
  (name, width) = target.trim().cut(':')
  (callee, arguments) = (call else panic("a node has an equals sign")).trim().cut('(')
  group = callee.strip_prefix("#")
  object_of([
    ("name", json.quote(name)),
    if group is some(id) { ("group", Text(id)) } else { ("operation", json.quote(callee)) },
    ("inputs", arguments.map(list => references_json(list.trim_suffix(")")))),
    ("stage", stage.map(given => json.quote(given))),
    ("width", width.map(given => Text(given))),
  ])
}

fn references_json(list: Str) -> Text {
  array_of(list.words().map(word => json.quote(word.trim_suffix(","))))
}

fn output_json(word: Str) -> Text {
  (name, from) = word.cut('=')
  object_of([("name", json.quote(name)), ("from", json.quote(from else name))])
}

// A member whose value is none is left out.
fn object_of(members: [(Str, Text?)]) -> Text {
  "\{" + members.filter_map(((name, value)) => "\"{name}\":{try value}").join(",") + "}"
}

fn array_of(items: [Text]) -> Text { "[{items.join(",")}]" }

test "the notation gives the JSON that an engineer would send" {
  nodes: List<Text> = ["x:2 = dot(n, l)", "a = #1(x) @corner", "k = one"]
  expect shader_json(object: "l", corner: "n:3", nodes: nodes, outputs: "color=a.out k")
    == `{"name":"case",`
      + `"inputs":[{"name":"l","stage":"object"},{"name":"n","stage":"corner","width":3}],`
      + `"nodes":[{"name":"x","operation":"dot","inputs":["n","l"],"width":2},`
      + `{"name":"a","group":1,"inputs":["x"],"stage":"corner"},{"name":"k","operation":"one"}],`
      + `"outputs":[{"name":"color","from":"a.out"},{"name":"k","from":"k"}]}`
  expect group_json("same", inputs: "x y", outputs: "x")
    == `{"name":"same","inputs":["x","y"],"nodes":[],"outputs":[{"name":"x","from":"x"}]}`
}

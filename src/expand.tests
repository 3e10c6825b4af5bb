import json
import ./samples { add, slope, square }

// Group 1 squares x, and also adds y to that. Group 2 uses group 1, and passes y through.
fn library() -> Library {
  wave = json.decode<Group>("""
    \{"name":"wave","inputs":["x","y"],
     "nodes":[\{"name":"bent","operation":"square","inputs":["x"]},
              \{"name":"sum","operation":"add","inputs":["bent","y"]}],
     "outputs":[\{"name":"bent","from":"bent"},\{"name":"sum","from":"sum"}]}
    """)
  outer = json.decode<Group>("""
    \{"name":"outer","inputs":["x","y"],"nodes":[\{"name":"inner","group":1,"inputs":["x","y"]}],
     "outputs":[\{"name":"sum","from":"inner.sum"},\{"name":"same","from":"y"}]}
    """)
  Library {
    operations: Map.of([add, slope, square], each => (copy each.name, each)),
    groups: Map.of_pairs([(1, wave), (2, outer)]),
  }
}

fn calculate(
  name: Name,
  applied: Name,
  inputs: [definition.Reference],
  stage: Stage? = none,
) -> Step {
  Step { name, operation: applied, inputs, stage }
}

fn use(name: Name, group: Int, inputs: [definition.Reference], stage: Stage? = none) -> Step {
  Step { name, group, inputs, stage }
}

fn expanded(nodes: [Step], from: definition.Reference, known: Library = library()) -> Expanded {
  inputs: List<definition.Input> = [
    definition.Input { name: "time", stage: :object },
    definition.Input { name: "uv", stage: :corner },
  ]
  shader(Shader { name: "test", inputs, nodes, outputs: [Output { name: "color", from }] }, known)
}

test "the network is depth first, however the nodes are listed" {
  nodes = [
    calculate("a", "square", ["time"]),
    calculate("b", "square", ["uv"]),
    calculate("c", "square", ["a"]),
    calculate("d", "add", ["c", "b"]),
  ]
  found = expanded(nodes, "d").network
  expect found.names == [["time"], ["a"], ["c"], ["uv"], ["b"], ["d"]]
  expect found.nodes[5].inputs == [2, 4] and found.outputs[0].node == 5
  expect expanded(nodes.reversed(), "d").network.names == found.names
}

test "a calculation that's repeated inside and outside groups is merged" {
  nodes = [
    use("a", 1, ["time", "uv"]),
    use("b", 2, ["time", "a.sum"]),
    calculate("c", "square", ["time"]),
    calculate("d", "add", ["b.sum", "c"]),
  ]
  expect expanded(nodes, "d").network.names
    == [["time"], ["b/inner/bent", "a/bent", "c"], ["uv"], ["a/sum"], ["b/inner/sum"], ["d"]]
}

test "what no output needs is left out" {
  found = expanded([use("a", 2, ["time", "uv"])], "a.same")
  expect found.network.names == [["uv"]] and found.unused == ["time", "a/inner/bent", "a/inner/sum"]
}

test "a group's nodes run in the stage that it's used in" {
  found = expanded([use("a", 2, ["time", "uv"], :corner)], "a.sum")
  expect found.network.nodes.map(node => node.written) == [:object, :corner, :corner, :corner]
}

test "a mistake is refused, and its node is named" {
  cases: List<(Step, Fault, Text)> = [
    (calculate("uv", "square", ["time"]), :duplicate_name, "uv"),
    (calculate("a", "cube", ["time"]), :unknown_operation, "a"),
    (use("a", 9, []), :unknown_group, "a"),
    (calculate("a", "square", ["clock"]), :unknown_reference, "a"),
    (calculate("a", "square", ["time.x"]), :unknown_reference, "a"),
    (use("a", 1, ["time", "uv"]), :unknown_reference, "color"),
    (calculate("a", "add", ["time"]), :wrong_arity, "a"),
    (use("a", 1, ["time"]), :wrong_arity, "a"),
    (calculate("a", "square", ["a"]), :cycle, "a"),
    (use("a", 1, ["time", "a.sum"]), :cycle, "a"),
    (use("a", 2, ["time", "uv"], :object), :reads_later_value, "a/inner/sum"),
    (calculate("a", "slope", ["uv"], :corner), :stage_lacks_operation, "a"),
  ]
  for (step, fault, path) in cases { expect expanded([step], "a") fails Invalid { fault, path } }
}

// Group n uses group n - 1 the given number of times, in a chain.
fn tower(height: Int, uses: Int) -> Library {
  var known = library()
  for id in 0..height {
    nodes = List.filled_by(uses, at => {
      from: definition.Reference = if at == 0 {
        "x"
      } else if id == 0 {
        "n{at - 1}"
      } else {
        "n{at - 1}.y"
      }

      if id == 0 { calculate("n{at}", "square", [from]) } else { use("n{at}", id - 1, [from]) }
    })

    last: definition.Reference = if id == 0 { "n{uses - 1}" } else { "n{uses - 1}.y" }
    known.groups[id] = Group {
      name: "level",
      inputs: ["x"],
      nodes,
      outputs: [Output { name: "y", from: last }],
    }
  }

  known
}

test "groups nest 16 deep, and can't blow up in size" {
  expect expanded([use("a", 15, ["uv"])], "a.y", tower(16, 1)).network.nodes.size == 2
  expect expanded([use("a", 16, ["uv"])], "a.y", tower(17, 1)) fails Invalid {
    fault: :too_deep,
    ..,
  }

  expect expanded([use("a", 15, ["uv"])], "a.y", tower(16, 9)) fails Invalid {
    fault: :too_large,
    ..,
  }

  expect expanded([use("a", 0, ["uv"])], "a.y", tower(1, 1_999)).network.nodes.size == 2_000
  expect expanded([use("a", 0, ["uv"])], "a.y", tower(1, 2_000)) fails Invalid {
    fault: :too_large,
    ..,
  }
}

test "a group that no shader could use is refused" {
  (deep, wide) = (tower(17, 1), tower(1, 2_000))
  check_group(deep.groups[15], deep)
  expect check_group(deep.groups[16], deep) fails Invalid { fault: :too_deep, .. }
  expect check_group(wide.groups[0], wide) fails Invalid { fault: :too_large, .. }
}

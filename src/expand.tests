import json
import random
import ./drawn
import ./estimate { Workload }
import ./fault { Fault, Invalid }
import ./flatten { Library }
import ./layers { Layer, layer }
import ./notation { group_json, shader_json }
import ./operation { Blend, Operation, Stage }
import ./reading { Reading }
import ./rules
import ./samples { add, frame, operation_with_random_width, sample, slope, square }
import ./search

// Group 1 squares x, and also adds y to that. Group 2 uses group 1, and passes y through.
fn library() -> Library {
  wave = group_of("x y", ["bent = square(x)", "sum = add(bent, y)"], "bent sum")
  outer = group_of("x y", ["inner = #1(x, y)"], "sum=inner.sum same=y")
  Library {
    operations: Map.of([add, sample, slope, square], each => (copy each.name, each)),
    groups: Map.of_pairs([(1, wave), (2, outer)]),
  }
}

fn group_of(inputs: Str, nodes: [Text], outputs: Str) -> Group {
  json.decode<Group>(group_json(inputs: inputs, nodes: nodes, outputs: outputs))
}

// Submits and expands a shader that has the inputs time and uv, and the output color.
fn expanded(nodes: [Text], from: Str, known: Library = library()) -> Expanded {
  body = shader_json(object: "time", corner: "uv", nodes: nodes, outputs: "color={from}")
  defined = json.decode<Shader>(body)
  check_shader(defined, known)
  shader(defined, known)
}

test "the network is depth first, however the nodes are listed" {
  nodes: List<Text> = ["a = square(time)", "b = square(uv)", "c = square(a)", "d = add(c, b)"]
  found = expanded(nodes, "d").network
  expect found.names == [["time"], ["a"], ["c"], ["uv"], ["b"], ["d"]]
  expect found.nodes[5].inputs == [2, 4] and found.outputs[0].node == 5
  expect expanded(nodes.reversed(), "d").network.names == found.names
}

test "nodes that differ only in their stages are side by side" {
  found = expanded(["a = #1(time, uv) @corner", "b = #1(time, uv)", "c = add(a.sum, b.sum)"], "c")
  expect found.network.names
    == [["time"], ["a/bent"], ["b/bent"], ["uv"], ["a/sum"], ["b/sum"], ["c"]]
}

test "a group of many parts is searched exactly when it's used in two stages" {
  var nodes = List<Text>()
  for at in 0..30 {
    (multiple, sum) = if at == 0 { ("x", "y") } else { ("m{at - 1}", "s{at - 1}") }
    nodes.push("m{at} = add({multiple}, x)")
    nodes.push("p{at} = square(m{at})")
    nodes.push("s{at} = add({sum}, p{at})")
  }

  var known = library()
  known.groups[3] = group_of("x y", nodes, "y=s29")
  uses: List<Text> = ["a = #3(time, uv) @corner", "b = #3(time, uv)", "c = add(a.y, b.y)"]
  expect search.cheapest(expanded(uses, "c", known).network, :in_all(12), frame).is_exact
}

const time = definition.Input { name: "time", stage: :object }

// Each layer uses group 1 in two stages, so it has twins, and all of them share time's square.
fn twin_layer() -> Layer {
  layer("p", ["a = #1(time, p) @corner", "b = #1(time, p)", "c = square(p)"], "a.sum c b.sum")
}

test "layers that feed several outputs are searched exactly, even if they share work or have twins" {
  built = shader(layers.material([time], [twin_layer()], 20), library()).network
  expect search.cheapest(built, :in_all(each(21, 30, 39)), frame).is_exact
}

test "a calculation that's repeated inside and outside groups is merged" {
  nodes: List<Text> = [
    "a = #1(time, uv)",
    "b = #2(time, a.sum)",
    "c = square(time)",
    "d = add(b.sum, c)",
  ]
  expect expanded(nodes, "d").network.names
    == [["time"], ["b/inner/bent", "a/bent", "c"], ["uv"], ["a/sum"], ["b/inner/sum"], ["d"]]
}

test "what no output needs is left out" {
  found = expanded(["a = #2(time, uv)"], "a.same")
  expect found.network.names == [["uv"]] and found.unused == ["time", "a/inner/bent", "a/inner/sum"]
}

test "a group's nodes run in the stage that it's used in" {
  found = expanded(["a = #2(time, uv) @corner"], "a.sum")
  expect found.network.nodes.map(node => node.written) == [:object, :corner, :corner, :corner]
}

test "a mistake is refused, and its node is named" {
  cases: List<(Text, Fault, Text)> = [
    ("uv = square(time)", :duplicate_name, "uv"),
    ("a = cube(time)", :unknown_operation, "a"),
    ("a = #9()", :unknown_group, "a"),
    ("a = square(clock)", :unknown_reference, "a"),
    ("a = square(time.x)", :unknown_reference, "a"),
    ("a = #1(time, uv)", :unknown_reference, "color"),
    ("a = add(time)", :wrong_arity, "a"),
    ("a = #1(time)", :wrong_arity, "a"),
    ("a = square(a)", :cycle, "a"),
    ("a = #1(time, a.sum)", :cycle, "a"),
    ("a = #2(time, uv) @object", :reads_later_value, "a/inner/sum"),
    ("a = slope(uv) @corner", :stage_lacks_operation, "a"),
  ]
  for (node, fault, path) in cases { expect expanded([node], "a") fails Invalid { fault, path } }
}

test "of several mistakes, the one that's met first is named" {
  cases: List<(List<Text>, Fault, Text)> = [
    (["a = slope(uv) @object"], :stage_lacks_operation, "a"),
    (["a = slope(uv) @corner", "b = cube(a)"], :stage_lacks_operation, "a"),
    (["a = square(uv) @object", "b = slope(a) @corner"], :reads_later_value, "a"),
    (["a = square(uv) @object", "b = square(a, a)"], :reads_later_value, "a"),
    (["a = cube(uv)", "b = slope(a) @corner"], :unknown_operation, "a"),
  ]
  for (nodes, fault, path) in cases { expect expanded(nodes, "uv") fails Invalid { fault, path } }
}

// Group n uses group n - 1 the given number of times, in a chain. Group 0 squares instead.
fn tower(height: Int, uses: Int) -> Library {
  var known = library()
  for id in 0..height {
    var nodes = List<Text>(), last = "x"
    for at in 0..uses {
      nodes.push(if id == 0 { "n{at} = square({last})" } else { "n{at} = #{id - 1}({last})" })
      last = if id == 0 { "n{at}" } else { "n{at}.y" }
    }

    known.groups[id] = group_of("x", nodes, "y={last}")
  }

  known
}

// Expands a shader that uses the top of a tower once.
fn expanded_tower(height: Int, uses: Int) -> Expanded {
  expanded(["a = #{height - 1}(uv)"], "a.y", tower(height, uses))
}

test "groups nest 16 deep, and can't blow up in size" {
  expect expanded_tower(16, 1).network.nodes.size == 2
  expect expanded_tower(17, 1) fails Invalid { fault: :too_deep, .. }
  expect expanded_tower(16, 9) fails Invalid { fault: :too_large, .. }
  expect expanded_tower(1, 1_999).network.nodes.size == 2_000
  expect expanded_tower(1, 2_000) fails Invalid { fault: :too_large, .. }
}

test "a group that no shader could use is refused" {
  (deep, wide) = (tower(17, 1), tower(1, 2_000))
  check_group(deep.groups[15], deep)
  expect check_group(deep.groups[16], deep) fails Invalid { fault: :too_deep, .. }
  expect check_group(wide.groups[0], wide) fails Invalid { fault: :too_large, .. }
}

// ## Drawn shaders

fn expect_as_written(found: Expanded, defined: Shader, wanted: Reading) {
  built = found.network
  needed = wanted.needed_by(wanted.outputs)
  expect built.names.flat_map(names => copy names).sorted() == needed.keys().sorted()
  expect found.unused.sorted() == wanted.values.keys().filter(path => not needed.has(path)).sorted()

  for at, node in built.nodes {
    for path in built.names[at] {
      value = wanted.values[path]
      kind: network.Kind = if value.applied is some(applied) {
        :calculation(applied)
      } else {
        :input(path, wanted.width(path))
      }

      expect node.kind == kind and node.written == value.stage
      expect node.inputs == value.reads.map(other => position(built, other))
    }

    expect built.widths[at] == built.names[at].map(path => wanted.width(path)).max()
  }

  expect built.outputs.map(output => copy output.name)
    == defined.outputs.map(output => copy output.name)
  expect built.outputs.map(output => output.node)
    == wanted.outputs.map(path => position(built, path))

  cost = estimate.estimate(built, rules.written_stages(built), Workload {
    objects: 1,
    corners: 1,
    pixels: 1,
  })

  expect [cost.per_object, cost.per_corner, cost.per_pixel]
    == [Stage.object, :corner, :pixel].map(stage => wanted.cost_in(stage))
}

fn position(built: Network, path: Str) -> Size {
  built.names.find_where(names => names.any(name => name == path)) else panic("it's needed")
}

// Expands twenty drawn shaders, and returns the networks of those that are valid.
fn expand_drawn(seed: u32, gives_widths: Bool = false) -> List<Network> {
  var rng = random.new(seed), networks = List<Network>()
  var known = drawn.library(edit rng)
  drawn.redraw_operation_widths(edit rng, edit known)
  if gives_widths {
    for _, edit group in known.groups {
      group.nodes = drawn.nodes_with_random_widths(edit rng, group.nodes)
    }
  }

  for _ in 0..20 {
    var defined = drawn.shader(edit rng, known)
    if gives_widths {
      defined.nodes = drawn.nodes_with_random_widths(edit rng, defined.nodes)
    }

    wanted = reading.of(defined, known)
    check_shader(defined, known) catch invalid {
      expect wanted.faults().has((invalid.fault, invalid.path))
      continue
    }

    expect wanted.faults().is_empty()
    found = shader(defined, known)
    expect_as_written(found, defined, wanted)
    networks.push(found.network)
  }

  networks
}

test "nested groups expand to what was written, with each repeat costed once" (seed: u32) {
  _ = expand_drawn(seed)
}

test "nested groups whose nodes give widths expand as written, with each repeat as wide as its widest" (
  seed: u32,
) {
  _ = expand_drawn(seed, gives_widths: true)
}

test "layers expand as written, in an order that doesn't depend on their widths or how they're listed" (
  seed: u32,
) {
  var rng = random.new(seed)
  kinds = [twin_layer(), layers.random_layer(edit rng, [time], [add, square])]
  var defined = layers.material([time], kinds, 8)
  plain = shader(defined, library()).network

  var nodes = drawn.nodes_with_random_widths(edit rng, defined.nodes)
  rng.shuffle(edit nodes)
  defined.nodes = nodes
  found = shader(defined, library())
  expect_as_written(found, defined, reading.of(defined, library()))
  expect found.network.names == plain.names
}

test "the drawn shaders have deep groups, repeats across groups, inherited stages and faults" {
  networks = List.filled_by(50, seed => u32(seed)).flat_map(seed => expand_drawn(seed))
  expect 500 < networks.size < 900

  var deep = 0, merged = 0, inherited = 0
  for built in networks {
    for at, names in built.names {
      depths = names.map(path => path.count("/"))
      if depths[0] >= 3 { deep += 1 }
      if depths.min() != depths.max() { merged += 1 }
      if depths[0] >= 2 and built.nodes[at].written != :pixel { inherited += 1 }
    }
  }

  expect deep > 100 and merged > 30 and inherited > 30
}

test "a change to the catalog only reaches a saved shader through the nodes that an output needs" (
  seed: u32,
) {
  var rng = random.new(seed)
  known = drawn.library(edit rng)
  for _ in 0..20 {
    defined = drawn.shader(edit rng, known)
    check_shader(defined, known) catch _ { continue }
    saved = shader(defined, known)
    for name, applied in known.operations {
      var changed = copy known
      changed.operations[name] = Operation {
        ..operation_with_random_width(edit rng, applied),
        cost: rng.below(20),
        blend: Blend.all[rng.below(3)],
        earliest: Stage.all[rng.below(3)],
      }

      // Traces and plans are made from nothing else.
      if not saved.network.nodes.any(node => node.kind == :calculation(applied)) {
        expect shader(defined, changed) == saved
      }

      expect_refusals(defined, changed)
    }
  }
}

// Any fault stops a shader from being submitted, but only one that an output needs stops it once
// it's saved.
fn expect_refusals(defined: Shader, known: Library) {
  wanted = reading.of(defined, known)
  if not wanted.faults().is_empty() { expect check_shader(defined, known) fails Invalid { .. } }

  found = shader(defined, known) catch invalid {
    expect wanted.faults_once_saved().has((invalid.fault, invalid.path))
    return
  }

  expect wanted.faults_once_saved().is_empty()
  expect_as_written(found, defined, wanted)
}

test "a drawn group is refused just if it can't be used at pixels on per-object inputs" (
  seed: u32,
) {
  check_drawn_groups(seed)
}

// One of these expands to more than 2,000 nodes.
expect check_drawn_groups(2_201_615_608) succeeds

fn check_drawn_groups(seed: u32) {
  var rng = random.new(seed)
  known = drawn.library(edit rng)
  for _ in 0..20 {
    defined = drawn.group(edit rng, known)
    faults = drawn.faults_of_group(defined, known)
    check_group(defined, known) catch invalid {
      expect faults.has((invalid.fault, invalid.path))
      continue
    }

    expect faults.is_empty()
  }
}

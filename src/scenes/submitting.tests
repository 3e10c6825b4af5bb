// Adding groups and shaders, and the ways in which that's refused.
import keys
import sql
import tasks
import server/db { Schema }
import server/scenarios
import server/test_db
import ../database
import ../main
import ../notation { chain, group_json, shader_json }
import ./helpers {
  add_account, admin, ask_plan, bad_widths, fake_keys, refuses, submit, submit_group, submit_water,
  sway, widest, with_catalog, with_server,
}

with scenarios
with Keys, keys.KeyChecks = fake_keys()

// A group with the same inputs and output as sway, which uses the group with this id.
fn wrapper_of(group: Int) -> Text {
  group_json("wrapper", "t at", ["inner = #{group}(t, at)"], "at=inner.at")
}

// A group and a shader that are alike, and the path that each is sent to. Their one input is x.
fn group_and_shader(nodes: [Text] = [], outputs: Str = "x") -> List<(Text, Text)> {
  [
    ("/groups", group_json(inputs: "x", nodes: nodes, outputs: outputs)),
    ("/shaders", shader_json(corner: "x", nodes: nodes, outputs: outputs)),
  ]
}

test "one engineer's group can be read and used by another" {
  with_catalog(() => {
    (ann, bo) = (add_account("ann"), add_account("bo"))
    id = ann.post("/groups", sway()).int_at("id")
    expect bo.get("/groups/{id}").body == sway() and bo.get("/groups/99").status() == 404
    expect bo.post("/groups", wrapper_of(id)).status() == 201
    expect ann.get("/groups").json_at("items")
      == `[{"id":1,"name":"sway","author_id":2},{"id":2,"name":"wrapper","author_id":3}]`
  })
}

// This runs many times, and loses a different reply inside `simulate` each time.
test "a retry doesn't add a group twice, even if a reply is lost" {
  with_catalog(() => {
    ann = add_account("ann").with_header("idempotency-key", "k")
    _ = simulate(only: [:lost_reply], () => ann.post("/groups", sway()))
    expect ann.post("/groups", sway()).status() == 201
    expect ann.get("/groups").int_at("items.size") == 1
  })
}

// ## Faults

test "a faulty group is refused, and isn't saved" {
  with_catalog(() => {
    unknown = group_json(inputs: "t", nodes: ["wave = cos(t)"], outputs: "wave")
    expect refuses(admin().post("/groups", unknown), :unknown_operation, "wave")
    expect refuses(admin().post("/groups", wrapper_of(1)), :unknown_group, "inner")

    both: Text = `{"name":"wave","operation":"sin","group":1,"inputs":["t"]}`
    expect admin().post("/groups", group_json(inputs: "t", nodes: [both], outputs: "wave")).status()
      == 400
    expect admin().get("/groups").int_at("items.size") == 0
  })
}

test "a faulty shader is refused, and isn't saved" {
  with_catalog(() => {
    ann = submit_water()
    circular = shader_json(
      corner: "uv",
      nodes: ["a = #1(texel, uv)", "texel = sample(a.at)"],
      outputs: "texel",
    )
    expect refuses(ann.post("/shaders", circular), :cycle, "a")
    expect ann.post("/shaders", shader_json(outputs: "")).status() == 400
    expect ann.get("/shaders").int_at("items.size") == 1
  })
}

test "a shader or a group can't have two outputs with one name" {
  with_server(() => {
    for (path, body) in group_and_shader(outputs: "o0=x o0=x") {
      expect refuses(admin().post(path, body), :duplicate_name, "o0")
    }
  })
}

// ## Widths

fn shifted_by_time(uv_width: Str) -> Text {
  shader_json(object: "time", corner: "uv:{uv_width}", nodes: ["x = add(uv, time)"], outputs: "x")
}

test "an input's width is 1 to 16, and a shader keeps just those that it was given" {
  with_catalog(() => {
    ann = add_account("ann")
    for width in bad_widths + [Text(widest)] {
      expect ann.post("/shaders", shifted_by_time(width)).status() == 400
    }

    for width in [1, 4, 16] {
      body = shifted_by_time("{width}")
      id = ann.post("/shaders", body).int_at("id")
      expect ann.get("/shaders/{id}").body == body
      for reply in [ann.get("/shaders/{id}/trace"), ask_plan("slot_limit=3", id, by: ann)] {
        expect reply.int_at("nodes.0.width") == width and reply.int_at("nodes.1.width") == 4
      }
    }
  })
}

test "a node's width is 1 to 16, and only for an operation, in a shader or a group" {
  with_catalog(() => {
    expect admin().post("/groups", sway()).int_at("id") == 1
    var cases: List<(Text, Int)> = [("y:2 = #1(x, x)", 400), ("y:null = #1(x, x)", 400)]
    for width in bad_widths + [Text(widest)] { cases.push(("y:{width} = sin(x)", 400)) }
    for width in [1, 16] { cases.push(("y:{width} = sin(x)", 201)) }

    // A node's other fields can be null.
    cases.push((`{"name":"y","operation":"sin","inputs":["x"],"group":null,"stage":null}`, 201))
    cases.push((`{"name":"y","group":1,"inputs":["x","x"],"operation":null}`, 201))
    for (node, status) in cases {
      for (path, body) in group_and_shader([node]) {
        expect admin().post(path, body).status() == status
      }
    }
  })
}

// ## Limits

// A group or a shader that has no nodes, and this many inputs, outputs and letters in its name.
fn sized(path: Str, input_count: Int, output_count: Int, letters: Int) -> Text {
  name = "n".repeat(letters)
  inputs = List.filled_by(input_count, at => "i{at}").join(" ")
  outputs = List.filled_by(output_count, at => "o{at}=i0").join(" ")
  if path == "/groups" {
    group_json(name, inputs, outputs: outputs)
  } else {
    shader_json(name, object: inputs, outputs: outputs)
  }
}

test "a definition can have as many inputs, outputs and letters as the limits say, and no more" {
  with_server(() => {
    for (path, most) in [("/groups", 32), ("/shaders", 128)] {
      expect admin().post(path, sized(path, most, 32, 40)).status() == 201
      expect admin().post(path, sized(path, most + 1, 32, 40)).status() == 400
      expect admin().post(path, sized(path, most, 33, 40)).status() == 400
      expect admin().post(path, sized(path, most, 32, 41)).status() == 400
    }
  })
}

test "a definition can be 2 MiB long, and no longer" {
  with_server(() => {
    for (path, body) in group_and_shader() {
      expect admin().post(path, body.pad_end(2_097_152)).status() == 201
      expect admin().post(path, body.pad_end(2_097_153)).status() == 413
    }
  })
}

test "the nodes in a shader's groups count towards its 2,000, along with those that use them" {
  with_catalog(() => {
    for length in [999, 999, 1_000] {
      _ = submit_group(group_json("chain", "x", chain("sin", length, from: "x"), "y=n{length}"))
    }

    submit(shader_json(object: "x", nodes: ["a = #1(x)", "b = #2(a.y)"], outputs: "y=b.y"))
    expect ask_plan("slot_limit=1").int_at("savings") == 15_983_984_016

    larger = shader_json(object: "x", nodes: ["a = #1(x)", "b = #3(a.y)"], outputs: "y=b.y")
    expect refuses(admin().post("/shaders", larger), :too_large, "nodes")
  })
}

test "when two requests race for an account's last place, one is over quota" {
  inserts: [Sql] = [
    "insert into node_group (author_id, name, definition) select 1, 'x', 'null' from generate_series(1, 9999)",
    "insert into shader (owner_id, name, definition) select 1, 'x', 'null' from generate_series(1, 9999)",
  ]
  test_db.run(main.main, database.Migrations.steps, inserts: inserts, () => {
    for (path, body) in group_and_shader() {
      statuses = tasks.map_index(2, _ => admin().post(path, body).status())
      expect statuses.has(201) and statuses.has(409)
      refused = admin().post(path, body)
      expect refused.text_at("code") == "over_quota"
      expect refused.contains(
        if path == "/groups" { "can add 10000 groups." } else { "can keep 10000 shaders." }
      )
    }
  })
}

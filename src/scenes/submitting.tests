// Adding groups and shaders, and the ways in which that's refused.
import keys
import sql
import tasks
import server/db { Schema }
import server/scenarios
import server/test_db
import ../database
import ../main
import ../notation { group_json, shader_json }
import ./helpers {
  add_account, admin, ask_plan, bad_widths, fake_keys, refuses, submit_water, sway, widest,
  with_catalog,
}

with scenarios
with Keys, keys.KeyChecks = fake_keys()

// A group with the same inputs and output as sway, which uses the group with this id.
fn wrapper_of(group: Int) -> Text {
  group_json("wrapper", "t at", ["inner = #{group}(t, at)"], "at=inner.at")
}

// A group and a shader that are alike, and the path that each is sent to. Their one input is x.
fn group_and_shader(nodes: [Text] = [], outputs: Str = "x") -> List<(Text, Text)> {
  [
    ("/groups", group_json(inputs: "x", nodes: nodes, outputs: outputs)),
    ("/shaders", shader_json(corner: "x", nodes: nodes, outputs: outputs)),
  ]
}

test "one engineer's group can be read and used by another" {
  with_catalog(() => {
    (ann, bo) = (add_account("ann"), add_account("bo"))
    id = ann.post("/groups", sway()).int_at("id")
    expect bo.get("/groups/{id}").body == sway() and bo.get("/groups/99").status() == 404
    expect bo.post("/groups", wrapper_of(id)).status() == 201
    expect ann.get("/groups").json_at("items")
      == `[{"id":1,"name":"sway","author_id":2},{"id":2,"name":"wrapper","author_id":3}]`
  })
}

// This runs many times, and loses a different reply inside `simulate` each time.
test "a retry doesn't add a group twice, even if a reply is lost" {
  with_catalog(() => {
    ann = add_account("ann").with_header("idempotency-key", "k")
    _ = simulate(only: [:lost_reply], () => ann.post("/groups", sway()))
    expect ann.post("/groups", sway()).status() == 201
    expect ann.get("/groups").int_at("items.size") == 1
  })
}

// ## Faults

test "a faulty group is refused, and isn't saved" {
  with_catalog(() => {
    unknown = group_json(inputs: "t", nodes: ["wave = cos(t)"], outputs: "wave")
    expect refuses(admin().post("/groups", unknown), :unknown_operation, "wave")
    expect refuses(admin().post("/groups", wrapper_of(1)), :unknown_group, "inner")

    both: Text = `{"name":"wave","operation":"sin","group":1,"inputs":["t"]}`
    expect admin().post("/groups", group_json(inputs: "t", nodes: [both], outputs: "wave")).status()
      == 400
    expect admin().get("/groups").int_at("items.size") == 0
  })
}

test "a faulty shader is refused, and isn't saved" {
  with_catalog(() => {
    ann = submit_water()
    circular = shader_json(
      corner: "uv",
      nodes: ["a = #1(texel, uv)", "texel = sample(a.at)"],
      outputs: "texel",
    )
    expect refuses(ann.post("/shaders", circular), :cycle, "a")
    expect ann.post("/shaders", shader_json(outputs: "")).status() == 400
    expect ann.get("/shaders").int_at("items.size") == 1
  })
}

// ## Widths

fn shifted_by_time(uv_width: Str) -> Text {
  shader_json(object: "time", corner: "uv:{uv_width}", nodes: ["x = add(uv, time)"], outputs: "x")
}

test "an input's width is 1 to 16, and a shader keeps just those that it was given" {
  with_catalog(() => {
    ann = add_account("ann")
    for width in bad_widths + [Text(widest)] {
      expect ann.post("/shaders", shifted_by_time(width)).status() == 400
    }

    for width in [1, 4, 16] {
      body = shifted_by_time("{width}")
      id = ann.post("/shaders", body).int_at("id")
      expect ann.get("/shaders/{id}").body == body
      for reply in [ann.get("/shaders/{id}/trace"), ask_plan("slot_limit=3", id, by: ann)] {
        expect reply.int_at("nodes.0.width") == width and reply.int_at("nodes.1.width") == 4
      }
    }
  })
}

test "a node's width is 1 to 16, and only for an operation, in a shader or a group" {
  with_catalog(() => {
    expect admin().post("/groups", sway()).int_at("id") == 1
    var cases: List<(Text, Int)> = [("y:2 = #1(x, x)", 400), ("y:null = #1(x, x)", 400)]
    for width in bad_widths + [Text(widest)] { cases.push(("y:{width} = sin(x)", 400)) }
    for width in [1, 16] { cases.push(("y:{width} = sin(x)", 201)) }

    // A node's other fields can be null.
    cases.push((`{"name":"y","operation":"sin","inputs":["x"],"group":null,"stage":null}`, 201))
    cases.push((`{"name":"y","group":1,"inputs":["x","x"],"operation":null}`, 201))
    for (node, status) in cases {
      for (path, body) in group_and_shader([node]) {
        expect admin().post(path, body).status() == status
      }
    }
  })
}

// ## Limits

test "when two requests race for an account's last place, one is over quota" {
  inserts: [Sql] = [
    "insert into node_group (author_id, name, definition) select 1, 'x', 'null' from generate_series(1, 9999)",
    "insert into shader (owner_id, name, definition) select 1, 'x', 'null' from generate_series(1, 9999)",
  ]
  test_db.run(main.main, database.Migrations.steps, inserts: inserts, () => {
    for (path, body) in group_and_shader() {
      statuses = tasks.map_index(2, _ => admin().post(path, body).status())
      expect statuses.has(201) and statuses.has(409)
      expect admin().post(path, body).text_at("code") == "over_quota"
    }
  })
}

// Opening an earlier build's database, and keeping that build from opening it again.
import json
import keys
import sql
import server/db { Schema }
import server/scenarios
import server/test_db
import ../database
import ../main
import ../notation { shader_json }
import ../report { Placement }
import ./helpers { admin, ask_plan, fake_keys, moved_to, plan_at, record_catalog, submit }

with scenarios
with Keys, keys.KeyChecks = fake_keys()

test "on a database from before widths, everything has the width 4, and plans are as they were" {
  inserts: [Sql] = [
    """
      insert into operation (name, arity, cost, blend, earliest)
      values ('add', 2, 1, 'safe', 'object'), ('sin', 1, 8, 'unsafe', 'object')
      """,
    """
      insert into shader (owner_id, name, definition) values (1, 'old', '\{"name":"old",
        "inputs":[\{"name":"t","stage":"object"},\{"name":"uv","stage":"corner"}],
        "nodes":[\{"name":"wave","operation":"sin","inputs":["t"]},
                 \{"name":"moved","operation":"add","inputs":["uv","wave"]}],
        "outputs":[\{"name":"at","from":"moved"}]}')
      """,
  ]
  test_db.run(main.main, database.Migrations.steps[..6], inserts: inserts, () => {
    expect [0, 1].all(at => admin().get("/operations").int_at("items.{at}.width") == 4)
    expect not admin().get("/shaders/1").contains("width")

    planned = json.decode<Placement>(ask_plan("slot_limit=3").body)
    expect moved_to(:object, planned) == ["wave"] and moved_to(:corner, planned) == ["moved"]
    expect planned.savings == 8_998_992 and planned.nodes.all(node => node.width == 4)
  })
}

// The migrations of the last build from before nodes had widths.
type BeforeNodeWidths {}
BeforeNodeWidths is db.Schema { steps = database.Migrations.steps[..7] }

test "the build from before nodes had widths won't start once this one has opened the database" {
  test_db.run(main.main, BeforeNodeWidths.steps, () => {
    record_catalog()
    submit(shader_json(object: "a:1", nodes: ["b:9 = sin(a)"], outputs: "b"))
    expect plan_at(1, 8).object_slots?.used == 3

    var older = test_db.of_scene()
    expect older.migrate<BeforeNodeWidths>() fails _
  })
}

type OneStepBehind {}

OneStepBehind is db.Schema {
  steps = database.Migrations.steps[..database.Migrations.steps.size - 1]
}

test "a build that lacks the latest migration won't start once that has run" {
  test_db.run(main.main, OneStepBehind.steps, () => {
    var opened = test_db.of_scene()
    expect opened.migrate<OneStepBehind>() fails _
    expect opened.migrate<database.Migrations>() succeeds
  })
}

// Recording operations, and reading them back.
import keys
import tasks
import server/scenarios
import ../notation { operation_json }
import ../operation { Blend }
import ./helpers { add_account, admin, bad_widths, fake_keys, widest, with_server }

with scenarios
with Keys, keys.KeyChecks = fake_keys()

fn sine(arity: Int = 1, cost: Int = 8, blend: Blend = :unsafe, width: Str? = none) -> Text {
  operation_json(arity, cost, blend, width: width)
}

fn constant(width: Str) -> Text { operation_json(0, cost: 1, blend: :safe, width: width) }

test "maintainers record operations, and engineers only read them" {
  with_server(() => {
    (ann, mo) = (add_account("ann"), add_account("mo", "maintainer"))
    expect mo.put("/operations/sin", sine()).status() == 204
    expect mo.put("/operations/sin", sine(cost: 6)).status() == 204
    expect ann.put("/operations/sin", sine(blend: :safe)).status() == 403
    expect ann.get("/operations").json_at("items")
      == `[{"name":"sin","arity":1,"cost":6,"blend":"unsafe","earliest":"object","width":4}]`
  })
}

test "an operation has to declare how it blends, and keeps its arity" {
  with_server(() => {
    expect admin().put("/operations/sin", `{"arity":1,"cost":8}`).status() == 400
    expect admin().put("/operations/sin", sine(cost: -1)).status() == 400
    expect admin().put("/operations/s.n", sine()).status() == 404
    expect admin().put("/operations/sin", sine()).status() == 204
    expect admin().put("/operations/sin", sine(arity: 2)).text_at("code") == "arity_is_fixed"
  })
}

test "a maintainer records an operation's width, which is 4 whenever it's left out" {
  with_server(() => {
    (ann, mo) = (add_account("ann"), add_account("mo", "maintainer"))
    for width in ["1", "16", widest] {
      expect mo.put("/operations/sin", sine(width: width)).status() == 204
      expect ann.put("/operations/sin", sine(width: "3")).status() == 403
      expect ann.get("/operations").json_at("items.0.width") == width
      expect mo.put("/operations/sin", sine()).status() == 204
      expect ann.get("/operations").json_at("items.0.width") == "4"
    }
  })
}

test "an operation's width is 1 to 16, or that of its widest input if it has any" {
  with_server(() => {
    for width in bad_widths {
      expect admin().put("/operations/sin", sine(width: width)).status() == 400
    }

    expect admin().put("/operations/one", constant(widest)).status() == 400
    expect admin().get("/operations").int_at("items.size") == 0
    expect admin().put("/operations/one", constant("1")).status() == 204
  })
}

test "when two maintainers add an operation at once with different arities, one is refused" {
  with_server(() => {
    statuses = tasks.map_index(2, i => admin().put("/operations/sin", sine(arity: 1 + i)).status())
    expect statuses.has(204) and statuses.has(409)
  })
}

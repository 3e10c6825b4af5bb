// Drawn groups, shaders and catalogs, sent through the routes and the database.
import json
import keys
import random
import server/scenarios { Reply, TestClient }
import ../definition { Shader }
import ../drawn
import ../expand
import ../fault { Fault }
import ../flatten { Library }
import ../model
import ../notation { operation_json }
import ../operation { Blend, Operation, Stage }
import ../proposal
import ../reading
import ../report { Placement }
import ../rules
import ../samples { random_frame }
import ./helpers { add_account, ask_plan, fake_keys, record, refuses, with_server }

with scenarios
with Keys, keys.KeyChecks = fake_keys()

fn record_drawn(applied: Operation) {
  width = json.encode(applied.width.value)
  record(
    applied.name,
    operation_json(applied.arity, applied.cost, applied.blend, applied.earliest, width),
  )
}

fn refuses_any(reply: Reply, faults: [(Fault, Text)]) -> Bool {
  faults.any(((fault, path)) => refuses(reply, fault, path))
}

// Compares a saved shader's reports with what the test's own copy of the library gives.
fn expect_reports(
  edit rng: random.Rng,
  engineer: TestClient,
  id: Int,
  shader: Shader,
  known: Library,
) {
  frame = random_frame(edit rng, corners: 99, pixels: 999)
  slot_limit = rng.below(6)
  runs = "objects={frame.objects}&corners={frame.corners}&pixels={frame.pixels}"
  traced = engineer.get("/shaders/{id}/trace")
  planned = ask_plan("slot_limit={slot_limit}", id, by: engineer, frame: runs)
  faults = reading.of(shader, known).faults_once_saved()
  if not faults.is_empty() {
    expect refuses_any(traced, faults) and refuses_any(planned, faults)
    return
  }

  expanded = expand.shader(shader, known)
  expect traced.body == json.encode(report.trace(expanded))

  built = expanded.network
  if planned.status() != 200 {
    expect planned.status() == 422 and planned.text_at("code") == "too_few_slots"
    expect model.slots(built, rules.written_stages(built)) is some(taken) and taken > slot_limit
    expect proposal.propose(built, :in_all(slot_limit), frame) fails proposal.NoFit { .. }
    return
  }

  expect planned.body
    == json.encode(report.placement(proposal.propose(built, :in_all(slot_limit), frame)))

  stages = json.decode<Placement>(planned.body).nodes.map(node => node.placed)
  expect model.is_legal(built, stages, slot_limit)
  expect planned.int_at("savings")
    == model.cost(built, built.nodes.map(node => node.written), frame)
      - model.cost(built, stages, frame)
}

test "drawn groups and shaders come through the database unchanged, and follow the catalog" (
  seed: u32,
) {
  with_server(() => {
    var rng = random.new(seed), ann = add_account("ann")
    var known = drawn.library(edit rng)
    drawn.redraw_operation_widths(edit rng, edit known)
    for _, applied in known.operations { record_drawn(applied) }
    gives_widths = rng.below(2) == 0
    for id, edit group in known.groups {
      if gives_widths {
        group.nodes = drawn.nodes_with_random_widths(edit rng, group.nodes)
      }

      expect ann.post("/groups", json.encode(group)).int_at("id") == id
    }

    for _ in 0..6 {
      var shader = drawn.shader(edit rng, known)
      if gives_widths {
        shader.nodes = drawn.nodes_with_random_widths(edit rng, shader.nodes)
      }

      faults = reading.of(shader, known).faults()
      added = ann.post("/shaders", json.encode(shader))
      if not faults.is_empty() {
        expect refuses_any(added, faults)
        continue
      }

      expect_reports(edit rng, ann, added.int_at("id"), shader, known)
      expect ann.get("/shaders/{added.int_at("id")}").body == json.encode(shader)

      drawn.redraw_operation_widths(edit rng, edit known)
      for _, edit applied in known.operations {
        applied.cost = rng.below(20)
        applied.blend = Blend.all[rng.below(3)]
        applied.earliest = if rng.below(4) == 0 { Stage.all[rng.below(3)] } else { :object }
        record_drawn(applied)
      }

      expect_reports(edit rng, ann, added.int_at("id"), shader, known)
    }
  })
}

// The routes for shaders, which only the engineer who submitted them can reach.
import error
import json { Json }
import sql { Row }
import server/db { Page, Tx }
import server/http { Created, SignedIn }
import server/owned
import server/verbs { Verbs }
import ./access
import ./definition { Shader }
import ./estimate { Runs, Workload }
import ./expand { Expanded }
import ./flatten { Library }
import ./library
import ./limits { Limits }
import ./operation { Stage }
import ./proposal { NoFit }
import ./replies { Added, refusing_faults }
import ./report { Placement, Trace }
import ./submission

pub fn add_routes(edit router: http.Router<Text>) {
  router.read("GET /shaders", list)
  router.query("GET /shaders/:id", find)
  router.read("GET /shaders/:id/trace", show_trace)
  router.read("GET /shaders/:id/plan", show_plan)
  router.change("DELETE /shaders/:id", delete)
  router.with(http.Options { max_body: definition.max_bytes }, large => {
    large.change("POST /shaders", add)
  })
}

data Listed is Json, Row { id: Int, name: Text }

fn list(engineer: SignedIn<Text>, paging: owned.Wanted<100>) -> Page<Listed> {
  db.page<Listed>(access.own_shaders(engineer), "id", paging.page())
}

// Someone else's shader gets 404, as if it didn't exist.
fn find(engineer: SignedIn<Text>, edit tx: Tx, id: Int) -> Shader {
  error.found(
    tx.one<json.AsText<Shader>>(
      "select definition from {access.own_shaders(engineer)} where id = {id}"
    )
  ).value
}

fn add(engineer: SignedIn<Text>, edit tx: Tx, new: Shader) -> Created<Added> {
  own = access.own_shaders(engineer)
  submission.check_quota(edit tx, own, "An account can keep {submission.quota} shaders.")
  refusing_faults(() => expand.check_shader(new, library.load(edit tx, new.nodes)))
  submission.save(edit tx, own, new.name, new)
}

fn expand_or_refuse(shader: Shader, used: Library) -> Expanded {
  refusing_faults(() => expand.shader(shader, used))
}

fn delete(engineer: SignedIn<Text>, edit tx: Tx, id: Int) {
  tx.must_change("delete from {access.own_shaders(engineer)} where id = {id}")
}

fn show_trace(engineer: SignedIn<Text>, request: http.Request, id: Int) -> Trace {
  (shader, used) = load(engineer, id)
  request.compute(() => report.trace(expand_or_refuse(shader, used)))
}

data Target {
  slot_limit: Size?,
  corner_slots: Size?,
  object_slots: Size?,
  objects: Runs = 1,
  corners: Runs,
  pixels: Runs,
}

Target is http.Query { null_is_none = false }

fn Target.limits(self) -> Limits? {
  match (@slot_limit, @corner_slots, @object_slots) {
    (some(limit), none, none) => Limits.in_all(limit)
    (none, some(corner), some(object)) => Limits.by_kind(corner, object)
    else => none
  }
}

fn show_plan(
  engineer: SignedIn<Text>,
  request: http.Request,
  id: Int,
  target: Target,
) -> Placement {
  // The plan is made for the slots and the frame that were asked for.
  claim before proposal.propose(_, asked, frame) {
    match asked {
      :in_all(limit) => target.slot_limit == some(limit)
      :by_kind(corner, object) =>
        target.corner_slots == some(corner) and target.object_slots == some(object)
    }
      and frame.objects == target.objects
      and frame.corners == target.corners
      and frame.pixels == target.pixels
  }

  asked = error.check_field(
    "slot_limit",
    target.limits(),
    "has to be given alone, or else replaced by both corner_slots and object_slots",
  )

  (shader, used) = load(engineer, id)
  workload = Workload { objects: target.objects, corners: target.corners, pixels: target.pixels }
  request.compute(() => {
    expanded = expand_or_refuse(shader, used)
    proposed = proposal.propose(expanded.network, asked, workload) catch e {
      fail no_fit_error(e, asked)
    }

    report.placement(proposed)
  })
}

fn no_fit_error(no_fit: NoFit, asked: Limits) -> error.Error {
  taken = no_fit.as_written
  amount: error.Sentence = match asked {
    :in_all(_) => "{taken.in_all}"
    :by_kind(_, _) => "{slots(taken.corner, :corner)} and {slots(taken.object, :object)}"
  }

  written: error.Sentence = "As it's written, the shader takes {amount}."
  if no_fit.is_certain {
    error.new(422, "No placement fits these slots. {written}", code: "too_few_slots")
  } else {
    error.new(422, "No placement was found that fits these slots. {written}", code: "no_fit_found")
  }
}

fn slots(count: Size, kind: Stage) -> error.Sentence {
  if count == 1 { "1 {kind} slot" } else { "{count} {kind} slots" }
}

// A shader and all that it uses, as they are at one moment. Reports aren't saved, so none can rest
// on a declaration that a maintainer has since withdrawn.
fn load(engineer: SignedIn<Text>, id: Int) -> (Shader, Library) {
  db.snapshot(tx => {
    shader = find(engineer, edit tx, id)
    used = refusing_faults(() => library.load(edit tx, shader.nodes))
    (shader, used)
  })
}

// The routes for shaders, which only the engineer who submitted them can reach.
import error
import json { Json }
import sql { Row }
import server/db { Page, Tx }
import server/http { Created, SignedIn }
import server/owned
import server/row
import server/verbs { Verbs }
import ./access
import ./definition { Shader }
import ./estimate { Runs, Workload }
import ./expand { Expanded, Invalid, Library }
import ./library
import ./proposal { NoFit }
import ./report { Placement, Trace }

const max_shaders_per_account = 10_000

pub fn add_routes(edit router: http.Router<Text>) {
  router.read("GET /shaders", list)
  router.query("GET /shaders/:id", find)
  router.read("GET /shaders/:id/trace", show_trace)
  router.read("GET /shaders/:id/plan", show_plan)
  router.change("DELETE /shaders/:id", delete)
  router.with(http.Options { max_body: definition.max_bytes }, large => {
    large.change("POST /shaders", add)
  })
}

data Listed is Json, Row { id: Int, name: Text }

fn list(engineer: SignedIn<Text>, paging: owned.Wanted<100>) -> Page<Listed> {
  db.page<Listed>(access.own_shaders(engineer), "id", paging.page())
}

// Someone else's shader gets 404, as if it didn't exist.
fn find(engineer: SignedIn<Text>, edit tx: Tx, id: Int) -> Shader {
  error.found(
    tx.one<json.AsText<Shader>>(
      "select definition from {access.own_shaders(engineer)} where id = {id}"
    )
  ).value
}

data Added is Json, Row { id: Int }

fn add(engineer: SignedIn<Text>, edit tx: Tx, new: Shader) -> Created<Added> {
  own = access.own_shaders(engineer)
  if row.required(tx.one<Int>("select count(*) from {own}")) >= max_shaders_per_account {
    fail error.conflict(
      "An account can keep {max_shaders_per_account} shaders.",
      code: "over_quota",
    )
  }

  _ = expand_or_refuse(new, library.load(edit tx, new.nodes))
  Created(
    row.required(
      tx.execute_one<Added>(
        "insert into {own} (name, definition) values ({new.name}, {json.AsText(new)}) returning id"
      )
    )
  )
}

fn expand_or_refuse(shader: Shader, used: Library) -> Expanded {
  expand.shader(shader, used) catch Invalid(invalid) { fail library.refusal(invalid) }
}

fn delete(engineer: SignedIn<Text>, edit tx: Tx, id: Int) {
  tx.must_change("delete from {access.own_shaders(engineer)} where id = {id}")
}

fn show_trace(engineer: SignedIn<Text>, request: http.Request, id: Int) -> Trace {
  (shader, used) = load(engineer, id)
  request.compute(() => report.trace(expand_or_refuse(shader, used)))
}

data Target is http.Query { slot_limit: Size, objects: Runs = 1, corners: Runs, pixels: Runs }

fn show_plan(
  engineer: SignedIn<Text>,
  request: http.Request,
  id: Int,
  target: Target,
) -> Placement {
  // The plan is made for the slots and the frame that were asked for.
  claim before proposal.propose(_, asked, frame) {
    asked == :in_all(target.slot_limit)
      and frame.objects == target.objects
      and frame.corners == target.corners
      and frame.pixels == target.pixels
  }

  (shader, used) = load(engineer, id)
  workload = Workload { objects: target.objects, corners: target.corners, pixels: target.pixels }
  request.compute(() => {
    expanded = expand_or_refuse(shader, used)
    proposed = proposal.propose(expanded.network, :in_all(target.slot_limit), workload) catch e {
      fail no_fit_error(e)
    }

    report.placement(proposed)
  })
}

fn no_fit_error(no_fit: NoFit) -> error.Error {
  written: error.Sentence = "As it's written, the shader takes {no_fit.as_written.in_all}."
  if no_fit.is_certain {
    error.new(422, "No placement fits these slots. {written}", code: "too_few_slots")
  } else {
    error.new(422, "No placement was found that fits these slots. {written}", code: "no_fit_found")
  }
}

// A shader and all that it uses, as they are at one moment. Reports aren't saved, so none can rest
// on a declaration that a maintainer has since withdrawn.
fn load(engineer: SignedIn<Text>, id: Int) -> (Shader, Library) {
  db.snapshot(tx => {
    shader = find(engineer, edit tx, id)
    used = library.load(edit tx, shader.nodes)
    (shader, used)
  })
}

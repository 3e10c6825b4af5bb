// The routes for reusable groups, which everyone shares. A group never changes and is never
// deleted, so a shader's meaning is fixed, and no group can come to contain itself.
import error
import json { Json }
import sql { Row }
import server/db { Page, Tx }
import server/http { Created, SignedIn }
import server/owned
import server/verbs { Verbs }
import ./access
import ./definition { Group }
import ./expand
import ./library
import ./replies { Added, refusing_faults }
import ./submission

pub fn add_routes(edit router: http.Router<Text>) {
  router.read("GET /groups", list)
  router.query("GET /groups/:id", show)
  router.with(http.Options { max_body: definition.max_bytes }, large => {
    large.change("POST /groups", add)
  })
}

data Listed is Json, Row { id: Int, name: Text, author_id: Int }

fn list(_: SignedIn<Text>, paging: owned.Wanted<100>) -> Page<Listed> {
  db.page<Listed>(access.groups(), "id", paging.page())
}

fn show(_: SignedIn<Text>, edit tx: Tx, id: Int) -> Group {
  error.found(library.find_group(edit tx, id))
}

fn add(engineer: SignedIn<Text>, edit tx: Tx, new: Group) -> Created<Added> {
  own = access.own_groups(engineer)
  submission.check_quota(edit tx, own, "An account can add {submission.quota} groups.")
  refusing_faults(() => expand.check_group(new, library.load(edit tx, new.nodes)))
  submission.save(edit tx, own, new.name, new)
}

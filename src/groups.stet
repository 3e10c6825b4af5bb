// The routes for reusable groups, which everyone shares. A group never changes and is never
// deleted, so a shader's meaning is fixed, and no group can come to contain itself.
import error
import json { Json }
import sql { Row }
import server/db { Page, Tx }
import server/http { Created, SignedIn }
import server/owned
import server/row
import server/verbs { Verbs }
import ./access
import ./definition { Group }
import ./expand
import ./fault { Invalid }
import ./library

const max_groups_per_account = 10_000

pub fn add_routes(edit router: http.Router<Text>) {
  router.read("GET /groups", list)
  router.query("GET /groups/:id", show)
  router.with(http.Options { max_body: definition.max_bytes }, large => {
    large.change("POST /groups", add)
  })
}

data Listed is Json, Row { id: Int, name: Text, author_id: Int }

fn list(_: SignedIn<Text>, paging: owned.Wanted<100>) -> Page<Listed> {
  db.page<Listed>(access.groups(), "id", paging.page())
}

fn show(_: SignedIn<Text>, edit tx: Tx, id: Int) -> Group {
  error.found(library.find_group(edit tx, id))
}

data Added is Json, Row { id: Int }

fn add(engineer: SignedIn<Text>, edit tx: Tx, new: Group) -> Created<Added> {
  own = access.own_groups(engineer)
  if row.required(tx.one<Int>("select count(*) from {own}")) >= max_groups_per_account {
    fail error.conflict("An account can add {max_groups_per_account} groups.", code: "over_quota")
  }

  expand.check_group(new, library.load(edit tx, new.nodes)) catch Invalid(invalid) {
    fail library.refusal(invalid)
  }

  Created(
    row.required(
      tx.execute_one<Added>(
        "insert into {own} (name, definition) values ({new.name}, {json.AsText(new)}) returning id"
      )
    )
  )
}

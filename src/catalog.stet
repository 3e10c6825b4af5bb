// The routes for the catalog of operations, which maintainers keep.
import error
import json { Json }
import server/db { Page, Tx }
import server/http { SignedIn, Staff }
import server/owned
import server/verbs { Verbs }
import ./access
import ./operation { Arity, Blend, Cost, Name, Operation, ResultWidth, Stage, default_width }

pub fn add_routes(edit router: http.Router<Text>) {
  claim before http.Router.adds(_, route, _) { route.entry is :staff or not route.writes }

  router.read("GET /operations", list)
  router.change("PUT /operations/:name", record)
}

fn list(_: SignedIn<Text>, paging: owned.Wanted<100>) -> Page<Operation> {
  db.page<Operation>(access.operations(), "name", paging.page())
}

data Declaration {
  arity: Arity,
  cost: Cost,
  blend: Blend,
  earliest: Stage = :object,
  width: ResultWidth = :fixed(default_width),
} where arity > 0 or width is :fixed(_), "has no inputs, so its width has to be a number"

Declaration is Json

// The arity can't change, since that would break every network that uses the operation.
fn record(maintainer: Staff<Text>, edit tx: Tx, name: Name, new: Declaration) {
  _ = tx.execute_one<Text>("""
    insert into {access.operations_for_staff(maintainer)} (name, arity, cost, blend, earliest, width)
    values ({name}, {new.arity}, {new.cost}, {new.blend}, {new.earliest}, {json.AsText(new.width)})
    on conflict (name) do update
      set cost = excluded.cost, blend = excluded.blend, earliest = excluded.earliest,
        width = excluded.width
      where operation.arity = excluded.arity
    returning name
    """)
    else fail error.conflict("An operation's arity can't change.", code: "arity_is_fixed")
}

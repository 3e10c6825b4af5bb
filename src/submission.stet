// The steps that adding a group and adding a shader have in common. Each is given the caller's own
// rows by its handler, and reaches no others.
import error
import json { Json }
import sql { Named, Writable }
import server/db { Tx }
import server/http { Created }
import server/row
import ./operation { Name }
import ./replies { Added }

// How many groups an account can have, and how many shaders.
pub const quota = 10_000

pub fn check_quota<T: Named>(edit tx: Tx, own: Writable<T>, message: error.Sentence) {
  if row.required(tx.one<Int>("select count(*) from {own}")) >= quota {
    fail error.conflict(message, code: "over_quota")
  }
}

pub fn save<T: Named, D: Json + Copy + Owned>(
  edit tx: Tx,
  own: Writable<T>,
  name: Name,
  defined: D,
) -> Created<Added> {
  added = tx.execute_one<Added>(
    "insert into {own} (name, definition) values ({name}, {json.AsText(defined)}) returning id"
  )
  Created(row.required(added))
}

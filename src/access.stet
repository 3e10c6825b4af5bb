// Who is calling, and which rows they may reach. A statement takes each table from one of these
// functions, and the library adds the owner's condition, so a handler can't forget it.

import error
import json { Json }
import keys
import sql { Row }
import server/auth
import server/http { SignedIn, Staff }
import server/tables
import server/verbs
import ./definition { Group }
import ./operation { Operation }

// ## Callers

// In order of rank, since the library knows a role by its number. Maintainers are its `Staff`.
pub type Role = engineer | maintainer
pub Role is Json
pub Role is Row

// The first migration adds this account, which is a maintainer.
pub const admin_id: Str = "1"

// No stored token has this rank.
const admin_rank = Int(Role.maintainer) + 1

// The caller who keeps the accounts. Only this module can make one.
pub type Admin { staff: Staff<Text> }
  claim @staff.id == admin_id

pub Admin is verbs.Caller<Text> {
  checks = ["admin"]

  // The library checks this first. If only `admit` refused, a repeated write could get 409.
  role = admin_rank

  fn admit(take by: Staff<Text>, _given: (), edit _tx: verbs.NoDatabase) -> Admin {
    if by.id != admin_id { fail error.forbidden() }
    Admin { staff: by }
  }
}

data TokenOwner is Row { id: Int, role: Role }

// The admin's token is a setting. Every other is stored, as its hash. An older database may have
// one for the admin too, which is ignored.
pub fn sign_in(request: http.SignInRequest, admin_token: keys.Key) -> auth.SignIn<Text> {
  // Nobody is signed in as the admin unless they presented this key, whatever is stored.
  claim if result is :known(caller) and caller.caller_id == admin_id {
    auth.verify_key(given: request.bearer(), k: admin_token) returned some(_)
  }

  proof = auth.verify_key("ADMIN_TOKEN", request.bearer(), admin_token) catch e {
    return auth.key_unavailable(e)
  }

  if proof is not none {
    return auth.by_proof_lookup(proof, _ => :found(copy admin_id, admin_rank))
  }

  auth.by_hash(request.bearer(), hash => {
    owner = Accounts.whole().find_by_token<TokenOwner>("token_hash", hash) else return :unknown
    id = "{owner.id}"
    if id == admin_id { :unknown } else { :found(id, Int(owner.role)) }
  })
}

// ## Tables

pub type Accounts {}

Accounts is tables.OfMember {
  name = "account"
  member_column = "id"
}

pub fn accounts_for_admin(admin: Admin) -> sql.Writable<Accounts, sql.Everyone> {
  Accounts.whole().for_staff(admin.staff)
}

pub type Operations {}

Operations is tables.Unowned {
  name = "operation"
  Public = Operation
}

pub fn operations() -> sql.Rows<Operation> { Operations.readable() }

pub fn operations_for_staff(staff: Staff<Text>) -> sql.Writable<Operations, sql.Everyone> {
  Operations.whole().for_staff(staff)
}

pub type Groups {}

Groups is tables.OfMember {
  name = "node_group"
  member_column = "author_id"
}

pub data SharedGroup is Row { id: Int, author_id: Int, name: Text, definition: json.AsText<Group> }

// Everyone may read and use every group.
pub fn groups() -> sql.Rows<SharedGroup> { Groups.whole().any_owner_read<SharedGroup>("true") }

pub fn own_groups(engineer: SignedIn<Text>) -> sql.Writable<Groups> {
  Groups.writable(engineer.owner())
}

pub type Shaders {}

Shaders is tables.OfMember {
  name = "shader"
  member_column = "owner_id"
}

pub fn own_shaders(engineer: SignedIn<Text>) -> sql.Writable<Shaders> {
  Shaders.writable(engineer.owner())
}

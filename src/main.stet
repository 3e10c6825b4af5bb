// A service that finds work in a shader that could be done less often. Any number of copies can
// share the database. NOTES.md lists the rules that must always hold, and README.md says what
// checks each of them.

import cores
import keys
import settings
import system
import server/auth
import server/config
import server/db { Db, Tx }
import server/http
import server/owned
import server/tables
import ./access { Role }
import ./accounts
import ./catalog
import ./database
import ./groups
import ./shaders

// Only these handlers write to the database.
claim never uses Db.write except [
  accounts.add_account,
  accounts.replace_token,
  catalog.record,
  groups.add,
  shaders.add,
  shaders.delete,
]

// A maintainer is the library's `Staff`, and an engineer isn't.
claim before http.serve(_, _, given, _, _, _) {
  Int(Role.engineer) < given.staff_role <= Int(Role.maintainer)
}

// Whoever can write the table of accounts can sign in as anyone, so only the admin is given it.
claim before owned.Whole<access.Accounts, auth.MemberMarker>.for_staff<Text>(_, staff) {
  staff.id == access.admin_id
}

// Only these reach past the caller's own rows, and none of them is about shaders.
claim never uses http.owner_for

claim never uses tables.OfMember.whole except [
  access.sign_in,
  access.accounts_for_admin,
  access.groups,
]

fn add_routes(edit router: http.Router<Text>) {
  accounts.add_routes(edit router)
  catalog.add_routes(edit router)
  groups.add_routes(edit router)
  shaders.add_routes(edit router)
  router.health("/healthz", () => true)
}

// HOSTS lists the names that the server answers to, and DATABASE_URL names the database.
fn main() {
  system.private_file_modes()  // so that this machine's other users can't read what it saves
  host = settings.host("HOST") else "127.0.0.1"
  port = settings.port("PORT") else 8080
  admin_token = Keys.get("ADMIN_TOKEN") else fail config.invalid("ADMIN_TOKEN", "it isn't set")
  if not keys.has_min_size(admin_token, 16) {
    fail config.invalid("ADMIN_TOKEN", "it's under 16 bytes, so it could be guessed")
  }

  http_config = http.Config { max_body: 65_536, staff_role: Int(Role.maintainer) }

  // Check the settings first, since a migration can't be undone.
  http_config.validate(host)

  // Transactions behave as if they ran one at a time, across all copies of the server. So what a
  // handler has checked is still true when it commits.
  var opened = db.open_from_settings(db.all_serializable())
  opened.migrate<database.Migrations>()

  // Up to four cores serve requests. They share what's created above, and the database's
  // connections. Each has its own copy of anything that's created inside this call
  // (`stet doc SERVICE.cores`).
  cores.each(config.core_count(port), _ => {
    with Db = opened {
      http.serve(
        host,
        port,
        http_config,
        request => access.sign_in(request, admin_token),
        http.json_errors,
        add_routes,
      )
    }
  })
}

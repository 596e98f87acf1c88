// A service that tracks the bottles in an estate's wine cellar, and divides them among its heirs.
// Any number of copies can share the database. NOTES.md has the rules that must always hold.

import cores
import keys
import settings
import system
import server/config
import server/db { Db, Tx }
import server/http
import server/verbs
import ./access { Role }
import ./accounts
import ./allotment
import ./database
import ./estates
import ./finds
import ./heirs
import ./movements
import ./plans
import ./statements
import ./stock
import ./will
import ./wines

fn add_routes(edit router: http.Router<Text>) {
  // No handler can take a snapshot that forgets `plans.use_indexes`. The other two are the
  // library's own, for admitting a caller and for a `query`.
  claim never uses db.snapshot except [plans.snapshot, db.Wraps.in_snapshot, verbs.Verbs.query]

  accounts.add_routes(edit router)
  estates.add_routes(edit router)
  wines.add_routes(edit router)
  heirs.add_routes(edit router)
  finds.add_routes(edit router)
  movements.add_routes(edit router)
  stock.add_routes(edit router)
  will.add_routes(edit router)
  statements.add_routes(edit router)
  allotment.add_routes(edit router)
  router.health("/healthz", () => true)
}

// HOSTS lists the names that the server answers to, and DATABASE_URL names the database.
pub fn main() {
  system.private_file_modes()  // so that this machine's other users can't read what it saves
  host = settings.host("HOST") else "127.0.0.1"
  port = settings.port("PORT") else 8080
  admin_token = Keys.get("ADMIN_TOKEN") else fail config.invalid("ADMIN_TOKEN", "it isn't set")
  if not keys.has_min_size(admin_token, 16) {
    fail config.invalid("ADMIN_TOKEN", "it's under 16 bytes, so it could be guessed")
  }

  http_config = http.Config { max_body: 262_144, staff_role: Int(Role.staff) }

  // Check the settings first, since a migration can't be undone.
  http_config.validate(host)

  // A member's write locks their estate as it admits them, so an estate's writes take turns, across
  // all copies of the server. What a handler has checked is then still true when it commits.
  var opened = db.open_from_settings(db.all_read_committed())
  opened.migrate<database.Migrations>()

  // Up to four cores serve requests. They share what's created above, and the database's
  // connections. Each has its own copy of anything that's created inside this call
  // (`stet doc SERVICE.cores`).
  cores.each(config.core_count(port), _ => {
    with Db = opened {
      http.serve(
        host,
        port,
        http_config,
        request => access.sign_in(request, admin_token),
        http.json_errors,
        add_routes,
      )
    }
  })
}

// A security intake service. It groups outside reports under the defects that they describe, and
// works out who gets the credit. Any number of copies can share the database. NOTES.md lists the
// rules that must always hold.

import cores
import keys
import settings
import system
import server/config
import server/db { Db }
import server/http
import server/owned
import server/tables
import ./access { Login, Role }
import ./accounts
import ./database
import ./findings
import ./fixes
import ./links
import ./products
import ./reports
import ./supplements

// The library gives a caller only their own rows, unless they're staff. These are the ways around
// that, and none of the functions that take them returns anything that someone wrote.
claim never uses owned.Whole.shared except [access.add_reporter]

claim never uses owned.Whole.any_owner_read except [
  access.all_entries,
  access.all_links,
  access.all_supplements,
]

claim never uses tables.Shared.rows except [
  access.all_findings,
  access.all_affected,
  access.save_verdict,
]

// Only a split takes a link from one finding to another.
claim never uses access.Triager.moving_links except [findings.split]

fn add_routes(edit router: http.Router<Login>) {
  accounts.add_routes(edit router)
  reports.add_routes(edit router)
  supplements.add_routes(edit router)
  products.add_routes(edit router)
  findings.add_routes(edit router)
  fixes.add_routes(edit router)
  links.add_routes(edit router)
  router.health("/healthz", () => true)
}

// HOSTS lists the names that the server answers to, and DATABASE_URL names the database.
fn main() {
  system.private_file_modes()  // so that this machine's other users can't read what it saves
  host = settings.host("HOST") else "127.0.0.1"
  port = settings.port("PORT") else 8080
  admin_token = Keys.get("ADMIN_TOKEN") else fail config.invalid("ADMIN_TOKEN", "it isn't set")
  if not keys.has_min_size(admin_token, 16) {
    fail config.invalid("ADMIN_TOKEN", "it's under 16 bytes, so it could be guessed")
  }

  http_config = http.Config { max_body: 65_536, staff_role: Int(Role.staff) }

  // Check the settings first, since a migration can't be undone.
  http_config.validate(host)

  // Transactions behave as if they ran one at a time, across all copies of the server. So what a
  // handler has checked is still true when it commits.
  var opened = db.open_from_settings(db.all_serializable())

  // A few dozen callers on one finding can use up the default of 16 tries within a second. A
  // request's own time limit still ends its tries.
  opened.max_attempts = 200
  opened.migrate<database.Migrations>()

  // Up to four cores serve requests. They share what's created above, and the database's
  // connections. Each has its own copy of anything that's created inside this call.
  cores.each(config.core_count(port), _ => {
    with Db = opened {
      http.serve(
        host,
        port,
        http_config,
        request => access.sign_in(request, admin_token),
        http.json_errors,
        add_routes,
      )
    }
  })
}

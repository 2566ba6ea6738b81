// An issue tracker that moves issues between projects. Any number of copies can share the database.
// database.stet has the tables, and access.stet says who may do what. mapping.stet and plan.stet
// decide what a move does, and moves.stet reads and saves it.

import cores
import keys
import settings
import system
import server/config
import server/db { Db }
import server/http
import ./access { Rank, User }
import ./accounts
import ./database
import ./projects
import ./catalogs
import ./issues
import ./moves
import ./turns

fn add_routes(edit router: http.Router<User>) {
  accounts.add_routes(edit router)
  projects.add_routes(edit router)
  catalogs.add_routes(edit router)
  issues.add_routes(edit router)
  moves.add_routes(edit router)
  router.health("/healthz", () => true)
}

// HOSTS lists the names that the server answers to, and DATABASE_URL names the database.
pub fn main() {
  system.private_file_modes()  // so that this machine's other users can't read what it saves
  host = settings.host("HOST") else "127.0.0.1"
  port = settings.port("PORT") else 8080
  connections = settings.int("SQL_POOL", 1, 1024) else 16
  admin_token = Keys.get("ADMIN_TOKEN") else fail config.invalid("ADMIN_TOKEN", "it isn't set")
  if not keys.has_min_size(admin_token, 16) {
    fail config.invalid("ADMIN_TOKEN", "it's under 16 bytes, so it could be guessed")
  }

  http_config = http.Config { staff_role: Int(Rank.admin) }

  // Check the settings first, since a migration can't be undone.
  http_config.validate(host)

  // Each write locks its project (see access/locks.stet). With serializable transactions instead, a
  // large move in a busy project would conflict on every try.
  var opened = db.open_from_settings(db.all_read_committed())
  opened.set_max_connections(connections)
  opened.migrate<database.Migrations>()

  // The cores share what's created above, and the database's connections.
  cores.each(config.core_count(port), _ => {
    with Db = opened, settings.Given = settings.give(turns.Share(connections)) {
      http.serve(
        host,
        port,
        http_config,
        request => access.sign_in(request, admin_token),
        http.json_errors,
        add_routes,
      )
    }
  })
}

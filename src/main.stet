// An issue tracker that moves issues between projects. Any number of copies can share the database.
//
// What every route stands on:
// - database.stet has the tables, and the rules that the database keeps.
// - access.stet and access/ say who is calling, which rows they reach, and how a write locks.
// - turns.stet is where a write waits before it asks for its lock.
// - names.stet and issue_key.stet have the types of names and keys.
// - catalog.stet has the types of a project's statuses, labels and milestones.
//
// The routes are in accounts.stet, projects.stet, catalog_store.stet, issues.stet and moves.stet.
//
// A move goes through these, in order:
// - move_reading.stet reads its plan from the database, and selection.stet finds its issues.
// - choices.stet checks the lead's own matches, and additions.stet works out what's brought.
// - mapping.stet maps one issue's fields, and plan.stet gives the blockers and each issue's step.
// - preview.stet has what the lead is shown, and its digest.
// - move_saving.stet writes the steps, and history.stet keeps each issue's moves.
//
// Most claims are in the functions that they're about. Those that span several are proved in
// as_previewed.stet, as_brought.stet and as_numbered.stet.
//
// The tests are in the .tests files. They share the helpers in scene.tests and busy.tests, and
// model.tests is a plain model of the tracker.

import cores
import keys
import settings
import system
import server/config
import server/db { Db }
import server/http
import ./access { Rank, User }
import ./accounts
import ./catalog_store
import ./database
import ./issues
import ./moves
import ./projects
import ./turns

fn add_routes(edit router: http.Router<User>) {
  accounts.add_routes(edit router)
  projects.add_routes(edit router)
  catalog_store.add_routes(edit router)
  issues.add_routes(edit router)
  moves.add_routes(edit router)
  router.health("/healthz", () => true)
}

// HOSTS lists the names that the server answers to, and DATABASE_URL names the database.
pub fn main() {
  system.private_file_modes()  // so that this machine's other users can't read what it saves
  host = settings.host("HOST") else "127.0.0.1"
  port = settings.port("PORT") else 8080
  connections = settings.int("SQL_POOL", 1, 1024) else 16
  admin_token = Keys.get("ADMIN_TOKEN") else fail config.invalid("ADMIN_TOKEN", "it isn't set")
  if not keys.has_min_size(admin_token, 16) {
    fail config.invalid("ADMIN_TOKEN", "it's under 16 bytes, so it could be guessed")
  }

  http_config = http.Config { staff_role: Int(Rank.admin) }

  // Check the settings first, since a migration can't be undone.
  http_config.validate(host)

  // Each write locks its project (see access/locks.stet). With serializable transactions instead, a
  // large move in a busy project would conflict on every try.
  var opened = db.open_from_settings(db.all_read_committed())
  opened.set_max_connections(connections)
  opened.migrate<database.Migrations>()

  // The cores share what's created above, and the database's connections.
  cores.each(config.core_count(port), _ => {
    with Db = opened, settings.Given = settings.give(turns.Share(connections)) {
      http.serve(
        host,
        port,
        http_config,
        request => access.sign_in(request, admin_token),
        http.json_errors,
        add_routes,
      )
    }
  })
}

// A service that builds a ranked grant shortlist from readers' comparisons of two applications.
// NOTES.md lists the rules that must always hold, and README.md says what checks each of them.

import cores
import settings
import system
import server/config
import server/http
import server/saved_state
import ./access
import ./applications
import ./conflicts
import ./judging
import ./old_conflicts
import ./old_rounds
import ./passes
import ./privacy
import ./progress
import ./readers
import ./recusals
import ./results
import ./rounds
import ./state { database }

fn add_routes(edit router: http.Router<Text>) {
  rounds.add_routes(edit router)
  applications.add_routes(edit router)
  readers.add_routes(edit router)
  conflicts.add_routes(edit router)
  passes.add_routes(edit router)
  recusals.add_routes(edit router)
  judging.add_routes(edit router)
  progress.add_routes(edit router)
  results.add_routes(edit router)
  router.health("/healthz", () => true)
}

// ADMIN_TOKEN is the administrator's bearer token, HOSTS lists the names that the server answers
// to, and DATA is the folder for its data.
pub fn main() {
  system.private_file_modes()  // so that this machine's other users can't read what it saves
  host = settings.host("HOST") else "127.0.0.1"
  port = settings.port("PORT") else 8080
  admin_key = access.admin_key()

  // The longest summary fits in a body, even if each of its characters is escaped.
  http_config = http.Config { max_body: 262_144, staff_role: access.admin_role }

  // Check the settings first, since opening the data may upgrade it, and that can't be undone.
  http_config.validate(host)
  with saved_state.Store = database.open() {
    old_conflicts.complete()
    old_rounds.catch_up()
    cores.each(config.core_count(port), _ => {
      http.serve(
        host,
        port,
        http_config,
        request => access.sign_in(request, admin_key),
        http.coded_errors,
        add_routes,
        store: database.upkeep(),
      )
    })
  }
}

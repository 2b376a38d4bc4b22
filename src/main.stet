// Starts the service. README.md lists its settings, and NOTES.md the rules that must always hold.

import cores
import settings
import system
import server/config
import server/http
import server/saved_state
import ./access
import ./crawlers
import ./handover
import ./instructions
import ./owners
import ./privacy
import ./removals
import ./reports
import ./state { database }
import ./territories
import ./vacancies

// A merge or a split of 600,000 sites needs this much for the index keys that it edits.
const max_change_bytes = 320 << 20

fn add_routes(edit router: http.Router<Text>) {
  crawlers.add_routes(edit router)
  instructions.add_routes(edit router)
  owners.add_routes(edit router)
  reports.add_routes(edit router)
  territories.add_routes(edit router)
  handover.add_job(edit router)
  removals.add_job(edit router)
  vacancies.add_job(edit router)
  router.health("/healthz", () => true)
}

fn main() {
  system.private_file_modes()  // so that this machine's other users can't read what it saves
  host = settings.host("HOST") else "127.0.0.1"
  port = settings.port("PORT") else 8080
  operators = config.tokens_from_env("OPERATOR_TOKENS")
  http_config = http.Config { max_body: 65_536, staff_role: access.operator_role }

  // Check the settings first, since opening the data may upgrade it, and that can't be undone.
  http_config.validate(host)
  with saved_state.Store = database.open(saved_state.Options { max_change_bytes }) {
    removals.date_old_removals()
    cores.each(config.core_count(port), _ => {
      http.serve(
        host,
        port,
        http_config,
        request => access.sign_in(operators, request),
        http.coded_errors,
        add_routes,
        store: database.upkeep(),
      )
    })
  }
}

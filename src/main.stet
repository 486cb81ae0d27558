// An inspectorate's record of who ran each mine, what was found there, and which companies are due
// for closer inspection. NOTES.md lists the rules that must always hold.

import cores
import keys
import settings
import system
import tzdata
import server/config
import server/db { Db }
import server/http
import ./access { Role, Router }
import ./accounts
import ./appeals
import ./citations
import ./database
import ./decisions
import ./entries
import ./hazards
import ./inspections
import ./orders
import ./ownership
import ./policies
import ./queries
import ./register
import ./standings
import ./visits
import ./withdrawals

fn add_routes(edit router: Router) {
  accounts.add_routes(edit router)
  entries.add_routes(edit router)
  register.add_routes(edit router)
  policies.add_routes(edit router)
  appeals.add_routes(edit router)

  // These may go through a whole history of owners.
  router.with(http.Options { cpu: 30s }, group => {
    ownership.add_routes(edit group)
    visits.add_routes(edit group)
    citations.add_routes(edit group)
    withdrawals.add_routes(edit group)
  })

  // These may go through a whole window's records.
  router.with(http.Options { cpu: 30s, memory: 1 << 30, time_limit: 60s }, group => {
    hazards.add_routes(edit group)
    standings.add_routes(edit group)
    decisions.add_routes(edit group)
    orders.add_routes(edit group)
    inspections.add_routes(edit group)
  })

  router.health("/healthz", () => true)
}

// HOSTS lists the names that the server answers to, and DATABASE_URL names the database.
pub fn main() {
  system.private_file_modes()  // so that this machine's other users can't read what it saves
  host = settings.host("HOST") else "127.0.0.1"
  port = settings.port("PORT") else 8080
  admin_token = Keys.get("ADMIN_TOKEN") else fail config.invalid("ADMIN_TOKEN", "it isn't set")
  if not keys.has_min_size(admin_token, 16) {
    fail config.invalid("ADMIN_TOKEN", "it's under 16 bytes, so it could be guessed")
  }

  // This decides which day is today.
  time_zone = tzdata.load(Env.get("TIME_ZONE") else "UTC")
    else fail config.invalid("TIME_ZONE", "it isn't a zone's name, such as Australia/Perth")

  http_config = http.Config { max_body: 65_536, staff_role: Int(Role.admin) }

  // Check the settings first, since a migration can't be undone.
  http_config.validate(host)

  // Changes take turns by the ledger's lock, and each then has to see what the last one committed.
  var opened = db.open_from_settings(db.all_read_committed())
  opened.idle_transaction_timeout = 30s  // A large tally is added up between two statements.
  opened.migrate<database.Migrations>()

  cores.each(config.core_count(port), _ => {
    with Db = opened, settings.Given = settings.give(time_zone) {
      http.serve(
        host,
        port,
        http_config,
        request => access.sign_in(request, admin_token),
        http.json_errors,
        add_routes,
        order: queries.KnownNamesOnly {},
      )
    }
  })
}

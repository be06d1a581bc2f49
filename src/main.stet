// A service that infers the spare toner on each office floor, and holds back the orders that a
// nearby spare can fill. Any number of copies can share the database. NOTES.md has the rules that
// must always hold, and README.md says what's proved and what's only tested.

import cores
import keys
import settings
import system
import server/config
import server/db { Db }
import server/http
import ./access { Bearer }
import ./accounts
import ./catalog
import ./checks
import ./cupboards
import ./database
import ./deliveries
import ./moves
import ./needs
import ./orders
import ./places
import ./printers
import ./readings
import ./replacements
import ./stock
import ./stranded
import ./voids

// A spare is only ever installed for a replacement, and only a reading makes one of those.
claim never uses stock.install except [replacements.record, replacements.trace_one]
claim never uses replacements.trace_one except [replacements.trace_to, replacements.trace_missing]
claim never uses replacements.trace_missing except [cupboards.record_count]
claim never uses replacements.record except [readings.update_slot]
claim never uses readings.update_slot except [readings.add_reading]

// What a reading is judged by is saved through these, so they get no callers without claims.
claim never uses readings.save_slot except [readings.update_slot]
claim never uses readings.save_meter except [readings.advance_meter]
claim never uses readings.advance_meter except [readings.add_reading]

fn add_routes(edit router: http.Router<Bearer>) {
  places.add_routes(edit router)
  accounts.add_routes(edit router)
  catalog.add_routes(edit router)
  printers.add_routes(edit router)
  readings.add_routes(edit router)
  deliveries.add_routes(edit router)
  voids.add_routes(edit router)
  cupboards.add_routes(edit router)
  replacements.add_routes(edit router)
  needs.add_routes(edit router)
  orders.add_routes(edit router)
  moves.add_routes(edit router)
  stranded.add_routes(edit router)
  checks.add_routes(edit router)
  router.health("/healthz", () => true)
}

// HOSTS lists the names that the server answers to, and DATABASE_URL names the database.
pub fn main() {
  system.private_file_modes()  // so that this machine's other users can't read what it saves
  host = settings.host("HOST") else "127.0.0.1"
  port = settings.port("PORT") else 8080
  admin_token = Keys.get("ADMIN_TOKEN") else fail config.invalid("ADMIN_TOKEN", "it isn't set")
  if not keys.has_min_size(admin_token, 16) {
    fail config.invalid("ADMIN_TOKEN", "it's under 16 bytes, so it could be guessed")
  }

  // Planning a building takes its needs times its supplies. With thousands of each that can pass
  // the usual limit on CPU time, and then no delivery that would end those needs could be recorded.
  http_config = http.Config { max_body: 65_536, cpu: 5s }

  // Check the settings first, since a migration can't be undone.
  http_config.validate(host)

  // Transactions behave as if they ran one at a time, across all copies of the server. So what a
  // handler has checked is still true when it commits.
  var opened = db.open_from_settings(db.all_serializable())
  opened.migrate<database.Migrations>()

  cores.each(config.core_count(port), _ => {
    with Db = opened {
      http.serve(
        host,
        port,
        http_config,
        request => access.sign_in(request, admin_token),
        http.json_errors,
        add_routes,
      )
    }
  })
}

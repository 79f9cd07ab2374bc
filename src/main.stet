// A space probe team's service, which fills observation requests from downlink reports and chooses
// which missing packets to ask for again. Any number of copies can share the database.

import cores
import keys
import settings
import system
import server/config
import server/db { Db, Tx }
import server/http
import server/slots { SlotTable, Slots }
import ./access { Identity, Role }
import ./accounts
import ./database
import ./erasing
import ./owed
import ./passes
import ./products
import ./reports
import ./requests
import ./resend_list
import ./teams
import ./uplinks

fn add_routes(edit router: http.Router<Identity>) {
  teams.add_routes(edit router)
  accounts.add_routes(edit router)
  requests.add_routes(edit router)
  products.add_routes(edit router)
  passes.add_routes(edit router)
  reports.add_routes(edit router)
  erasing.add_routes(edit router)
  resend_list.add_routes(edit router)
  uplinks.add_routes(edit router)
  owed.add_routes(edit router)
  router.health("/healthz", () => true)
}

// HOSTS lists the names that the server answers to, and DATABASE_URL names the database.
pub fn main() {
  system.private_file_modes()  // so that this machine's other users can't read what it saves
  host = settings.host("HOST") else "127.0.0.1"
  port = settings.port("PORT") else 8080
  admin_token = Keys.get("ADMIN_TOKEN") else fail config.invalid("ADMIN_TOKEN", "it isn't set")
  if not keys.has_min_size(admin_token, 16) {
    fail config.invalid("ADMIN_TOKEN", "it's under 16 bytes, so it could be guessed")
  }

  // A product may have 500,000 gaps, and a resend list a million runs. Those need more CPU time and
  // memory than a request usually gets.
  http_config = http.Config {
    max_body: 1 << 20,
    cpu: 5s,
    memory: 1 << 30,
    staff_role: Int(Role.admin),
  }

  // Check the settings first, since a migration can't be undone.
  http_config.validate(host)

  // Whatever changes a product first takes a lock (`access.take_turn`), and then has to see all
  // that was committed while it waited.
  var opened = db.open_from_settings(db.all_read_committed())
  opened.migrate<database.Migrations>()

  // Up to four cores serve requests. They share what's created above, the database's connections
  // and the queue for the turn. Each has its own copy of anything that's created inside `each`.
  with Slots = SlotTable.new() {
    cores.each(config.core_count(port), _ => {
      with Db = opened {
        http.serve(
          host,
          port,
          http_config,
          request => access.sign_in(request, admin_token),
          http.json_errors,
          add_routes,
        )
      }
    })
  }
}

// Traces mail sender policies: domains' nested lists of the addresses that may send their mail.
// Any number of copies can share the database. NOTES.md has the rules that must always hold.

import cores
import keys
import settings
import system
import server/config
import server/db { Db }
import server/http
import ./access { Role }
import ./accounts
import ./database
import ./domains
import ./hosts
import ./shortenings
import ./wire

// All of a request's time, so that a slow build can still read the most lists that an edit needs.
const cpu_limit = 30s

fn add_routes(edit router: http.Router<Text>) {
  accounts.add_routes(edit router)

  // Room to read and count the most lists that storage.fetch and work.Effort allow.
  router.with(http.Options { cpu: cpu_limit, memory: 2 << 30 }, group => {
    domains.add_routes(edit group)
    hosts.add_routes(edit group)
    shortenings.add_routes(edit group)
  })

  router.health("/healthz", () => true)
}

// HOSTS lists the names that the server answers to, and DATABASE_URL names the database.
fn main() {
  system.private_file_modes()  // so that this machine's other users can't read what it saves
  host = settings.host("HOST") else "127.0.0.1"
  port = settings.port("PORT") else 8080
  admin_token = Keys.get("ADMIN_TOKEN") else fail config.invalid("ADMIN_TOKEN", "it isn't set")
  if not keys.has_min_size(admin_token, 16) {
    fail config.invalid("ADMIN_TOKEN", "it's under 16 bytes, so it could be guessed")
  }

  http_config = http.Config { max_body: 65_536, staff_role: Int(Role.staff) }

  // Check the settings first, since a migration can't be undone.
  http_config.validate(host)

  // Serializable edits kept conflicting, since each reads the lists around it. So they take turns
  // instead, by storage.take_turn.
  var opened = db.open_from_settings(db.all_read_committed())

  // An edit reads its lists between two statements, for as long as its CPU limit allows.
  opened.idle_transaction_timeout = cpu_limit + 5s
  opened.migrate<database.Migrations>()

  // Up to four cores serve requests. They share what's created above, and the database's
  // connections. Each has its own copy of anything that's created inside this call
  // (`stet doc SERVICE.cores`).
  cores.each(config.core_count(port), _ => {
    with Db = opened {
      http.serve(
        host,
        port,
        http_config,
        request => access.sign_in(request, admin_token),
        wire.errors,
        add_routes,
      )
    }
  })
}

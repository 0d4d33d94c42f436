// A catalog of what each computer model ships with, and of the profiles that models inherit from.
// Any number of copies can share the database. NOTES.md has the rules that must always hold.

import cores
import keys
import semaphore { Semaphore }
import settings
import system
import server/config
import server/db { Db, Tx }
import server/http
import ./access { Caller, Role }
import ./accounts
import ./database
import ./nodes
import ./queries
import ./quotas { Quotas }
import ./refusals
import ./reorganizations
import ./storage

// Only these functions write to the database, and the first two need an engineer. Each claims that
// it holds its caller's token, apart from add_report, which only follows storage.update.
claim never uses Db.write except [
  storage.update,
  reorganizations.add_report,
  accounts.add_account,
  accounts.replace_token,
]

// The largest reorganizations compute for several seconds between two statements.
const idle_transaction_timeout = 30s

fn add_routes(edit router: http.Router<Caller>) {
  accounts.add_routes(edit router)

  // These suit the largest catalog that quotas.stet allows.
  router.with(http.Options { max_body: 4 << 20, memory: 2 << 30, cpu: 30s }, group => {
    nodes.add_routes(edit group)
    reorganizations.add_routes(edit group)
  })

  router.health("/healthz", () => true)
}

fn main() { serve(quotas.standard) }

// HOSTS lists the names that the server answers to, and DATABASE_URL names the database.
fn serve(limits: Quotas) {
  system.private_file_modes()  // so that this machine's other users can't read what it saves
  host = settings.host("HOST") else "127.0.0.1"
  port = settings.port("PORT") else 8080
  admin_token = Keys.get("ADMIN_TOKEN") else fail config.invalid("ADMIN_TOKEN", "it isn't set")
  if not keys.has_min_size(admin_token, 16) {
    fail config.invalid("ADMIN_TOKEN", "it's under 16 bytes, so it could be guessed")
  }

  http_config = http.Config { max_body: 65_536, staff_role: Int(Role.admin) }

  // Check the settings first, since a migration can't be undone.
  http_config.validate(host)

  // Changes to the catalog wait for the lock in `storage.update`, and each then reads what the last
  // one saved. So a long reorganization never has to run again because of a short edit.
  var opened = db.open_from_settings(db.all_read_committed())
  opened.idle_transaction_timeout = idle_transaction_timeout
  opened.migrate<database.Migrations>()

  // Up to four cores serve requests. They share what's created above, and the database's
  // connections. Each has its own copy of anything that's created inside this call.
  with storage.OutcomeQueue = Semaphore.new(1), storage.CatalogQueue = Semaphore.new(1) {
    cores.each(config.core_count(port), _ => {
      with Db = opened, settings.Given = settings.give(limits) {
        http.serve(
          host,
          port,
          http_config,
          request => access.sign_in(request, admin_token),
          refusals.respond,
          add_routes,
          order: queries.OnlyKnown {},
        )
      }
    })
  }
}

// Starts the server, which embeds the built page. Its settings are HOST, PORT, HOSTS, DATA,
// STET_BEHIND_PROXY, ADMIN_EMAIL, ADMIN_PASSWORD, TIME_ZONE and those in mail_settings.stet.

import cores
import settings
import system
import extra/text_order
import server/backend
import server/built_page
import server/compression
import server/config
import server/earlier_pages
import server/http
import server/private_rows
import server/rules
import server/saved_state
import ../share/spacing
import ./access
import ./owners
import ./people
import ./privacy
import ./routes
import ./sheet
import ./state { database }
import ./time_zone

// Only access.confidential can look inside what's private to an owner.
claim never uses private_rows.read_as except [access.confidential]

// And only these ask it to. The last is for coordinators, and privacy.stet proves that the others
// give nothing away.
claim never uses access.confidential except [owners.page, sheet.get, owners.update, owners.remove]

// Sorting names as they were saved would let a stray space decide a tie.
claim never uses text_order.sort_by except [spacing.sort_by_name]

fn main() {
  system.private_file_modes()  // so that this machine's other users can't read what it saves
  host = settings.host("HOST") else "127.0.0.1"
  port = settings.port("PORT") else 8080
  routes.config().validate(host)  // so that a bad setting stops it before it upgrades the data
  network_zone = time_zone.from_settings()
  var page = built_page.load()
  with saved_state.Store = database.open(state.store_options) {
    // After a deploy, a returning visitor then downloads only what has changed in the scripts.
    earlier_pages.remember(edit page, database.upload_folder().path)
    database.change(rules.no_caller(), (db, _) => db.set_time_zone(network_zone))
    people.add_first_coordinator()

    // Up to four cores serve requests. They share what's provided above, and each has its own
    // copy of anything that's created inside this call (stet doc SERVICE.cores).
    cores.each(config.core_count(port), _ => {
      http.serve(
        host,
        port,
        routes.config(),
        routes.identify,
        backend.error_response,
        store: database.upkeep(),
        router => {
          routes.add(edit router)

          router.public_page("GET /*", page)
          router.health("/healthz", () => true)
        },
        order: compression.Gzipped(),
      )
    })
  }
}

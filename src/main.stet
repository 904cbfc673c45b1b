// Starts the server, which embeds the built page. Its settings are HOST, PORT, HOSTS, DATA,
// STET_BEHIND_PROXY, ADMIN_EMAIL, ADMIN_PASSWORD and those in mail_settings.stet.

import cores
import settings
import system
import server/backend
import server/built_page
import server/compression
import server/config
import server/earlier_pages
import server/http
import server/private_rows
import server/saved_state
import ./access
import ./account
import ./checks
import ./debrief
import ./drills
import ./home
import ./library
import ./people
import ./room
import ./routes
import ./secrecy  // so that its proofs are part of a release
import ./state { database }
import ./team

// Only these can look inside a private row, and each has a claim about whom it does that for.
claim never uses private_rows.read_as except [
  access.read_scenario,
  access.finding,
  access.answer,
  access.due_updates,
]

// Only these routes can read a secret. Before you list another query about drills, add it to the
// proofs in secrecy.stet.
claim never uses access.finding except [room.get, debrief.get]
claim never uses access.answer except [room.get, debrief.get, home.past]
claim never uses access.due_updates except [checks.run, state.State.rules]

claim never uses access.read_scenario except [
  library.list,
  library.one,
  library.update,
  library.delete,
  library.add_samples,
  drills.Opening.save,
  state.State.rules,
]

// A drill takes someone's name once, as they come. After that, it goes by `State.name_in`.
claim never uses account.name_of except [people.list, drills.Opening.save, team.join]

fn main() {
  system.private_file_modes()  // so that this machine's other users can't read what it saves
  host = settings.host("HOST") else "127.0.0.1"
  port = settings.port("PORT") else 8080
  routes.config().validate(host)  // so that a bad setting stops it before it upgrades the data
  var page = built_page.load()
  with saved_state.Store = database.open(state.store_options) {
    // After a deploy, a returning visitor then downloads only what has changed in the scripts.
    earlier_pages.remember(edit page, database.upload_folder().path)
    people.add_first_admin()

    // Up to four cores serve requests. They share what's provided above, and each has its own
    // copy of anything that's created inside this call (stet doc SERVICE.cores).
    cores.each(config.core_count(port), _ => {
      http.serve(
        host,
        port,
        routes.config(),
        routes.identify,
        backend.error_response,
        store: database.upkeep(),
        router => {
          routes.add(edit router)

          router.public_page("GET /*", page)
          router.health("/healthz", () => true)
        },
        order: compression.Gzipped(),
      )
    })
  }
}

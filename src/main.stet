// Starts the server, which embeds the built page. Its settings are HOST, PORT, HOSTS, DATA,
// STET_BEHIND_PROXY, ADMIN_EMAIL, ADMIN_PASSWORD and those in mail_settings.stet.

import cores
import settings
import system
import server/backend
import server/built_page
import server/compression
import server/config
import server/earlier_pages
import server/http
import server/members
import server/private_rows
import server/saved_state
import ./households
import ./people
import ./routes
import ./state
import ./state { database }
import ./tips

// Only these can look inside a sealed tip. The first reads one for its writer, and the others
// return nothing.
claim never uses private_rows.read_as except [
  state.read_own,
  state.State.invariants,
  state.State.open_backed_tips,
  state.State.rules,
]

// The rules can't see what was typed, so they let a writer's own change save any words. These
// mutations are the only ways to save or remove a tip, and each claims just what it does.
claim never uses private_rows.Private.new except [state.State.save_tip]
claim never uses state.State.save_tip except [tips.send, tips.change]
claim never uses state.State.withdraw except [tips.withdraw, tips.change]

// So tips open only when one is sent or saved.
claim never uses state.State.open_backed_tips except [state.State.save_tip]

// So nobody enters a household without the editor's answer for each of their housemates.
claim never uses state.State.move_in except [households.record]

// Each of these claims to take the person out of their household.
claim never uses members.set_role except [people.set_role, people.Invitation.save]
claim never uses members.disable except [people.set_disabled]
claim never uses members.withdraw_invitation except [people.withdraw]
claim never uses members.remove_account except [people.withdraw]

fn main() {
  system.private_file_modes()  // so that this machine's other users can't read what it saves
  host = settings.host("HOST") else "127.0.0.1"
  port = settings.port("PORT") else 8080
  routes.config().validate(host)  // so that a bad setting stops it before it upgrades the data
  var page = built_page.load()
  with saved_state.Store = database.open(state.store_options) {
    // After a deploy, a returning visitor then downloads only what has changed in the scripts.
    earlier_pages.remember(edit page, database.upload_folder().path)
    people.add_first_editor()

    // Up to four cores serve requests. They share what's provided above, and each has its own
    // copy of anything that's created inside this call (stet doc SERVICE.cores).
    cores.each(config.core_count(port), _ => {
      http.serve(
        host,
        port,
        routes.config(),
        routes.identify,
        backend.error_response,
        store: database.upkeep(),
        router => {
          routes.add(edit router)

          router.public_page("GET /*", page)
          router.health("/healthz", () => true)
        },
        order: compression.Gzipped(),
      )
    })
  }
}

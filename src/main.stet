// Starts the server, which embeds the built page. Its settings are HOST, PORT, HOSTS, DATA,
// STET_BEHIND_PROXY, ADMIN_EMAIL, ADMIN_PASSWORD and those in mailing.stet.

import cores
import settings
import system
import server/backend
import server/built_page
import server/compression
import server/config
import server/earlier_pages
import server/http
import server/members
import server/password_reset
import server/private_rows
import server/saved_state
import ./chairing
import ./closing
import ./invitations
import ./people
import ./privacy
import ./routes
import ./state { database }
import ./vote_mail

// A ballot is only looked into to show it to its voter, to count it at closing, and to check
// what's saved.
claim never uses private_rows.read_as except [
  state.State.own_ballot,
  closing.close,
  state.State.rules,
  state.State.invariants,
]

// Otherwise a query could close a poll in its own copy of the State, and show the totals early.
claim never uses closing.close except [chairing.close, closing.close_polls_when_due]

// A roll is only listed to address its mail.
claim never uses state.State.roll_of except [vote_mail.announce]

// Whether someone else has voted is only looked up as their mail goes, so no reply can show it.
claim never uses state.State.has_ballot except [vote_mail.bulletin_for]
claim never uses vote_mail.bulletin_for except [vote_mail.send_queued]

// Otherwise a late request could undo a newer change to a person.
claim never uses members.set_role except [people.change_person]
claim never uses members.enable except [people.change_person]
claim never uses members.disable except [people.change_person]
claim never uses members.withdraw_invitation except [people.change_person]

claim never uses invitations.queue except [
  people.change_person,
  invitations.renew_when_due,
  invitations.start_tracking,
]

// Otherwise an invitation could be renewed where the rules wouldn't see it.
claim never uses password_reset.queue_code except [invitations.queue]

fn main() {
  system.private_file_modes()  // so that this machine's other users can't read what it saves
  host = settings.host("HOST") else "127.0.0.1"
  port = settings.port("PORT") else 8080
  routes.config().validate(host)  // so that a bad setting stops it before it upgrades the data
  var page = built_page.load()
  with saved_state.Store = database.open(state.store_options) {
    // After a deploy, a returning visitor then downloads only what has changed in the scripts.
    earlier_pages.remember(edit page, database.upload_folder().path)
    people.add_first_chair()
    invitations.start_tracking()

    // Up to four cores serve requests. They share what's provided above, and each has its own
    // copy of anything that's created inside this call (stet doc SERVICE.cores).
    cores.each(config.core_count(port), _ => {
      http.serve(
        host,
        port,
        routes.config(),
        routes.identify,
        backend.error_response,
        store: database.upkeep(),
        router => {
          routes.add(edit router)

          router.public_page("GET /*", page)
          router.health("/healthz", () => true)
        },
        order: compression.Gzipped(),
      )
    })
  }
}

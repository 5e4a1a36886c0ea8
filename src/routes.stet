// The server's routes.
import server/backend
import server/http
import ./account
import ./account_mail
import ./chairing
import ./closing
import ./drafts
import ./invitations
import ./mailing
import ./people
import ./polls
import ./reminders
import ./reset
import ./state { database }
import ./vote_mail
import ./voting

pub fn config() -> http.Config {
  http.Config {
    logged_params: ["id"],  // The log shows each mutation's id, so it mustn't be a secret.
  }
}

// A file's add_routes serves its queries and mutations.
pub fn add(edit router: backend.Router) {
  account.add_routes(edit router)
  chairing.add_routes(edit router)
  drafts.add_routes(edit router)
  people.add_routes(edit router)
  polls.add_routes(edit router)
  reminders.add_routes(edit router)
  reset.add_routes(edit router)
  voting.add_routes(edit router)
  backend.add_sign_out(edit router, database)
  router.background(() => mailing.warn_if_not_set_up())
  router.background(() => account_mail.send_codes())
  router.background(() => account_mail.send_links())
  router.background(() => closing.close_polls_when_due())
  router.background(() => invitations.renew_when_due())
  router.background(() => vote_mail.send_queued())
}

// Says who sent each request.
pub fn identify(request: backend.Credentials) -> backend.Identity {
  backend.identify(request, database.members())
}

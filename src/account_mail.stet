// The mail that shows that an address is someone's: a code to join, and a link to choose a
// password.
import calls
import server/email_codes
import server/jobs
import server/members
import server/password_reset
import ./account_letters
import ./invitations
import ./mailing { Mailer }
import ./state { database }

// Keeps someone from waiting for a code or a link that can't come.
pub fn check_can_send() {
  if not mailing.is_set_up() { fail calls.forbidden("This site can't send email yet.") }
}

// This runs until the server stops.
pub fn send_codes() {
  mailer = mailing.mailer() else return
  email_codes.send_codes(database, (address, code) => {
    jobs.require_sent(mailer.try_send(address.as_str(), account_letters.code_to_join(code)))
  })
}

// This runs until the server stops. `password_reset.mail_codes` would send the links too, but
// doesn't say when an invitation has gone.
pub fn send_links() {
  mailer = mailing.mailer() else return
  password_reset.send_codes(
    database,
    (person, code) => send_link(mailer, person, code),
    invitation_lifetime: invitations.link_lifetime,
    goes_to_name: true,
  )
}

// The library has one queue for both kinds of link.
fn send_link(mailer: Mailer, person: members.Member, code: Str) {
  if person.invited { return invitations.send(mailer, person, code) }
  letter = account_letters.password_reset(mailer.site_url, code)
  jobs.require_sent(mailer.try_send(person.name, letter))
}

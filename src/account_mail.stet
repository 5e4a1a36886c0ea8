// The mail that shows that an address is someone's: a code to join, and a link to choose a
// password.
import calls
import error { Verdict }
import logging
import smtp
import server/email_codes
import server/jobs
import server/mail
import server/members
import server/password_reset
import ./invitations
import ./mail_settings { Mailer }

// Keeps someone from waiting for a mail that can't come.
pub fn check_can_send() {
  _ = read_settings() catch _ { fail calls.forbidden("This site can't send email yet.") }
}

fn read_settings() -> (Mailer, Href) { (mail_settings.mailer(), mail_settings.site_url()) }

// Sends the codes to join until the server stops. `send_links` logs what's wrong with the settings.
pub fn send_codes<D: email_codes.Database>(database: D) {
  (mailer, _) = read_settings() catch _ { return }
  email_codes.send_codes(database, (address, code) => send_code(mailer, address, code))
}

// If this fails, it's called again later.
fn send_code(mailer: Mailer, address: smtp.Address, code: Str) {
  text: Text = "{code}\n\nEnter that code within an hour. {closing}"
  jobs.require_sent(try_send(mailer, address, "Your code to join", text))
}

// Sends the links to choose a password until the server stops. `password_reset.mail_codes` would do
// that too, but doesn't say when an invitation has gone.
pub fn send_links<D: members.Database>(database: D) {
  (mailer, site_url) = read_settings() catch e {
    logging.warn("nobody can join, be invited or reset a password, since mail can't be sent: {e}")
    return
  }

  password_reset.send_codes(
    database,
    (person, code) => send_link(mailer, site_url, person, code),
    goes_to_name: true,
  )
}

fn send_link(mailer: Mailer, site_url: Href, person: members.Member, code: Str) {
  verdict = if person.invited {
    text = link_text(site_url, code, "six days of getting your invitation")
    invitations.deliver(person.id, code, () => try_send_to(mailer, person, "You're invited", text))
      else return
  } else {
    try_send_to(mailer, person, "Reset your password", link_text(site_url, code, "an hour"))
  }

  jobs.require_sent(verdict)
}

// A browser doesn't send what follows the # to any server, so the code stays out of access logs.
fn link_text(site_url: Href, code: Str, limit: Str) -> Text {
  link: Href = "{site_url}/reset#{code}"
  "{link}\n\nTo choose a password, open that link within {limit}. {closing}"
}

fn try_send_to(mailer: Mailer, person: members.Member, subject: Str, text: Str) -> Verdict<Text> {
  address = smtp.Address.parse_international(person.name)
    else return :give_up(error.other("bad address"), none)
  try_send(mailer, address, subject, text)
}

fn try_send(mailer: Mailer, address: smtp.Address, subject: Str, text: Str) -> Verdict<Text> {
  message = smtp.Mail {
    sender: smtp.Mailbox { name: "", address: mailer.sender },
    to: [smtp.Mailbox { name: "", address }],
    subject,
    text,
  }

  with mail.Transport = mailer.relay { mail.try_send("", message) }
}

const closing = "If you didn't expect this email, ignore it.\n"

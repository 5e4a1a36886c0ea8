// Every mail goes through a `Mailer`, which is made from these settings:
// - SMTP: the mail relay's HOST:PORT. It has to offer TLS, unless it needs no login and has a local
//   address, such as 10.0.0.5 or mail.internal. To print each mail instead, on your own machine,
//   set it to log. `stet run` does that by itself if none of these is set.
// - SMTP_LOGIN: user:password@HOST, if the relay needs a login.
// - MAIL_FROM: the sender's address.
// - SITE_URL: where a mail's links lead, such as https://app.example.com.
//
// The server runs without them too. It then refuses what needs mail, and any mail that's already
// queued waits for a later start.
import error { Verdict }
import logging
import settings
import smtp
import web
import server/mail

pub type Mailer { relay: mail.Relay, sender: smtp.Address, pub readonly site_url: Href }

// Returns none if a setting is missing or wrong.
pub fn mailer() -> Mailer? {
  read_settings() catch _ { return none }
}

pub fn is_set_up() -> Bool { mailer() is not none }

pub fn warn_if_not_set_up() {
  _ = read_settings() catch e {
    logging.warn("nobody can join, be invited or reset a password, since mail can't be sent: {e}")
    return
  }
}

// ## Sending

pub data Letter { subject: Text, text: Text }

// Makes one try. A job passes the verdict to `jobs.require_sent`, to be tried again later.
pub fn Mailer.try_send(self, to: Str, take letter: Letter) -> Verdict<Text> {
  @try_send_if(to, letter, () => true)
}

// This asks `is_still_due` at the last moment, since a lot can change while a slow relay answers.
pub fn Mailer.try_send_if(
  self,
  to: Str,
  take letter: Letter,
  is_still_due: fn() -> Bool,
) -> Verdict<Text> {
  address =
    smtp.Address.parse_international(to) else return :give_up(error.other("bad address"), none)
  message = smtp.Mail {
    sender: smtp.Mailbox { name: "", address: @sender },
    to: [smtp.Mailbox { name: "", address }],
    subject: letter.subject,
    text: letter.text,
  }

  mail.try_send_smtp_if(@relay, "", message, () => is_still_due())
}

// ## Settings

// Fails with a message that names the setting that's missing or wrong.
fn read_settings() -> Mailer {
  Mailer { relay: read_relay(), sender: read_sender(), site_url: read_site_url() }
}

fn read_relay() -> mail.Relay {
  if has_no_settings() { return mail.log_relay("SMTP") }
  if settings.has("SMTP_LOGIN") { return mail.relay("SMTP").with_login_from_env("SMTP_LOGIN") }

  // relay_plain fails for a relay on any other machine.
  mail.relay_plain("SMTP") catch _ { mail.relay("SMTP") }
}

fn read_sender() -> smtp.Address {
  sender = Env.get("MAIL_FROM") else if prints_mail() { "app@example.com" } else { "" }
  smtp.Address.parse(sender)
    else fail error.new(500, "mail: set MAIL_FROM to the sender's address, such as app@example.com")
}

fn read_site_url() -> Href {
  url = settings.url("SITE_URL") catch invalid { fail error.other("mail: {invalid}") }
  if url is some(public_url) { return "{public_url}" }
  if not prints_mail() {
    fail error.new(500, "mail: set SITE_URL to this app's address, for links in mail")
  }

  port = settings.port("PORT") catch invalid { fail error.other("mail: {invalid}") }
  base: Text = "http://127.0.0.1:{port else 8080}"
  web.join_url(base, "/")
}

fn prints_mail() -> Bool { has_no_settings() or Env.get("SMTP") == "log" }

fn has_no_settings() -> Bool {
  not (settings.has("SMTP")
    or settings.has("SMTP_LOGIN")
    or settings.has("MAIL_FROM")
    or settings.has("SITE_URL"))
}

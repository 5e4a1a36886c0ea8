// The wording of the mail about accounts. An invitation's is in invitations.stet, beside the
// intervals that keep its promise.
import ./mailing { Letter }

const sign_off = "If you didn't expect this email, ignore it.\n"

pub fn code_to_join(code: Str) -> Letter {
  Letter {
    subject: "Your code to join",
    text: "{code}\n\nEnter that code within an hour. {sign_off}",
  }
}

pub fn password_reset(site_url: Href, code: Str) -> Letter {
  Letter { subject: "Reset your password", text: link_text(site_url, code, "an hour") }
}

// A browser doesn't send what follows the # to any server, so the code stays out of access logs.
pub fn link_text(site_url: Href, code: Str, limit: Str) -> Text {
  link: Href = "{site_url}/reset#{code}"
  "{link}\n\nTo choose a password, open that link within {limit}. {sign_off}"
}

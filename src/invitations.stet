// Mails invitations, and keeps an outage from losing one. The library gives a mail up after three
// days, and counts a link's life from the first try. So each invitation is saved as unsent until
// the relay has answered for it, and is started afresh every day until then.
import server/jobs { Queue }
import server/members { Member, ResetMails }
import server/password_reset
import server/rules
import server/saved_state { Tx }
import ./account_letters
import ./mailing { Letter, Mailer }
import ./state { State, UnsentInvitation, database }

// A link that goes late may be one interval old already, so its mail promises only what's left.
pub const link_lifetime = 168h
const renewal_interval = 24h
const promised_time = "six days of getting your invitation"

// Queues a new link for an invitee, and ends any earlier one.
pub fn queue(edit db: State, edit tx: Tx, member_id: Str) {
  password_reset.queue_code(edit tx, member_id, database)
  db.unsent_invitations.put(member_id, UnsentInvitation { renews_at: tx.now + renewal_interval })
}

// Takes over the invitations that an earlier release left waiting. Call it before any mail is sent,
// since the library drops one whose link has expired.
pub fn start_tracking() {
  database.change(rules.no_caller(), (db, tx) => {
    if db.tracks_invitations { return }
    db.tracks_invitations = true
    for person in tx.members.list().items {
      if person.invited and ResetMails {}.count_for(tx, person.id) > 0 {
        queue(edit db, edit tx, person.id)
      }
    }
  })
}

// This runs until the server stops.
pub fn renew_when_due() {
  jobs.when_due(database, db => db.unsent_invitations.times(it => it.renews), renew)
}

fn renew(edit db: State, edit tx: Tx, member_id: Str) {
  if not db.unsent_invitations.has(member_id) { return }
  if tx.members.get(member_id) is some(person) and person.invited and not person.disabled {
    queue(edit db, edit tx, member_id)
  } else {
    db.unsent_invitations.remove(member_id)
  }
}

// The library drops a mail that it tries while its reader is disabled, and that one stays dropped.
pub fn forget_if_dropped(edit db: State, tx: Tx, member_id: Str) {
  if ResetMails {}.count_for(tx, member_id) == 0 { db.unsent_invitations.remove(member_id) }
}

// ## Sending

// Makes one try at an invitee's link, unless another is taking its place. A link that they asked
// for after their invitation had gone isn't saved as unsent, so it's never renewed.
pub fn send(mailer: Mailer, invitee: Member, code: Str) {
  unsent = database.state().unsent_invitations.get(invitee.id)

  // After a long stop this link may be nearly spent, and `renew` is about to replace it.
  if unsent is some(it) and it.renews_at <= Clock.now() { return }

  // Otherwise a link that has just been replaced could be taken for the new one.
  if not password_reset.is_valid_code(code, database) { return }

  verdict = mailer.try_send(invitee.name, letter(mailer.site_url, code))
  if unsent is some(tried) and verdict is :done(_) | :give_up(_, _) {
    stop_renewing(invitee.id, tried)
  }

  jobs.require_sent(verdict)
}

fn letter(site_url: Href, code: Str) -> Letter {
  Letter {
    subject: "You're invited",
    text: account_letters.link_text(site_url, code, promised_time),
  }
}

// If it was resent or renewed while the relay answered, the new one is still unsent.
fn stop_renewing(member_id: Str, tried: UnsentInvitation) {
  database.change(rules.no_caller(), (db, _) => {
    if db.unsent_invitations.get(member_id) == tried { db.unsent_invitations.remove(member_id) }
  })
}

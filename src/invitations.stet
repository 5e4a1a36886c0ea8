// Keeps an outage from losing an invitation. The library gives a mail up after three days, and
// counts a link's week from the first try. So each invitation is saved as unsent until the relay
// has answered for it, and is started afresh every day until then.
import error { Verdict }
import server/jobs { Queue }
import server/members { ResetMails }
import server/password_reset
import server/rules
import server/saved_state { Tx }
import ./state { State, UnsentInvitation, database }

// So a link that goes late has at least six of its seven days left.
const renewal_interval = 24h

// Queues a new link for an invitee, and ends any earlier one.
pub fn queue(edit db: State, edit tx: Tx, member_id: Str) {
  password_reset.queue_code(edit tx, member_id, database)
  db.unsent_invitations.put(member_id, UnsentInvitation { renews_at: tx.now + renewal_interval })
}

// Takes over the invitations that an earlier release left waiting. Call it before any mail is sent,
// since the library drops one whose link has expired.
pub fn start_tracking() {
  database.change(rules.no_caller(), (db, tx) => {
    if db.tracks_invitations { return }
    db.tracks_invitations = true
    for person in tx.members.list().items {
      if person.invited and ResetMails {}.count_for(tx, person.id) > 0 {
        queue(edit db, edit tx, person.id)
      }
    }
  })
}

// This runs until the server stops.
pub fn renew_when_due() {
  jobs.when_due(database, db => db.unsent_invitations.times(it => it.renews), renew)
}

fn renew(edit db: State, edit tx: Tx, member_id: Str) {
  if not db.unsent_invitations.has(member_id) { return }
  if tx.members.get(member_id) is some(person) and person.invited and not person.disabled {
    queue(edit db, edit tx, member_id)
  } else {
    db.unsent_invitations.remove(member_id)
  }
}

// The library drops a mail that it tries while its reader is disabled, and that one stays dropped.
pub fn forget_if_dropped(edit db: State, tx: Tx, member_id: Str) {
  if ResetMails {}.count_for(tx, member_id) == 0 { db.unsent_invitations.remove(member_id) }
}

// Makes one try at an invitee's link, or returns none if another is taking its place. A link that
// they asked for after their invitation had gone isn't saved as unsent, so it's never renewed.
pub fn deliver(member_id: Str, code: Str, send: fn() -> Verdict<Text>) -> Verdict<Text>? {
  unsent = database.state().unsent_invitations.get(member_id)

  // After a long stop this link may be nearly spent, and `renew` is about to replace it.
  if unsent is some(it) and it.renews_at <= Clock.now() { return none }

  // Otherwise a link that has just been replaced could be taken for the new one.
  if not password_reset.is_valid_code(code, database) { return none }

  verdict = send()
  if unsent is not none and verdict is :done(_) | :give_up(_, _) {
    database.change(rules.no_caller(), (db, _) => {
      if db.unsent_invitations.get(member_id) == unsent { db.unsent_invitations.remove(member_id) }
    })
  }

  verdict
}

// A chair's reminder to those on a formal vote's roll who have no ballot in. Nothing here knows who
// they are: the whole roll's mail is queued, and each person's is judged as it goes.
import calls
import server/backend { After, Staff, Tx }
import ./access
import ./mailing
import ./roles { Role }
import ./state { Reminder, State }
import ./vote_mail

// A transaction can't read the mail settings, so that's done first.
export mutation send(_: Staff, id: Text) -> After<Reminding, ()> {
  if not mailing.is_set_up() {
    fail calls.invalid("A reminder goes by mail, and this site can't send email yet.")
  }

  After(Reminding { id })
}

data Reminding { id: Text }

Reminding is backend.Change {
  fn save(self, staff: Staff, edit db: State, edit tx: Tx) { remind(staff, edit db, edit tx, @id) }
}

pub fn remind(staff: Staff, edit db: State, edit tx: Tx, id: Str) {
  // The rules would all hold if every reminder were refused, so this says exactly which get
  // through.
  spec figure =
    access.census(old db, (old tx).members, staff, id).headcount((old db).ballot_count(id))
  claim if tx.role >= Role.chair.rank() {
    succeeds
      == ((old db).is_open(id, tx.now)
        and (old db).polls.row(id)?.paper.quorum is not none
        and not ((old db).reminders.row(id) is some(last) and tx.now < last.sent_at + 24h)
        and figure.most != 0)
  }

  claim if succeeds {
    db.reminders.row(id) == Reminder { sent_at: tx.now, reached: figure }
  }

  if not access.poll_while_open(db, tx, id).paper.is_formal() {
    fail calls.invalid("Only a formal vote can have a reminder.")
  }

  if db.reminders.get(id) is some(latest) and tx.now < latest.next_at() {
    fail calls.invalid(
      "This vote has had a reminder in the last 24 hours, so that one wasn't sent."
    )
  }

  reached = access.census(db, tx.members, staff, id).headcount(db.ballot_count(id))
  if reached.most == 0 {
    fail calls.invalid("There's nobody to remind. Everyone on the roll has voted or left the club.")
  }

  db.reminders.put(id, Reminder { sent_at: tx.now, reached })
  vote_mail.announce(db, edit tx, id, :reminding)
}

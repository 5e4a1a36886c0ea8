// Mail to a formal vote's roll. The change that calls for it saves a job for each person. A job
// holds no address or wording, so a mail that goes late follows how things stand by then.
import json { Json }
import server/jobs
import server/saved_state { Tx }
import ../share/tiebreak_effect { effect_on_winner }
import ./access
import ./mailing { Letter, Mailer }
import ./state { Poll, State, database }
import ./vote_letters { Bulletin, Minutes, News }

pub type Occasion = opening | rescheduling | closing | reminding
pub Occasion is Json { is_saved = true }

data Delivery { poll_id: Text, member_id: Text, occasion: Occasion }
Delivery is Json { is_saved = true }

data Deliveries {}

Deliveries is jobs.Queue {
  name = "vote_mail"
  Value = Delivery
}

// An ordinary poll has no roll, so this sends nothing about one.
pub fn announce(db: State, edit tx: Tx, poll_id: Str, occasion: Occasion) {
  // So the rules for saved reminders cover their mail too.
  proved require occasion is not :reminding or db.reminders.row(poll_id)?.sent_at == tx.now
  claim tx.now == old tx.now and tx.role == old tx.role  // for the proof in privacy.stet

  for member_id in db.roll_of(poll_id) {
    Deliveries {}.add(edit tx, poll_id, Delivery { poll_id, member_id, occasion })
  }
}

// What a mail would say if it went now. Once the vote has closed, only the record has any news.
pub fn bulletin(db: State, poll_id: Str, occasion: Occasion, now: Moment) -> Bulletin? {
  // Nobody is called to a vote that has closed, or given a time or a result that isn't the page's.
  claim match result?.news {
    some(:opened(closes_at)) | some(:rescheduled(closes_at)) | some(:still_open(closes_at)) =>
      db.is_open(poll_id, now) and db.polls.row(poll_id)?.closes_at == closes_at
    some(:closed(minutes)) =>
      db.results.row(poll_id) is some(saved) and minutes.order == saved.outcome?.order
    none => true
  }

  // A record gives the tiebreak the same part as the vote's page does.
  claim if result?.news is some(:closed(minutes))
      and db.results.row(poll_id)?.outcome is some(outcome) {
    minutes.tiebreak_effect == effect_on_winner(outcome)
      and db.polls.row(poll_id)?.tiebreak == minutes.tiebreak
  }

  poll = try db.polls.get(poll_id)
  news: News = match occasion {
    :closing => :closed(try minutes_of(db, poll_id, poll))
    _ if not db.is_open(poll_id, now) => return none
    :opening => :opened(try poll.closes_at)
    :rescheduling => :rescheduled(try poll.closes_at)
    :reminding => :still_open(try poll.closes_at)
  }

  Bulletin {
    paper: poll.paper,
    roll_size: db.roll_size(poll_id),
    ballots_needed: db.ballots_needed(poll_id),
    news,
  }
}

// What would go to this person now. Only a reminder depends on who they are.
pub fn bulletin_for(
  db: State,
  member_id: Str,
  poll_id: Str,
  occasion: Occasion,
  now: Moment,
) -> Bulletin? {
  spec is_yet_to_vote =
    db.is_on_roll(poll_id, member_id) and db.saved_ballot(poll_id, member_id) is none
  claim if result?.news is some(:still_open(_)) { is_yet_to_vote and db.is_open(poll_id, now) }
  claim if is_yet_to_vote or occasion is not :reminding {
    identical(result, bulletin(db, poll_id, occasion, now))
  }

  if occasion is :reminding {
    if db.has_ballot(poll_id, member_id) or not db.is_on_roll(poll_id, member_id) { return none }
  }

  bulletin(db, poll_id, occasion, now)
}

fn minutes_of(db: State, poll_id: Str, poll: Poll) -> Minutes? {
  closed = try db.results.get(poll_id)
  Minutes {
    opened_at: poll.opened_at,
    closed_at: closed.closed_at,
    is_early: closed.is_early,
    ballot_count: db.ballot_count(poll_id),
    order: closed.outcome?.order,
    tiebreak: poll.tiebreak,
    tiebreak_effect: closed.tiebreak_effect(),
  }
}

// ## Sending

// By default, a job would be given up after three days of an outage.
const patience = jobs.Options { give_up: :not_ever }

// This runs until the server stops.
pub fn send_queued() {
  mailer = mailing.mailer() else return
  Deliveries {}.run_calls(database, :one_peer, job => send(mailer, job.value), patience)
}

fn send(mailer: Mailer, delivery: Delivery) {
  due = due_now(delivery) else return
  letter = Letter {
    subject: due.bulletin.subject(),
    text: due.bulletin.body("{mailer.site_url}/polls/{delivery.poll_id}"),
  }

  verdict = mailer.try_send_if(due.to, letter, () => due_now(delivery) == due)

  // With `patience`, even a mail that was refused for good would otherwise be tried forever.
  if verdict is :give_up(refusal, _) { fail jobs.give_up(refusal) }
  jobs.require_sent(verdict)
}

data DueMail { to: Text, bulletin: Bulletin }

fn due_now(delivery: Delivery) -> DueMail? {
  person = try database.members().get(delivery.member_id)
  if not access.is_in_club(person) { return none }
  DueMail {
    to: person.name,
    bulletin: try bulletin_for(
      database.state(),
      delivery.member_id,
      delivery.poll_id,
      delivery.occasion,
      Clock.now(),
    ),
  }
}

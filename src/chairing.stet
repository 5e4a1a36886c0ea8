// What a chair does to run a poll.
import calls { Seen }
import server/backend { After, Staff, Tx }
import ../share/paper { Paper }
import ../share/turnout
import ../share/victories { Tiebreak }
import ./access
import ./closing
import ./drafts { ShownDraft }
import ./mailing
import ./roles { Role }
import ./state { Poll, State }
import ./vote_mail

// Turns a draft into a poll, which keeps its id. A transaction can't draw lots, so that's done
// first.
export mutation open(_: Staff, seen: Seen<ShownDraft>, closes_at: Moment?) -> After<Opening, ()> {
  if seen.value.paper.is_formal() { check_can_give_notice() }
  After(Opening { seen, closes_at, tiebreak: choose_tiebreak(seen.value.paper) })
}

data Opening { seen: Seen<ShownDraft>, closes_at: Moment?, tiebreak: Tiebreak }

Opening is backend.Change {
  fn save(self, staff: Staff, edit db: State, edit tx: Tx) {
    id = @seen.value.id
    draft = access.draft(db, staff, id)
    @seen.check_unchanged(ShownDraft { id, paper: draft.paper })
    check_is_ahead(@closes_at, tx.now)
    check_is_legible(draft.paper)
    db.drafts.remove(id)
    db.polls.insert(id, Poll {
      paper: draft.paper,
      tiebreak: @tiebreak,
      tiebreak_rule: victories.current_rule,
      opened_at: tx.now,
      closes_at: @closes_at,
    })

    if draft.paper.is_formal() {
      db.save_roll(id, access.roll_from(tx.members, staff))
      check_can_meet_quorum(db.roll_size(id), db.ballots_needed(id))
      if @closes_at is none { fail calls.invalid(needs_closing_time) }
      vote_mail.announce(db, edit tx, id, :opening)
    }
  }
}

const needs_closing_time = "A formal vote must have a closing time."

fn check_can_give_notice() {
  if not mailing.is_set_up() {
    fail calls.invalid("A formal vote needs notice by mail, and this site can't send email yet.")
  }
}

fn check_can_meet_quorum(roll_size: Int, needed: Int) {
  if roll_size < needed {
    fail calls.invalid(
      "The quorum needs {needed} ballots, but the roll would have only {roll_size}, so voting hasn't opened."
    )
  }
}

// This isn't in the type of a paper, since one that's already saved could then no longer be read.
fn check_is_legible(asking: Paper) {
  names = Set.of(asking.options.map(option => option.visible_name()))
  if names.has("") {
    fail calls.invalid("An option has a name that can't be seen. Edit the draft first.")
  }

  if names.size < asking.options.size {
    fail calls.invalid("Two options have names that look the same. Edit the draft first.")
  }
}

fn choose_tiebreak(asking: Paper) -> Tiebreak {
  var order = List<Size>()
  for option in 0..asking.options.size {
    match asking.tiebreak_method {
      :as_listed => order.push(option)
      :by_lot => order.insert(Random.below(option + 1), option)
    }
  }

  order
}

// A time can be changed and changed back, so only the revision shows that a request is out of date.
export mutation set_closing_time(
  _: Staff,
  edit db: State,
  edit tx: Tx,
  id: Text,
  revision: Seen<Int>,
  closes_at: Moment?,
) {
  claim if succeeds { db.polls.row(id)?.closes_at == closes_at }

  poll = access.poll_while_open(db, tx, id)
  revision.check_unchanged(poll.revision)
  if poll.paper.is_formal() { check_is_no_sooner(closes_at, poll.closes_at) }
  check_is_ahead(closes_at, tx.now)
  db.polls.put(id, Poll { ..poll, closes_at, revision: poll.revision + 1 })
  if closes_at != poll.closes_at { vote_mail.announce(db, edit tx, id, :rescheduling) }
}

fn check_is_no_sooner(chosen: Moment?, current: Moment?) {
  deadline = chosen else fail calls.invalid(needs_closing_time)
  if current is some(announced) and deadline < announced {
    fail calls.invalid("A formal vote's closing time can be moved later, but not brought forward.")
  }
}

// `may_end_undecided` says that the chair was warned of that. If the clock or another chair has
// just closed the poll, there's nothing left to do.
export mutation close(_: Staff, edit db: State, edit tx: Tx, id: Text, may_end_undecided: Bool) {
  claim if tx.role >= Role.chair.rank() and (old db).is_open(id, tx.now) {
    fails
      == if (old db).ballot_count(id) < (old db).ballots_needed(id) {
        not may_end_undecided
      } else {
        (old db).polls.row(id)?.paper.quorum is not none
          and (old db).ballot_count(id) < (old db).roll_size(id)
      }
  }

  claim if succeeds { db.results.row(id) is not none }

  if db.results.has(id) { return }
  poll = access.poll_while_open(db, tx, id)
  roll_size = poll.paper.quorum.map(_ => db.roll_size(id))
  ending = turnout.early_closing(db.ballot_count(id), db.ballots_needed(id), roll_size)
  if ending is :refused { fail calls.invalid(turnout.why_it_stays_open) }
  if ending is :undecided and not may_end_undecided {
    fail calls.invalid(
      "The poll is still open. Its turnout has changed, and closing it now would leave it undecided."
    )
  }

  closing.close(edit db, id, tx.now)
  vote_mail.announce(db, edit tx, id, :closing)
}

fn check_is_ahead(closes_at: Moment?, now: Moment) {
  if closes_at is some(deadline) and deadline <= now {
    fail calls.invalid("That closing time has already passed. Choose a later one.")
  }
}

// Closing a poll, which is when its ballots are counted if there are enough.
import server/jobs
import server/saved_state { Tx }
import ../share/ranked_pairs
import ./state { PollResult, State, database }
import ./vote_mail

pub fn close(edit db: State, id: Str, closed_at: Moment) {
  var poll = db.polls.get(id) else panic("only a poll that exists is closed")
  outcome = if db.ballot_count(id) >= db.ballots_needed(id) {
    some(ranked_pairs.count(db.rankings_in(id), poll.tiebreak, poll.tiebreak_rule))
  } else {
    none
  }

  is_early = poll.closes_at is some(deadline) and closed_at < deadline
  db.results.insert(id, PollResult { closed_at, outcome, is_early })
  poll.closes_at = none
  db.polls.put(id, poll)
}

// This may run late, as after a restart. Ballots are refused from the closing time on regardless.
pub fn close_polls_when_due() {
  jobs.when_due(database, db => db.polls.times(it => it.closes), close_on_time)
}

fn close_on_time(edit db: State, edit tx: Tx, id: Str) {
  if db.polls.get(id)?.closes_at is some(deadline) and deadline <= tx.now {
    close(edit db, id, deadline)
    vote_mail.announce(db, edit tx, id, :closing)
  }
}

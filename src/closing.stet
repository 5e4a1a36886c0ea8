// Closing a poll, which is when its ballots are counted.
import server/jobs
import server/private_rows { Private }
import server/saved_state { Tx }
import ../share/ranked_pairs
import ../share/ranking { Ranking }
import ./state { Ballot, BallotTable, PollResult, State, database }

pub fn close(edit db: State, id: Str, closed_at: Moment) {
  var poll = db.polls.get(id) else panic("only a poll that exists is closed")
  outcome = ranked_pairs.count(rankings_in(db.ballots, id), poll.tiebreak)
  db.results.insert(id, PollResult { closed_at, outcome })
  poll.closes_at = none
  db.polls.put(id, poll)
}

// A claim in main.stet lets only `close` and `State.rules` call this.
pub fn rankings_in(ballots: BallotTable, id: Str) -> List<Ranking> {
  // The count and the rule that checks it both rely on this, so it has claims of its own. The
  // first says that it's the poll's saved ballots, one for one.
  claim result == ballots.entries().filter(row => row.0.0 == id).map(row => unseal(row.1))
  claim result.size == ballots.count_in(:under(id))
  claim every voter: Text {
    if ballots.row((id, voter)) is some(stored) { result.has(unseal(stored)) }
  }

  rows = ballots.all().under(id).to_list()
  proof same_members_sorted(
    rows,
    ballots.entries().filter(row => row.0.0 == id),
    (a, b) => a.0 < b.0,
  )
  rows.map(row => unseal(row.1))
}

fn unseal(stored: Private<Ballot>) -> Ranking {
  claim every ballot: Ballot {
    if stored == Private(stored.owner, ballot) { result == ballot.ranking }
  }

  stored.read(private_rows.read_as(stored.owner))?.ranking else panic("it's read as its owner")
}

// This may run late, as after a restart. Ballots are refused from the closing time on regardless.
pub fn close_polls_when_due() {
  jobs.when_due(database, db => db.polls.times(it => it.closes), close_on_time)
}

fn close_on_time(edit db: State, edit tx: Tx, id: Str) {
  if db.polls.get(id)?.closes_at is some(deadline) and deadline <= tx.now {
    close(edit db, id, deadline)
  }
}

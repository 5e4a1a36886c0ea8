// What members read about the polls.
import server/backend { User }
import ../share/paper { Paper }
import ../share/ranked_pairs { Outcome }
import ./access
import ./state { State }

pub data ShownResult { closed_at: Moment, outcome: Outcome }

// There's no `result` until it has closed.
pub data ShownPoll {
  key id: Text,
  paper: Paper,
  tiebreak: List<Size>,
  opened_at: Moment,
  closes_at: Moment?,
  ballot_count: Int,
  result: ShownResult?,
}

export query one(user: User, db: State, id: Text) -> ShownPoll {
  poll = access.poll(db, user, id)
  ShownPoll {
    id,
    paper: poll.paper,
    tiebreak: poll.tiebreak,
    opened_at: poll.opened_at,
    closes_at: poll.closes_at,
    ballot_count: db.ballots.count_under(id),
    result: db.results.get(id)
      .map(it => ShownResult { closed_at: it.closed_at, outcome: it.outcome }),
  }
}

export query member_count(user: User) -> Int { access.member_count(user) }

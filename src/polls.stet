// What members read about the polls.
import server/backend { User }
import ../share/paper { Paper }
import ./access
import ./state { State }

pub data ShownPoll {
  key id: Text,
  paper: Paper,
  tiebreak: List<Size>,
  opened_at: Moment,
  closes_at: Moment?,
  ballot_count: Int,
}

export query one(user: User, db: State, id: Text) -> ShownPoll {
  poll = access.poll(db, user, id)
  ShownPoll {
    id,
    paper: poll.paper,
    tiebreak: poll.tiebreak,
    opened_at: poll.opened_at,
    closes_at: poll.closes_at,
    ballot_count: db.ballots.count_under(id),
  }
}

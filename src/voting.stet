// A member's own ballot.
import calls { Seen }
import server/backend { Tx, User }
import ../share/ranking { Ranking }
import ./access
import ./state { State }

pub data OwnBallot { ranking: Ranking, cast_at: Moment }

export query mine(user: User, db: State, poll_id: Text) -> OwnBallot? {
  ballot = try access.own_ballot(db, user, poll_id)
  OwnBallot { ranking: ballot.ranking, cast_at: ballot.cast_at }
}

// Naming the ballot that it replaces keeps a request that arrives late from undoing a newer one.
export mutation cast(
  user: User,
  edit db: State,
  edit tx: Tx,
  poll_id: Text,
  replacing: Seen<OwnBallot?>,
  places: Ranking,
) {
  poll = access.poll_while_open(db, tx, poll_id)
  if places.size != poll.paper.options.size {
    fail calls.invalid("That ballot doesn't have this poll's options.")
  }

  if places.all(place => place is none) { fail calls.invalid("Rank at least one option.") }
  replacing.check_unchanged(mine(user, db, poll_id), changed_elsewhere)
  db.save_own_ballot(tx, poll_id, places)
}

export mutation withdraw(
  user: User,
  edit db: State,
  edit tx: Tx,
  poll_id: Text,
  seen: Seen<OwnBallot?>,
) {
  _ = access.poll_while_open(db, tx, poll_id)
  seen.check_unchanged(mine(user, db, poll_id), changed_elsewhere)
  db.remove_own_ballot(tx, poll_id)
}

const changed_elsewhere =
  "You've changed your ballot somewhere else since this page showed it. Check it, and try again."

// A member's own ballot.
import calls { Seen }
import server/backend { Tx, User }
import ../share/ranking { Ranking }
import ./access
import ./roles { Role }
import ./state { Ballot, State }

pub data OwnBallot { ranking: Ranking, cast_at: Moment }

// Without `revision`, a withdrawal would look the same as never having voted.
pub data OwnVote { ballot: OwnBallot?, revision: Int }

export query mine(user: User, db: State, poll_id: Text) -> OwnVote {
  claim if succeeds and result.ballot is some(shown) {
    db.saved_ballot(poll_id, user.id) == Ballot { ranking: shown.ranking, cast_at: shown.cast_at }
  }

  saved = access.own_ballot(db, user, poll_id)
  OwnVote {
    ballot: saved.map(it => OwnBallot { ranking: it.ranking, cast_at: it.cast_at }),
    revision: db.own_revision(user, poll_id),
  }
}

// Naming the vote that it replaces keeps a request that arrives late from undoing a newer one.
export mutation cast(
  user: User,
  edit db: State,
  edit tx: Tx,
  poll_id: Text,
  replacing: Seen<OwnVote>,
  places: Ranking,
) {
  claim succeeds
    == (may_change(old db, user, old tx, poll_id, replacing)
      and is_filled_in(old db, poll_id, places))
  claim if succeeds { db.saved_ballot(poll_id, tx.user_id)?.ranking == places }
  claim if succeeds {
    db.saved_revision(poll_id, tx.user_id) > (old db).saved_revision(poll_id, tx.user_id)
  }

  claim db.keeps_other_ballots(old db, poll_id, tx.user_id)

  poll = access.poll_to_vote_in(db, tx, poll_id)
  if places.size != poll.paper.options.size {
    fail calls.invalid("That ballot doesn't have this poll's options.")
  }

  if places.all(place => place is none) { fail calls.invalid("Rank at least one option.") }
  replacing.check_unchanged(mine(user, db, poll_id), changed_elsewhere)
  db.save_own_ballot(tx, poll_id, places)
}

export mutation withdraw(
  user: User,
  edit db: State,
  edit tx: Tx,
  poll_id: Text,
  seen: Seen<OwnVote>,
) {
  claim succeeds == may_change(old db, user, old tx, poll_id, seen)
  claim if succeeds { db.saved_ballot(poll_id, tx.user_id) is none }
  claim if succeeds {
    db.saved_revision(poll_id, tx.user_id) > (old db).saved_revision(poll_id, tx.user_id)
  }

  claim db.keeps_other_ballots(old db, poll_id, tx.user_id)

  _ = access.poll_to_vote_in(db, tx, poll_id)
  seen.check_unchanged(mine(user, db, poll_id), changed_elsewhere)
  db.remove_own_ballot(tx, poll_id)
}

const changed_elsewhere =
  "You've changed your ballot somewhere else since this page showed it. Check it, and try again."

// ## What the claims mean

// The caller is a member who is on any roll that the poll has, the poll is open, and their page has
// seen their latest change.
spec fn may_change(db: State, user: User, tx: Tx, poll_id: Text, seen: Seen<OwnVote>) -> Bool {
  tx.role >= Role.member.rank()
    and user.role >= Role.member.rank()
    and not db.is_left_off(poll_id, tx.user_id)
    and db.is_open(poll_id, tx.now)
    and seen.value.revision == db.saved_revision(poll_id, user.id)
    and seen.value.ballot == db.own_ballot(user, poll_id)
      .map(it => OwnBallot { ranking: it.ranking, cast_at: it.cast_at })
}

spec fn is_filled_in(db: State, poll_id: Text, places: Ranking) -> Bool {
  db.polls.row(poll_id)?.paper.options.size == places.size
    and any place in places { place is not none }
}

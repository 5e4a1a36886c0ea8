// Who may see and do what. Queries and mutations get their rows from these functions, and don't
// test the user themselves.
import calls
import server/backend { Staff, Tx, User }
import ./roles { Role }
import ./state { Ballot, DraftPoll, Poll, State, database }

// ## Drafts
// The chairs share these, and only a chair's call has a `Staff`.

pub fn drafts(db: State, _: Staff) -> List<(Text, DraftPoll)> { db.drafts.all().to_list() }

pub fn draft(db: State, _: Staff, id: Str) -> DraftPoll {
  db.drafts.get(id) else fail calls.not_found("That draft has been opened for voting, or deleted.")
}

// ## Polls
// Every member may read every poll that has opened.

fn check_is_member(rank: Int) {
  if rank < Role.member.rank() {
    fail calls.forbidden("You'll see the club's polls once a chair has let you in.")
  }
}

fn find_poll(db: State, id: Str) -> Poll {
  db.polls.get(id) else fail calls.not_found("There's no poll at this address.")
}

pub fn polls(db: State, user: User) -> List<(Text, Poll)> {
  check_is_member(user.role)
  db.polls.all().to_list()
}

pub fn poll(db: State, user: User, id: Str) -> Poll {
  check_is_member(user.role)
  find_poll(db, id)
}

// Returns the poll for a change that can only be made while it's open.
pub fn poll_while_open(db: State, tx: Tx, id: Str) -> Poll {
  // The rules would all hold if every ballot were refused, so this says exactly who gets through.
  claim succeeds == (tx.role >= Role.member.rank() and db.is_open(id, tx.now))

  check_is_member(tx.role)
  found = find_poll(db, id)
  if not db.is_open(id, tx.now) {
    fail calls.invalid("Voting has closed, so that wasn't saved.")
  }

  found
}

// How many people could vote today.
pub fn member_count(user: User) -> Int {
  check_is_member(user.role)
  database.members()
    .list().items
    .count(it => it.role >= Role.member.rank() and not it.disabled and not it.invited)
}

// ## Ballots

pub fn own_ballot(db: State, user: User, poll_id: Str) -> Ballot? {
  check_is_member(user.role)
  db.own_ballot(user, poll_id)
}

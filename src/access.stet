// Who may see and do what. Queries and mutations get their rows from these functions, and don't
// test the user themselves.
import calls
import server/backend { Staff, Tx, User }
import server/members
import ../share/headcount { Census }
import ./roles { Role }
import ./state { Ballot, DraftPoll, Poll, Reminder, State, database }

// ## Drafts
// The chairs share these, and only a chair's call has a `Staff`.

pub fn drafts(db: State, _: Staff) -> List<(Text, DraftPoll)> { db.drafts.all().to_list() }

pub fn draft(db: State, _: Staff, id: Str) -> DraftPoll {
  db.drafts.get(id) else fail calls.not_found("That draft has been opened for voting, or deleted.")
}

// ## Polls
// Every member may read every poll that has opened.

fn check_is_member(rank: Int) {
  if rank < Role.member.rank() {
    fail calls.forbidden("You'll see the club's polls once a chair has let you in.")
  }
}

fn find_poll(db: State, id: Str) -> Poll {
  db.polls.get(id) else fail calls.not_found("There's no poll at this address.")
}

pub fn polls(db: State, user: User) -> List<(Text, Poll)> {
  check_is_member(user.role)
  db.polls.all().to_list()
}

pub fn poll(db: State, user: User, id: Str) -> Poll {
  check_is_member(user.role)
  find_poll(db, id)
}

// Returns the poll for a change that can only be made while it's open.
pub fn poll_while_open(db: State, tx: Tx, id: Str) -> Poll {
  // The rules would all hold if every ballot were refused, so this says exactly who gets through.
  claim succeeds == (tx.role >= Role.member.rank() and db.is_open(id, tx.now))

  check_is_member(tx.role)
  found = find_poll(db, id)
  if not db.is_open(id, tx.now) {
    fail calls.invalid("Voting has closed, so that wasn't saved.")
  }

  found
}

// Returns the poll for a change to the caller's own ballot.
pub fn poll_to_vote_in(db: State, tx: Tx, id: Str) -> Poll {
  found = poll_while_open(db, tx, id)
  if db.is_left_off(id, tx.user_id) {
    fail calls.forbidden(
      "You can't vote, since you aren't on the roll that was fixed when voting opened."
    )
  }

  found
}

// How many people could vote today.
pub fn member_count(user: User) -> Int {
  check_is_member(user.role)
  database.members()
    .list().items
    .count(it => it.role >= Role.member.rank() and not it.disabled and not it.invited)
}

// ## Rolls

// This includes someone who has been invited, and hasn't accepted yet.
pub fn is_in_club(person: members.Member) -> Bool {
  person.role >= Role.member.rank() and not person.disabled
}

// The ids of those who would be on the roll of a formal vote that opened now.
pub fn roll_from(everyone: members.Members, _: Staff) -> List<Text> {
  everyone.list().items.filter(is_in_club).map(person => person.id)
}

// Someone whose invitation was withdrawn has no account, and never voted.
pub fn census(db: State, everyone: members.Members, _: Staff, poll_id: Str) -> Census {
  on_roll = everyone.list().items.filter(person => db.is_on_roll(poll_id, person.id))
  Census {
    active: on_roll.count(person => is_in_club(person) and not person.invited),
    invited: on_roll.count(person => is_in_club(person) and person.invited),
    departed: on_roll.count(person => not is_in_club(person) and not person.invited),
  }
}

// ## Reminders

pub fn latest_reminder(db: State, user: User, poll_id: Str) -> Reminder? {
  if user.role >= Role.chair.rank() { db.reminders.get(poll_id) } else { none }
}

// ## Ballots

pub fn own_ballot(db: State, user: User, poll_id: Str) -> Ballot? {
  check_is_member(user.role)
  db.own_ballot(user, poll_id)
}

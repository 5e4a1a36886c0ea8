// Who may see and do what. Queries and mutations get their rows from these functions, and don't
// test the user themselves.
import calls
import server/backend { Staff, User }
import ./roles { Role }
import ./state { DraftPoll, Poll, State }

// ## Drafts
// The chairs share these, and only a chair's call has a `Staff`.

pub fn drafts(db: State, _: Staff) -> List<(Text, DraftPoll)> { db.drafts.all().to_list() }

pub fn draft(db: State, _: Staff, id: Str) -> DraftPoll {
  db.drafts.get(id) else fail calls.not_found("That draft has been opened for voting, or deleted.")
}

// ## Polls
// Every member may read every poll that has opened.

fn check_is_member(user: User) {
  if user.role < Role.member.rank() {
    fail calls.forbidden("You'll see the club's polls once a chair has let you in.")
  }
}

pub fn poll(db: State, user: User, id: Str) -> Poll {
  check_is_member(user)
  db.polls.get(id) else fail calls.not_found("There's no poll at this address.")
}

// Who may see and do what. Queries and mutations get their rows from these functions, and don't
// test the user themselves.
import calls
import server/backend { Staff }
import ./state { DraftPoll, State }

// ## Drafts
// The chairs share these, and only a chair's call has a `Staff`.

pub fn drafts(db: State, _: Staff) -> List<(Text, DraftPoll)> { db.drafts.all().to_list() }

pub fn draft(db: State, _: Staff, id: Str) -> DraftPoll {
  db.drafts.get(id) else fail calls.not_found("That draft has been opened for voting, or deleted.")
}

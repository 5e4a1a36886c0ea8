// Polls that the chairs are still writing.
import calls { Edit, Seen }
import server/backend { Staff, Tx }
import ../share/paper { Paper }
import ./access
import ./state { DraftPoll, State, database }

pub data ShownDraft { key id: Text, paper: Paper }

// The one that was saved last comes first.
export query list(staff: Staff, db: State) -> List<ShownDraft> {
  oldest_first = access.drafts(db, staff).sorted_by(((_, draft)) => draft.saved_at)
  oldest_first.reversed().map(((id, draft)) => ShownDraft { id, paper: draft.paper })
}

export query one(staff: Staff, db: State, id: Text) -> ShownDraft {
  ShownDraft { id, paper: access.draft(db, staff, id).paper }
}

// How large a formal vote's roll would be if it opened now.
export query roll_size(staff: Staff) -> Int { access.roll_from(database.members(), staff).size }

export mutation add(_: Staff, edit db: State, edit tx: Tx, paper: Paper) -> Text {
  id = tx.new_id()
  db.drafts.insert(id, DraftPoll { paper, saved_at: tx.now })
  id
}

export mutation update(
  staff: Staff,
  edit db: State,
  edit tx: Tx,
  id: Text,
  change: Edit<Paper>,
) -> Paper {
  edited = change.over(access.draft(db, staff, id).paper)
  db.drafts.put(id, DraftPoll { paper: edited, saved_at: tx.now })
  edited
}

export mutation delete(staff: Staff, edit db: State, seen: Seen<ShownDraft>) {
  seen.check_unchanged(one(staff, db, seen.value.id))
  db.drafts.remove(seen.value.id)
}

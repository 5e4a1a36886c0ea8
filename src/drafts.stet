// Polls that the chairs are still writing.
import server/backend { Staff, Tx }
import ../share/paper { Paper }
import ./state { DraftPoll, State }

export mutation add(_: Staff, edit db: State, edit tx: Tx, paper: Paper) -> Text {
  id = tx.new_id()
  db.drafts.insert(id, DraftPoll { paper, saved_at: tx.now })
  id
}

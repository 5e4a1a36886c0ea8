import server/scenarios { TestClient, anonymous }
import ../share/paper { paper_of }
import ./account { signed_in }
import ./main { play }
import ./people { invited }

with scenarios

// The options begin with A to D, which is how the tests' ballots name them.
pub fn outing() -> Paper {
  Paper {
    ..paper_of("Where to?", ["Abbey", "Beach", "Caves", "Docks"]),
    tiebreak_method: :as_listed,
  }
}

pub fn a_b_or_c() -> Paper {
  Paper { ..paper_of("Which?", ["A", "B", "C"]), tiebreak_method: :as_listed }
}

pub fn add_draft(chair: TestClient, asking: Paper) -> ShownDraft {
  chair.send(Server.drafts.one(chair.send(Server.drafts.add(asking))))
}

test "only a chair can see or write a draft" {
  play(() => {
    (draft, (ann, _)) = (add_draft(signed_in("chair"), outing()), invited("ann"))
    editing = Server.drafts.update(draft.id, Edit.of(outing(), outing()))
    expect ann.send(Server.drafts.list()) fails e and e.kind is :forbidden
    expect ann.send(Server.drafts.one(draft.id)) fails e and e.kind is :forbidden
    expect ann.send(Server.drafts.add(outing())) fails e and e.kind is :forbidden
    expect ann.send(editing) fails e and e.kind is :forbidden
    expect ann.send(Server.drafts.delete(Seen.of(draft))) fails e and e.kind is :forbidden
    expect anonymous().send(Server.drafts.add(outing())) fails e and e.kind is :signed_out
  })
}

test "a chair can't overwrite or delete another's edit without seeing it" {
  play(() => {
    (chair, (ann, _)) = (signed_in("chair"), invited("ann", :chair))
    draft = add_draft(chair, outing())
    (hers, theirs) =
      (Paper { ..outing(), question: "Hers?" }, Paper { ..outing(), question: "Theirs?" })
    _ = ann.send(Server.drafts.update(draft.id, Edit.of(draft.paper, hers)))
    expect chair.send(Server.drafts.update(draft.id, Edit.of(draft.paper, theirs))) fails e
      and e.code == "changed_elsewhere"
    expect chair.send(Server.drafts.delete(Seen.of(draft))) fails e
      and e.code == "changed_elsewhere"

    chair.send(Server.drafts.delete(Seen.of(ShownDraft { ..draft, paper: hers })))
    expect ann.send(Server.drafts.list()).is_empty()
  })
}

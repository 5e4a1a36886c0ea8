import server/scenarios { anonymous }
import ./main { play }
import ./helpers/accounts { new_member, signed_in }
import ./helpers/polling { add_draft, outing }

with scenarios

test "only a chair can see or write a draft" {
  play(() => {
    (draft, ann) = (add_draft(signed_in("chair"), outing()), new_member("ann"))
    editing = Server.drafts.update(draft.id, Edit.of(outing(), outing()))
    expect ann.send(Server.drafts.list()) fails e and e.kind is :forbidden
    expect ann.send(Server.drafts.one(draft.id)) fails e and e.kind is :forbidden
    expect ann.send(Server.drafts.add(outing())) fails e and e.kind is :forbidden
    expect ann.send(editing) fails e and e.kind is :forbidden
    expect ann.send(Server.drafts.delete(Seen.of(draft))) fails e and e.kind is :forbidden
    expect anonymous().send(Server.drafts.add(outing())) fails e and e.kind is :signed_out
  })
}

test "a chair can't overwrite or delete another's edit without seeing it" {
  play(() => {
    (chair, ann) = (signed_in("chair"), new_member("ann", :chair))
    draft = add_draft(chair, outing())
    (hers, theirs) =
      (Paper { ..outing(), question: "Hers?" }, Paper { ..outing(), question: "Theirs?" })
    _ = ann.send(Server.drafts.update(draft.id, Edit.of(draft.paper, hers)))
    expect chair.send(Server.drafts.update(draft.id, Edit.of(draft.paper, theirs))) fails e
      and e.code == "changed_elsewhere"
    expect chair.send(Server.drafts.delete(Seen.of(draft))) fails e
      and e.code == "changed_elsewhere"

    chair.send(Server.drafts.delete(Seen.of(ShownDraft { ..draft, paper: hers })))
    expect ann.send(Server.drafts.list()).is_empty()
  })
}

import calls { Edit, Seen }
import server/access_test { Customer }
import server/scenarios { Reply, TestClient, anonymous, wait }
import server/two_worlds
import ../share/paper { paper_of }
import ./chairing
import ./drafts { ShownDraft }
import ./main { play }
import ./people
import ./reminders
import ./helpers/accounts { account_id, as_of_now, joined, managing, new_member, signed_in }
import ./helpers/club { friday_noon }
import ./helpers/polling { add_draft, casting, formal, open_poll, outing, take_back, vote }

// This fails if someone can use what's only for chairs, or see or change what's another's. It finds
// each export by itself.
test "each route keeps users apart" with scenarios {
  set_time_limit(5m)
  access_test.run(play, set_up_users, [
    :shared("/_calls/account/join"),
    :shared("/_calls/reset/*"),
    :shared("/_calls/polls/*"),
    :shared_input("/_calls/voting/*", "poll_id"),
  ])
}

// ## Secrets
// Each of these plays a scene twice, changing only a secret, and fails if any route then sends an
// outsider something different.

test "only a chair can tell what a member's email address is" with scenarios {
  set_time_limit(5m)
  two_worlds.run(play, worlds => {
    (chair, bo) = (signed_in("chair"), new_member("bo"))
    _ = worlds.secretly_either(
      owner: chair,
      outsiders: [bo, anonymous()],
      () => chair.post_call(
        Server.people.invite(as_of_now(chair), "Ann", "ann@example.com", :member)
      ),
      () => chair.post_call(
        Server.people.invite(as_of_now(chair), "Ann", "amy@example.com", :member)
      ),
    )
    try_each_write(chair, bo)
  })
}

test "nobody can tell what another member's ballot says while the poll is open" with scenarios {
  set_time_limit(5m)
  two_worlds.run(
    play,
    worlds => {
      (chair, ann, bo) = (signed_in("chair"), new_member("ann"), new_member("bo"))
      id = open_poll(chair, outing())
      _ = worlds.secretly_either(
        owner: ann,
        outsiders: [copy chair, copy bo, anonymous()],
        () => ann.post_call(casting(ann, id, "A B C D")),
        () => ann.post_call(casting(ann, id, "D")),
      )
      for voter in [copy bo, copy chair] { vote(voter, id, "A") }  // It now has enough to count.
      try_each_write(chair, chair)
    },
    except: ["POST /_calls/chairing/close"],
  )  // Closing is meant to publish the totals.
}

test "nobody can tell what another member's ballot says in an undecided poll" with scenarios {
  set_time_limit(5m)
  two_worlds.run(play, worlds => {
    (chair, ann, bo) = (signed_in("chair"), new_member("ann"), new_member("bo"))
    (by_hand, by_clock) = (open_poll(chair, outing()), open_poll(chair, outing(), Clock.now() + 1m))
    _ = worlds.secretly_either(
      owner: ann,
      outsiders: [copy chair, copy bo],
      () => {
        vote(ann, by_hand, "A B C D")
        ann.post_call(casting(ann, by_clock, "C A B"))
      },
      () => {
        vote(ann, by_hand, "D")
        ann.post_call(casting(ann, by_clock, "B=D"))
      },
    )
    vote(bo, by_clock, "A B C")
    chair.send(Server.chairing.close(by_hand, may_end_undecided: true))
    wait(61s)
    try_each_write(chair, chair)
  })
}

test "nobody can tell who voted, or whose ballot was whose, even after the count" with scenarios {
  set_time_limit(5m)
  two_worlds.run(play, worlds => {
    (chair, ann, bo, cy) =
      (signed_in("chair"), new_member("ann"), new_member("bo"), new_member("cy"))
    (id, still_open) = (open_poll(chair, outing()), open_poll(chair, outing()))
    vote(chair, id, "B")
    _ = worlds.secretly_either(
      owner: ann,
      outsiders: [copy chair, new_member("di")],
      () => {
        vote(ann, id, "A B")
        vote(bo, id, "D C")
        ann.post_call(casting(ann, still_open, "A"))
      },
      () => {
        vote(ann, id, "D C")
        vote(cy, id, "A B")
        bo.post_call(casting(bo, still_open, "A"))
      },
    )
    chair.send(Server.chairing.close(id, may_end_undecided: false))
    try_each_write(chair, chair)
  })
}

test "a chair can't use a reminder to tell whether someone whom they disabled had voted"
    with scenarios {
  set_time_limit(5m)
  two_worlds.run(play, worlds => {
    (chair, ann, bo, dee) =
      (signed_in("chair"), new_member("ann"), new_member("bo"), new_member("dee"))
    (quiet, busy) =
      (open_poll(chair, formal(), friday_noon), open_poll(chair, formal(), friday_noon))
    for voter in [copy chair, copy ann] { vote(voter, busy, "A") }

    // If it's Bo who votes, the busy vote has nobody left to mail.
    _ = worlds.secretly_either(
      owner: bo,
      outsiders: [copy chair],
      () => {
        vote(bo, quiet, "A")
        bo.post_call(casting(bo, busy, "A"))
      },
      () => {
        vote(dee, quiet, "A")
        dee.post_call(casting(dee, busy, "A"))
      },
    )
    chair.send(managing(chair, "dee", :disable))
    for id in [quiet, busy] { chair.send(Server.reminders.send(id)) }
    try_each_write(chair, chair)
  })
}

test "a member can't tell that a reminder was sent to others" with scenarios {
  set_time_limit(5m)
  two_worlds.run(play, worlds => {
    (chair, ann, _) = (signed_in("chair"), new_member("ann"), new_member("bo"))
    id = open_poll(chair, formal(), friday_noon)
    vote(ann, id, "A")
    _ = worlds.secretly(
      owner: chair,
      outsiders: [copy ann],
      () => chair.post_call(Server.reminders.send(id)),
    )
    try_each_write(chair, ann)
  })
}

test "a member can't tell who else is on a roll" with scenarios {
  set_time_limit(5m)
  two_worlds.run(play, worlds => {
    (chair, ann, _, cy) =
      (signed_in("chair"), new_member("ann"), new_member("bo"), new_member("cy"))
    (ann_id, bo_id) = (account_id(chair, "ann"), account_id(chair, "bo"))
    draft = add_draft(chair, formal())
    _ = worlds.secretly_either(
      owner: ann,
      outsiders: [copy cy],
      () => open_without(chair, draft, ann_id),
      () => open_without(chair, draft, bo_id),
    )
    vote(cy, draft.id, "A")
    try_each_write(chair, cy)
  })
}

test "a member can't tell what a draft says" with scenarios {
  set_time_limit(5m)
  two_worlds.run(play, worlds => {
    (chair, bo) = (signed_in("chair"), new_member("bo"))
    _ = worlds.secretly_either(
      owner: chair,
      outsiders: [copy bo, anonymous()],
      () => chair.post_call(Server.drafts.add(outing())),
      () => chair.post_call(Server.drafts.add(paper_of("Raise the dues?", ["Yes", "No"]))),
    )
    try_each_write(chair, bo)
  })
}

// ## Helpers

// The member is left off the roll, but is back in the club afterward.
fn open_without(chair: TestClient, draft: ShownDraft, member_id: Str) -> Reply {
  chair.send(Server.people.set_role(as_of_now(chair), member_id, :waiting))
  chair.send(Server.chairing.open(Seen.of(draft), friday_noon))
  chair.post_call(Server.people.let_in(as_of_now(chair), member_id))
}

// These take what a page has seen, which two_worlds can't make up.
fn try_each_write(chair: TestClient, outsider: TestClient) {
  (draft, spare) = (add_draft(chair, outing()), add_draft(chair, outing()))
  id = open_poll(chair, outing())
  _ = outsider.post_call(Server.drafts.add(outing()))
  _ = outsider.post_call(Server.drafts.update(draft.id, Edit.of(outing(), outing())))
  _ = outsider.post_call(Server.drafts.delete(Seen.of(spare)))
  _ = outsider.post_call(Server.chairing.open(Seen.of(draft), none))
  _ = outsider.post_call(Server.chairing.set_closing_time(id, Seen.of(0), none))
  vote(outsider, id, "A")
  take_back(outsider, id)

  motion = add_draft(chair, formal())
  _ = chair.post_call(Server.chairing.open(Seen.of(motion), friday_noon))
  _ = outsider.post_call(Server.reminders.send(motion.id))
}

// This is called for each of two members, on one server.
fn set_up_users(name: Str) -> Customer {
  (chair, newcomer, signed_out) = (signed_in("chair"), joined("new-{name}"), joined("old-{name}"))
  expect signed_out.post("/_calls/sign_out", "").status() == 204
  (member, leaver) = (new_member(name), new_member("left-{name}", :chair))
  _ = add_draft(chair, paper_of("A draft about {name}", ["Yes", "No"]))
  _ = add_draft(chair, formal())
  vote(member, open_poll(chair, outing(), Clock.now() + 240h), "B A")
  Customer {
    people: [member],
    staff: [copy chair],
    staff_only: [
      "/_calls/people/*", "/_calls/drafts/*", "/_calls/chairing/*", "/_calls/reminders/*",
    ],
    refused: [(signed_out, "/_calls/account/me"), (newcomer, only_for_members)],
    leavers: [(leaver, chair.new_call(managing(chair, "left-{name}", :disable)))],
  }
}

// What a newcomer may use follows `except`, so that a route that's added later is refused too.
const only_for_members =
  "/_calls/* except /_calls/account/* /_calls/reset/* /_calls/session /_calls/sign_out"

// Who is on a formal vote's roll, and what that lets them do.
import calls { Seen }
import tasks
import server/scenarios { checkpoint, kill, start, wait }
import ../share/paper { Paper, paper_of }
import ../share/turnout { Quorum, QuorumBallots }
import ./chairing
import ./drafts
import ./main { play }
import ./polls { ShownRoll }
import ./helpers/accounts { managing, new_member, signed_in }
import ./helpers/club { Club, friday_noon }
import ./helpers/polling { a_b_or_c, add_draft, casting, formal, open_poll, take_back, vote }

with scenarios

const not_on_roll =
  "You can't vote, since you aren't on the roll that was fixed when voting opened."

test "those who come in after a formal vote opens can read it, but only vote in other polls" {
  play(() => {
    club = Club()
    (id, ordinary) = (club.open_vote(), open_poll(club.chair, a_b_or_c()))
    club.manage("fay", :let_in)
    club.manage("gus", :enable)
    for latecomer in [signed_in("fay"), signed_in("gus"), new_member("hal", :chair)] {
      expect latecomer.send(Server.polls.one(id)).roll == ShownRoll { size: 6, has_me: false }
      expect vote(latecomer, id, "A") fails e and e.message == not_on_roll
      expect take_back(latecomer, id) fails e and e.message == not_on_roll
      vote(latecomer, ordinary, "A")
    }

    eve = club.eve_accepts()
    for poll_id in [id, ordinary] { vote(eve, poll_id, "A") }
    expect eve.send(Server.polls.one(id)).roll == ShownRoll { size: 6, has_me: true }
    expect club.shown(id).ballot_count == 1 and club.shown(id).ballots_needed == 4
    expect club.shown(ordinary).ballot_count == 4 and club.shown(ordinary).roll is none
  })
}

test "someone on the roll stays on it, but only votes while they're an enabled member" {
  play(() => {
    club = Club()
    id = club.open_vote()
    club.manage("cy", :make_wait)
    club.manage("dee", :disable)
    kill()
    start([])
    ballot = casting(club.ann, id, "A")
    expect club.cy.send(ballot) fails e and e.kind is :forbidden
    expect club.dee.send(ballot) fails e and e.kind is :signed_out
    expect club.shown(id).roll?.size == 6 and club.shown(id).ballots_needed == 4

    club.manage("cy", :let_in)
    club.manage("dee", :enable)
    for name in ["cy", "dee"] { signed_in(name).send(ballot) }
  })
}

test "someone who is invited afresh is a newcomer, but not someone who is sent a new link" {
  is_withdrawn = each(false, true)
  play(() => {
    club = Club()
    id = club.open_vote()
    if is_withdrawn { club.manage("eve", :withdraw) }
    eve = new_member("eve")
    expect eve.post_call(casting(eve, id, "A")).status() == if is_withdrawn { 403 } else { 200 }
    expect eve.send(Server.polls.one(id)).roll == ShownRoll { size: 6, has_me: not is_withdrawn }
  })
}

test "a formal vote needs the ballots that its quorum comes to" {
  play(() => {
    club = Club()
    quorums: [Quorum] = [:percent(10), :percent(50), :percent(51), :percent(100), :ballots(6)]
    expect quorums.map(quorum => club.shown(club.open_vote(quorum)).ballots_needed)
      == [3, 3, 4, 6, 6]
  })
}

test "a formal vote stays a draft if its roll is too small, or it has no closing time" {
  play(() => {
    club = Club()
    expect club.open_vote(:ballots(7)) fails e
      and e.message
        == "The quorum needs 7 ballots, but the roll would have only 6, so voting hasn't opened."
    expect club.open_vote(closes_at: none) fails e
      and e.message == "A formal vote must have a closing time."
    expect club.chair.send(Server.drafts.list()).size == 2
    expect club.chair.send(Server.polls.overview()).open.is_empty()
  })
}

test "a formal draft with several faults is refused for one at a time, and sends no mail" {
  (twin, past) = ("Ann\u{200c}", friday_noon - 168h)
  (rival, ballots, closes_at, refusal): (Str, QuorumBallots, Moment?, Str) = each(
    (twin, 7, past, "That closing time has already passed. Choose a later one."),
    (twin, 7, none, "Two options have names that look the same. Edit the draft first."),
    (
      "Bo",
      7,
      none,
      "The quorum needs 7 ballots, but the roll would have only 6, so voting hasn't opened.",
    ),
    ("Bo", 4, none, "A formal vote must have a closing time."),
  )
  play(() => {
    (club, since) = (Club(), checkpoint())
    asking = Paper { ..paper_of("Who?", ["Ann", rival]), quorum: :ballots(ballots) }
    expect open_poll(club.chair, asking, closes_at) fails e and e.message == refusal
    wait(1m)
    expect since.outgoing_calls("MAIL").is_empty()
  })
}

test "a club of two can't open a formal vote" {
  play(() => {
    (chair, _) = (signed_in("chair"), new_member("ann"))
    expect open_poll(chair, formal(:percent(each(1, 100))), friday_noon) fails e
      and e.message.starts_with("The quorum needs 3 ballots, but the roll would have only 2")
  })
}

test "someone who is let in as a formal vote opens is counted in its roll just if they can vote" {
  play(() => {
    club = Club()
    (draft, fay) = (add_draft(club.chair, formal()), signed_in("fay"))
    racing = [
      club.chair.new_call(Server.chairing.open(Seen.of(draft), friday_noon)),
      club.chair.new_call(managing(club.chair, "fay", :let_in)),
    ]
    simulate(only: [], () => {
      expect tasks.map_index(2, i => racing[i].send().status()) == [200, 200]
      has_voted = fay.post_call(casting(fay, draft.id, "A")).status() == 200
      expect club.shown(draft.id).roll?.size == if has_voted { 7 } else { 6 }
    })
  })
}

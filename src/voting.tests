import calls { ExportCall }
import tasks
import server/scenarios { TestClient, anonymous, wait }
import ../share/ranking { ranking_of }
import ./main { play }
import ./polls
import ./helpers/accounts { joined, new_member, signed_in }
import ./helpers/polling {
  casting, has_ballot, no_vote_yet, open_poll, outing, take_back, vote, withdrawing,
}

with scenarios

test "a member's new ballot replaces their old one, and nobody else's" {
  play(() => {
    (chair, ann) = (signed_in("chair"), new_member("ann"))
    (id, other_id) = (open_poll(chair, outing()), open_poll(chair, outing()))
    vote(ann, other_id, "D")
    vote(ann, id, "A B")
    expect chair.send(Server.voting.mine(id)).ballot is none
    vote(chair, id, "B")
    vote(ann, id, "C=D A")
    expect has_ballot(ann, id, "C=D A")
      and has_ballot(chair, id, "B")
      and has_ballot(ann, other_id, "D")
    expect ann.send(Server.polls.one(id)).ballot_count == 2

    take_back(ann, id)
    expect ann.send(Server.voting.mine(id)).ballot is none
    expect ann.send(Server.polls.one(id)).ballot_count == 1
  })
}

test "a ballot is refused if it's blank, is for another paper or isn't a member's" {
  play(() => {
    chair = signed_in("chair")
    id = open_poll(chair, outing())
    expect vote(chair, id, "") fails e and e.message == "Rank at least one option."
    for size in [3, 5] {
      expect chair.send(Server.voting.cast(id, Seen.of(no_vote_yet), ranking_of(size, "A"))) fails e
        and e.message == "That ballot doesn't have this poll's options."
    }

    expect joined("mal").send(casting(chair, id, "A")) fails e and e.kind is :forbidden
    expect anonymous().send(casting(chair, id, "A")) fails e and e.kind is :signed_out
    expect chair.send(Server.polls.one(id)).ballot_count == 0
  })
}

test "a ballot that arrives late doesn't undo a newer one" {
  play(() => {
    chair = signed_in("chair")
    id = open_poll(chair, outing())
    delayed = casting(chair, id, "A")
    vote(chair, id, "B")
    expect chair.send(delayed) fails e and e.message == changed_elsewhere
    expect has_ballot(chair, id, "B")
  })
}

type Change = cast_a | cast_b | withdraw
type Changes = List<Change> where it.size <= 5

fn changing(member: TestClient, id: Str, change: Change) -> ExportCall<()> {
  match change {
    :cast_a => casting(member, id, "A")
    :cast_b => casting(member, id, "B")
    :withdraw => withdrawing(member, id)
  }
}

test "no cast or withdrawal is accepted after a later one, whatever that left" (changes: Changes) {
  set_time_limit(5m)
  play(() => {
    chair = signed_in("chair")
    id = open_poll(chair, outing())
    var held_up = List<ExportCall<()>>()
    for change in changes {
      held_up += Change.all.map(other => changing(chair, id, other))
      chair.send(changing(chair, id, change))
      for call in held_up {
        expect chair.send(call) fails e and e.message == changed_elsewhere
      }
    }
  })
}

test "a ballot can be changed until the closing time, and not after" {
  play(() => {
    chair = signed_in("chair")
    id = open_poll(chair, outing(), Clock.now() + 10m)
    wait(595s)
    vote(chair, id, "A")
    wait(5s)
    expect vote(chair, id, "B") fails e and e.message == "Voting has closed, so that wasn't saved."
    expect take_back(chair, id) fails e and e.message == "Voting has closed, so that wasn't saved."
    expect has_ballot(chair, id, "A")
  })
}

test "members who each send several ballots at once end up with one each" {
  play(() => {
    id = open_poll(signed_in("chair"), outing())
    voters = ["ann", "bo", "cy"].map(name => new_member(name))
    ballots = ["A", "B"].map(ballot => casting(voters[0], id, ballot))
    simulate(only: [], () => {
      replies = tasks.map_index(6, i => voters[i / 2].post_call(ballots[i % 2]))
      expect replies.count(reply => reply.status() == 200) == 3
      expect voters[0].send(Server.polls.one(id)).ballot_count == 3
    })
  })
}

test "a ballot is saved once, even if the server crashes or its disk fails" {
  play(() => {
    chair = signed_in("chair")
    id = open_poll(chair, outing())
    (same_call, ballot) = (chair.with_header("idempotency-key", "first"), casting(chair, id, "B A"))
    _ = simulate(() => same_call.post_call(ballot))
    same_call.send(ballot)
    expect has_ballot(chair, id, "B A") and chair.send(Server.polls.one(id)).ballot_count == 1
  })
}

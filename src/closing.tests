import calls { ExportCall }
import tasks
import server/scenarios { kill, start, wait }
import ../share/ranking { Ranking, plain_votes, ranking_of }
import ../share/victories { Victory }
import ./chairing
import ./main { play }
import ./polls
import ./voting
import ./helpers/accounts { managing, new_member, signed_in }
import ./helpers/polling {
  add_indifferent_voters, casting, open_poll, order_for, outing, rescheduling, take_back, vote,
  withdrawing,
}

with scenarios

const too_late = "Voting has closed, so that wasn't saved."

test "only a chair can close a poll, and the result counts each member's latest ballot" {
  play(() => {
    (chair, ann, bo) = (signed_in("chair"), new_member("ann"), new_member("bo"))
    id = open_poll(chair, outing())
    vote(bo, open_poll(chair, outing()), "A")
    for ballot in ["A", "A B", "D C B"] { vote(ann, id, ballot) }
    vote(bo, id, "A")
    take_back(bo, id)
    add_indifferent_voters(id, 2)
    expect ann.send(Server.chairing.close(id, may_end_undecided: true)) fails e
      and e.kind is :forbidden
    expect order_for(chair, id).is_empty()

    chair.send(Server.chairing.close(id, may_end_undecided: true))
    expect order_for(bo, id) == [3, 2, 1, 0]
  })
}

test "nothing changes a poll that has closed, even after a restart" {
  play(() => {
    chair = signed_in("chair")
    id = open_poll(chair, outing(), Clock.now() + 10m)
    vote(chair, id, "B")
    add_indifferent_voters(id, each(0, 2))
    chair.send(Server.chairing.close(id, may_end_undecided: true))
    closed = chair.send(Server.polls.one(id))
    kill()
    start([])
    reopening = rescheduling(chair, id, Clock.now() + 1h)
    expect vote(chair, id, "C") fails e and e.message == too_late
    expect take_back(chair, id) fails e and e.message == too_late
    expect chair.send(reopening) fails e and e.message == too_late
    chair.send(Server.chairing.close(id, may_end_undecided: true))
    wait(11m)
    expect chair.send(Server.polls.one(id)) == closed
  })
}

test "a poll closes at its closing time, even if the server is down then" {
  play(() => {
    (chair, deadline) = (signed_in("chair"), Clock.now() + 10m)
    id = open_poll(chair, outing(), deadline)
    vote(chair, id, "C")
    add_indifferent_voters(id, 2)
    is_down = each(false, true)
    if is_down { kill() }
    wait(15m)
    if is_down { start([]) }
    wait(1s)
    expect order_for(chair, id) == [2, 0, 1, 3]
    expect chair.send(Server.polls.one(id)).result?.closed_at == deadline
  })
}

test "a chair can move the closing time, but not into the past or over another's change" {
  play(() => {
    (chair, ann, first) = (signed_in("chair"), new_member("ann"), Clock.now() + 10m)
    id = open_poll(chair, outing(), first)
    postponing = rescheduling(chair, id, first + each(1h, 2_000_000h))
    expect chair.send(rescheduling(chair, id, first - 1h)) fails e
      and e.message.contains("already passed")
    expect ann.send(postponing) fails e and e.kind is :forbidden
    removing = rescheduling(chair, id, none)
    chair.send(postponing)
    expect chair.send(removing) fails e and e.code == "changed_elsewhere"
    wait(15m)
    vote(ann, id, "A")
  })
}

type Days = Int where 1 <= it <= 2
type Reschedulings = List<Days?> where it.size <= 5

test "no closing time is accepted after a later one, whatever that was" (choices: Reschedulings) {
  set_time_limit(5m)
  play(() => {
    (chair, today) = (signed_in("chair"), Clock.now())
    id = open_poll(chair, outing())
    var held_up = List<ExportCall<()>>()
    for choice in choices {
      held_up.push(rescheduling(chair, id, today + 1h))
      chair.send(rescheduling(chair, id, choice.map(days => today + 24h * days)))
      for call in held_up {
        expect chair.send(call) fails e and e.code == "changed_elsewhere"
      }
    }
  })
}

test "a poll whose closing time was removed stays open" {
  play(() => {
    (chair, deadline) = (signed_in("chair"), Clock.now() + 10m)
    id = open_poll(chair, outing(), deadline)
    chair.send(rescheduling(chair, id, none))
    wait(15m)
    vote(chair, id, "A")
    expect chair.send(Server.polls.one(id)).result is none
  })
}

test "a ballot still counts if its voter is disabled" {
  play(() => {
    (chair, ann) = (signed_in("chair"), new_member("ann"))
    id = open_poll(chair, outing())
    vote(ann, id, "D")
    add_indifferent_voters(id, 2)
    chair.send(managing(chair, "ann", :disable))
    chair.send(Server.chairing.close(id, may_end_undecided: true))
    expect order_for(chair, id) == [3, 0, 1, 2]
  })
}

test "a ballot that races the closing is either counted or refused" {
  play(() => {
    chair = signed_in("chair")
    id = open_poll(chair, outing())
    add_indifferent_voters(id, 3)
    (voters, ballot) = (["ann", "bo", "cy"].map(name => new_member(name)), casting(chair, id, "D"))
    simulate(only: [], () => {
      replies = tasks.map_index(4, i => {
        if i < 3 {
          voters[i].post_call(ballot)
        } else {
          chair.post_call(Server.chairing.close(id, may_end_undecided: true))
        }
      })

      accepted = replies[..3].count(reply => reply.status() == 200)
      expect replies.count(reply => reply.contains("Voting has closed")) == 3 - accepted
      expect chair.send(Server.polls.one(id)).result?.outcome?.steps[0].victory.votes_for
        == accepted
    })
  })
}

test "a withdrawal that races the closing never leaves a poll undecided without a warning" {
  play(() => {
    (chair, ann) = (signed_in("chair"), new_member("ann"))
    id = open_poll(chair, outing())
    add_indifferent_voters(id, 2)
    vote(ann, id, "D")
    racing = [
      ann.new_call(withdrawing(ann, id)),
      chair.new_call(Server.chairing.close(id, may_end_undecided: false)),
    ]
    simulate(only: [], () => {
      accepted = tasks.map_index(2, i => racing[i].send().status() == 200)
      expect accepted[0] != accepted[1]
      expect (chair.send(Server.polls.one(id)).result is none) == accepted[0]
      expect (order_for(chair, id) == [3, 0, 1, 2]) == accepted[1]
    })
  })
}

// ## Generated polls

// With so few of each, a voter often replaces a ballot, and two often cast the same one.
type Voter = ann | bo | cy

table Choice | ballot: Str {
  in_order   | "A B C D"
  with_tie   | "C B=D"
  just_one   | "D"
}

type Action = cast(Voter, Choice) | withdraw(Voter) | crash | close
type Actions = List<Action> where it.size <= 12
type Bystanders = Int where 0 <= it <= 3

test "the result agrees with a plain list of each member's last ballot before closing" (
  actions: Actions,
  indifferent: Bystanders,
) {
  set_time_limit(5m)
  play(() => {
    chair = signed_in("chair")
    (id, members) = (open_poll(chair, outing()), Voter.all.map(voter => new_member(voter.name)))
    add_indifferent_voters(id, indifferent)
    var latest: List<Ranking?> = [none, none, none], is_open = true
    for action in actions + [Action.close] {
      match action {
        :cast(voter, choice) if is_open => {
          vote(members[Int(voter)], id, choice.ballot)
          latest[Int(voter)] = ranking_of(4, choice.ballot)
        }
        :withdraw(voter) if is_open => {
          take_back(members[Int(voter)], id)
          latest[Int(voter)] = none
        }
        :cast(voter, choice) => {
          expect vote(members[Int(voter)], id, choice.ballot) fails e and e.message == too_late
        }
        :withdraw(voter) => {
          expect take_back(members[Int(voter)], id) fails e and e.message == too_late
        }
        :crash => {
          kill()
          start([])
        }
        :close => {
          chair.send(Server.chairing.close(id, may_end_undecided: true))
          is_open = false
        }
      }

      expect (chair.send(Server.polls.one(id)).result is none) == is_open
    }

    expect members.map(member => member.send(Server.voting.mine(id)).ballot?.ranking) == latest
    (shown, ballots) = (chair.send(Server.polls.one(id)), latest.filter_map(ballot => ballot))
    steps = shown.result?.outcome?.steps else []
    expect shown.ballot_count == ballots.size + indifferent
    if shown.ballot_count < 3 {
      expect shown.result?.outcome is none
    } else {
      expect steps.size == 6
    }

    for step in steps {
      Victory { winner, loser, votes_for, votes_against } = step.victory
      expect votes_for == plain_votes(ballots, winner, loser)
      expect votes_against == plain_votes(ballots, loser, winner)
    }
  })
}

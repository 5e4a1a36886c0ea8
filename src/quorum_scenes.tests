// When a formal vote may close, and whether it's then counted.
import tasks
import server/scenarios { kill, start, wait }
import ../share/turnout { why_it_stays_open }
import ../share/victories { describe }
import ./chairing
import ./main { play }
import ./helpers/club { Club, friday_noon }
import ./helpers/polling { casting, order_for, rescheduling, vote }

with scenarios

test "a formal vote that's short of its quorum ends undecided, even if the server is down" {
  is_down = each(false, true)
  play(() => {
    club = Club()
    id = club.open_vote(closes_at: Clock.now() + 10m)
    club.cast(id, ["A B C", "A B C", "B C A"])
    if is_down { kill() }
    wait(11m)
    if is_down { start([]) }
    wait(1s)
    expect club.shown(id).result is some(closed) and closed.outcome is none
  })
}

test "a ballot counts toward the quorum even if its voter is then disabled" {
  play(() => {
    club = Club()
    id = club.open_vote(closes_at: Clock.now() + 10m)
    club.cast(id, ["A B C", "A B C", "B C A", "C A B"])
    club.manage("dee", :disable)
    wait(11m)
    shown = club.shown(id)
    expect shown.ballot_count == 4 and shown.roll?.size == 6
    expect (shown.result?.outcome?.steps else []).map(step => describe(step.victory))
      == ["BC 3-1", "AB 3-1", "AC 2-2"]
    expect order_for(club.ann, id) == [0, 1, 2]
  })
}

test "a formal vote's closing time can be moved later, but not brought forward or removed" {
  play(() => {
    club = Club()
    (id, chair) = (club.open_vote(), club.chair)
    too_soon = "A formal vote's closing time can be moved later, but not brought forward."
    expect chair.send(rescheduling(chair, id, friday_noon - 24h)) fails e and e.message == too_soon
    expect chair.send(rescheduling(chair, id, none)) fails e
      and e.message == "A formal vote must have a closing time."
    for later in [0h, 24h] { chair.send(rescheduling(chair, id, friday_noon + later)) }
    expect chair.send(rescheduling(chair, id, friday_noon)) fails e and e.message == too_soon
    expect club.shown(id).closes_at == friday_noon + 24h
  })
}

test "a chair can close a formal vote only if it's short of its quorum, or everyone has voted" {
  set_time_limit(5m)
  (ballot_count, was_warned) = (each(0, 3, 4, 5, 6), each(false, true))
  play(() => {
    club = Club()
    id = club.open_vote()
    voters = [club.ann, club.bo, club.cy, club.dee, club.chair, club.eve_accepts()]
    for voter in voters[..ballot_count] { vote(voter, id, "B") }
    reply = club.chair.post_call(Server.chairing.close(id, was_warned))
    closed = club.shown(id).result
    match ballot_count {
      6 => { expect closed?.outcome?.order == [1, 0, 2] }
      4 | 5 => { expect closed is none and reply.contains(why_it_stays_open) }
      _ if was_warned => { expect closed is not none and closed?.outcome is none }
      _ => {
        expect closed is none and reply.contains("would leave it undecided")
      }
    }
  })
}

test "disabling those who haven't voted doesn't let a chair close a formal vote" {
  play(() => {
    club = Club()
    id = club.open_vote()
    for voter in [club.ann, club.bo, club.cy, club.chair] { vote(voter, id, "A") }
    club.manage("dee", :disable)
    club.manage("eve", :withdraw)
    expect club.chair.send(Server.chairing.close(id, may_end_undecided: true)) fails e
      and e.message == why_it_stays_open
  })
}

test "if the ballot that would make the quorum races the closing, just one is accepted" {
  play(() => {
    club = Club()
    id = club.open_vote()
    club.cast(id, ["A", "A", "B"])
    racing = [
      club.dee.new_call(casting(club.dee, id, "C")),
      club.chair.new_call(Server.chairing.close(id, may_end_undecided: true)),
    ]
    simulate(only: [], () => {
      accepted = tasks.map_index(2, i => racing[i].send().status() == 200)
      expect accepted[0] != accepted[1]
      expect (club.shown(id).result is none) == accepted[0] and order_for(club.ann, id).is_empty()
    })
  })
}

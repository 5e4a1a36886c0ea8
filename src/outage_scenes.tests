// What becomes of an invitation when the relay or the server fails.
import server/scenarios {
  Behavior, checkpoint, kill, move_clock, set_peer, set_peer_behavior, start, wait,
}
import ./main { play }
import ./helpers/accounts {
  ask_for_link, choose_password, link_is_spent, managing, signed_in, signed_in_by_link,
}
import ./helpers/club { Club }
import ./helpers/inbox { codes_for, recipients }
import ./helpers/polling { vote }

with scenarios

test "an invitation goes after a long outage, and its link then works for days, and expires" {
  set_time_limit(5m)
  (outage, is_used) = (each(80h, 240h), each(true, false))
  play(() => {
    (club, since) = (Club(), checkpoint())
    set_peer("smtp", :down)
    for name in ["hal", "ida"] { club.manage(name, :invite_as_chair) }
    club.manage("ida", :withdraw)
    id = club.open_vote(:ballots(4), Clock.now() + 504h)
    kill()
    start([])
    wait(outage)
    set_peer("smtp", :ok)
    wait(2h)
    expect recipients(since).has("hal") and codes_for("hal", since).size == 1
    expect since.outgoing_calls("MAIL ida@example.com").is_empty()

    code = codes_for("hal", since)[0]
    if is_used {
      wait(72h)
      vote(signed_in_by_link("hal", code), id, "A")
    } else {
      wait(190h)
      expect choose_password(code) fails e and e.message == link_is_spent
    }

    expect codes_for("hal", since).size == 1
  })
}

// These fall on each side of the three days that the library tries a mail for, and of a link's
// week.
table Spell      | length: Duration {
  minutes        | 15m
  most_of_a_day  | 23h
  days           | 80h
  most_of_a_week | 160h
  over_a_week    | 240h
}

type Mishap = time_passes(Spell) | server_stops(Spell) | machine_sleeps(Spell) | hal_asks_for_link
type Mishaps = List<Mishap> where it.size <= 4

// The relay comes back at the end of the last mishap, before the server has noticed any time pass.
fn suffer_outage(mishaps: [Mishap]) {
  for i, mishap in mishaps {
    wait(5s)
    match mishap {
      :time_passes(spell) => wait(spell.length)
      :server_stops(spell) => {
        kill()
        wait(spell.length)
        if i == mishaps.size - 1 { set_peer("smtp", :ok, optional: true) }
        start([])
      }
      :machine_sleeps(spell) => move_clock(spell.length)
      :hal_asks_for_link => ask_for_link("hal")
    }
  }

  set_peer("smtp", :ok, optional: true)
  wait(2h)
}

test "an invitation goes once, with days left on its link, whatever happens in an outage" (
  mishaps: Mishaps,
  is_resent: Bool,
) {
  set_time_limit(5m)
  play(() => {
    chair = signed_in("chair")
    if is_resent {
      chair.send(managing(chair, "hal", :invite_as_chair))
      wait(1m)
    }

    since = checkpoint()
    set_peer("smtp", :down, optional: true)
    chair.send(managing(chair, "hal", if is_resent { :resend } else { :invite_as_chair }))
    suffer_outage(mishaps)
    codes = codes_for("hal", since)
    expect codes.size == 1
    wait(72h)
    expect choose_password(codes[0]) succeeds
  })
}

test "an invitation that was delivered expires, whatever happens in an outage afterward" (
  mishaps: Mishaps,
) {
  set_time_limit(5m)
  play(() => {
    (chair, since) = (signed_in("chair"), checkpoint())
    chair.send(managing(chair, "hal", :invite_as_chair))
    wait(15m)
    set_peer("smtp", :down, optional: true)
    suffer_outage(mishaps)
    wait(168h - 2h)
    expect not codes_for("hal", since).is_empty()
    for code in codes_for("hal", since) { expect choose_password(code) fails _ }
  })
}

test "an invitation that the relay refuses for good isn't tried again" {
  play(() => {
    (chair, since) = (signed_in("chair"), checkpoint())
    set_peer_behavior("smtp", Behavior { response: :status(550), path: "hal@example.com" })
    chair.send(managing(chair, "hal", :invite_as_chair))
    wait(5s)
    set_peer_behavior("smtp", Behavior { path: "hal@example.com" }, optional: true)
    wait(50h)
    expect codes_for("hal", since).is_empty()
  })
}

test "an invitation that's held up still goes after a disabling, unless it was tried meanwhile" {
  (disabled_for, expected) = each((0s, 1), (2h, 0), (50h, 0))
  play(() => {
    (chair, since) = (signed_in("chair"), checkpoint())
    set_peer("smtp", :down)
    chair.send(managing(chair, "hal", :invite_as_chair))
    wait(5h)
    chair.send(managing(chair, "hal", :disable))
    wait(disabled_for)
    chair.send(managing(chair, "hal", :enable))
    suffer_outage([:time_passes(:days)])
    expect codes_for("hal", since).size == expected
  })
}

test "a resend isn't lost if the first link reaches the relay just after it" {
  play(() => {
    (chair, since) = (signed_in("chair"), checkpoint())
    set_peer_behavior("smtp", Behavior { delay: 10s })
    chair.send(managing(chair, "hal", :invite_as_chair))
    wait(2s)
    set_peer("smtp", :down)
    chair.send(managing(chair, "hal", :resend))
    suffer_outage([:time_passes(:over_a_week)])
    codes = codes_for("hal", since)
    expect codes.size == 2
    expect choose_password(codes[0]) fails _
    expect choose_password(codes[1]) succeeds
  })
}

test "an invitee gets a link that works, whatever fails as they're invited" {
  set_time_limit(5m)
  play(() => {
    (chair, since) = (signed_in("chair"), checkpoint())
    (inviting, same_call) =
      (managing(chair, "hal", :invite_as_chair), chair.with_header("idempotency-key", "first"))
    simulate(() => {
      _ = same_call.post_call(inviting)
      wait(1s)
    })

    same_call.send(inviting)
    wait(2h)
    codes = codes_for("hal", since)
    wait(72h)
    expect codes_for("hal", since) == codes
    expect choose_password(codes[codes.size - 1]) succeeds
  })
}

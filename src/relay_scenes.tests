// What becomes of a formal vote's mail when the relay or the server fails.
import calls { Seen }
import server/scenarios { Behavior, checkpoint, kill, set_peer, set_peer_behavior, start, wait }
import ./chairing
import ./main { play }
import ./reminders
import ./helpers/club { Club, friday_noon, the_roll, under_way }
import ./helpers/inbox { mailed_to, recipients }
import ./helpers/polling { add_draft, figure, formal, rescheduling, send_reminder, take_back, vote }

with scenarios

test "each notice goes once the relay is back, even after a restart and four days" {
  set_time_limit(5m)
  play(() => {
    (club, since) = (Club(), checkpoint())
    set_peer("smtp", :down)
    club.cast(club.open_vote(), ["A"])
    kill()
    start([])
    wait(each(1m, 96h))
    set_peer("smtp", :ok)
    wait(15m)
    expect mailed_to(since).contains("A formal vote has opened")
  })
}

test "if the vote has closed by the time the relay is back, only the record goes" {
  play(() => {
    (club, since) = (Club(), checkpoint())
    set_peer("smtp", :down)
    id = club.open_vote(closes_at: Clock.now() + 1m)
    club.chair.send(rescheduling(club.chair, id, Clock.now() + 2m))
    if each(false, true) {
      club.chair.send(Server.chairing.close(id, may_end_undecided: true))
    }

    kill()
    wait(3m)
    set_peer("smtp", :ok)
    start([])
    wait(15m)
    expect mailed_to(since).contains("This formal vote has closed.")
  })
}

test "late mail gives the current closing time, and skips someone who was disabled meanwhile" {
  play(() => {
    (club, since) = (Club(), checkpoint())
    set_peer("smtp", :down)
    id = club.open_vote()
    for later in [1h, 24h] {
      club.chair.send(rescheduling(club.chair, id, friday_noon + later))
    }

    club.manage("dee", :disable)
    set_peer("smtp", :ok)
    wait(15m)
    expect recipients(since)
      == the_roll.filter(name => name != "dee").flat_map(name => List.filled(3, name))
    expect since.outgoing_calls("MAIL")
      .all(it => it.body.contains("Closes: Saturday, March 6, 2027, 12:00 UTC"))
  })
}

test "mail waits while the server runs with no mail set up" {
  play(() => {
    club = Club()
    id = club.open_vote()
    wait(5s)
    since = checkpoint()
    start(["MAIL_FROM="])
    club.chair.send(Server.chairing.close(id, may_end_undecided: true))
    wait(1m)
    start(["MAIL_FROM=app@example.com"])
    expect mailed_to(since).contains("This formal vote has closed.")
  })
}

test "if the relay refuses one address for good, the others get their mail" {
  play(() => {
    (club, since) = (Club(), checkpoint())
    set_peer_behavior("smtp", Behavior { response: :status(550), path: "bo@example.com" })
    _ = club.open_vote()
    wait(5s)
    others = the_roll.filter(name => name != "bo")
    expect recipients(since) == others

    set_peer_behavior("smtp", Behavior { path: "bo@example.com" }, optional: true)
    wait(30m)
    expect recipients(since) == others  // Bo's isn't tried again.
  })
}

test "everyone gets a notice, whatever fails as the vote opens" {
  set_time_limit(5m)
  play(() => {
    (club, since) = (Club(), checkpoint())
    opening = Server.chairing.open(Seen.of(add_draft(club.chair, formal())), friday_noon)
    same_call = club.chair.with_header("idempotency-key", "first")
    simulate(() => {
      _ = same_call.post_call(opening)
      wait(1s)
    })

    same_call.send(opening)
    wait(30m)
    expect Set.of(recipients(since)) == Set.of(the_roll)
  })
}

// ## Reminders

test "someone who votes during an outage isn't reminded, and nobody is if the vote closes" {
  closes_first = each(false, true)
  play(() => {
    (club, id) = under_way()
    club.cast(id, ["A", "B"])
    since = checkpoint()
    set_peer("smtp", :down)
    send_reminder(club.chair, id)
    expect figure(club.chair, id) == "4 people"
    vote(club.cy, id, "C")
    kill()
    start([])
    if closes_first {
      club.chair.send(Server.chairing.close(id, may_end_undecided: true))
    }

    set_peer("smtp", :ok)
    wait(15m)
    if closes_first {
      expect mailed_to(since).contains("This formal vote has closed.")
    } else {
      expect mailed_to(since, ["chair", "dee", "eve"]).contains("you have no ballot in")
    }

    expect figure(club.chair, id) == "4 people"
  })
}

test "a late reminder gives the current closing time, and skips someone who was disabled meanwhile" {
  play(() => {
    (club, id) = under_way()
    club.cast(id, ["A", "B"])
    since = checkpoint()
    set_peer("smtp", :down)
    send_reminder(club.chair, id)
    wait(1m)
    club.chair.send(rescheduling(club.chair, id, friday_noon + 24h))
    club.manage("dee", :disable)
    take_back(club.ann, id)  // Hers was dropped when it was tried, since she had a ballot in.
    set_peer("smtp", :ok)
    wait(15m)
    mails = since.outgoing_calls("MAIL").filter(it => it.body.contains("you have no ballot in"))
    expect mails.map(it => it.header("to").replace("@example.com", "")).sorted()
      == ["chair", "cy", "eve"]
    expect mails.all(it => it.body.contains("Closes: Saturday, March 6, 2027, 12:00 UTC"))
  })
}

test "just those with no ballot in are reminded, whatever fails as it's sent" {
  set_time_limit(5m)
  play(() => {
    (club, id) = under_way()
    club.cast(id, ["A", "B"])
    (since, same_call) = (checkpoint(), club.chair.with_header("idempotency-key", "first"))
    simulate(() => {
      _ = same_call.post_call(Server.reminders.send(id))
      wait(1s)
    })

    send_reminder(same_call, id)
    wait(30m)
    expect Set.of(recipients(since)) == Set.of(the_roll[2..])
    expect figure(club.chair, id) == "4 people"
  })
}

import server/scenarios { checkpoint, kill, start, wait }
import ../share/paper { Paper }
import ./chairing
import ./main { play }
import ./state { sample_state }
import ./helpers/accounts { Step, new_member }
import ./helpers/club { Club, friday_noon, the_roll }
import ./helpers/inbox { mailed_to }
import ./helpers/polling { a_b_or_c, formal, open_poll, rescheduling }

with scenarios

test "the roll gets a notice and a record, and nobody who came in later does" {
  play(() => {
    (club, opening) = (Club(), checkpoint())
    id = club.open_vote()
    notice = mailed_to(opening)
    expect notice.contains(
      "Closes: Friday, March 5, 2027, 12:00 UTC\nOn the roll: 6\nBallots needed: 4\n"
    )
    expect notice.contains("\nhttps://app.example/polls/{id}\n")

    club.manage("fay", :let_in)
    club.manage("gus", :enable)
    (_, closing) = (new_member("hal"), checkpoint())
    club.cast(id, ["A", "A", "B"])
    club.chair.send(Server.chairing.close(id, may_end_undecided: true))
    record = mailed_to(closing)
    expect record.contains("Closed: Monday, March 1, 2027, 09:00 UTC (early, by a chair)")
    expect record.contains("It's undecided")
  })
}

test "no mail goes about an ordinary poll, or a formal vote that doesn't open" {
  play(() => {
    (club, since) = (Club(), checkpoint())
    id = open_poll(club.chair, a_b_or_c(), friday_noon)
    club.chair.send(rescheduling(club.chair, id, friday_noon + 1h))
    club.chair.send(Server.chairing.close(id, may_end_undecided: true))
    _ = open_poll(club.chair, a_b_or_c(), Clock.now() + 10s)
    expect club.open_vote(:ballots(7)) fails _
    wait(1m)
    expect since.outgoing_calls("MAIL").is_empty()
  })
}

test "an undecided vote's record has no order, even if the server was down at the closing time" {
  is_down = each(false, true)
  play(() => {
    club = Club()
    id = club.open_vote(closes_at: Clock.now() + 10m)
    club.cast(id, ["A B C", "A B C", "B C A"])
    wait(5s)
    since = checkpoint()
    if is_down { kill() }
    wait(15m)
    if is_down { start([]) }
    expect mailed_to(since) == """
      Question: Which?

      This formal vote has closed.

      Opened: Monday, March 1, 2027, 09:00 UTC
      Closed: Monday, March 1, 2027, 09:10 UTC (at its closing time)
      On the roll: 6
      Ballots needed: 4
      Ballots cast: 3

      It's undecided, since it didn't meet its quorum.

      The vote's page:
      https://app.example/polls/{id}

      """
  })
}

test "no record goes to someone who has been disabled, sent back to wait or uninvited" {
  (leaver, step) = each(("dee", Step.disable), ("cy", Step.make_wait), ("eve", Step.withdraw))
  play(() => {
    club = Club()
    id = club.open_vote(closes_at: Clock.now() + 10m)
    club.cast(id, ["A B C", "A B C", "B C A", "C A B"])
    club.manage(leaver, step)
    if step is :withdraw { _ = new_member(leaver) }
    wait(5s)
    since = checkpoint()
    wait(10m)
    expect mailed_to(since, the_roll.filter(name => name != leaver)).contains(
      "On the roll: 6\nBallots needed: 4\nBallots cast: 4\n\nFinal order:\n1. A\n2. B\n3. C\n"
    )
  })
}

test "the roll is told of a new closing time, but not of the same one or a refused one" {
  play(() => {
    club = Club()
    (id, chair) = (club.open_vote(), club.chair)
    wait(5s)
    since = checkpoint()
    expect chair.send(rescheduling(chair, id, friday_noon - 24h)) fails _
    for later in [0h, 24h] { chair.send(rescheduling(chair, id, friday_noon + later)) }
    expect mailed_to(since)
      .contains("closing time has changed.\n\nCloses: Saturday, March 6, 2027, 12:00 UTC\n")
  })
}

test "with no mail set up, only an ordinary poll opens" {
  play(() => {
    club = Club()
    start([each("SMTP=", "MAIL_FROM=", "SITE_URL=")])
    expect club.open_vote() fails e
      and e.message == "A formal vote needs notice by mail, and this site can't send email yet."
    expect open_poll(club.chair, a_b_or_c()) succeeds
  })
}

test "a notice reaches an address that isn't ASCII, whatever is in the question" {
  play(() => {
    club = Club()
    club.manage("zoë", :invite_as_chair)
    wait(5s)
    since = checkpoint()
    _ = open_poll(club.chair, Paper { ..formal(), question: "Café\r\nor\u{0}pub?" }, friday_noon)
    expect mailed_to(since, the_roll + ["zoë"]).starts_with("Question: Café or pub?\n")
  })
}

test "a reminder is only for someone on the roll with no ballot in, while the vote is open" {
  (db, people) = (sample_state(), ["bo", "cy", "di", "ed", "ann", "stranger"])
  (id, elapsed, expected): (Str, Duration, Str) =
    each(("3 of 5", 1h - 1ms, "ed ann"), ("3 of 5", 1h, ""), ("5 of 5", 0h, ""), ("open", 0h, ""))
  now = Moment.epoch() + elapsed
  expect people.filter(name => bulletin_for(db, name, id, :reminding, now) is not none).join(" ")
    == expected
}

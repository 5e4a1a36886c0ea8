import tasks
import server/scenarios { checkpoint, kill, start, wait }
import ./main { play }
import ./helpers/accounts { Step, new_member }
import ./helpers/club { the_roll, under_way }
import ./helpers/inbox { mailed_to, recipients }
import ./helpers/polling {
  a_b_or_c, add_draft, figure, formal, open_poll, send_reminder, take_back, vote,
}

with scenarios

pub const too_soon = "This vote has had a reminder in the last 24 hours, so that one wasn't sent."
pub const nobody = "There's nobody to remind. Everyone on the roll has voted or left the club."

test "a chair reminds those with no ballot in, and a member can't, or see that they did" {
  play(() => {
    (club, id) = under_way()
    club.cast(id, ["A", "B"])
    since = checkpoint()
    expect send_reminder(club.ann, id) fails e and e.kind is :forbidden
    send_reminder(club.chair, id)
    mail = mailed_to(since, ["chair", "cy", "dee", "eve"])
    expect mail.starts_with("Question: Which?\n")
    expect mail.contains("Closes: Friday, March 5, 2027, 12:00 UTC\nBallots needed: 4\n")
    expect mail.contains("\nhttps://app.example/polls/{id}\n")
    expect figure(club.chair, id) == "4 people" and figure(club.ann, id) is none
  })
}

test "someone who withdrew gets the same words, and the figure never changes" {
  play(() => {
    (club, id) = under_way(Clock.now() + 10m)
    club.cast(id, ["A", "A", "B", "B", "C"])
    take_back(club.bo, id)
    since = checkpoint()
    send_reminder(club.chair, id)
    _ = mailed_to(since, ["bo", "eve"])
    shown = club.shown(id).reminder
    expect figure(club.chair, id) == "2 people"

    vote(club.bo, id, "A")
    kill()
    start([])
    expect club.shown(id).reminder == shown
    wait(10m)
    expect club.shown(id).result is not none and club.shown(id).reminder == shown
  })
}

test "of two chairs who press at once, one is refused, and another vote has its own reminder" {
  play(() => {
    (club, id) = under_way()
    club.manage("ann", :make_chair)
    (other_id, chairs) = (club.open_vote(), [club.chair, club.ann])
    wait(5s)
    since = checkpoint()
    racing = chairs.map(chair => chair.new_call(Server.reminders.send(id)))
    simulate(only: [], () => {
      replies = tasks.map_index(2, i => racing[i].send())
      expect replies.count(it => it.status() == 200) == 1
      expect replies.count(it => it.contains(too_soon)) == 1
      _ = mailed_to(since)
    })

    later = checkpoint()
    send_reminder(club.ann, other_id)
    expect mailed_to(later).contains(other_id)
  })
}

test "with nobody to remind, it doesn't count as a reminder" {
  play(() => {
    (club, id) = under_way()
    club.cast(id, ["A", "A", "B", "B", "C"])
    vote(club.eve_accepts(), id, "A")
    since = checkpoint()
    expect send_reminder(club.chair, id) fails e and e.message == nobody
    wait(1m)
    expect recipients(since).is_empty() and figure(club.chair, id) is none

    take_back(club.cy, id)
    send_reminder(club.chair, id)
    _ = mailed_to(since, ["cy"])
    expect figure(club.chair, id) == "1 person"
  })
}

test "there's no reminder for an ordinary poll, a draft or a vote that has closed" {
  play(() => {
    // The store times a change in whole milliseconds, so the deadline is in those too.
    deadline = Moment.epoch() + Duration.from_ms(Clock.now().ms()) + 10m
    (club, id) = under_way(deadline)
    since = checkpoint()
    expect send_reminder(club.chair, open_poll(club.chair, a_b_or_c())) fails e
      and e.message == "Only a formal vote can have a reminder."
    expect send_reminder(club.chair, add_draft(club.chair, formal()).id) fails e
      and e.kind is :not_found

    wait(deadline - Clock.now())
    expect send_reminder(club.chair, id) fails e and e.message.starts_with("Voting has closed")
    expect mailed_to(since).contains("This formal vote has closed.")
  })
}

test "with no mail set up, a reminder is refused, and doesn't use up the 24 hours" {
  play(() => {
    (club, id) = under_way()
    since = checkpoint()
    start(["MAIL_FROM="])
    expect send_reminder(club.chair, id) fails e
      and e.message == "A reminder goes by mail, and this site can't send email yet."
    start(["MAIL_FROM=app@example.com"])
    send_reminder(club.chair, id)
    _ = mailed_to(since)
  })
}

test "a chair who isn't on the roll can send a reminder, but isn't mailed or counted" {
  play(() => {
    (club, id) = under_way()
    club.manage("fay", :let_in)
    (hal, since) = (new_member("hal", :chair), checkpoint())
    send_reminder(hal, id)
    _ = mailed_to(since)
    expect figure(hal, id) == "6 people"
  })
}

// ## When someone on the roll has left the club

test "someone who has left isn't mailed, or counted if they can't have voted" {
  (leaver, step, ballot_count, expected): (Str, Step, Size, Str) = each(
    ("eve", :withdraw, 2, "3 people"),
    ("eve", :disable, 2, "3 people"),
    ("dee", :disable, 0, "5 people"),
    ("dee", :make_wait, 0, "5 people"),
  )
  play(() => {
    (club, id) = under_way()
    club.cast(id, ["A", "B"][..ballot_count])
    club.manage(leaver, step)
    since = checkpoint()
    send_reminder(club.chair, id)
    _ = mailed_to(since, the_roll[ballot_count..].filter(name => name != leaver))
    expect figure(club.chair, id) == expected
  })
}

test "if they may have voted, the figure is the same range whether or not they did" {
  (leaver, step) = (each("ann", "dee"), each(Step.disable, Step.make_wait))
  play(() => {
    (club, id) = under_way()
    club.cast(id, ["A", "B"])
    club.manage(leaver, step)
    since = checkpoint()
    send_reminder(club.chair, id)
    _ = mailed_to(since, the_roll[2..].filter(name => name != leaver))
    expect figure(club.chair, id) == "3 to 4 people"
  })
}

test "a chair is only told that there's nobody to remind if the turnout shows as much" {
  has_dee_voted = each(false, true)
  play(() => {
    (club, id) = under_way()
    club.cast(id, ["A", "A", "B", "B", "C"])
    if not has_dee_voted { take_back(club.dee, id) }
    club.manage("dee", :disable)
    club.manage("eve", :withdraw)
    since = checkpoint()
    expect club.chair.post_call(Server.reminders.send(id)).contains(nobody) == has_dee_voted
    expect figure(club.chair, id) == if has_dee_voted { none } else { some("0 to 1 people") }
    wait(1m)
    expect recipients(since).is_empty()
  })
}

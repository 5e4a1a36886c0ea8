// A chair opens and closes a poll through the page.
import test_tabs { css }
import time
import server/scenarios { wait }
import ../share/paper { paper_of }
import ./chairing
import ./main { play }
import ./people
import ./polls
import ./helpers/accounts { as_of_now, joined, managing, new_member, signed_in }
import ./helpers/polling { a_b_or_c, add_draft, open_poll, outing, rescheduling, take_back, vote }
import ./helpers/tabs { chairs_tab }

with scenarios

test "a chair opens a poll until a time in their own zone, and then moves that" with test_tabs {
  play(() => {
    chair = signed_in("chair")
    id = add_draft(chair, outing()).id
    tab = chairs_tab("America/New_York", "/drafts/{id}")
    tab.click("Open voting")
    tab.type("Closing day", "2027-02-27")
    tab.click("Open the poll")
    expect tab.is_visible("That closing time has already passed. Choose a later one.")
    tab.type("Closing day", "2027-03-04")
    tab.type("Closing time", "21:30")
    tab.click("Open the poll")
    expect tab.address() == "/polls/{id}"
    expect tab.has_text(css(".standing"), "Closes in 3 days · Mar 4, 2027, 9:30")
    expect chair.send(Server.polls.one(id)).closes_at == time.parse("2027-03-05T02:30:00Z")

    tab.click("Set closing time")
    expect tab.value("Closing day") == "2027-03-04" and tab.value("Closing time") == "21:30"
    tab.type("Closing day", "")
    tab.click("Save")
    expect tab.is_visible("Until a chair closes it")
  })
}

test "a chair is told if another moves the closing time while they're choosing one" with test_tabs {
  play(() => {
    (chair, ann, later) = (signed_in("chair"), new_member("ann", :chair), Clock.now() + 48h)
    id = open_poll(chair, outing())
    tab = chair.open_tab("/polls/{id}")
    tab.click("Set closing time")
    ann.send(rescheduling(ann, id, later))
    wait(2s)
    tab.click("Save")
    expect tab.has_text(css("dialog"), "has changed since")
    expect chair.send(Server.polls.one(id)).closes_at == later
  })
}

test "a member sees the turnout and the tiebreak, but not the chair's buttons" with test_tabs {
  play(() => {
    (chair, ann, _) = (signed_in("chair"), new_member("ann"), new_member("left"))
    _ = (new_member("bo"), joined("newcomer"))
    chair.send(managing(chair, "left", :disable))
    chair.send(Server.people.invite(as_of_now(chair), "Cy", "cy@example.com", :member))
    names: [Str] = ["Abbey", "Beach", "Caves", "Docks"]
    id = open_poll(chair, paper_of("Where to?", names))
    tab = ann.open_tab("/polls/{id}")
    vote(chair, id, "A")
    wait(1s)
    expect tab.is_visible("1 ballot so far") and tab.has_text(css(".turnout"), "has 3 members")
    expect tab.attribute(css("progress"), "value") == "1"
      and tab.attribute(css("progress"), "max") == "3"
    expect not tab.is_visible("Close now") and not tab.is_visible("Set closing time")

    drawn = ann.send(Server.polls.one(id)).tiebreak
    expect tab.texts(css(".tiebreak li")) == drawn.map(option => Text(names[option]))
  })
}

test "a chair is warned before closing a poll that would end undecided" with test_tabs {
  play(() => {
    chair = signed_in("chair")
    id = open_poll(chair, outing())
    for voter in [copy chair, new_member("ann")] { vote(voter, id, "A") }
    tab = chair.open_tab("/polls/{id}")
    tab.click("Close now")
    expect tab.is_visible(
      "2 ballots are in. With fewer than 3, the poll will end undecided, with no winner or totals."
    )
    tab.click("Close anyway")
    expect tab.is_visible("Closed") and tab.has_text(css(".standing"), "2 ballots")
  })
}

test "a chair who was told that nobody has voted doesn't publish a lone ballot" with test_tabs {
  play(() => {
    (chair, ann) = (signed_in("chair"), new_member("ann"))
    id = open_poll(chair, outing())
    tab = chair.open_tab("/polls/{id}")
    tab.click("Close now")
    expect tab.has_text(css("dialog"), "0 ballots are in.")
    vote(ann, id, "D A")
    wait(2s)
    tab.click("Close anyway")
    expect tab.is_visible("Undecided") and chair.send(Server.polls.one(id)).result?.outcome is none
  })
}

test "a chair has to ask again if a withdrawal would leave the poll undecided" with test_tabs {
  play(() => {
    (chair, voters) = (signed_in("chair"), ["ann", "bo", "cy"].map(name => new_member(name)))
    id = open_poll(chair, a_b_or_c())
    for i, ballot in ["A B C", "A B C", "B C A"] { vote(voters[i], id, ballot) }
    tab = chair.open_tab("/polls/{id}")
    tab.click("Close now")
    take_back(voters[2], id)
    wait(2s)
    tab.click("Close and count")
    expect chair.send(Server.polls.one(id)).result is none
    expect tab.has_text(css("body"), "closing it now would leave it undecided")

    for step in ["Close now", "Close anyway"] { tab.click(step) }
    expect tab.is_visible("Undecided") and tab.has_text(css(".empty"), "closed with 2 ballots")
  })
}

test "however the turnout changes, a chair only leaves a poll undecided after a warning"
    with test_tabs {
  set_time_limit(5m)
  (when_asked, when_confirmed) = (each(0..=3), each(0..=3))
  play(() => {
    (chair, voters) = (signed_in("chair"), ["ann", "bo", "cy"].map(name => new_member(name)))
    id = open_poll(chair, outing())
    for voter in voters[..when_asked] { vote(voter, id, "A") }
    tab = chair.open_tab("/polls/{id}")
    tab.click("Close now")
    was_warned = tab.has_text(css("dialog"), "will end undecided")
    for i, voter in voters {
      if i < when_confirmed { vote(voter, id, "B") } else { take_back(voter, id) }
    }

    wait(2s)
    tab.click(if was_warned { "Close anyway" } else { "Close and count" })
    closed = chair.send(Server.polls.one(id)).result
    expect was_warned == (when_asked < 3)
    expect (closed is not none) == (was_warned or when_confirmed == 3)
    expect (closed?.outcome is not none) == (when_confirmed == 3)
  })
}

test "a chair copies a closed poll, to ask it again" with test_tabs {
  play(() => {
    chair = signed_in("chair")
    id = open_poll(chair, outing())
    chair.send(Server.chairing.close(id, may_end_undecided: true))
    expect not new_member("ann").open_tab("/polls/{id}").is_visible("Copy to a new draft")
    tab = chair.open_tab("/polls/{id}")
    tab.click("Copy to a new draft")
    expect tab.value("Question") == "Where to?" and tab.value("Option 4") == "Docks"
  })
}

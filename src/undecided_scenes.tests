// A poll closes with too few ballots to be counted.
import test_tabs { css }
import server/scenarios { kill, start, wait }
import ./main { play }
import ./polls
import ./helpers/accounts { new_member, signed_in }
import ./helpers/polling { a_b_or_c, add_voters, open_poll, vote }

with scenarios

test "a lone ballot isn't published at the closing time" {
  play(() => {
    (chair, ann) = (signed_in("chair"), new_member("ann"))
    id = open_poll(chair, a_b_or_c(), Clock.now() + 10m)
    vote(ann, id, "C A B")
    wait(11m)
    expect chair.send(Server.polls.one(id)).result is not none
    expect not chair.post_call(Server.polls.one(id)).contains("votes_for")
    expect chair.send(Server.polls.overview()).closed[0].ending is :undecided
  })
}

test "two ballots leave a poll undecided, even if the server is down or restarts" with test_tabs {
  play(() => {
    (chair, ann, bo, cy) =
      (signed_in("chair"), new_member("ann"), new_member("bo"), new_member("cy"))
    id = open_poll(chair, a_b_or_c(), Clock.now() + 10m)
    vote(ann, id, "C A B")
    vote(bo, id, "A B C")
    (is_down, restarts) = each((false, false), (false, true), (true, true))
    if is_down { kill() }
    wait(11m)
    if restarts { start([]) }
    wait(1s)
    for member in [copy ann, bo, chair] {
      expect member.send(Server.polls.one(id)).result?.outcome is none
      tab = member.open_tab("/")
      expect tab.texts(css(".tile > *")) == ["Which?", "Mar 1, 2027 · 2 ballots", "Undecided"]
      tab.visit("/polls/{id}")
      expect tab.texts(css(".empty h2, .empty p")) == [
        "Undecided",
        "This poll closed with 2 ballots, and needed 3 to be counted. So it has no winner, and no totals are published.",
      ]
      expect tab.count(css(".result")) == 0
    }

    own = ann.open_tab("/polls/{id}")
    own.click("Show my ballot")
    expect own.texts(css(".own-ballot small, .own-ballot li"))
      == ["Only you can see it.", "C", "A", "B"]
    expect vote(cy, id, "B") fails e and e.message == "Voting has closed, so that wasn't saved."
  })
}

test "three ballots are counted, with no warning" with test_tabs {
  play(() => {
    chair = signed_in("chair")
    id = open_poll(chair, a_b_or_c())
    add_voters(id, ["A B C", "A B C", "B C A"])
    tab = chair.open_tab("/polls/{id}")
    tab.click("Close now")
    expect not tab.has_text(css("dialog"), "undecided")
    for step in ["Close and count", "Step by step"] { tab.click(step) }
    expect tab.texts(css(".final-order strong")) == ["A", "B", "C"]
    expect tab.texts(css("tbody td")).chunks(4).map(row => row[..2].join(" "))
      == ["1. B over C 3–0", "2. A over C 2–1", "3. A over B 2–1"]
  })
}

test "a member is told what's needed and what's published before they vote" with test_tabs {
  play(() => {
    id = open_poll(signed_in("chair"), a_b_or_c())
    expect new_member("ann")
      .open_tab("/polls/{id}")
      .is_visible(
        "It needs 3 ballots to be counted. The totals are then published, which can hint at how people voted if few vote or all agree."
      )
  })
}

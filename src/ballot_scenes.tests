// A member votes through the page.
import test_tabs { BrowserTab, css }
import server/scenarios { TestClient, wait }
import ./chairing
import ./main { play }
import ./voting
import ./helpers/accounts { new_member, signed_in }
import ./helpers/polling { has_ballot, open_poll, outing, take_back, vote }
import ./helpers/tabs { sign_in_by_form }

with scenarios

// Returns Ann, an open poll's id, and her tab on it.
fn at_the_poll() -> (TestClient, Text, BrowserTab) {
  (ann, id) = (new_member("ann"), open_poll(signed_in("chair"), outing()))
  tab = ann.open_tab("/polls/{id}")
  (ann, id, tab)
}

fn ranked(tab: BrowserTab) -> Text { tab.texts(css(".ranked .place, .ranked strong")).join(" ") }

test "a member ranks with a tie and an omission, and that's what's saved" with test_tabs {
  play(() => {
    (ann, id, tab) = at_the_poll()
    expect tab.is_visible("You haven't voted") and tab.is_disabled("Cast my ballot")
    for name in ["Docks", "Abbey", "Beach", "Caves"] { tab.click("Rank {name}") }
    tab.click("Tie Caves with the one above")
    tab.click("Leave out Abbey")
    expect ranked(tab) == "1 Docks 2 Beach 2 Caves"
      and tab.is_visible("This ranking isn't cast yet")
    tab.click("Cast my ballot")
    expect has_ballot(ann, id, "D B=C") and tab.is_visible("1 ballot so far")

    tab.reload()
    expect ranked(tab) == "1 Docks 2 Beach 2 Caves"
      and tab.texts(css(".unranked strong")) == ["Abbey"]
  })
}

test "a member is told that their ballot is in, and when it was cast" with test_tabs {
  play(() => {
    (_, _, tab) = at_the_poll()
    for step in ["Rank Abbey", "Cast my ballot"] { tab.click(step) }
    wait(each(0s, 10m))
    expect tab.has_text(
      css(".ballot .status"),
      "Your ballot is in. It was cast on Mar 1, 2027, 9:00",
    )
  })
}

test "a member reorders their ballot by the keys, replaces it and withdraws it" with test_tabs {
  play(() => {
    (ann, id, tab) = at_the_poll()
    for step in ["Rank Abbey", "Rank Beach", "Cast my ballot"] { tab.click(step) }
    tab.focus("Move Beach")
    for key in ["space", "up", "space"] { tab.press(key) }
    tab.click("Replace my ballot")
    expect has_ballot(ann, id, "B A") and tab.is_visible("1 ballot so far")

    tab.click("Withdraw")
    tab.click("Withdraw it")
    expect tab.is_visible("You haven't voted") and tab.is_visible("0 ballots so far")
  })
}

test "a member drags an option into an empty ranking, and back out" with test_tabs {
  play(() => {
    (_, _, tab) = at_the_poll()
    tab.drag("Move Caves", css(".ranked ul"))
    expect ranked(tab) == "1 Caves"
    wait(1s)
    tab.drag("Move Caves", css(".unranked ul"))
    expect ranked(tab) == ""
  })
}

test "a ballot is cast once, whatever the network does" with test_tabs {
  play(() => {
    (ann, id, tab) = at_the_poll()
    tab.click("Rank Caves")
    tab.set_network(each(:lost_request(1), :lost_reply(1), :repeat(5s)))
    tab.click("Cast my ballot")
    wait(45s)
    expect has_ballot(ann, id, "C") and tab.has_text(css(".ballot .status"), "Your ballot is in")
    expect not tab.has_text(css("body"), "somewhere else")
  })
}

test "what's ranked while a ballot is on its way is kept, and shown as not cast" with test_tabs {
  play(() => {
    (ann, id, tab) = at_the_poll()
    tab.set_network(:late_request(3s))
    for step in ["Rank Caves", "Cast my ballot", "Rank Abbey"] { tab.click(step) }
    wait(10s)
    expect has_ballot(ann, id, "C") and ranked(tab) == "1 Caves 2 Abbey"
    expect tab.is_visible("This ranking isn't cast yet")
  })
}

test "a member is told before they replace a ballot from another device" with test_tabs {
  play(() => {
    (ann, id, tab) = at_the_poll()
    tab.click("Rank Caves")
    vote(ann, id, "A")
    wait(2s)
    tab.click("Replace my ballot")
    expect has_ballot(ann, id, "A") and tab.has_text(css("body"), "has changed since")
    tab.click("Replace my ballot")
    expect has_ballot(ann, id, "C")
  })
}

test "a ballot that was held up isn't counted once its member has withdrawn" with test_tabs {
  play(() => {
    (ann, id, phone) = at_the_poll()
    phone.click("Rank Caves")
    phone.set_network(:offline)
    phone.click("Cast my ballot")
    vote(ann, id, "A")
    take_back(ann, id)
    phone.set_network(:ok)
    wait(30s)
    expect phone.is_visible("0 ballots so far") and phone.has_text(css("body"), "somewhere else")

    phone.click("Cast my ballot")
    expect has_ballot(ann, id, "C")
  })
}

test "a member whose ballot arrives after the closing is told" with test_tabs {
  play(() => {
    (ann, id, tab) = at_the_poll()
    tab.click("Rank Caves")
    tab.set_network(:late_request(2s))
    tab.click("Cast my ballot")
    signed_in("chair").send(Server.chairing.close(id, may_end_undecided: true))
    wait(5s)
    expect tab.is_visible("Voting has closed, so that wasn't saved.")
    expect ann.send(Server.voting.mine(id)).ballot is none
  })
}

test "a member is asked before leaving a ranking that isn't cast" with test_tabs {
  play(() => {
    (_, id, tab) = at_the_poll()
    for step in ["Rank Caves", "Polls", "Stay"] { tab.click(step) }
    expect tab.address() == "/polls/{id}" and ranked(tab) == "1 Caves"
    for step in ["Undo changes", "Polls"] { tab.click(step) }
    expect tab.address() == "/"
  })
}

test "a member whose session ends signs in again, and still has their ranking" with test_tabs {
  play(() => {
    (ann, id, tab) = at_the_poll()
    tab.click("Rank Caves")
    expect ann.post("/_calls/sign_out", "").status() == 204
    wait(1m)
    expect tab.is_visible("Your session has ended.") and not tab.is_visible("Caves")
    sign_in_by_form(tab, "ann", "a-password")
    tab.click("Cast my ballot")
    expect has_ballot(signed_in("ann"), id, "C")
  })
}

// A chair writes and opens a formal vote through the page.
import test_tabs { BrowserTab, css }
import server/scenarios { TestClient, wait }
import ../share/turnout { Quorum }
import ./chairing
import ./drafts
import ./main { play }
import ./polls { ShownRoll }
import ./helpers/accounts { new_member, signed_in }
import ./helpers/club { Club }
import ./helpers/polling { add_draft, formal }

with scenarios

fn new_formal_draft(chair: TestClient) -> BrowserTab {
  tab = chair.open_tab("/new")
  for field in ["Question", "Option 1", "Option 2"] { tab.type(field, "My {field}") }
  tab.click("Make this a formal vote")
  tab
}

fn saved_quorums(chair: TestClient) -> List<Quorum?> {
  chair.send(Server.drafts.list()).map(draft => draft.paper.quorum)
}

test "a quorum starts as 3 ballots, and a chair can change it or take it off" with test_tabs {
  play(() => {
    chair = Club().chair
    tab = new_formal_draft(chair)
    expect tab.value("Ballots needed") == "3"
    tab.click("Save and preview")
    expect tab.is_visible("Formal vote") and saved_quorums(chair) == [Quorum.ballots(3)]
    expect tab.is_visible("If it opened now, it would have a roll of 6, and need 3 ballots.")

    tab.click("Edit")
    tab.type("Quorum", "percent")
    tab.type("Percentage needed", "51")
    tab.reload()
    wait(1s)
    tab.click("Save and preview")
    expect tab.is_visible("If it opened now, it would have a roll of 6, and need 4 ballots.")

    for step in ["Edit", "Make this a formal vote", "Save and preview"] { tab.click(step) }
    expect not tab.is_visible("Formal vote") and saved_quorums(chair) == [none]
    for step in ["Edit", "Make this a formal vote", "Save and preview"] { tab.click(step) }
    expect saved_quorums(chair) == [Quorum.ballots(3)]
  })
}

test "a quorum of 2 ballots, 0%, 101% or 12.5% can't be saved, and nor can a blank" with test_tabs {
  play(() => {
    chair = signed_in("chair")
    tab = new_formal_draft(chair)
    for count in ["", "2"] {
      tab.type("Ballots needed", count)
      tab.click("Save and preview")
      expect tab.attribute("Ballots needed", "aria-invalid") == "true"
    }

    expect tab.is_visible("Enter a whole number of ballots, from 3 up.")
    tab.type("Quorum", "percent")
    for share in ["", "12.5", "0", "101"] {
      tab.type("Percentage needed", share)
      tab.click("Save and preview")
      expect tab.attribute("Percentage needed", "aria-invalid") == "true"
    }

    expect tab.is_visible("Enter a whole percentage from 1 to 100.")
    expect saved_quorums(chair).is_empty()
  })
}

test "the server refuses such a quorum too" {
  play(() => {
    chair = signed_in("chair")
    body =
      `{"paper":{"question":"Q","options":[{"id":0,"name":"A"},{"id":1,"name":"B"}],"quorum":?}}`
    quorums: [Str] = [
      `{"ballots":2}`,
      `{"percent":0}`,
      `{"percent":101}`,
      `{"percent":12.5}`,
      `{"percent":12}`,
    ]
    for quorum in quorums {
      _ = chair.post("/_calls/drafts/add", body.replace("?", quorum))
    }

    expect saved_quorums(chair) == [Quorum.percent(12)]
  })
}

test "the preview follows the club, and a chair is told why a vote doesn't open" with test_tabs {
  play(() => {
    club = Club()
    id = add_draft(club.chair, formal(:ballots(7))).id
    tab = club.chair.open_tab("/drafts/{id}")
    expect tab.is_visible("That roll is too small for the quorum, so it can't open yet.")
    for step in ["Open voting", "Open the poll"] { tab.click(step) }
    expect tab.has_text(css("dialog"), "The quorum needs 7 ballots, but the roll would have only 6")

    club.manage("fay", :let_in)
    wait(3s)
    expect tab.has_text(css("body"), "it would have a roll of 7, and need 7 ballots.")
    tab.click("Open the poll")
    expect tab.is_visible("A formal vote must have a closing time.")
    tab.type("Closing day", "2027-03-05")
    tab.click("Open the poll")
    expect tab.address() == "/polls/{id}" and tab.is_visible("Formal vote")
  })
}

test "a copy is formal too, with the quorum as it was written and a roll of its own"
    with test_tabs {
  play(() => {
    club = Club()
    id = club.open_vote()
    club.manage("eve", :withdraw)
    eve = new_member("eve")
    club.manage("fay", :let_in)
    club.chair.send(Server.chairing.close(id, may_end_undecided: true))
    tab = club.chair.open_tab("/polls/{id}")
    tab.click("Copy to a new draft")
    expect tab.value("Percentage needed") == "60"
    for step in ["Save and preview", "Open voting"] { tab.click(step) }
    tab.type("Closing day", "2027-03-05")
    tab.click("Open the poll")

    copy_id = eve.send(Server.polls.overview()).open[0].id
    for newcomer in [eve, signed_in("fay")] {
      expect newcomer.send(Server.polls.one(copy_id)).roll == ShownRoll { size: 7, has_me: true }
    }

    expect club.shown(copy_id).ballots_needed == 5 and club.shown(id).roll?.size == 6
  })
}

// The list of polls, as each kind of person sees it.
import test_tabs { css }
import server/scenarios { wait }
import ../share/paper { Paper }
import ./chairing
import ./main { play }
import ./helpers/accounts { joined, new_member, signed_in }
import ./helpers/polling { add_draft, open_poll, outing, vote }

with scenarios

fn asking(question: Str) -> Paper { Paper { ..outing(), question } }

test "the polls that close soonest come first, and then the newest results" with test_tabs {
  play(() => {
    (chair, ann) = (signed_in("chair"), new_member("ann"))
    vote(ann, open_poll(chair, asking("Soon?"), Clock.now() + 50h), "A")
    vote(chair, open_poll(chair, asking("Whenever?")), "A")
    _ = open_poll(chair, asking("Later?"), Clock.now() + 100h)
    (decided, ignored) =
      (open_poll(chair, asking("Decided?")), open_poll(chair, asking("Ignored?")))
    for voter in [copy ann, copy chair, new_member("bo")] { vote(voter, decided, "C") }
    for id in [ignored, decided] {
      chair.send(Server.chairing.close(id, may_end_undecided: true))
      wait(1s)
    }

    expect ann.open_tab("/").texts(css(".tile > *")).chunks(3).map(tile => tile.join(" | ")) == [
      "Soon? | 4 options · 1 ballot · closes in 2 days | You've voted",
      "Later? | 4 options · 0 ballots · closes in 4 days | Vote now",
      "Whenever? | 4 options · 1 ballot | Vote now",
      "Decided? | Mar 1, 2027 · 3 ballots | Caves",
      "Ignored? | Mar 1, 2027 · 0 ballots | Undecided",
    ]
  })
}

test "the draft that was saved last comes first" with test_tabs {
  play(() => {
    chair = signed_in("chair")
    for question in ["First?", "Second?", "Third?"] {
      _ = add_draft(chair, asking(question))
      wait(1s)
    }

    tab = chair.open_tab("/")
    expect tab.texts(css(".draft h3")) == ["Third?", "Second?", "First?"]
    tab.click(css(".draft h3", text: "First?"))
    tab.click("Edit")
    tab.type("Option 1", "Arcade")
    for step in ["Save and preview", "Polls"] { tab.click(step) }
    expect tab.texts(css(".draft h3")) == ["First?", "Third?", "Second?"]
  })
}

test "only a chair is shown drafts, newcomers and the button for a new poll" with test_tabs {
  play(() => {
    (chair, ann, _) = (signed_in("chair"), new_member("ann"), joined("newcomer"))
    _ = add_draft(chair, outing())
    (office, tab) = (chair.open_tab("/"), ann.open_tab("/"))
    for text in ["Where to?", "1 person is waiting to be let in", "New poll"] {
      expect office.is_visible(text) and not tab.is_visible(text)
    }

    expect tab.is_visible("There's nothing to vote on right now.")
  })
}

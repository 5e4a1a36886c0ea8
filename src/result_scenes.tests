// Members read a result on the page. Each figure here was worked out by hand from the ballots.
import calls { Seen }
import test_tabs { BrowserTab, css }
import server/scenarios { wait }
import ./chairing
import ./main { play }
import ./voting
import ./helpers/accounts { signed_in }
import ./helpers/polling { counted_poll, no_vote_yet, open_poll, outing }
import ./helpers/tabs { result_of }

with scenarios

// Caves, Abbey and Beach beat each other in a loop, and each beats Docks. Returns the tab of the
// last voter, who ranked Docks, and then Abbey tied with Caves.
fn after_a_loop() -> BrowserTab {
  camps: [(Size, Str)] = [(4, "C A B"), (4, "A B C"), (3, "B C A"), (1, "D A=C")]
  ballots = camps.flat_map(((voters, ballot)) => List.filled(voters, ballot))
  id = counted_poll(outing(), ballots)
  signed_in("voter-{ballots.size - 1}").open_tab("/polls/{id}")
}

test "the result shows the order, and why the winner is ahead of each rival" with test_tabs {
  play(() => {
    tab = after_a_loop()
    expect tab.texts(css(".winner h2")) == ["Caves"]
      and tab.has_text(css(".standing"), "12 ballots")
    expect tab.texts(css(".final-order .place, .final-order strong")).join(" ")
      == "1 Caves 2 Abbey 3 Beach 4 Docks"
    expect tab.texts(css(".final-order small"))
      == ["won 2, lost 1", "won 2, lost 1", "won 2, lost 1", "lost 3"]
    expect tab.texts(css(".matchups h3")) == ["Ahead of Abbey", "Ahead of Beach", "Ahead of Docks"]
    expect tab.texts(css(".matchups .badge")) == ["Won", "Lost", "Won"]
    expect tab.texts(css(".tug b")) == ["7", "4", "5", "7", "11", "1"]
    expect tab.texts(css(".no-preference")) == ["1 had no preference"]
    expect tab.texts(css(".chain li")) == ["Caves beat Abbey (7–4)", "Abbey beat Beach (9–3)"]
    for part, share in [7, 1, 4] {
      bar = css(".matchups > li:first-child .rope span:nth-child({part + 1})")
      expect (tab.attribute(bar, "style") else "").contains("flex-grow: {share}")
    }
  })
}

test "the page says when the tiebreak picked the winner from a loop" with test_tabs {
  play(() => {
    tab = result_of(outing(), ["A B C", "B C A", "C A B"])
    expect tab.texts(css(".winner h2, .winner p")) == [
      "Abbey",
      "No option beat all the others. Its one defeat tied for the weakest link in a loop, and the tiebreak chose to skip it.",
    ]
  })
}

test "any other option's place is explained too" with test_tabs {
  play(() => {
    tab = after_a_loop()
    tab.click("Explain Beach")
    expect tab.texts(css(".matchups h3")) == ["Behind Caves", "Behind Abbey", "Ahead of Docks"]
    expect tab.texts(css(".tug b")) == ["7", "5", "3", "9", "11", "1"]
  })
}

test "the steps run from the widest margin down, and the skipped one shows its loop"
    with test_tabs {
  play(() => {
    tab = after_a_loop()
    tab.click("Step by step")
    expect tab.texts(css("tbody td")).chunks(4).map(row => row.join(" | ")) == [
      "1. Abbey over Docks | 11–1 | 10 | Locked in",
      "2. Beach over Docks | 11–1 | 10 | Locked in",
      "3. Caves over Docks | 11–1 | 10 | Locked in",
      "4. Abbey over Beach | 9–3 | 6 | Locked in",
      "5. Caves over Abbey | 7–4 | 3 | Locked in",
      "6. Beach over Caves | 7–5 | 2 | Skipped",
    ]
    tab.click("Next step")
    expect tab.is_visible("Beach beat Docks (11–1).") and tab.count(css(".earlier")) == 1
    expect place_pointed_at(tab, ".locking") == 4

    tab.click("6. Beach over Caves")
    expect tab.is_visible("Step 6 of 6") and tab.is_disabled("Next step")
    expect tab.count(css(".earlier")) == 5 and tab.count(css(".in_loop")) == 2
    expect place_pointed_at(tab, ".skipping") == 1
  })
}

test "a victory that was skipped isn't drawn at later steps" with test_tabs {
  play(() => {
    // Docks draws with the rest, so their loop takes the first three steps.
    tab = result_of(outing(), ["A B C", "B C A", "C A B", "D A B", "D B C", "D C A"])
    tab.click("Step by step")
    tab.type("Step", "4")
    expect tab.count(css(".earlier")) == 2
  })
}

// The number in the circle that's nearest to an arrow's head.
fn place_pointed_at(tab: BrowserTab, arrow: Str) -> Int? {
  (head, circles) =
    (tab.bounding_box(css("{arrow} polygon")), tab.bounding_boxes(css(".node circle")))
  distances = circles.map(it => ((it.x - head.x).abs() + (it.y - head.y).abs()).to_int() else 0)
  nearest = try distances.find(try distances.min())
  tab.texts(css(".node .number"))[nearest].to_int()
}

test "the grid has every pair's votes, in the final order" with test_tabs {
  play(() => {
    tab = after_a_loop()
    tab.click("Every pair")
    expect tab.texts(css(".row-name, .votes")).chunks(4).map(row => row.join(" ")) == [
      "1. Caves 7–4 5–7 11–1",
      "2. Abbey 4–7 9–3 11–1",
      "3. Beach 7–5 3–9 11–1",
      "4. Docks 1–11 1–11 1–11",
    ]
    expect tab.texts(css("del")) == ["5–7", "7–5"]
  })
}

test "a member can look at the ballot that was counted for them, and nobody else's" with test_tabs {
  play(() => {
    tab = after_a_loop()
    expect tab.is_visible("It was counted, and only you can see it.")
    tab.click("Show my ballot")
    expect tab.texts(css(".own-ballot li")) == ["Docks", "Abbey = Caves"]
      and tab.is_visible("Left out: Beach")
    expect signed_in("chair").open_tab(tab.address()).is_visible("You didn't vote in this poll.")
  })
}

test "a ballot that was sent with gaps between its places is shown whole" with test_tabs {
  play(() => {
    chair = signed_in("chair")
    id = open_poll(chair, outing())
    chair.send(Server.voting.cast(id, Seen.of(no_vote_yet), [30, 7, none, 2]))
    chair.send(Server.chairing.close(id, may_end_undecided: true))
    tab = chair.open_tab("/polls/{id}")
    tab.click("Show my ballot")
    expect tab.texts(css(".own-ballot li")) == ["Docks", "Beach", "Abbey"]
  })
}

test "at the closing time the ballot goes, and with no votes it's undecided" with test_tabs {
  play(() => {
    chair = signed_in("chair")
    tab = chair.open_tab("/polls/{open_poll(chair, outing(), Clock.now() + 1m)}")
    expect tab.is_visible("Cast my ballot")
    wait(62s)
    expect tab.is_visible("Undecided") and tab.has_text(css(".empty"), "closed with 0 ballots")
    expect not tab.is_visible("Cast my ballot") and tab.count(css(".winner")) == 0
  })
}

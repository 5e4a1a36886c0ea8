// What a formal vote's page and its line in the list show to each kind of member.
import test_tabs { css }
import server/scenarios { wait }
import ../share/turnout { why_it_stays_open }
import ./chairing
import ./main { play }
import ./helpers/accounts { new_member }
import ./helpers/club { Club }
import ./helpers/polling { a_b_or_c, add_draft, formal, open_poll, take_back, vote }

with scenarios

test "the list labels formal votes, and only urges those who can vote" with test_tabs {
  play(() => {
    club = Club()
    club.chair.send(Server.chairing.close(club.open_vote(), may_end_undecided: true))
    _ = (club.open_vote(), open_poll(club.chair, a_b_or_c()), add_draft(club.chair, formal()))
    office = club.chair.open_tab("/")
    expect office.texts(css(".tile small")).map(line => line.starts_with("Formal vote"))
      == [true, false, true, true]
    expect office.texts(css(".tile p")) == ["Vote now", "Vote now", "Undecided"]
    expect new_member("hal").open_tab("/").texts(css(".tile p"))
      == ["You aren't on its roll", "Vote now", "Undecided"]
  })
}

test "someone on the roll sees the ballots, the roll and the quorum, open or closed"
    with test_tabs {
  play(() => {
    club = Club()
    id = club.open_vote(closes_at: Clock.now() + 5m)
    club.cast(id, ["A B C", "A B C", "B C A"])
    tab = club.dee.open_tab("/polls/{id}")
    expect ["Formal vote", "3 ballots so far", "Cast my ballot"].all(text => tab.is_visible(text))
    expect tab.has_text(css(".turnout"), "The roll has 6 people, and you're on it.")
    expect tab.has_text(css(".turnout"), "It needs 4 ballots to be counted.")
    expect tab.attribute(css("progress"), "max") == "6"

    wait(6m)
    expect tab.is_visible("Formal vote") and tab.is_visible("Undecided")
    expect tab.has_text(css(".empty"), "closed with 3 ballots, and needed 4 to be counted.")
    expect tab.is_visible(
      "It had 3 ballots, and needed 4. The roll has 6 people, and you're on it."
    )
  })
}

test "a latecomer reads the vote and its result, and is told why they can't vote" with test_tabs {
  play(() => {
    club = Club()
    id = club.open_vote(closes_at: Clock.now() + 5m)
    club.cast(id, ["C", "C", "C B", "B", "B A"])
    tab = new_member("hal").open_tab("/polls/{id}")
    expect tab.texts(css(".option-label")) == ["A", "B", "C"] and tab.count(css(".ballot")) == 0
    expect tab.has_text(css(".alert"), "You can't vote in this one. Its roll was fixed")
    expect tab.has_text(css(".turnout"), "The roll has 6 people, and you aren't on it.")

    wait(6m)
    expect tab.texts(css(".final-order strong")) == ["C", "B", "A"]
    expect tab.is_visible(
      "It had 5 ballots, and needed 4. The roll has 6 people, and you aren't on it."
    )
    expect not tab.is_visible("You didn't vote in this poll.")
  })
}

test "a chair who is warned can close it undecided, unless it has met its quorum since"
    with test_tabs {
  dee_casts = each(false, true)
  play(() => {
    club = Club()
    id = club.open_vote()
    club.cast(id, ["A", "A", "B"])
    tab = club.chair.open_tab("/polls/{id}")
    tab.click("Close now")
    expect tab.has_text(
      css("dialog"),
      "3 ballots are in. With fewer than 4, the poll will end undecided",
    )
    if dee_casts { vote(club.dee, id, "C") }
    wait(2s)
    tab.click("Close anyway")
    expect tab.is_visible("Undecided") != dee_casts and (club.shown(id).result is none) == dee_casts
    if dee_casts {
      expect tab.is_visible(why_it_stays_open) and tab.is_disabled("Close now")
    }
  })
}

test "a chair can have it counted once everyone has voted, unless someone withdraws first"
    with test_tabs {
  bo_withdraws = each(false, true)
  play(() => {
    club = Club()
    id = club.open_vote()
    club.cast(id, ["A", "A", "B", "B", "A"])
    vote(club.eve_accepts(), id, "C")
    tab = club.chair.open_tab("/polls/{id}")
    tab.click("Close now")
    if bo_withdraws { take_back(club.bo, id) }
    wait(2s)
    tab.click("Close and count")
    expect tab.is_visible("The winner") != bo_withdraws
    expect tab.is_visible(why_it_stays_open) == bo_withdraws
  })
}

// The tiebreak settles a dead heat. Each step here was worked out by hand.
import test_tabs { BrowserTab, css }
import server/scenarios { checkpoint, wait }
import ../share/paper { Paper, TiebreakMethod, paper_of }
import ./chairing
import ./main { play }
import ./helpers/club { Club, friday_noon }
import ./helpers/inbox { mailed_to }
import ./helpers/polling { a_b_or_c, open_poll, vote }
import ./helpers/tabs { result_of }

with scenarios

fn steps_on(tab: BrowserTab) -> List<Text> {
  tab.click("Step by step")
  tab.texts(css("tbody td")).chunks(4).map(row => "{row[0]} {row[1]} {row[3]}")
}

test "the favored option wins an even loop that runs against the tiebreak" with test_tabs {
  play(() => {
    tab = result_of(a_b_or_c(), ["A C B", "C B A", "B A C"])
    expect tab.texts(css(".final-order strong")) == ["A", "C", "B"]
    expect tab.has_text(css(".winner p"), "the tiebreak chose to skip it")
    expect steps_on(tab)
      == ["1. A over C 2–1 Locked in", "2. C over B 2–1 Locked in", "3. B over A 2–1 Skipped"]
  })
}

test "the favored option wins an even loop that runs with the tiebreak" with test_tabs {
  play(() => {
    tab = result_of(a_b_or_c(), ["A B C", "B C A", "C A B"])
    expect tab.texts(css(".final-order strong")) == ["A", "B", "C"]
    expect tab.has_text(css(".winner p"), "the tiebreak chose to skip it")
    expect steps_on(tab)
      == ["1. B over C 2–1 Locked in", "2. A over B 2–1 Locked in", "3. C over A 2–1 Skipped"]
  })
}

test "of two draws, the one over the lower loser is taken first" with test_tabs {
  play(() => {
    tab = result_of(a_b_or_c(), ["C A B", "C A B", "B C A", "B C A"])
    expect tab.texts(css(".final-order strong")) == ["B", "C", "A"]
    expect steps_on(tab)
      == ["1. C over A 4–0 Locked in", "2. B over C 2–2 Locked in", "3. A over B 2–2 Skipped"]
  })
}

// ## The record and the list

// What a member reads of one result: the words beside its winner on its page, its line in the list
// of polls, and the mailed record.
data Reports { page: Text, list: Text, record: Text }

fn as_listed(names: [Str]) -> Paper {
  Paper { ..paper_of("Who?", names), tiebreak_method: :as_listed }
}

// Six people vote. A ballot calls the paper's first option A, whatever its name.
fn reports_of(asking: Paper, ballots: [Str]) -> Reports {
  club = Club()
  id = open_poll(club.chair, Paper { ..asking, quorum: :ballots(4) }, friday_noon)
  club.cast(id, ballots[..5])
  vote(club.eve_accepts(), id, ballots[5])
  wait(5s)
  since = checkpoint()
  club.chair.send(Server.chairing.close(id, may_end_undecided: false))
  Reports {
    record: mailed_to(since),
    page: club.ann.open_tab("/polls/{id}").texts(css(".winner p"))[0],
    list: club.ann.open_tab("/").texts(css(".tile .gold"))[0],
  }
}

test "the record and the list say that the tiebreak settled a draw for first place" with test_tabs {
  play(() => {
    reports = reports_of(as_listed(["Bo", "Ann"]), ["A", "A", "A", "B", "B", "B"])
    expect reports.record.contains("""
      Final order:
      1. Bo
      2. Ann

      The tiebreak chose the winner.

      The tiebreak was set by the chair before voting opened. From highest to lowest:
      - Bo
      - Ann

      """)
    expect reports.list == "Bo The tiebreak chose the winner."
  })
}

fn tiebreaks_part_in(words: Str) -> Text {
  if words.contains("may have changed who won") { return "possible" }
  if words.contains("tiebreak") { "decisive" } else { "none" }
}

fn Reports.tiebreaks_parts(self) -> List<Text> {
  [@page, @list, @record].map(words => tiebreaks_part_in(words))
}

test "the tiebreak is named for a loop that it broke, but not for a lower place" with test_tabs {
  (names, ballots, order, part): (Str, Str, Str, Str) = each(
    ("Bo Ann", "B,B,B,B,A,A", "1. Ann\n2. Bo\n", "none"),
    ("A B C", "A B C,A B C,B C A,B C A,C A B,C A B", "1. A\n2. B\n3. C\n", "decisive"),
    ("A B C", "A B C,A B C,A B C,A C B,A C B,A C B", "1. A\n2. B\n3. C\n", "none"),
    // By their names, these ballots are D A B C, B C and A=C D.
    ("B C D A", "C D A B,C D A B,A B,A B,D=B C,D=B C", "1. A\n2. B\n3. C\n4. D\n", "possible"),
  )
  play(() => {
    reports = reports_of(as_listed(names.words().list()), ballots.split(',').list())
    expect reports.record.contains("Final order:\n{order}")
    expect reports.tiebreaks_parts() == [part, part, part]
    expect reports.record.contains("lowest:\n- {names.replace(" ", "\n- ")}\n") == (part != "none")
  })
}

test "the list names the tiebreak for an ordinary poll too" with test_tabs {
  play(() => {
    tab = result_of(a_b_or_c(), ["A", "A", "A", "B", "B", "B"])
    tab.visit("/")
    expect tab.texts(css(".tile .gold")) == ["A The tiebreak chose the winner."]
  })
}

// Short ballots that are each cast twice make ties common.
type Choice = a | b | c | d

test "the page, the list and the record agree on the tiebreak's part" (
  camps: [(Choice, Choice); 3],
  tiebreak_method: TiebreakMethod,
) with test_tabs {
  set_time_limit(5m)
  play(() => {
    ballots =
      camps.flat_map(((top, next)) => List.filled(2, "{top.name} {next.name}".upper_ascii()))
    asking = Paper { ..paper_of("Who?", ["A", "B", "C", "D"]), tiebreak_method }
    parts = reports_of(asking, ballots.map(ballot => ballot[..])).tiebreaks_parts()
    expect parts.all(part => part == parts[0])
  })
}

import ../../share/ranked_pairs { every_order, random_poll }
import ../../share/ranking { Ranking, plain_votes, ranking_of, rankings_of }
import ../../share/victories { Tiebreak, TiebreakRule, letter }

fn count_by(rankings: [Ranking], tiebreak: Tiebreak, rule: TiebreakRule) -> Tally {
  Tally {
    names: List.filled_by(tiebreak.size, option => letter(option)),
    ballot_count: rankings.size,
    outcome: ranked_pairs.count(rankings, tiebreak, rule),
  }
}

fn tally_of(camps: [(Int, Str)], rule: TiebreakRule) -> Tally {
  count_by(rankings_of(3, camps), [0, 1, 2], rule)
}

// Those who would win under one tiebreak or another.
fn possible_winners(rankings: [Ranking], option_count: Size, rule: TiebreakRule) -> Set<Size> {
  Set.of(every_order(option_count).map(tiebreak => count_by(rankings, tiebreak, rule).winner()))
}

fn winners_reasons(counted: Tally) -> List<Text> {
  counted.matchups(counted.winner()).map(it => counted.reason(it.step))
}

test "a winner that beat every rival" (rule: TiebreakRule) {
  counted = tally_of([(2, "C B"), (1, "A C")], rule)
  expect counted.summary() == "It beat every other option head to head."
  expect winners_reasons(counted) == ["C beat B (3–0).", "C beat A (2–1)."]
  expect [0, 1, 2].map(option => counted.record(option)) == ["lost 2", "won 1, lost 1", "won 2"]
}

test "a winner whose defeat was skipped" (rule: TiebreakRule) {
  counted = tally_of([(4, "A B C"), (3, "B C A"), (2, "C A B")], rule)
  expect counted.summary().contains("Its one defeat")
  expect winners_reasons(counted)[1]
    == "C beat A (5–4), but that was skipped, since it would form a loop with stronger victories:"
  expect counted.matchup(0, 2).is_ahead and not counted.matchup(2, 0).is_ahead
}

test "equal victories aren't called stronger, even beside one that is" (rule: TiebreakRule) {
  counted = tally_of([(2, "A B C"), (1, "B C A"), (2, "C A B")], rule)
  expect winners_reasons(counted).any(it => it.ends_with("The tiebreak put the equal ones first:"))
}

test "a draw that the tiebreak settled" (rule: TiebreakRule) {
  counted = tally_of([(1, "B C"), (1, "C B")], rule)
  expect counted.summary()
    == "No option beat it head to head. It drew with 1 rival, and came first on the tiebreak."
  expect winners_reasons(counted)[0] == "B and C drew 1–1, and the tiebreak favors B."
}

test "a draw that victories had already settled isn't put down to the tiebreak" (
  rule: TiebreakRule,
) {
  favored = tally_of([(2, "A B C"), (1, "B C A"), (1, "C A B")], rule)
  expect winners_reasons(favored)[1] == "A and C drew 2–2, but A was already ahead:"
  expect favored.summary() == "No option beat it head to head, though it drew with 1 rival."
  unfavored = tally_of([(2, "C B A"), (1, "B A C"), (1, "A C B")], rule)
  expect winners_reasons(unfavored)[1] == "A and C drew 2–2, but C was already ahead:"
}

// Each ballot is cast once, and the tiebreak is written as in "BCDA".
fn summary_of(ballots: [Str], tiebreak: Str, rule: TiebreakRule) -> Text {
  rankings = ballots.map(ballot => ranking_of(tiebreak.size, ballot))
  count_by(rankings, tiebreak.bytes.map(name => Size(name - 'A')), rule).summary()
}

test "a winner that the tiebreak picked from a loop of equal victories" (rule: TiebreakRule) {
  expect summary_of(["A B C", "B C A", "C A B"], each("ABC", "BCA", "ACB"), rule)
    == "No option beat all the others. Its one defeat tied for the weakest link in a loop, and the tiebreak chose to skip it."
}

test "a winner with several defeats, or a defeat and a draw" (rule: TiebreakRule) {
  expect summary_of(["A=B=C", "B C D", "D A B=C", "C B D", "A B=C", "D A B", "A=D B"], "DCBA", rule)
    .ends_with("Each of its 2 defeats was the weakest link in a loop, so they were skipped.")
  expect summary_of(["D C", "B A D", "C A B"], "DCAB", rule).ends_with(
    "Each of its 2 defeats was skipped to break a loop. Where the weakest links were equal, the tiebreak chose."
  )
  expect summary_of(["B=D C", "A B C=D", "C A=D"], "CBAD", rule)
    .ends_with("chose to skip it. It also drew with 1 rival, and came first on the tiebreak.")
}

test "a winner that drew with a rival whom the tiebreak favors" {
  // C beats A, and the tiebreak puts A above B, before the draw between B and C comes up.
  expect summary_of(["C A B", "B C A"], "ABC", :by_winner)
    == "No option beat it head to head. It drew with 1 rival. The tiebreak favors B over it, but settled other pairs in a way that put it first."

  // Here it puts B above C, before the draw between A and B comes up.
  expect summary_of(["C A B", "B C A"], "ABC", :by_loser)
    == "No option beat it head to head. It drew with 2 rivals. The tiebreak favors A over it, but settled other pairs in a way that put it first."
}

test "a winner whose draw was settled by a victory that the tiebreak had let stand" (
  rule: TiebreakRule,
) {
  ballots: [Str] = ["D A B C", "B C", "A=C D"]
  expect possible_winners(ballots.map(ballot => ranking_of(4, ballot)), 4, rule).size > 1
  expect summary_of(ballots, "BCDA", rule).ends_with(
    "Earlier in the count, the tiebreak chose which victory in a loop to skip, and that may have changed who won."
  )
}

const alef = "\u{5d0}"

test "a name that's written from right to left is set apart from the score after it" (
  rule: TiebreakRule,
) {
  counted = Tally { ..tally_of([(2, "A B"), (1, "B A")], rule), names: ["A", alef, "C"] }
  expect winners_reasons(counted)[0] == "A beat \u{2068}{alef}\u{2069} (2–1)."
}

// ## Generated polls

// The rarer wordings come up about once in a thousand polls, so this always tries several thousand.
fn for_many_polls(check: fn(List<Ranking>, Tiebreak, TiebreakRule)) {
  for seed in 0..4_000 {
    (rankings, tiebreak) = random_poll(u32(seed), 2 + seed % 4, 1 + seed % 9)
    for rule in TiebreakRule.all { check(rankings, tiebreak, rule) }
  }
}

test "the summary names the tiebreak whenever another would give a different winner" {
  set_time_limit(120s)
  for_many_polls((rankings, tiebreak, rule) => {
    summary = count_by(rankings, tiebreak, rule).summary()
    if not summary.contains("may have changed who won") {
      expect summary.contains("tiebreak")
        == (possible_winners(rankings, tiebreak.size, rule).size > 1)
    }
  })
}

test "the summary gives the tiebreak the part that the list and the record are told of" {
  set_time_limit(120s)
  for_many_polls((rankings, tiebreak, rule) => {
    counted = count_by(rankings, tiebreak, rule)
    (summary, effect) = (counted.summary(), effect_on_winner(counted.outcome))
    expect summary.contains("tiebreak") == (effect is not none)
    expect summary.contains("may have changed who won") == (effect == :may_have_chosen)
  })
}

test "what the summary says of the winner's draws is true of the tiebreak that's shown" {
  set_time_limit(120s)
  for_many_polls((rankings, tiebreak, rule) => {
    counted = count_by(rankings, tiebreak, rule)
    (winner, summary) = (counted.winner(), counted.summary())
    favored = tiebreak[..tiebreak.find(winner) else panic("a tiebreak has every option")].filter(
      rival => plain_votes(rankings, winner, rival) == plain_votes(rankings, rival, winner)
    )
    if summary.contains("came first on the tiebreak") { expect favored.is_empty() }
    if summary.contains("favors") {
      expect not favored.is_empty()
        and summary.contains("favors {favored.map(letter).join(" and ")} over it")
    }
  })
}

test "no explanation lets a name's direction reach the words or figures around it" {
  set_time_limit(120s)
  for_many_polls((rankings, tiebreak, rule) => {
    counted = Tally {
      ..count_by(rankings, tiebreak, rule),
      names: List.filled(tiebreak.size, Text(alef)),
    }

    sentences = counted.outcome.steps.map(it => counted.reason(it) + counted.describe(it.victory))
    for sentence in sentences + [counted.summary()] {
      expect not sentence.replace("\u{2068}{alef}\u{2069}", "").contains(alef)
    }
  })
}

// For each two options, the weakest margin in the strongest chain that these steps lock in from the
// first to the second, or -1 if there's no chain.
fn widest_margins(steps: [Step], option_count: Size) -> List<List<Int>> {
  var widest = List.filled(option_count, List.filled(option_count, -1))
  for step in steps.filter(it => it.is_locked) {
    Victory { winner, loser, votes_for, votes_against } = step.victory
    widest[winner][loser] = votes_for - votes_against
  }

  for via in 0..option_count {
    for from in 0..option_count {
      for to in 0..option_count {
        widest[from][to] = max(widest[from][to], min(widest[from][via], widest[via][to]))
      }
    }
  }

  widest
}

test "each option's votes, verdicts and record are those that the ballots give" {
  set_time_limit(120s)
  for_many_polls((rankings, tiebreak, rule) => {
    counted = count_by(rankings, tiebreak, rule)
    order = counted.outcome.order
    for place, option in order {
      var won = 0, drew = 0, lost = 0
      matchups = counted.matchups(option)
      expect matchups.map(it => it.rival) == order[..place] + order[place + 1..]
      for i, matchup in matchups {
        votes = plain_votes(rankings, option, matchup.rival)
        rival_votes = plain_votes(rankings, matchup.rival, option)
        expect matchup.votes == votes and matchup.rival_votes == rival_votes
        expect matchup.is_ahead == (i >= place)
        if votes > rival_votes {
          won += 1
        } else if votes == rival_votes {
          drew += 1
        } else {
          lost += 1
        }
      }

      parts: List<Text> = ["won {won}", "drew {drew}", "lost {lost}"]
      expect counted.record(option) == parts.filter(it => not it.ends_with(" 0")).join(", ")
      if place == 0 { expect_summary_to_count(counted.summary(), drew, lost) }
    }
  })
}

fn expect_summary_to_count(summary: Str, drew: Int, lost: Int) {
  expect summary.starts_with("It beat every other") == (drew + lost == 0)
  expect summary.starts_with("No option beat it") == (drew > 0 and lost == 0)
  expect summary.contains("Its one defeat") == (lost == 1)
  expect summary.contains("its {lost} defeats") == (lost > 1)
  expect summary.contains("drew with") == summary.contains("drew with {drew} rival")
}

test "each step's reason is true of the ballots, and of the steps before it" {
  set_time_limit(120s)
  for_many_polls((rankings, tiebreak, rule) => {
    counted = count_by(rankings, tiebreak, rule)
    for i, step in counted.outcome.steps {
      Victory { winner, loser, .. } = step.victory
      (name, rival) = (letter(winner), letter(loser))
      (votes, against) =
        (plain_votes(rankings, winner, loser), plain_votes(rankings, loser, winner))
      widest = widest_margins(counted.outcome.steps[..i], tiebreak.size)
      (forward, back) = (widest[winner][loser], widest[loser][winner])
      (described, reason) = (counted.describe(step.victory), counted.reason(step))
      if votes == against {
        expect tiebreak.first_where(it => it == winner or it == loser) == winner
        expect described == "{name} drew with {rival}, and has the tiebreak"
        expect reason.starts_with("{name} and {rival} drew {votes}–{against}")
        expect reason.ends_with("but {name} was already ahead:") == (forward >= 0)
        expect reason.ends_with("but {rival} was already ahead:") == (back >= 0)
        expect reason.ends_with("the tiebreak favors {name}.") == (forward < 0 and back < 0)
      } else {
        expect described == "{name} beat {rival} ({votes}–{against})"
          and reason.starts_with(described)
        expect reason.contains("was skipped") == (back >= 0)
        expect reason.ends_with("stronger victories:") == (back > votes - against)
        expect reason.contains("tiebreak") == (back == votes - against)
      }
    }
  })
}

import ../../share/ranked_pairs
import ../../share/ranking { rankings_of }

fn tally_of(camps: [(Int, Str)]) -> Tally {
  rankings = rankings_of(3, camps)
  Tally {
    names: ["A", "B", "C"],
    ballot_count: rankings.size,
    outcome: ranked_pairs.count(rankings, [0, 1, 2]),
  }
}

fn winners_reasons(counted: Tally) -> List<Text> {
  counted.matchups(counted.winner()).map(it => counted.reason(it.step))
}

test "a winner that beat every rival" {
  counted = tally_of([(2, "C B"), (1, "A C")])
  expect counted.summary() == "It beat every other option head to head."
  expect winners_reasons(counted) == ["C beat B (3–0).", "C beat A (2–1)."]
  expect [0, 1, 2].map(option => counted.record(option)) == ["lost 2", "won 1, lost 1", "won 2"]
}

test "a winner whose defeat was skipped" {
  counted = tally_of([(4, "A B C"), (3, "B C A"), (2, "C A B")])
  expect counted.summary().contains("Its one defeat")
  expect winners_reasons(counted)[1]
    == "C beat A (5–4), but that was skipped, since it would form a loop with stronger victories:"
  expect counted.matchup(0, 2).is_ahead and not counted.matchup(2, 0).is_ahead
}

test "equal victories aren't called stronger, even beside one that is" {
  counted = tally_of([(2, "A B C"), (1, "B C A"), (2, "C A B")])
  expect winners_reasons(counted).any(it => it.ends_with("The tiebreak put the equal ones first:"))
}

test "a draw that the tiebreak settled" {
  counted = tally_of([(1, "B C"), (1, "C B")])
  expect counted.summary()
    == "No option beat it head to head. It drew with 1 rival, and came first on the tiebreak."
  expect winners_reasons(counted)[0] == "B and C drew 1–1, and the tiebreak favors B."
}

test "a draw that victories had already settled isn't put down to the tiebreak" {
  favored = tally_of([(2, "A B C"), (1, "B C A"), (1, "C A B")])
  expect winners_reasons(favored)[1] == "A and C drew 2–2, but A was already ahead:"
  expect favored.summary() == "No option beat it head to head, though it drew with 1 rival."
  unfavored = tally_of([(2, "C B A"), (1, "B A C"), (1, "A C B")])
  expect winners_reasons(unfavored)[1] == "A and C drew 2–2, but C was already ahead:"
}

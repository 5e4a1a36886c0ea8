import ./ranking { ranking_of }

fn count_of(ballot_count: Size) -> Outcome? {
  ranked_pairs.count(List.filled(ballot_count, ranking_of(2, "B")), [0, 1], :by_loser)
}

test "a poll that wasn't counted is undecided, however many ballots it had" {
  uncounted: Outcome? = none
  expect ending_of(uncounted, each(0, 2, 5)) is :undecided
}

test "a count of fewer than three ballots is told apart, and one of none has no winner" {
  (of_none, of_one, of_two, of_three) = (count_of(0), count_of(1), count_of(2), count_of(3))
  expect ending_of(of_none, 0) is :counted_with_none
  expect ending_of(of_one, 1) is :counted_with_too_few(_)
  expect ending_of(of_two, 2) is :counted_with_too_few(_)
  expect ending_of(of_three, 3) is :counted(count) and count.order == [1, 0]
}

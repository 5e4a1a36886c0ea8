test "a percentage is rounded up, and never needs fewer than three ballots" {
  quorums: [Quorum] = [:percent(10), :percent(50), :percent(51), :percent(100), :ballots(6)]
  expect quorums.map(quorum => ballots_needed(quorum, 6)) == [3, 3, 4, 6, 6]
}

// In floating point, 0.28 × 25 is a little over 7.
test "a percentage that comes out whole isn't rounded up" {
  expect ballots_needed(Quorum.percent(28), 25) == 7
}

test "an ordinary poll needs three ballots, however large the club" {
  expect ballots_needed(none, each(0, 1_000)) == 3
}

test "a quorum is 3 ballots or more, or from 1% to 100%" {
  expect [2, 3, 1_000_000].filter(count => QuorumBallots.of(count) is not none) == [3, 1_000_000]
  expect [0, 1, 100, 101].filter(share => QuorumPercent.of(share) is not none) == [1, 100]
}

import ./ranking { rankings_of }

pub fn letter(option: Size) -> Text { "{Char(u8(option) + 'A')}" }

pub fn describe(victory: Victory) -> Text {
  "{letter(victory.winner)}{letter(victory.loser)} {victory.votes_for}-{victory.votes_against}"
}

test "a victory's strength is its margin, and not its winner's votes" {
  rankings = rankings_of(3, [(4, "A B"), (1, "A=B"), (3, "C"), (1, "B")])
  expect strongest_first(rankings, [2, 1, 0], :by_winner).map(describe)
    == ["BC 6-3", "AB 4-1", "AC 5-3"]
  expect strongest_first(rankings, [2, 1, 0], :by_loser).map(describe)
    == ["AB 4-1", "BC 6-3", "AC 5-3"]
}

test "in an older poll, equal victories go by their winners and then their losers" {
  rankings = rankings_of(3, [(1, "A B C")])
  expect strongest_first(rankings, [0, 1, 2], :by_winner).map(describe)
    == ["AC 1-0", "AB 1-0", "BC 1-0"]
  expect strongest_first(rankings, [2, 1, 0], :by_winner).map(describe)
    == ["BC 1-0", "AB 1-0", "AC 1-0"]
}

test "equal victories go by their losers and then their winners" {
  rankings = rankings_of(3, [(1, "A B C")])
  expect strongest_first(rankings, [0, 1, 2], :by_loser).map(describe)
    == ["AC 1-0", "BC 1-0", "AB 1-0"]
  expect strongest_first(rankings, [2, 1, 0], :by_loser).map(describe)
    == ["AB 1-0", "BC 1-0", "AC 1-0"]
}

test "a draw goes to the option that the tiebreak favors, and comes last" (rule: TiebreakRule) {
  rankings = rankings_of(3, [(1, "A B"), (1, "B A")])
  expect strongest_first(rankings, [1, 2, 0], rule).map(describe) == ["BC 2-0", "AC 2-0", "BA 1-1"]
}

// What's said for each turnout, from none up.
fn figures(census: Census) -> List<Text> {
  List.filled_by(census.active + census.departed + 1, ballots => {
    census.headcount(ballots).in_words()
  })
}

test "the figure is exact if nobody has left" {
  expect figures(Census { active: 2, invited: 1, departed: 0 })
    == ["3 people", "2 people", "1 person"]
}

test "if someone has left, it's a range unless nobody or everybody has voted" {
  expect figures(Census { active: 2, invited: 1, departed: 1 })
    == ["3 people", "2 to 3 people", "1 to 2 people", "1 person"]
  expect figures(Census { active: 1, invited: 0, departed: 2 })
    == ["1 person", "0 to 1 people", "0 to 1 people", "0 people"]
}

test "it's exact if only those who are invited are left" {
  expect figures(Census { active: 0, invited: 2, departed: 1 }) == ["2 people", "2 people"]
}

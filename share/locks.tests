fn victory(winner: Size, loser: Size) -> Victory {
  Victory { winner, loser, votes_for: 1, votes_against: 0 }
}

test "a victory joins the chains on both its sides, and a later one doesn't replace them" {
  var locks = Locks(4)
  for next in [victory(2, 0), victory(3, 1), victory(0, 3), victory(2, 1)] { locks.lock_in(next) }
  expect locks.chains[2][1] == some([victory(2, 0), victory(0, 3), victory(3, 1)])
  expect locks.chains[1][2] is none
  expect locks.order() == [2, 0, 3, 1]
}

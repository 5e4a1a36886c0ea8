// Reads a ballot such as "B A=D", in which A is the paper's first option.
pub fn ranking_of(option_count: Size, text: Str) -> Ranking {
  var ranking: Ranking = List.filled(option_count, none)
  for index, tied in text.words().list() {
    for letter in tied.split('=') { ranking[letter[0] - 'A'] = index + 1 }
  }

  ranking
}

// Each camp is a number of voters, and the ballot that they all cast.
pub fn rankings_of(option_count: Size, camps: [(Int, Str)]) -> List<Ranking> {
  camps.flat_map(((voters, text)) => List.filled(voters, ranking_of(option_count, text)))
}

// The tests' own `support`, which shares no code with the count.
pub fn plain_votes(rankings: [Ranking], option: Size, rival: Size) -> Int {
  rankings.count(places => (places[option] else 99) < (places[rival] else 99))
}

test "a tie supports neither option, and omissions tie for last" {
  rankings = [ranking_of(5, "B A=D")]
  options = [0, 1, 2, 3, 4]
  beaten = options.map(option => options.filter(rival => support(rankings, option, rival) == 1))
  expect beaten == [[2, 4], [0, 2, 3, 4], [], [2, 4], []]
}

test "identical ballots each count, and the lowest place is still above an omission" {
  rankings: List<Ranking> = [[30, none], [30, none], [2, 1]]
  expect support(rankings, 0, 1) == 2 and support(rankings, 1, 0) == 1
}

import ../../share/ranking { support }

type Choice = Int where 0 <= it <= 4
type Move = put(option: Choice, position: Choice) | leave_out(Choice) | toggle_tie(Choice)

test "an option that's put inside a tie joins it, and one that's put beside it doesn't" {
  (position, expected) = each((0, 1), (1, 1), (2, 2))
  var lineup = Lineup([1, 1, none])
  lineup.put(2, position)
  tied = if position == 0 { 2 } else { 1 }
  expect lineup.places().map(place => place else 0) == [tied, tied, expected]
}

test "moving one option never changes what the ballot says about two others" (moves: List<Move>) {
  var lineup = Lineup.blank(5)
  for move in moves {
    before = lineup.places()
    match move {
      :put(option, position) => {
        lineup.put(option, min(position, lineup.ranked().count(other => other != option)))
        expect agree_without(option, before, lineup.places())
      }
      :leave_out(option) => {
        lineup.leave_out(option)
        expect agree_without(option, before, lineup.places())
      }
      :toggle_tie(option) => lineup.toggle_tie(option)
    }

    expect_to_cast_what_is_shown(lineup)

    // It also reads back as it was cast.
    expect Lineup(lineup.places()).places() == lineup.places()
  }
}

fn agree_without(moved: Size, before: Ranking, after: Ranking) -> Bool {
  others = options_up_to(before.size).filter(option => option != moved)
  others.all(a => others.all(b => support([before], a, b) == support([after], a, b)))
}

fn expect_to_cast_what_is_shown(lineup: Lineup) {
  (ballots, entries) = ([lineup.places()], lineup.entries)
  expect (lineup.ranked() + lineup.unranked()).sorted() == options_up_to(lineup.option_count)
  for i, entry in entries {
    expect lineup.unranked().all(left_out => support(ballots, entry.option, left_out) == 1)
    below = entries.get(i + 1) else continue
    expect support(ballots, entry.option, below.option) == if below.is_tied { 0 } else { 1 }
    expect support(ballots, below.option, entry.option) == 0
  }
}

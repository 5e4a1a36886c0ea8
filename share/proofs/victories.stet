// The claims on `strongest_first` leave only one list that it can return.
part of victories

// All that `strongest_first` claims of its result.
pub spec fn are_lined_up(
  victories: [Victory],
  rankings: [Ranking],
  tiebreak: [Size],
  rule: TiebreakRule,
) -> Bool {
  (every victory in victories { is_earned(victory, rankings, tiebreak) })
    and covers_every_pair(victories, tiebreak.size)
    and repeats_no_pair(victories)
    and every i in 1..victories.size { may_precede(victories[i - 1], victories[i], tiebreak, rule) }
}

pub proof fn only_totals_matter(
  one: [Ranking],
  other: [Ranking],
  tiebreak: Tiebreak,
  rule: TiebreakRule,
) {
  require have_same_totals(one, other)
  claim if strongest_first(one, tiebreak, rule) returns first
      and strongest_first(other, tiebreak, rule) returns second {
    identical(first, second)
  }

  if strongest_first(one, tiebreak, rule) returns first
      and strongest_first(other, tiebreak, rule) returns second {
    only_one_way_to_line_up(first, second, one, tiebreak, rule)
  }
}

proof fn only_one_way_to_line_up(
  one: [Victory],
  other: [Victory],
  rankings: [Ranking],
  tiebreak: Tiebreak,
  rule: TiebreakRule,
) {
  require are_lined_up(one, rankings, tiebreak, rule)
    and are_lined_up(other, rankings, tiebreak, rule)
  claim identical(one, other)

  turns_rise(one, rankings, tiebreak, rule)
  turns_rise(other, rankings, tiebreak, rule)
  prove every victory in one { other.has(victory) } by {
    has_each_earned(other, victory, rankings, tiebreak, rule)
  }

  prove every victory in other { one.has(victory) } by {
    has_each_earned(one, victory, rankings, tiebreak, rule)
  }

  same_members_sorted(one, other, (a, b) => turn(a, tiebreak, rule) < turn(b, tiebreak, rule))
}

spec fn turn(victory: Victory, tiebreak: [Size], rule: TiebreakRule) -> (Int, Int, Int) {
  shortfall = victory.votes_against - victory.votes_for
  (winner, loser) = (tiebreak.find(victory.winner) else 0, tiebreak.find(victory.loser) else 0)
  match rule {
    :by_winner => (shortfall, winner, -loser)
    :by_loser => (shortfall, -loser, winner)
  }
}

proof fn turns_rise(
  victories: [Victory],
  rankings: [Ranking],
  tiebreak: Tiebreak,
  rule: TiebreakRule,
) {
  require are_lined_up(victories, rankings, tiebreak, rule)
  claim victories.strictly_sorted((a, b) => turn(a, tiebreak, rule) < turn(b, tiebreak, rule))

  prove every i in 1..victories.size {
    turn(victories[i - 1], tiebreak, rule) < turn(victories[i], tiebreak, rule)
  } by {
    no_two_share_a_turn(victories[i - 1], victories[i], tiebreak, rule)
  }
}

proof fn no_two_share_a_turn(
  first: Victory,
  second: Victory,
  tiebreak: Tiebreak,
  rule: TiebreakRule,
) {
  require tiebreak.has(first.winner) and tiebreak.has(second.winner)
  require tiebreak.has(first.loser) and tiebreak.has(second.loser)
  require may_precede(first, second, tiebreak, rule)
    and not first.is_between(second.winner, second.loser)
  claim turn(first, tiebreak, rule) < turn(second, tiebreak, rule)
}

pub proof fn has_each_earned(
  victories: [Victory],
  victory: Victory,
  rankings: [Ranking],
  tiebreak: [Size],
  rule: TiebreakRule,
) {
  require are_lined_up(victories, rankings, tiebreak, rule)
    and is_earned(victory, rankings, tiebreak)
  claim victories.has(victory)

  (option, rival) = (max(victory.winner, victory.loser), min(victory.winner, victory.loser))
  prove rival < option < tiebreak.size
  prove any listed in victories { listed.is_between(option, rival) }
}

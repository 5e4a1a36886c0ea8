// Compares every pair of options, and lines up the victories from strongest to weakest.
part proofs/victories

import ./ranking { Ranking, have_same_totals, support, votes_over }

// Every option once, with the most favored first.
pub type Tiebreak = List<Size> where every option in 0..it.size { it.has(option) }

// Which side of two equal victories the tiebreak compares first.
pub type TiebreakRule = by_winner | by_loser

// A poll keeps the rule that it opened with. Earlier releases went by the winner.
pub const current_rule = TiebreakRule.by_loser

// A draw counts as a victory by a margin of 0, for whichever option the tiebreak favors.
pub data Victory { winner: Size, loser: Size, votes_for: Size, votes_against: Size }

pub fn Victory.margin(self) -> Int { @votes_for - @votes_against }
pub fn Victory.is_draw(self) -> Bool { @votes_for == @votes_against }

pub fn Victory.is_between(self, one: Size, other: Size) -> Bool {
  // The claims about pairs call this, so only this one would notice a mistake in it.
  claim result == ((@winner, @loser) == (one, other) or (@loser, @winner) == (one, other))

  (@winner == one and @loser == other) or (@winner == other and @loser == one)
}

pub fn strongest_first(
  rankings: [Ranking],
  tiebreak: Tiebreak,
  rule: TiebreakRule,
) -> List<Victory> {
  claim every victory in result { is_earned(victory, rankings, tiebreak) }
  claim covers_every_pair(result, tiebreak.size) and repeats_no_pair(result)
  claim every i in 1..result.size { may_precede(result[i - 1], result[i], tiebreak, rule) }

  var victories = compare_every_pair(rankings, tiebreak)
  victories.sort_by(victory => {
    (winner, loser) = (position(tiebreak, victory.winner), position(tiebreak, victory.loser))
    match rule {
      :by_winner => (-victory.margin(), winner, -loser)
      :by_loser => (-victory.margin(), -loser, winner)
    }
  })

  victories
}

fn compare_every_pair(rankings: [Ranking], tiebreak: Tiebreak) -> List<Victory> {
  claim every victory in result { is_earned(victory, rankings, tiebreak) }
  claim covers_every_pair(result, tiebreak.size) and repeats_no_pair(result)

  var victories = List<Victory>()
  for option in 0..tiebreak.size {
    invariant covers_every_pair(victories, option) and repeats_no_pair(victories)
    invariant every victory in victories { victory.winner < option and victory.loser < option }

    for rival in 0..option {
      invariant covers_every_pair(victories, option) and repeats_no_pair(victories)
      invariant every victory in victories {
        (max(victory.winner, victory.loser), min(victory.winner, victory.loser)) < (option, rival)
      }

      invariant every done in 0..rival {
        any victory in victories { victory.is_between(option, done) }
      }

      victories.push(head_to_head(rankings, tiebreak, option, rival))
    }
  }

  victories
}

fn head_to_head(rankings: [Ranking], tiebreak: Tiebreak, option: Size, rival: Size) -> Victory {
  require rival < option < tiebreak.size
  claim result.is_between(option, rival) and is_earned(result, rankings, tiebreak)

  (votes, rival_votes) = (support(rankings, option, rival), support(rankings, rival, option))
  is_favored = position(tiebreak, option) < position(tiebreak, rival)
  if votes > rival_votes or (votes == rival_votes and is_favored) {
    Victory { winner: option, loser: rival, votes_for: votes, votes_against: rival_votes }
  } else {
    Victory { winner: rival, loser: option, votes_for: rival_votes, votes_against: votes }
  }
}

fn position(tiebreak: Tiebreak, option: Size) -> Int {
  tiebreak.find(option) else panic("a tiebreak has every option")
}

// ## What the claims mean

spec fn favors(tiebreak: [Size], option: Size, rival: Size) -> Bool {
  tiebreak.find(option) is some(first) and tiebreak.find(rival) is some(second) and first < second
}

// Its votes are the ballots', and its winner has more of them, or as many and the tiebreak's favor.
pub spec fn is_earned(victory: Victory, rankings: [Ranking], tiebreak: [Size]) -> Bool {
  Victory { winner, loser, votes_for, votes_against } = victory
  winner < tiebreak.size
    and loser < tiebreak.size
    and tiebreak.has(winner)
    and tiebreak.has(loser)
    and votes_for == votes_over(rankings, winner, loser)
    and votes_against == votes_over(rankings, loser, winner)
    and (votes_for > votes_against
      or (votes_for == votes_against and favors(tiebreak, winner, loser)))
}

pub spec fn covers_every_pair(victories: [Victory], option_count: Size) -> Bool {
  every option in 0..option_count {
    every rival in 0..option {
      any victory in victories { victory.is_between(option, rival) }
    }
  }
}

pub spec fn repeats_no_pair(victories: [Victory]) -> Bool {
  every j, later in victories {
    every i in 0..j { not victories[i].is_between(later.winner, later.loser) }
  }
}

// The wider margin goes first. Of two equal victories, it's the one with the more favored winner or
// the less favored loser, as the rule says. If they share that option, the other side decides.
pub spec fn may_precede(
  first: Victory,
  second: Victory,
  tiebreak: [Size],
  rule: TiebreakRule,
) -> Bool {
  lead = (first.votes_for - first.votes_against) - (second.votes_for - second.votes_against)
  if lead != 0 { return lead > 0 }
  match rule {
    :by_winner if first.winner != second.winner => favors(tiebreak, first.winner, second.winner)
    :by_winner => not favors(tiebreak, first.loser, second.loser)
    :by_loser if first.loser != second.loser => favors(tiebreak, second.loser, first.loser)
    :by_loser => not favors(tiebreak, second.winner, first.winner)
  }
}

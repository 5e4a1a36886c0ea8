// Why a sure winner wins under any tiebreak. Two counts agree on each victory that's wider than the
// margin in doubt. Those victories put the winner ahead of each rival that it didn't beat, so no
// loop can overrule its victories over the rest.
part of tiebreak_effect

// The same ballots, counted by the tiebreak that was used, and by another.
spec data Counts {
  rankings: List<Ranking>,
  used: List<Size>,
  other: List<Size>,
  rule: TiebreakRule,
  real: Outcome,
  recount: Outcome,
}

spec fn Counts.are_sound(self) -> Bool {
  @used.size == @other.size
    and is_count(@real, @rankings, @used, @rule)
    and is_count(@recount, @rankings, @other, @rule)
}

// What this proof needs of the claims on `count`.
spec fn is_count(
  outcome: Outcome,
  rankings: [Ranking],
  tiebreak: [Size],
  rule: TiebreakRule,
) -> Bool {
  Outcome { order, steps } = outcome
  order.size == tiebreak.size
    and (every option in 0..tiebreak.size { order.has(option) })
    and (every option in order { option < tiebreak.size })
    and victories.are_lined_up(steps.map(step => step.victory), rankings, tiebreak, rule)
    and (every step in steps {
      is_earned(step.victory, rankings, tiebreak) and is_borne_out(step, order)
    })
    and every i, step in steps { is_explained(step, steps[..i]) }
}

proof fn same_winner(counts: Counts) {
  require counts.are_sound() and counts.used.size > 0
  require is_sure_winner(counts.real.order[0], counts.real.steps)
  claim counts.recount.order[0] == counts.real.order[0]

  (winner, usurper) = (counts.real.order[0], counts.recount.order[0])
  if usurper != winner {
    pair_has_step(counts.recount, counts.rankings, counts.other, counts.rule, winner, usurper)
    if counts.recount.steps.first_where(it => it.victory.is_between(winner, usurper))
        is some(step) {
      // The recount would have locked in some victory over the winner.
      defeat = if step.is_locked { step.victory } else { step.settled_by[step.settled_by.size - 1] }
      prove defeat.loser == winner and agrees_with(counts.recount.order, defeat)
      prove is_earned(defeat, counts.rankings, counts.other)
      stays_ahead(counts, defeat.winner)
    }
  }
}

// The winner stays ahead of a rival that it didn't beat.
proof fn stays_ahead(counts: Counts, rival: Size) {
  require counts.are_sound() and rival < counts.used.size

  spec winner = counts.real.order[0]

  require is_sure_winner(winner, counts.real.steps) and rival != winner
  require votes_over(counts.rankings, rival, winner) >= votes_over(counts.rankings, winner, rival)

  claim place_in(counts.recount.order, winner) < place_in(counts.recount.order, rival)

  prove margin_in_doubt(counts.real.steps) >= 0
  same_fates(counts, counts.recount.steps.size)
  pair_has_step(counts.real, counts.rankings, counts.used, counts.rule, winner, rival)
  if counts.real.steps.first_where(it => it.victory.is_between(winner, rival)) is some(step) {
    prove is_setback(step, winner)
    prove rests_on_margins_over(step, margin_in_doubt(counts.real.steps))
    prove leads(step.settled_by, winner, rival)
    prove every link in step.settled_by { agrees_with(counts.recount.order, link) } by {
      prove is_earned(link, counts.rankings, counts.used) and link.margin() > 0
      victory_has_step(counts.recount, counts.rankings, counts.other, counts.rule, link)
    }

    follow_chain(counts.recount.order, step.settled_by, winner, rival)
  }
}

// The recount's first steps, if they're wider than the margin in doubt, go as the real order does.
spec fn Counts.agree_up_to(self, end: Size) -> Bool {
  every step in @recount.steps[..end] {
    if step.victory.margin() > margin_in_doubt(@real.steps) {
      agrees_with(@real.order, step.victory) == step.is_locked
    }
  }
}

proof fn same_fates(counts: Counts, end: Size) {
  require counts.are_sound() and end <= counts.recount.steps.size
  claim counts.agree_up_to(end)

  if end > 0 {
    same_fates(counts, end - 1)
    if counts.recount.steps[end - 1].victory.margin() > margin_in_doubt(counts.real.steps) {
      same_fate(counts, end - 1)
    }
  }
}

proof fn same_fate(counts: Counts, at: Size) {
  require counts.are_sound() and at < counts.recount.steps.size and counts.agree_up_to(at)

  spec step = counts.recount.steps[at]

  require step.victory.margin() > margin_in_doubt(counts.real.steps)

  claim agrees_with(counts.real.order, step.victory) == step.is_locked

  Counts { rankings, used, other, rule, real, recount } = counts
  prove margin_in_doubt(real.steps) >= 0
  is_in_turn(real, rankings, used, rule)
  is_in_turn(recount, rankings, other, rule)
  prove every earlier in recount.steps[..at] { earlier.victory.margin() >= step.victory.margin() }
  victory_has_step(real, rankings, used, rule, step.victory)
  if not step.is_locked {
    follow_chain(real.order, step.settled_by, step.victory.loser, step.victory.winner)
  } else if real.steps.first_where(it => it.victory == step.victory) is some(twin)
      and not twin.is_locked {
    prove not is_settled_by_tiebreak(twin)
    prove every link in twin.settled_by { agrees_with(recount.order, link) } by {
      prove is_earned(link, rankings, used) and link.margin() > step.victory.margin()
      victory_has_step(recount, rankings, other, rule, link)
    }

    follow_chain(recount.order, twin.settled_by, step.victory.loser, step.victory.winner)
  }
}

proof fn is_in_turn(outcome: Outcome, rankings: [Ranking], tiebreak: [Size], rule: TiebreakRule) {
  require is_count(outcome, rankings, tiebreak, rule)
  claim every j, later in outcome.steps {
    every i in 0..j { outcome.steps[i].victory.margin() >= later.victory.margin() }
  }

  ranked_pairs.margins_fall(outcome.steps, tiebreak, rule)
}

proof fn pair_has_step(
  outcome: Outcome,
  rankings: [Ranking],
  tiebreak: [Size],
  rule: TiebreakRule,
  one: Size,
  other: Size,
) {
  require is_count(outcome, rankings, tiebreak, rule)
  require one != other and one < tiebreak.size and other < tiebreak.size
  claim any step in outcome.steps { step.victory.is_between(one, other) }

  prove any step in outcome.steps { step.victory.is_between(max(one, other), min(one, other)) }
}

// A victory that isn't a draw is the same under any tiebreak.
proof fn victory_has_step(
  outcome: Outcome,
  rankings: [Ranking],
  tiebreak: [Size],
  rule: TiebreakRule,
  victory: Victory,
) {
  require is_count(outcome, rankings, tiebreak, rule)
    and is_outright(victory, rankings, tiebreak.size)
  claim any step in outcome.steps { step.victory == victory }

  pair_has_step(outcome, rankings, tiebreak, rule, victory.winner, victory.loser)
}

spec fn is_outright(victory: Victory, rankings: [Ranking], option_count: Int) -> Bool {
  Victory { winner, loser, votes_for, votes_against } = victory
  max(winner, loser) < option_count
    and votes_for == votes_over(rankings, winner, loser)
    and votes_against == votes_over(rankings, loser, winner)
    and votes_for > votes_against
}

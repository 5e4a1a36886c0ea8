// What follows from the steps being in turn, and each having its chain.
part of ranked_pairs

proof fn steps_are_borne_out(
  steps: [Step],
  order: [Size],
  rankings: [Ranking],
  tiebreak: [Size],
  rule: TiebreakRule,
) {
  require every i in 1..steps.size {
    may_precede(steps[i - 1].victory, steps[i].victory, tiebreak, rule)
  }

  require every step in steps { is_earned(step.victory, rankings, tiebreak) }
  require every option in 0..tiebreak.size { order.has(option) }
  require every i, step in steps { is_explained(step, steps[..i]) }
  require every step in steps {
    if step.is_locked { comes_before(order, step.victory.winner, step.victory.loser) }
  }

  claim every step in steps { is_borne_out(step, order) }

  margins_fall(steps, tiebreak, rule)
  prove every step in steps {
    if step.is_locked { agrees_with(order, step.victory) }
  } by {
    prove order.has(step.victory.winner) and order.has(step.victory.loser)
  }

  prove every step in steps { is_borne_out(step, order) } by {
    prove every link in step.settled_by {
      agrees_with(order, link) and link.margin() >= step.victory.margin()
    }

    if not step.is_locked {
      follow_chain(order, step.settled_by, step.victory.loser, step.victory.winner)
    }
  }
}

pub proof fn margins_fall(steps: [Step], tiebreak: [Size], rule: TiebreakRule) {
  require every i in 1..steps.size {
    may_precede(steps[i - 1].victory, steps[i].victory, tiebreak, rule)
  }

  claim every j, later in steps {
    every i in 0..j { steps[i].victory.margin() >= later.victory.margin() }
  }

  if steps.size > 1 { margins_fall(steps[..steps.size - 1], tiebreak, rule) }
}

pub proof fn follow_chain(order: [Size], chain: [Victory], from: Size, to: Size) {
  require leads(chain, from, to) and every link in chain { agrees_with(order, link) }
  claim place_in(order, from) + chain.size <= place_in(order, to)

  if chain.last() is some(last) {
    follow_chain(order, chain[..chain.size - 1], from, last.winner)
  }
}

// The count. It takes the victories from strongest to weakest, and locks in each one unless it
// would form a loop.
part proofs/ranked_pairs

import ./locks { Chain, Locks, comes_before, leads }
import ./ranking { Ranking, votes_over }
import ./victories {
  Tiebreak, TiebreakRule, Victory, covers_every_pair, is_earned, may_precede, repeats_no_pair,
}

// What became of one victory. If earlier ones had already settled its pair, `settled_by` is their
// chain. That runs against a victory that's skipped, and the same way as one that's locked in.
pub data Step { victory: Victory, is_locked: Bool, settled_by: Chain }

// The winner comes first in `order`.
pub data Outcome { order: List<Size>, steps: List<Step> }

pub fn count(rankings: [Ranking], tiebreak: Tiebreak, rule: TiebreakRule) -> Outcome {
  spec option_count = tiebreak.size

  // An option that beats every other always wins, and one that loses to every other comes last.
  claim every option in 0..option_count {
    if every rival in 0..option_count { rival == option or beats(rankings, option, rival) } {
      result.order.first() == option
    }
  }

  claim every option in 0..option_count {
    if every rival in 0..option_count { rival == option or beats(rankings, rival, option) } {
      result.order.last() == option
    }
  }

  // The order has every option once.
  claim result.order.size == option_count
  claim every option in 0..option_count { result.order.has(option) }
  claim every option in result.order { option < option_count }

  // The steps are the ballots' victories, one for each pair, from strongest to weakest.
  claim covers_every_pair(result.steps.map(step => step.victory), option_count)
  claim repeats_no_pair(result.steps.map(step => step.victory))
  claim every step in result.steps { is_earned(step.victory, rankings, tiebreak) }
  claim every i in 1..result.steps.size {
    may_precede(result.steps[i - 1].victory, result.steps[i].victory, tiebreak, rule)
  }

  // A victory is only skipped for a loop, and the order agrees with all the rest.
  claim every i, step in result.steps { is_explained(step, result.steps[..i]) }
  claim every step in result.steps {
    if step.is_locked {
      comes_before(result.order, step.victory.winner, step.victory.loser)
    }
  }

  // What the page's explanations rest on.
  claim every step in result.steps { is_borne_out(step, result.order) }

  (steps, locked_in) =
    lock_in_turn(victories.strongest_first(rankings, tiebreak, rule), tiebreak.size)
  order = locked_in.order()
  prove every victory in locked_in.locked { is_earned(victory, rankings, tiebreak) }
  proof steps_are_borne_out(steps, order, rankings, tiebreak, rule)
  Outcome { order, steps }
}

fn lock_in_turn(strongest_first: [Victory], option_count: Size) -> (List<Step>, Locks) {
  proved require every victory in strongest_first {
    victory.winner < option_count and victory.loser < option_count
  }

  claim result.1.option_count == option_count
  claim result.0.map(step => step.victory) == strongest_first
  claim every i, step in result.0 { is_explained(step, result.0[..i]) }
  claim records(result.0, result.1)

  var steps = List<Step>(), locked_in = Locks(option_count)
  for done, victory in strongest_first {
    invariant locked_in.option_count == option_count
    invariant steps.map(step => step.victory) == strongest_first[..done]
    invariant every i, step in steps { is_explained(step, steps[..i]) }
    invariant records(steps, locked_in)

    steps.push(take_step(edit locked_in, victory))
  }

  (steps, locked_in)
}

fn take_step(edit locked_in: Locks, victory: Victory) -> Step {
  if locked_in.chains[victory.loser][victory.winner] is some(against) {
    return Step { victory, is_locked: false, settled_by: against }
  }

  step = Step {
    victory,
    is_locked: true,
    settled_by: locked_in.chains[victory.winner][victory.loser] else [],
  }

  locked_in.lock_in(victory)
  step
}

// ## What the claims mean

spec fn beats(rankings: [Ranking], option: Size, rival: Size) -> Bool {
  votes_over(rankings, option, rival) > votes_over(rankings, rival, option)
}

pub spec fn locks_in(steps: [Step], victory: Victory) -> Bool {
  any step in steps { step.is_locked and step.victory == victory }
}

// The step's chain was locked in earlier, and leads the way that it should.
pub spec fn is_explained(step: Step, earlier: [Step]) -> Bool {
  Step { victory, is_locked, settled_by } = step
  (every link in settled_by { locks_in(earlier, link) })
    and if is_locked {
      settled_by.is_empty() or leads(settled_by, victory.winner, victory.loser)
    } else {
      leads(settled_by, victory.loser, victory.winner)
    }
}

pub spec fn place_in(order: [Size], option: Size) -> Int { order.find(option) else order.size }

pub spec fn agrees_with(order: [Size], victory: Victory) -> Bool {
  place_in(order, victory.winner) < place_in(order, victory.loser)
}

// Its winner finishes ahead just if it was locked in, and it never gives way to a weaker victory.
pub spec fn is_borne_out(step: Step, order: [Size]) -> Bool {
  step.is_locked == agrees_with(order, step.victory) and every link in step.settled_by {
    agrees_with(order, link) and link.margin() >= step.victory.margin()
  }
}

// The steps tell just what has happened to the locks.
spec fn records(steps: [Step], locked_in: Locks) -> Bool {
  (every victory in locked_in.locked { locks_in(steps, victory) }) and every step in steps {
    Victory { winner, loser, .. } = step.victory
    winner < locked_in.option_count
      and loser < locked_in.option_count
      and if step.is_locked {
        locked_in.locked.has(step.victory)
      } else {
        locked_in.chains[loser][winner] is not none
      }
  }
}

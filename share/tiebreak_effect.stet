// Works out whether the tiebreak could have changed who won, or how a step of the count went.
part proofs/tiebreak_effect

import ./locks { leads }
import ./ranked_pairs {
  Outcome, Step, agrees_with, count, follow_chain, is_borne_out, is_explained, place_in,
}
import ./ranking { Ranking, votes_over }
import ./victories { Tiebreak, TiebreakRule, Victory, is_earned }

pub table TiebreakEffect | in_words: Str {
  chose_winner           | "The tiebreak chose the winner."
  may_have_chosen        | "The tiebreak may have changed who won."
}

// A poll's page, the list of polls and the mailed record all go by this. It's none if the winner
// owes nothing to the tiebreak.
pub fn effect_on_winner(outcome: Outcome) -> TiebreakEffect? {
  winner = outcome.order[0]
  if outcome.steps.any(step => is_deciding(step, winner)) { return :chose_winner }
  if is_sure_winner(winner, outcome.steps) { none } else { :may_have_chosen }
}

// It's one of the winner's own defeats or draws, and the tiebreak settled it.
pub fn is_deciding(step: Step, winner: Size) -> Bool {
  is_setback(step, winner) and is_settled_by_tiebreak(step)
}

// It's a draw that nothing had settled, or it gave way to a chain with a link that's no stronger.
fn is_settled_by_tiebreak(step: Step) -> Bool {
  Step { victory, is_locked, settled_by } = step
  if is_locked and not victory.is_draw() { return false }
  settled_by.is_empty() or settled_by.any(link => link.margin() <= victory.margin())
}

// The widest margin at which the tiebreak settled a step, or else 0, which is a draw's. One such
// choice can change what becomes of any victory that's no wider.
pub fn margin_in_doubt(steps: [Step]) -> Int {
  steps.first_where(is_settled_by_tiebreak)?.victory.margin() else 0
}

// Each of the winner's defeats and draws was overruled by victories that no tiebreak would skip.
// If not, it may still win under every tiebreak, but there are too many of those to try.
fn is_sure_winner(winner: Size, steps: [Step]) -> Bool {
  in_doubt = margin_in_doubt(steps)
  steps.all(step => not is_setback(step, winner) or rests_on_margins_over(step, in_doubt))
}

pub proof fn a_sure_winner_wins_under_any_tiebreak(
  rankings: [Ranking],
  used: Tiebreak,
  other: Tiebreak,
  rule: TiebreakRule,
) {
  require used.size == other.size > 0
  claim if count(rankings, used, rule) returns real
      and count(rankings, other, rule) returns recount {
    if effect_on_winner(real) is none { recount.order[0] == real.order[0] }
  }

  if count(rankings, used, rule) returns real and count(rankings, other, rule) returns recount {
    if is_sure_winner(real.order[0], real.steps) {
      same_winner(Counts { rankings, used, other, rule, real, recount })
    }
  }
}

fn is_setback(step: Step, option: Size) -> Bool {
  step.victory.loser == option or (step.victory.winner == option and step.victory.is_draw())
}

fn rests_on_margins_over(step: Step, margin: Int) -> Bool {
  not step.settled_by.is_empty() and step.settled_by.all(link => link.margin() > margin)
}

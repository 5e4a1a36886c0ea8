// Puts a count into words.
import ../../share/ranked_pairs { Outcome, Step }
import ../../share/tiebreak_effect { effect_on_winner, is_deciding }
import ../../share/victories { Victory }

// `names` are the options', in the order of the paper.
pub data Tally { names: List<Text>, ballot_count: Int, outcome: Outcome }

// One pair's contest, from one option's side.
pub data Matchup { key rival: Size, votes: Size, rival_votes: Size, is_ahead: Bool, step: Step }

pub fn Tally.winner(self) -> Size { @outcome.order[0] }

pub fn Tally.matchup(self, option: Size, rival: Size) -> Matchup {
  step = @outcome.steps.first_where(it => it.victory.is_between(option, rival))
    else panic("every pair has a step")
  Victory { winner, votes_for, votes_against, .. } = step.victory
  if winner == option {
    Matchup { rival, votes: votes_for, rival_votes: votes_against, is_ahead: step.is_locked, step }
  } else {
    Matchup {
      rival,
      votes: votes_against,
      rival_votes: votes_for,
      is_ahead: not step.is_locked,
      step,
    }
  }
}

// The rivals come in the order that they finished.
pub fn Tally.matchups(self, option: Size) -> List<Matchup> {
  @outcome.order.filter(rival => rival != option).map(rival => @matchup(option, rival))
}

pub type Verdict = won | drew | lost

pub fn Matchup.verdict(self) -> Verdict {
  if @votes > @rival_votes { :won } else if @votes == @rival_votes { :drew } else { :lost }
}

// Such as "won 3, lost 1".
pub fn Tally.record(self, option: Size) -> Text {
  verdicts = @matchups(option).map(it => it.verdict())
  Verdict.all
    .filter(verdict => verdicts.has(verdict))
    .map(verdict => "{verdict.name} {verdicts.count(it => it == verdict)}")
    .join(", ")
}

// How the winner won, in a few sentences.
pub fn Tally.summary(self) -> Text {
  verdicts = @matchups(@winner()).map(it => it.verdict())
  (defeats, draws) = (verdicts.count(it => it is :lost), verdicts.count(it => it is :drew))
  match effect_on_winner(@outcome) {
    none => tell_without_tiebreak(defeats, draws)
    some(:may_have_chosen) => "{tell_without_tiebreak(defeats, draws)} Earlier in the count, the tiebreak chose which victory in a loop to skip, and that may have changed who won."
    some(:chose_winner) => @tell_tiebreaks_choice(defeats, draws)
  }
}

fn tell_without_tiebreak(defeats: Int, draws: Int) -> Text {
  if defeats > 0 { return tell_defeats(defeats, false) }
  if draws == 0 { return "It beat every other option head to head." }
  "No option beat it head to head, though it drew with {rivals(draws)}."
}

fn Tally.tell_tiebreaks_choice(self, defeats: Int, draws: Int) -> Text {
  if defeats == 0 {
    return "No option beat it head to head. It {@tell_tied_draws(draws)}"
  }

  deciding = @outcome.steps.filter(step => is_deciding(step, @winner()))
  story = tell_defeats(defeats, deciding.any(step => not step.victory.is_draw()))
  if not deciding.any(step => step.victory.is_draw()) { return story }
  "{story} It also {@tell_tied_draws(draws)}"
}

fn rivals(count: Int) -> Text { count.with_noun("rival", "rivals") }

// A rival that's higher in the tiebreak may be behind already by the time that its draw comes up.
fn Tally.tell_tied_draws(self, draws: Int) -> Text {
  favored = @outcome.steps
    .filter(step => step.victory.is_draw() and step.victory.loser == @winner())
    .map(step => @name_in_sentence(step.victory.winner))
  if favored.is_empty() {
    return "drew with {rivals(draws)}, and came first on the tiebreak."
  }

  "drew with {rivals(draws)}. The tiebreak favors {favored.join(" and ")} over it, but settled other pairs in a way that put it first."
}

fn tell_defeats(count: Int, is_any_tied: Bool) -> Text {
  fate: Text = match (count, is_any_tied) {
    (1, false) => "Its one defeat was the weakest link in a loop, so that was skipped."
    (1, true) =>
      "Its one defeat tied for the weakest link in a loop, and the tiebreak chose to skip it."
    (_, false) =>
      "Each of its {count} defeats was the weakest link in a loop, so they were skipped."
    (_, true) => "Each of its {count} defeats was skipped to break a loop. Where the weakest links were equal, the tiebreak chose."
  }

  "No option beat all the others. {fate}"
}

// Why a step went as it did. If it has a chain, that's meant to follow.
pub fn Tally.reason(self, step: Step) -> Text {
  Step { victory, is_locked, settled_by } = step
  (winner, loser) = (@name_in_sentence(victory.winner), @name_in_sentence(victory.loser))
  if victory.is_draw() {
    draw: Text = "{winner} and {loser} drew {score(victory)}"
    if settled_by.is_empty() { return "{draw}, and the tiebreak favors {winner}." }
    return "{draw}, but {if is_locked { winner } else { loser }} was already ahead:"
  }

  if is_locked { return "{@describe(victory)}." }
  skipped: Text = "{@describe(victory)}, but that was skipped, since it would form a loop with"
  if settled_by.all(link => link.margin() > victory.margin()) {
    return "{skipped} stronger victories:"
  }

  "{skipped} victories that are at least as strong. The tiebreak put the equal ones first:"
}

pub fn Tally.describe(self, victory: Victory) -> Text {
  (winner, loser) = (@name_in_sentence(victory.winner), @name_in_sentence(victory.loser))
  if victory.is_draw() { return "{winner} drew with {loser}, and has the tiebreak" }
  "{winner} beat {loser} ({score(victory)})"
}

// A browser would reverse a score that follows a Hebrew or Arabic name. These marks isolate the
// name, as <bdi> does in markup.
fn Tally.name_in_sentence(self, option: Size) -> Text {
  name = @names[option]
  if name.is_ascii() { name } else { "\u{2068}{name}\u{2069}" }
}

pub fn score(victory: Victory) -> Text { "{victory.votes_for}–{victory.votes_against}" }

// How one option did against each rival, and why it finished ahead or behind.
import ../../share/ranked_pairs { Step }
import ./tally { Matchup, Tally }

pub view Matchups(counted: Tally, option: Size) {
  <h2 id="matchups" tabindex="-1">
    if option == counted.winner() {
      "Why {counted.names[option]} came out ahead"
    } else {
      "How {counted.names[option]} did"
    }
  </h2>
  <ul class="matchups">
    for matchup in counted.matchups(option) { <MatchupRow counted={counted} matchup={matchup}/> }
  </ul>
}

view MatchupRow(counted: Tally, matchup: Matchup) {
  no_preference = counted.ballot_count - matchup.votes - matchup.rival_votes

  <li>
    <div class="title">
      <h3>
        "{if matchup.is_ahead { "Ahead of" } else { "Behind" }} {counted.names[matchup.rival]}"
      </h3>
      match matchup.verdict() {
        :won => <span class="badge primary">"Won"</span>
        :drew => <span class="badge">"Drew"</span>
        :lost => <span class="badge warning">"Lost"</span>
      }
      if no_preference > 0 {
        <small class="muted no-preference">"{no_preference} had no preference"</small>
      }
    </div>
    <div class="tug" aria-hidden="true">
      <b class="for">"{matchup.votes}"</b>
      <div class="rope">
        <span class="for" style.flex-grow="{matchup.votes}"></span>
        <span style.flex-grow="{no_preference}"></span>
        <span class="against" style.flex-grow="{matchup.rival_votes}"></span>
      </div>
      <b class="against">"{matchup.rival_votes}"</b>
    </div>
    <Reason counted={counted} step={matchup.step}/>
  </li>
}

pub view Reason(counted: Tally, step: Step) {
  // A victory that's locked in speaks for itself, whatever chain agrees with it.
  needs_chain = not step.settled_by.is_empty() and (step.victory.is_draw() or not step.is_locked)

  <div class="reason">
    <p>{counted.reason(step)}</p>
    if needs_chain {
      <ol class="chain">
        for link in step.settled_by key link.winner { <li>{counted.describe(link)}</li> }
      </ol>
    }
  </div>
}

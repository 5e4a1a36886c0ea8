// The cards that every member sees beside a poll.
import ../../share/ending { ending_of }
import ../../share/paper { max_options }
import ../../share/ranking { Place, Ranking }
import ../../share/victories { TiebreakRule }
import ../../src/polls { ShownPoll, ShownRoll }
import ../../src/voting { OwnBallot }
import ./chair_controls { LatestReminder }

pub view TurnoutCard(poll: ShownPoll, member_count: Int) {
  <section class="card stack turnout">
    <h2>"{poll.ballot_count.with_noun("ballot", "ballots")} so far"</h2>
    <progress
      aria-label="Turnout"
      value={poll.ballot_count}
      max={poll.roll?.size else member_count}
    ></progress>
    <small class="muted">
      match poll.roll {
        some(roll) => "{describe_roll(roll)}"
        none => "The club has {member_count.with_noun("member", "members")}."
      }
      " Nobody sees who has voted, and there are no totals until the poll closes."
    </small>
    <small class="muted">
      "It needs {poll.ballots_needed} ballots to be counted. The totals are then published, which can hint at how people voted if few vote or all agree."
    </small>
  </section>
}

// A formal vote's turnout, once it has closed.
pub view RollCard(poll: ShownPoll, roll: ShownRoll) {
  <section class="card stack turnout">
    <h2>"Turnout"</h2>
    <small class="muted">
      "It had {poll.ballot_count.with_noun("ballot", "ballots")}, and needed {poll.ballots_needed}. {describe_roll(roll)}"
    </small>
    if poll.reminder is some(latest) { <LatestReminder reminder={latest}/> }
  </section>
}

fn describe_roll(roll: ShownRoll) -> Text {
  own_place: Str = if roll.has_me { "you're on it" } else { "you aren't on it" }
  "The roll has {roll.size} people, and {own_place}."
}

pub view TiebreakCard(poll: ShownPoll) {
  <section class="card stack tiebreak">
    <h2>"Tiebreak"</h2>
    <small class="muted">
      match poll.paper.tiebreak_method {
        :by_lot => "Drawn by lot"
        :as_listed => "Set by the chair"
      }
      " before voting opened. {describe_rule(poll.tiebreak_rule)} A draw goes to the higher option, unless that's already behind."
    </small>
    <ol>
      for option in poll.tiebreak { <li>{poll.paper.options[option].name}</li> }
    </ol>
  </section>
}

table describe_rule(rule: TiebreakRule) -> Str {
  :by_winner => "Of two equal victories, the one whose winner is higher is taken first. With the same winner, it's the one whose loser is lower."
  :by_loser  => "Of two equal victories, the one whose loser is lower is taken first. With the same loser, it's the one whose winner is higher."
}

// The ballot starts folded, since a result is often shown to a whole room.
pub view ClosedBallotCard(poll: ShownPoll, names: List<Text>, ballot: OwnBallot?) {
  <section class="card stack own-ballot">
    <h2>"Your ballot"</h2>
    if ballot is some(own) {
      <small class="muted">{ballots_fate(poll)}</small>
      <details>
        <summary>"Show my ballot"</summary>
        <ol>
          for place in 1..=max_options if own.ranking.has(place) {
            <li>{names_at(names, own.ranking, place).join(" = ")}</li>
          }
        </ol>
        if own.ranking.has(none) {
          <p class="muted">"Left out: {names_at(names, own.ranking, none).join(", ")}"</p>
        }
      </details>
    } else {
      <small class="muted">"You didn't vote in this poll."</small>
    }
  </section>
}

fn ballots_fate(poll: ShownPoll) -> Text {
  match ending_of(poll.result?.outcome, poll.ballot_count) {
    :undecided => "Only you can see it."
    :counted(_) => "It was counted, and only you can see it."
    :counted_with_too_few(_) | :counted_with_none =>
      "It was counted. With so few ballots, the totals can give it away."
  }
}

fn names_at(names: [Text], places: Ranking, place: Place?) -> List<Text> {
  var found = List<Text>()
  for option, name in names {
    if places[option] == place { found.push(name) }
  }

  found
}

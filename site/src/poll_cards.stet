// The cards beside a poll.
import calls
import locale
import router
import widgets/dialog
import ../../share/ending { ending_of }
import ../../share/paper { max_options }
import ../../share/ranking { Place, Ranking }
import ../../share/turnout { EarlyClosing }
import ../../share/victories { TiebreakRule }
import ../../src/chairing
import ../../src/drafts
import ../../src/polls { ShownPoll, ShownReminder, ShownRoll }
import ../../src/reminders
import ../../src/voting { OwnBallot }
import ./closing_time_dialog { ClosingTimeDialog }

pub view TurnoutCard(poll: ShownPoll, member_count: Int) {
  <section class="card stack turnout">
    <h2>"{poll.ballot_count.with_noun("ballot", "ballots")} so far"</h2>
    <progress
      aria-label="Turnout"
      value={poll.ballot_count}
      max={poll.roll?.size else member_count}
    ></progress>
    <small class="muted">
      match poll.roll {
        some(roll) => "{describe_roll(roll)}"
        none => "The club has {member_count.with_noun("member", "members")}."
      }
      " Nobody sees who has voted, and there are no totals until the poll closes."
    </small>
    <small class="muted">
      "It needs {poll.ballots_needed} ballots to be counted. The totals are then published, which can hint at how people voted if few vote or all agree."
    </small>
  </section>
}

// A formal vote's turnout, once it has closed.
pub view RollCard(poll: ShownPoll, roll: ShownRoll) {
  <section class="card stack turnout">
    <h2>"Turnout"</h2>
    <small class="muted">
      "It had {poll.ballot_count.with_noun("ballot", "ballots")}, and needed {poll.ballots_needed}. {describe_roll(roll)}"
    </small>
    if poll.reminder is some(latest) { <LatestReminder reminder={latest}/> }
  </section>
}

fn describe_roll(roll: ShownRoll) -> Text {
  own_place: Str = if roll.has_me { "you're on it" } else { "you aren't on it" }
  "The roll has {roll.size} people, and {own_place}."
}

pub view TiebreakCard(poll: ShownPoll) {
  <section class="card stack tiebreak">
    <h2>"Tiebreak"</h2>
    <small class="muted">
      match poll.paper.tiebreak_method {
        :by_lot => "Drawn by lot"
        :as_listed => "Set by the chair"
      }
      " before voting opened. {describe_rule(poll.tiebreak_rule)} A draw goes to the higher option, unless that's already behind."
    </small>
    <ol>
      for option in poll.tiebreak { <li>{poll.paper.options[option].name}</li> }
    </ol>
  </section>
}

table describe_rule(rule: TiebreakRule) -> Str {
  :by_winner => "Of two equal victories, the one whose winner is higher is taken first. With the same winner, it's the one whose loser is lower."
  :by_loser  => "Of two equal victories, the one whose loser is lower is taken first. With the same loser, it's the one whose winner is higher."
}

// The ballot starts folded, since a result is often shown to a whole room.
pub view ClosedBallotCard(poll: ShownPoll, names: List<Text>, ballot: OwnBallot?) {
  <section class="card stack own-ballot">
    <h2>"Your ballot"</h2>
    if ballot is some(own) {
      <small class="muted">{ballots_fate(poll)}</small>
      <details>
        <summary>"Show my ballot"</summary>
        <ol>
          for place in 1..=max_options if own.ranking.has(place) {
            <li>{names_at(names, own.ranking, place).join(" = ")}</li>
          }
        </ol>
        if own.ranking.has(none) {
          <p class="muted">"Left out: {names_at(names, own.ranking, none).join(", ")}"</p>
        }
      </details>
    } else {
      <small class="muted">"You didn't vote in this poll."</small>
    }
  </section>
}

fn ballots_fate(poll: ShownPoll) -> Text {
  match ending_of(poll.result?.outcome, poll.ballot_count) {
    :undecided => "Only you can see it."
    :counted(_) => "It was counted, and only you can see it."
    :counted_with_too_few(_) | :counted_with_none =>
      "It was counted. With so few ballots, the totals can give it away."
  }
}

fn names_at(names: [Text], places: Ranking, place: Place?) -> List<Text> {
  var found = List<Text>()
  for option, name in names {
    if places[option] == place { found.push(name) }
  }

  found
}

pub view ChairCard(poll: ShownPoll) {
  live decision = calls.deciding_on(poll.revision)
  var is_choosing_time = false

  <section class="card stack">
    <h2>"For the chair"</h2>
    <div class="row">
      <button on.click={@is_choosing_time = true}>"Set closing time"</button>
      <button
        disabled={if_closed_now(poll) is :refused}
        on.click={
          warning = closing_warning(poll)
          may_end_undecided = if_closed_now(poll) is :undecided
          if await dialog.confirm(
            "Close this poll for good?",
            detail: warning,
            accept: if may_end_undecided { "Close anyway" } else { "Close and count" },
          ) {
            await Server.chairing.close(poll.id, may_end_undecided)
          }
        }
      >
        "Close now"
      </button>
    </div>
    if if_closed_now(poll) is :refused { <small class="muted">{turnout.why_it_stays_open}</small> }
    if poll.paper.is_formal() { <Reminding poll={poll}/> }
  </section>
  if @is_choosing_time {
    <ClosingTimeDialog
      heading="When should it close?"
      accept="Save"
      current={poll.closes_at}
      is_formal={poll.paper.is_formal()}
      on.choose={
        await Server.chairing.set_closing_time(poll.id, @decision.seen, value)
        @is_choosing_time = false
      }
      on.close={@is_choosing_time = false}
    />
  }
}

// The button stays enabled, since it's the server's clock that says whether it's too soon.
view Reminding(poll: ShownPoll) {
  <div class="row">
    <button on.click={await Server.reminders.send(poll.id)}>"Send a reminder"</button>
  </div>
  <div class="stack" role="status">
    if poll.reminder is some(latest) {
      <LatestReminder reminder={latest}/>
      <small class="muted">"The next can go on or after {locale.date_time(latest.next_at)}."</small>
    } else {
      <small class="muted">
        "It mails those on the roll who have no ballot in, at most once in 24 hours."
      </small>
    }
  </div>
}

view LatestReminder(reminder: ShownReminder) {
  <p>"Reminded {reminder.reached.in_words()} on {locale.date_time(reminder.sent_at)}"</p>
  if not reminder.reached.is_exact() {
    <small class="muted">
      "Those who had left the club weren't mailed, so the exact number could show whether they had voted."
    </small>
  }
}

fn if_closed_now(poll: ShownPoll) -> EarlyClosing {
  turnout.early_closing(poll.ballot_count, poll.ballots_needed, poll.roll?.size)
}

fn closing_warning(poll: ShownPoll) -> Text {
  so_far: Text = "{poll.ballot_count.with_noun("ballot is", "ballots are")} in."
  if if_closed_now(poll) is :counted {
    "{so_far} No more will be accepted, and every member will see the result."
  } else {
    "{so_far} With fewer than {poll.ballots_needed}, the poll will end undecided, with no winner or totals."
  }
}

pub view AskAgainButton(poll: ShownPoll) {
  <button
    on.click={
      id = await Server.drafts.add(poll.paper)
      router.push("/drafts/{id}/edit")
    }
  >
    "Copy to a new draft"
  </button>
}

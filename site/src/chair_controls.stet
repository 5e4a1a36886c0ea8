// What only a chair is shown on a poll's page.
import calls
import locale
import router
import widgets/dialog
import ../../share/turnout { EarlyClosing }
import ../../src/chairing
import ../../src/drafts
import ../../src/polls { ShownPoll, ShownReminder }
import ../../src/reminders
import ./closing_time_dialog { ClosingTimeDialog }

pub view ChairCard(poll: ShownPoll) {
  live decision = calls.deciding_on(poll.revision)
  var is_choosing_time = false

  <section class="card stack">
    <h2>"For the chair"</h2>
    <div class="row">
      <button on.click={@is_choosing_time = true}>"Set closing time"</button>
      <button
        disabled={if_closed_now(poll) is :refused}
        on.click={
          warning = closing_warning(poll)
          may_end_undecided = if_closed_now(poll) is :undecided
          if await dialog.confirm(
            "Close this poll for good?",
            detail: warning,
            accept: if may_end_undecided { "Close anyway" } else { "Close and count" },
          ) {
            await Server.chairing.close(poll.id, may_end_undecided)
          }
        }
      >
        "Close now"
      </button>
    </div>
    if if_closed_now(poll) is :refused { <small class="muted">{turnout.why_it_stays_open}</small> }
    if poll.paper.is_formal() { <Reminding poll={poll}/> }
  </section>
  if @is_choosing_time {
    <ClosingTimeDialog
      heading="When should it close?"
      accept="Save"
      current={poll.closes_at}
      is_formal={poll.paper.is_formal()}
      on.choose={
        await Server.chairing.set_closing_time(poll.id, @decision.seen, value)
        @is_choosing_time = false
      }
      on.close={@is_choosing_time = false}
    />
  }
}

// The button stays enabled, since it's the server's clock that says whether it's too soon.
view Reminding(poll: ShownPoll) {
  <div class="row">
    <button on.click={await Server.reminders.send(poll.id)}>"Send a reminder"</button>
  </div>
  <div class="stack" role="status">
    if poll.reminder is some(latest) {
      <LatestReminder reminder={latest}/>
      <small class="muted">"The next can go on or after {locale.date_time(latest.next_at)}."</small>
    } else {
      <small class="muted">
        "It mails those on the roll who have no ballot in, at most once in 24 hours."
      </small>
    }
  </div>
}

pub view LatestReminder(reminder: ShownReminder) {
  <p>"Reminded {reminder.reached.in_words()} on {locale.date_time(reminder.sent_at)}"</p>
  if not reminder.reached.is_exact() {
    <small class="muted">
      "Those who had left the club weren't mailed, so the exact number could show whether they had voted."
    </small>
  }
}

fn if_closed_now(poll: ShownPoll) -> EarlyClosing {
  turnout.early_closing(poll.ballot_count, poll.ballots_needed, poll.roll?.size)
}

fn closing_warning(poll: ShownPoll) -> Text {
  so_far: Text = "{poll.ballot_count.with_noun("ballot is", "ballots are")} in."
  if if_closed_now(poll) is :counted {
    "{so_far} No more will be accepted, and every member will see the result."
  } else {
    "{so_far} With fewer than {poll.ballots_needed}, the poll will end undecided, with no winner or totals."
  }
}

pub view AskAgainButton(poll: ShownPoll) {
  <button
    on.click={
      id = await Server.drafts.add(poll.paper)
      router.push("/drafts/{id}/edit")
    }
  >
    "Copy to a new draft"
  </button>
}

// A member's own ballot in an open poll.
import calls
import locale
import router
import widgets/dialog
import widgets/toasts
import ../../src/polls { ShownPoll }
import ../../src/voting { OwnBallot, OwnVote }
import ./lineup { Lineup }
import ./ranking_board { RankingBoard }

const leaving_question = "Leave without casting this ranking?"

pub view BallotCard(poll: ShownPoll, vote: OwnVote) {
  live decision = calls.deciding_on(vote)
  var rearranged: Lineup? = none
  live as_cast =
    vote.ballot.map(ballot => Lineup(ballot.ranking)) else Lineup.blank(poll.paper.options.size)
  live shown = @rearranged else @as_cast
  live is_changed = @shown.places() != @as_cast.places()

  fn cast() {
    sent = copy @shown
    await Server.voting.cast(poll.id, @decision.seen, sent.places())

    // They may have gone on arranging while that was on its way.
    if @rearranged == sent { @rearranged = none }
    toasts.show("Your ballot is in. You can change it until the poll closes.", kind: :success)
  }

  fn withdraw() {
    detail = "It won't be counted. You can vote again until the poll closes."
    if await dialog.confirm("Withdraw your ballot?", detail: detail, accept: "Withdraw it") {
      await Server.voting.withdraw(poll.id, @decision.seen)
      @rearranged = none
    }
  }

  <section class="card stack ballot" tabindex="-1">
    <div class="row">
      <h2>"Your ballot"</h2>
      <div class="end"><BallotStatus saved={vote.ballot} is_changed={@is_changed}/></div>
    </div>
    <RankingBoard options={poll.paper.options} shown={@shown} on.arrange={@rearranged = value}/>
    <div class="row">
      <button
        class="primary"
        disabled={not @is_changed or @shown.entries.is_empty()}
        on.click={await cast()}
      >
        if vote.ballot is none { "Cast my ballot" } else { "Replace my ballot" }
      </button>
      if @is_changed {
        <button class="ghost" on.click={@rearranged = none}>"Undo changes"</button>
      }
      if vote.ballot is not none {
        <button class="ghost end" on.click={await withdraw()}>"Withdraw"</button>
      }
    </div>
  </section>
  <LeavingGuard is_on={@is_changed}/>
}

view BallotStatus(saved: OwnBallot?, is_changed: Bool) {
  if is_changed {
    <span class="status warning">"This ranking isn't cast yet"</span>
  } else if saved is some(ballot) {
    <span class="status success">
      "Your ballot is in. It was cast on {locale.date_time(ballot.cast_at)}."
    </span>
  } else {
    <span class="status">"You haven't voted"</span>
  }
}

view LeavingGuard(is_on: Bool) {
  live leaving = router.hold_before_leaving(is_on, leaving_question)

  if @leaving.is_held {
    <dialog.AlertDialog aria-label={leaving_question} on.close={@leaving.cancel()}>
      <div class="stack">
        <h2>{leaving_question}</h2>
        <div class="row">
          <button class="primary" autofocus on.click={@leaving.cancel()}>"Stay"</button>
          <button on.click={@leaving.go_on()}>"Leave"</button>
        </div>
      </div>
    </dialog.AlertDialog>
  }
}

// A draft, for a last look before voting opens.
import calls
import router
import widgets/dialog
import ../../share/turnout { Quorum }
import ../../src/chairing
import ../../src/drafts { ShownDraft }
import ./closing_time_dialog { ClosingTimeDialog }
import ./layout { Layout }
import ./paper_views { OptionsCard, PaperHeading }

view DraftScreen(id: Text) at "/drafts/{id}" in Layout {
  live draft = await Server.drafts.one(id)

  <PaperHeading asking={@draft.paper}>
    <span class="badge warning">"Draft"</span>
    <span>"Only chairs can see this"</span>
  </PaperHeading>
  <div class="with-aside">
    <OptionsCard options={@draft.paper.options}/>
    <NextSteps draft={@draft}/>
  </div>
}

view NextSteps(draft: ShownDraft) {
  live decision = calls.deciding_on(draft)
  var is_opening = false

  <aside class="card stack">
    <h2>"Ready?"</h2>
    <p>
      match draft.paper.tiebreak_method {
        :by_lot => "The tiebreak will be drawn by lot as voting opens."
        :as_listed => "The tiebreak will favor the options in this order."
      }
    </p>
    if draft.paper.quorum is some(quorum) { <RollPreview quorum={quorum}/> }
    <p>"Read it over first. Once voting opens, the poll can't be edited or deleted."</p>
    <div class="row">
      <button class="primary" on.click={@is_opening = true}>"Open voting"</button>
      <a class="button" href="/drafts/{draft.id}/edit">"Edit"</a>
      <button
        class="ghost"
        on.click={
          if await dialog.confirm("Delete this draft?", accept: "Delete it", is_destructive: true) {
            await Server.drafts.delete(@decision.seen)
            router.replace("/")
          }
        }
      >
        "Delete"
      </button>
    </div>
  </aside>
  if @is_opening {
    <ClosingTimeDialog
      heading="How long is voting open?"
      accept="Open the poll"
      current={none}
      is_formal={draft.paper.is_formal()}
      on.choose={
        await Server.chairing.open(@decision.seen, value)
        router.replace("/polls/{draft.id}")
      }
      on.close={@is_opening = false}
    />
  }
}

view RollPreview(quorum: Quorum) {
  live roll_size = Server.drafts.roll_size()

  if @roll_size is some(roll_size) {
    needed = turnout.ballots_needed(quorum, roll_size)
    <p>"If it opened now, it would have a roll of {roll_size}, and need {needed} ballots."</p>
    if roll_size < needed {
      <p class="alert warning">"That roll is too small for the quorum, so it can't open yet."</p>
    }
  }
}

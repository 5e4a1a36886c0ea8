// Where a chair writes a poll.
import drafts as unsaved
import editing { Draft }
import icons { Icon }
import router
import extra/sortable { Sortable }
import ../../share/paper { Option, Paper, TiebreakMethod, max_options }
import ../../share/turnout { Quorum, min_ballots }
import ../../src/drafts
import ./layout { Field, Layout }

view NewDraft() at "/new" in Layout {
  // Only a chair gets an answer, so anyone else is turned away before they've typed anything.
  live _drafts = await Server.drafts.list()
  var draft = Draft<Paper>.blank().preset((edit blank) => {
    for id in 0..2 { blank.options.add().id.set(id) }
  })

  <title>"New poll"</title>
  <form
    class="paper-form"
    edits={edit @draft}
    key={1}
    on.submit={
      id = await Server.drafts.add(form)
      router.push("/drafts/{id}")
    }
  >
    <h1>"New poll"</h1>
    <unsaved.Autosave name="poll"/>
    <PaperFields draft={edit @draft} on.cancel={router.push("/")}/>
  </form>
}

view EditDraft(id: Text) at "/drafts/{id}/edit" in Layout {
  live saved = await Server.drafts.one(id)
  var draft = Draft.of(@saved.paper)

  <title>"Edit a draft"</title>
  <form
    class="paper-form"
    edits={edit @draft}
    key={id}
    on.submit={
      await Server.drafts.update(id, form)
      router.push("/drafts/{id}")
    }
  >
    <h1>"Edit a draft"</h1>
    <unsaved.Autosave name="poll"/>
    <PaperFields draft={edit @draft} on.cancel={router.push("/drafts/{id}")}/>
  </form>
}

view PaperFields(edit draft: Draft<Paper>, on.cancel) {
  <div class="card stack">
    <Field label="Question" value={edit @draft.question} placeholder="Where shall we go in June?"/>
    <div><label>"Details (optional)" <textarea value={edit @draft.details}></textarea></label></div>
  </div>
  <OptionFields draft={edit @draft}/>
  <div class="card stack">
    <label>
      "Tiebreak"
      <select value={edit @draft.tiebreak_method}>
        <option value={TiebreakMethod.by_lot}>"Draw lots when voting opens"</option>
        <option value={TiebreakMethod.as_listed}>"Favor the options in the order above"</option>
      </select>
    </label>
    <small class="muted">
      "It settles draws and equal victories. Everyone can see it before they vote."
    </small>
  </div>
  <FormalFields quorum={edit @draft.quorum}/>
  <footer>
    <button class="primary">"Save and preview"</button>
    <button
      type="button"
      class="ghost"
      on.click={
        form.reset()
        on.cancel()
      }
    >
      "Cancel"
    </button>
  </footer>
}

view FormalFields(edit quorum: Draft<Quorum?>) {
  <div class="card stack">
    <label>
      <input
        type="checkbox"
        checked={edit @quorum}
        on.change={
          if checked and @quorum.value() is none { @quorum.set(Quorum.ballots(min_ballots)) }
        }
      />
      "Make this a formal vote"
    </label>
    <small class="muted">
      "Only those in the club when it opens can vote. It needs a quorum and a closing time, and they get a notice and a record by mail."
    </small>
    if @quorum.is_on() {
      <label>
        "Quorum"
        <select value={edit @quorum}>
          <option value="ballots">"A number of ballots"</option>
          <option value="percent">"A percentage of the roll"</option>
        </select>
      </label>
      if @quorum.percent.is_on() {
        <Field label="Percentage needed" inputmode="numeric" value={edit @quorum.percent}/>
      } else {
        <Field label="Ballots needed" inputmode="numeric" value={edit @quorum.ballots}/>
      }
    }
  </div>
}

view OptionFields(edit draft: Draft<Paper>) {
  live ids = @draft.options.map(option => option.id.value() else 0)

  fn add_option() {
    @draft.options.add().id.set(Random.below(1 << 50))
    Window.focus("option-{@draft.options.size}")
  }

  <div class="card stack" tabindex="-1">
    <h2>"Options"</h2>
    <Sortable
      items={@ids}
      id={id => id}
      name={id => "option {(@ids.find(id) else 0) + 1}"}
      label="Options"
      by_handle_only={true}
      on.move={
        moved = @draft.options.remove(value.from.index)
        @draft.options.insert(value.to.index, moved)
      }
    >
      view row(id) {
        i = @ids.find(id) else return
        <OptionRow
          number={i + 1}
          option={edit @draft.options[i]}
          can_remove={@ids.size > 2}
          on.remove={_ = @draft.options.remove(i)}
        />
      }
    </Sortable>
    <div>
      <button type="button" disabled={@draft.options.size >= max_options} on.click={add_option()}>
        <Icon name={icons.plus}/>"Add an option"
      </button>
    </div>
  </div>
}

view OptionRow(number: Int, edit option: Draft<Option>, can_remove: Bool, on.remove) {
  <div class="option-fields">
    <div>
      <input
        id="option-{number}"
        aria-label="Option {number}"
        placeholder="Option {number}"
        value={edit @option.name}
      />
    </div>
    <div class="note">
      <input
        aria-label="Note on option {number}"
        placeholder="Note (optional)"
        value={edit @option.note}
      />
    </div>
    <button
      type="button"
      class="ghost icon"
      aria-label="Remove option {number}"
      disabled={not can_remove}
      on.click={on.remove()}
    >
      <Icon name={icons.x}/>
    </button>
  </div>
}

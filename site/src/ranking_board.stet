// The two lists on which a member ranks the options, by their buttons or by dragging.
import icons { Icon }
import extra/sortable
import ../../share/paper { Option }
import ./lineup { Lineup }
import ./paper_views { OptionLabel }

pub view RankingBoard(options: List<Option>, shown: Lineup, on.arrange: Lineup) {
  live lists =
    [shown.ranked(), shown.unranked()].map(list => list.map(option => (option, options[option])))
  live board = sortable.board(@lists, row => row.0, row => row.1.name, on.move: {
    if value.to.list == 0 { put(value.id, value.to.index) } else { leave_out(value.id) }
  })

  fn put(option: Size, position: Size) {
    var next = copy shown
    next.put(option, position)
    on.arrange(next)
  }

  fn leave_out(option: Size) {
    var next = copy shown
    next.leave_out(option)
    on.arrange(next)
  }

  fn toggle_tie(option: Size) {
    var next = copy shown
    next.toggle_tie(option)
    on.arrange(next)
  }

  <div class="tray ranked">
    if shown.entries.is_empty() {
      <p class="hint">"Press Rank on your favorite, then on your next, or drag them here."</p>
    }
    <sortable.Column board={@board} index={0} label="Your ranking">
      view row(row) {
        <RankedRow
          shown={shown}
          index={row.0}
          option={row.1}
          on.toggle_tie={toggle_tie(row.0)}
          on.leave_out={leave_out(row.0)}
        />
      }
    </sortable.Column>
  </div>
  <h3>"Left out " <small class="muted">"These tie for last."</small></h3>
  <div class="tray unranked">
    if shown.unranked().is_empty() { <p class="hint">"You've ranked every option."</p> }
    <sortable.Column board={@board} index={1} label="Left out">
      view row(row) {
        <div class="choice">
          <OptionLabel option={row.1}/>
          <button
            class="small"
            aria-label="Rank {row.1.name}"
            on.click={put(row.0, shown.entries.size)}
          >
            <Icon name={icons.plus}/>"Rank"
          </button>
        </div>
      }
    </sortable.Column>
  </div>
}

view RankedRow(shown: Lineup, index: Size, option: Option, on.toggle_tie, on.leave_out) {
  position = shown.position_of(index) else return
  is_tied = shown.entries[position].is_tied

  <div class="choice">
    <span class="place">"{shown.places()[index] else 0}"</span>
    <OptionLabel option={option}/>
    if position > 0 {
      <button
        class="small ghost"
        aria-label="Tie {option.name} with the one above"
        aria-pressed={is_tied}
        on.click={on.toggle_tie()}
      >
        <Icon name={icons.equal}/>
        if is_tied {
          "Tied"
        } else {
          <span>"Tie" <span class="wide-only">" with above"</span></span>
        }
      </button>
    }
    <button class="small ghost icon" aria-label="Leave out {option.name}" on.click={on.leave_out()}>
      <Icon name={icons.x}/>
    </button>
  </div>
}

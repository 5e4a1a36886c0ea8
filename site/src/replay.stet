// The count, one victory at a time.
import fields
import icons { Icon }
import extra/data_table
import ./matchups { Reason }
import ./tally { Tally, score }
import ./victory_graph { VictoryGraph }

pub view Replay(counted: Tally) {
  var number = 1
  live last = counted.outcome.steps.size
  live step = counted.outcome.steps[@number - 1]

  <p class="muted">
    "Victories are locked in from the widest margin down, and one that would form a loop is skipped. Each arrow points at the loser, and each circle has an option's final place."
  </p>
  <div class="drawing"><VictoryGraph counted={counted} step_index={@number - 1}/></div>
  <div class="controls">
    <button class="icon" aria-label="Previous step" disabled={@number == 1} on.click={@number -= 1}>
      <Icon name={icons.chevron_left}/>
    </button>
    <input
      id="step"
      type="range"
      aria-label="Step"
      min="1"
      max={@last}
      data-never-store=""
      value={edit @number}
    />
    <button class="icon" aria-label="Next step" disabled={@number == @last} on.click={@number += 1}>
      <Icon name={icons.chevron_right}/>
    </button>
  </div>
  <div class="caption" aria-live="polite">
    <div class="row">
      <strong>"Step {@number} of {@last}"</strong><Fate is_locked={@step.is_locked}/>
    </div>
    <Reason counted={counted} step={@step}/>
  </div>
  <StepTable counted={counted} number={edit @number}/>
}

view Fate(is_locked: Bool) {
  if is_locked {
    <span class="badge primary">"Locked in"</span>
  } else {
    <span class="badge warning">"Skipped"</span>
  }
}

data StepRow { number: Int, pair: Text, votes: Text, margin: Int, is_locked: Bool }

StepRow is fields.Fields

fn step_rows(counted: Tally) -> List<StepRow> {
  List.filled_by(counted.outcome.steps.size, i => {
    step = counted.outcome.steps[i]
    StepRow {
      number: i + 1,
      pair: "{counted.names[step.victory.winner]} over {counted.names[step.victory.loser]}",
      votes: score(step.victory),
      margin: step.victory.margin(),
      is_locked: step.is_locked,
    }
  })
}

view StepTable(counted: Tally, edit number: Int) {
  live columns = [
    data_table.column("pair", "Victory", sortable: false, cell_class: "wrap"),
    data_table.column("votes", "Votes", sortable: false, numeric: true),
    data_table.column("margin", "Margin", sortable: false, cell_class: "wide-only"),
    data_table.column("is_locked", "Result", sortable: false),
  ]
  live table = data_table.table(step_rows(counted), row => "{row.number}", @columns)

  <data_table.Table table={@table} label="Victories, strongest first">
    view cell(row, field) {
      match field {
        "pair" => <button
          class="link"
          aria-current={if row.number == @number { "step" }}
          on.click={
            @number = row.number
            Window.focus("step")
          }
        >
          "{row.number}. {row.pair}"
        </button>
        "is_locked" => <Fate is_locked={row.is_locked}/>
        else => "{@table.cell_text(row, field)}"
      }
    }
  </data_table.Table>
  if @table.page_count > 1 { <data_table.Footer table={@table}/> }
}

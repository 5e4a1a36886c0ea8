// Every pair's votes in one table.
import fields
import extra/data_table { Column }
import ./tally { Matchup, Tally }

data GridRow { option: Int, name: Text }

GridRow is fields.Fields

pub view PairGrid(counted: Tally) {
  live order = counted.outcome.order
  live rows = List.filled_by(@order.size, i => GridRow {
    option: @order[i],
    name: "{i + 1}. {counted.names[@order[i]]}",
  })

  live columns = columns_for(@order, counted.ballot_count)
  live table = data_table.table(@rows, row => "{row.option}", @columns, is_paged: false)

  <p class="muted">
    "Each cell has the votes for its row's option, and then for the rival that finished in that place. A line through it means that the count skipped it."
  </p>
  <data_table.Table
    table={@table}
    label="Every pair"
    cards={false}
    class="pin-first"
    style.max-height="75vh"
    style.max-width="{data_table.total_width(@columns)}px"
  >
    view cell(row, field) {
      match field.to_int() {
        none => <strong class="row-name">{row.name}</strong>
        some(rival) if rival != row.option => <Votes matchup={counted.matchup(row.option, rival)}/>
        some(_) => <span class="muted">"·"</span>
      }
    }
  </data_table.Table>
}

// A rival's column has that option's position on the paper as its field.
fn columns_for(order: [Size], ballot_count: Int) -> List<Column> {
  width: data_table.Width = if ballot_count < 100 { 80 } else { 110 }
  var columns: List<Column> = [
    data_table.column("name", "Option", sortable: false, width: 170, cell_class: "wrap"),
  ]
  for i, rival in order {
    columns.push(
      data_table.column("{rival}", "vs {i + 1}", width: width, numeric: true, has_data: false)
    )
  }

  columns
}

view Votes(matchup: Matchup) {
  votes: Text = "{matchup.votes}–{matchup.rival_votes}"

  <span class="votes {matchup.verdict().name}">
    if matchup.step.is_locked { {votes} } else { <del>{votes}</del> }
  </span>
}

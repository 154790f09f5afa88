// The figures behind the comparison. `scores` has one for each saved layout.
import fields
import extra/data_table { Table, column }
import ../rules/effort { Score, Tally }
import ../rules/wording { time_text }
import ../state/workspace
import ./figures { Counts }

pub data TotalsRow { position: Int, name: Text, effort: Int, daily: Tally, impossible: Int }
pub TotalsRow is fields.Fields

pub data CallRow { position: Int, name: Text, per_day: Int }
pub CallRow is fields.Fields

pub view TotalsTable(scores: [Score]) {
  live rows = List.filled_by(scores.size, at => TotalsRow {
    position: at,
    name: workspace.project.layouts[at].name,
    effort: scores[at].effort,
    daily: scores[at].daily,
    impossible: scores[at].impossible_calls(),
  })

  live columns = [
    column("name", "Layout"),
    column("daily.tab_changes", "Tab changes"),
    column("daily.rows_scrolled", "Rows scrolled"),
    column("daily.travel", "Pointer travel (px)"),
    column("impossible", "Calls left out"),
    column("effort", "Effort"),
  ]
  live totals = data_table.table(@rows, row => "{row.position}", @columns, is_paged: false)

  <Table class="totals" table={@totals} label="Each layout’s totals">
    view cell(row, field) {
      match field {
        "daily.tab_changes" => "{row.daily.tab_changes.with_commas()}"
        "daily.rows_scrolled" => "{row.daily.rows_scrolled.with_commas()}"
        "daily.travel" => "{row.daily.travel.with_commas()}"
        "effort" => <b>{time_text(row.effort)}</b>
        else => "{@totals.cell_text(row, field)}"
      }
    }
  </Table>
}

pub view CallTable(scores: [Score]) {
  live calls = workspace.workload.calls
  live rows = List.filled_by(@calls.size, at => CallRow {
    position: at,
    name: @calls[at].name,
    per_day: @calls[at].per_day,
  })

  // A layout's column is named by its position.
  live layout_columns = List.filled_by(scores.size, at => {
    column("{at}", workspace.project.layouts[at].name, numeric: true, has_data: false)
  })

  live columns = [column("name", "Call"), column("per_day", "Times a day")] + @layout_columns
  live by_call = data_table.table(@rows, row => "{row.position}", @columns, is_paged: false)

  <Table table={@by_call} label="Each call on each layout">
    view cell(row, field) {
      if field.to_int() is some(layout) {
        <OutcomeCell
          tallies={scores.map(score => score.outcomes[row.position].tally)}
          layout={layout}
        />
      } else {
        {@by_call.cell_text(row, field)}
      }
    }
  </Table>
}

// What a call takes on one layout, which is marked if no other layout does better.
view OutcomeCell(tallies: [Tally?], layout: Int) {
  costs = workspace.workload.costs

  if tallies[layout] is some(tally) {
    is_least = tallies.filter_map(other => other?.effort(costs)).min() == tally.effort(costs)
    <Counts tally={tally}/>
    <b class="call-time" class.success={is_least}>{time_text(tally.effort(costs))}</b>
  } else {
    <b class="call-time danger">"Impossible"</b>
  }
}

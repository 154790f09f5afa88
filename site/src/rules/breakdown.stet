// A layout's effort call by call, as the table that's exported.
import csv
import ./effort { Call, Costs, Effort, Part, Tally, Workload }
import ./layouts { Layout }

// The first row has the headings. A call's row is for making it once, and the last is for the day.
pub fn breakdown(workload: Workload, layout: Layout) -> List<List<Text>> {
  score = workload.score(layout)
  var rows: List<List<Text>> = [
    [
      "Call",
      "Times a day",
      "Tab changes",
      "Rows scrolled",
      "Pointer travel (px)",
      "Seconds",
      "Note",
    ],
  ]
  for at, call in workload.calls {
    rows.push(match score.outcomes[at].tally {
      some(tally) => counted_row(call.name, call.per_day, tally, workload.costs, "Each time")
      none => impossible_row(call, workload.missing_names(call, layout))
    })
  }

  left_out = score.impossible_calls()
  note = if left_out == 0 { "In all" } else { "Leaves out {left_out.with_noun("impossible call")}" }
  rows + [counted_row("Whole day", score.calls_a_day(), score.daily, workload.costs, note)]
}

fn counted_row(name: Str, per_day: Int, tally: Tally, costs: Costs, note: Str) -> List<Text> {
  var row: List<Text> = [name, "{per_day}"]
  for part in Part.all { row.push("{tally.amount(part)}") }
  row.push(seconds(tally.effort(costs)))
  row.push(note)
  row
}

fn impossible_row(call: Call, missing: [Text]) -> List<Text> {
  [call.name, "{call.per_day}", "", "", "", "", "Impossible without {missing.join(", ")}"]
}

fn seconds(effort: Effort) -> Text {
  hundredths = (effort + 5000) / 10_000
  "{hundredths / 100}.{(hundredths % 100).zero_pad(2)}"
}

pub fn breakdown_csv(workload: Workload, layout: Layout) -> Text {
  var writer = csv.Writer.for_people(',', columns: [:words])
  for row in breakdown(workload, layout) { writer.write_row(row) }

  // Without this mark, Excel doesn't read the file as UTF-8.
  "\u{feff}{writer.take_text()}"
}

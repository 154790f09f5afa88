// A layout and its effort as one HTML file, for whoever has to approve the screen or build it.
import markup
import ./breakdown { breakdown }
import ./effort { Part, Score, Workload }
import ./findings { findings, title }
import ./frames { row_height }
import ./layouts { Layout, Tab }
import ./sketch { Shape, fill, sketch }
import ./wording { amount_text, time_text }

const style: Html = embed "report_style.html"

pub fn report(workload: Workload, name: Str, layout: Layout) -> Html {
  (desktop, costs) = (workload.desktop, workload.costs)
  """
    <!doctype html>
    <html lang="en"><head><meta charset="utf-8"><title>{name}</title>{style}</head><body>
    <h1>{name}</h1>
    <p>An agent’s screen of {desktop.label()} pixels, as it looks when a call begins.</p>
    <svg viewBox="0 0 {desktop.width} {desktop.height}">{sketch(workload, layout).map(drawn)}</svg>
    {summary(workload, workload.score(layout))}
    {breakdown_table(breakdown(workload, layout))}
    <p>A tab change counts as {costs.tab_change} ms, a row of scrolling as {costs.row_scrolled} ms,
    and 1,000 pixels of pointer travel as {costs.thousand_pixels} ms.
    A row is {row_height} pixels high.</p>
    {checklist(workload, layout)}
    {panes(workload, layout)}
    </body></html>
    """
}

fn drawn(shape: Shape) -> Html {
  area = shape.area
  """
    <svg x="{area.x}" y="{area.y}" width="{area.width}" height="{area.height}">
    <rect width="100%" height="100%" rx="5" fill="{fill(shape.look)}"></rect>
    <text x="10" y="23">{shape.label}</text></svg>
    """
}

fn summary(workload: Workload, score: Score) -> Html {
  var parts = List<Html>()
  for part in Part.all {
    time = time_text(score.daily.effort_in(part, workload.costs))
    amount = amount_text(part, score.daily.amount(part))
    parts.push("<div>{part.label} <b>{time}</b> {amount}</div>")
  }

  left_out = score.impossible_calls().with_noun("impossible call")
  warning: Html = if score.impossible_calls() == 0 {
    ""
  } else {
    "<p><mark>This leaves out {left_out}.</mark></p>"
  }

  "<h2>{time_text(score.effort)} of effort in an agent’s day</h2>{warning}<section>{parts}</section>"
}

fn breakdown_table(rows: [List<Text>]) -> Html {
  var lines = List<Html>()
  for at, row in rows {
    var cells = List<Html>()
    for cell in row {
      cells.push(if at == 0 { "<th>{cell}</th>" } else { "<td>{cell}</td>" })
    }

    lines.push("<tr>{cells}</tr>")
  }

  "<table>{lines}</table>"
}

fn checklist(workload: Workload, layout: Layout) -> Html {
  if workload.requirements.is_empty() { return "" }
  var items = List<Html>()
  for finding in findings(workload, layout) {
    verdict: Html = if finding.is_met {
      "{finding.verdict()}."
    } else {
      "<mark>{finding.verdict()}.</mark>"
    }

    items.push("<li>{title(workload, finding.requirement)}: {verdict} {finding.reason}</li>")
  }

  "<h2>Requirements</h2><ul>{items}</ul>"
}

fn panes(workload: Workload, layout: Layout) -> List<Html> {
  var sections = List<Html>()
  for pane, area in layout.frame.areas(layout.splits, workload.desktop) {
    sections.push("""
      <h2>{layout.frame.pane_names()[pane]} pane</h2>
      <p>{area.width} × {area.height} pixels, {area.x} from the left and {area.y} from the top.</p>
      <section>{layout.tabs_in(pane).map(tab => contents(workload, layout, tab))}</section>
      """)
  }

  sections
}

fn contents(workload: Workload, layout: Layout, tab: Tab) -> Html {
  var items = List<Html>()
  for id in layout.blocks_on(tab.id) {
    block = workload.block(id)
    height = Int(block.rows).with_noun("row")
    items.push("<li>{block.name} <small>{block.kind.label}, {height}</small></li>")
  }

  "<div><b>{tab.name}</b><ol>{items}</ol></div>"
}

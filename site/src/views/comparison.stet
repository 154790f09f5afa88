// The saved layouts, side by side.
import icons { Icon }
import ../rules/effort { Part, Score }
import ../rules/findings { title }
import ../rules/layouts { Layout }
import ../rules/requirements { Requirement }
import ../rules/sketch { fill, sketch }
import ../rules/standings { Standings }
import ../rules/wording { time_text }
import ../state/workspace
import ./comparison_tables { CallTable, TotalsTable }
import ./export_menu { ExportMenu, download_report }
import ./figures { Count, EffortBar }

pub view Comparison(on.open: Size) {
  live compared = Standings.of(workspace.project)
  live scores = @compared.scores
  live winner = @compared.winner

  <main class="flow">
    <header>
      <hgroup>
        <h2>"Which layout takes the least?"</h2>
        <p id="verdict">{verdict(@compared)}</p>
      </hgroup>
      if @winner is some(at) {
        <button class="primary" on.click={download_report(workspace.project.layouts[at])}>
          <Icon name={icons.download}/>"Export the best"
        </button>
      }
    </header>
    <ul class="layout-cards">
      for at, saved in workspace.project.layouts key at {
        <li class="card" class.best={at == @winner}>
          <Thumbnail layout={saved.layout}/>
          <h3>{saved.name}</h3>
          <div class="standing">
            <Standing
              score={@scores[at]}
              broken={@compared.broken[at]}
              best_score={@winner.map(it => @scores[it])}
              is_best={at == @winner}
            />
          </div>
          <EffortBar tally={@scores[at].daily} full={@scores.map(it => it.effort).max() else 0}/>
          <div class="spread">
            <button aria-label="Arrange {saved.name}" on.click={on.open(at)}>"Arrange"</button>
            <ExportMenu saved={saved}/>
          </div>
        </li>
      }
    </ul>
    <p class="counts">
      for part in Part.all { <Count part={part} text={part.label}/> }
    </p>
    <section><h3>"In a day"</h3><TotalsTable scores={@scores}/></section>
    <section><h3>"Call by call"</h3><CallTable scores={@scores}/></section>
  </main>
}

fn verdict(compared: Standings) -> Text {
  layouts = workspace.project.layouts
  if workspace.workload.calls.is_empty() {
    return "Record a call, and each layout will get a score."
  }

  at = compared.winner else return "No layout {shortfall(compared)}, so none is the best."
  if layouts.size == 1 {
    return "There’s only one layout so far. Use “Try a copy” to make another."
  }

  time = time_text(compared.scores[at].effort)
  also = if workspace.workload.requirements.is_empty() {
    ""
  } else {
    " and meets every requirement"
  }

  "“{layouts[at].name}” takes every call{also} with the least effort: {time} a day for each agent."
}

fn shortfall(compared: Standings) -> Str {
  takes_calls = compared.scores.any(score => score.impossible_calls() == 0)
  match (takes_calls, compared.broken.any(it => it.is_empty())) {
    (false, true) => "can take every call"
    (true, false) => "meets every requirement"
    (false, false) => "can take every call or meets every requirement"
    (true, true) => "that can take every call also meets every requirement"
  }
}

view Standing(score: Score, broken: [Requirement], best_score: Score?, is_best: Bool) {
  <p class="spread">
    <strong>{time_text(score.effort)}</strong>
    if score.impossible_calls() > 0 {
      <span class="badge danger">{score.impossible_calls().with_noun("impossible call")}</span>
    } else if is_best {
      <span class="badge success"><Icon name={icons.trophy}/>"Best"</span>
    } else if broken.is_empty() and best_score is some(least) {
      extra = score.effort - least.effort
      <span class="badge">
        if extra == 0 { "Just as good" } else { "{time_text(extra)} more" }
      </span>
    }
  </p>
  if not broken.is_empty() {
    <p class="breaks danger">
      "Breaks {broken.map(it => title(workspace.workload, it)).join(", ")}"
    </p>
  }
}

view Thumbnail(layout: Layout) {
  desktop = workspace.workload.desktop

  <svg class="thumbnail" viewBox="0 0 {desktop.width} {desktop.height}" aria-hidden="true">
    for at, shape in sketch(workspace.workload, layout) key at {
      // Each shape is a picture of its own, which cuts off a label that's too long.
      <svg x={shape.area.x} y={shape.area.y} width={shape.area.width} height={shape.area.height}>
        <rect width="100%" height="100%" rx="5" fill={fill(shape.look)}/>
        <text x="10" y="24">{shape.label}</text>
      </svg>
    }
  </svg>
}

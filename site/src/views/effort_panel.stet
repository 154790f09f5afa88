// What a day of calls takes on the current layout.
import icons { Icon }
import ../rules/effort { Part }
import ../rules/wording { amount_text, time_text }
import ../state/editors
import ../state/edits
import ../state/workspace
import ./controls { IconButton }
import ./figures { EffortBar, part_icon }

pub view EffortPanel() {
  score = workspace.score
  (calls, impossible) = (score.calls_a_day(), score.impossible_calls())
  broken = workspace.checklist.count(finding => not finding.is_met)

  <section class="panel">
    <header>
      <h2>"Effort in an agent’s day"</h2>
      <IconButton
        label="Change the weights"
        icon={icons.sliders_horizontal}
        on.click={editors.open(:costs)}
      />
    </header>
    <div>
      <p class="spread"><strong id="effort">{time_text(score.effort)}</strong><Trend/></p>
      if calls > 0 {
        <p id="average" class="note">
          "{time_text(score.effort / calls)} a call, over {calls.with_noun("call")}"
        </p>
      }
    </div>
    if impossible > 0 {
      <p class="alert danger" role="status">
        "This leaves out {impossible.with_noun("impossible call")}."
      </p>
    }
    if broken > 0 {
      <p id="broken-count" class="alert warning" role="status">
        "This layout breaks {broken.with_noun("requirement")}."
      </p>
    }
    <EffortBar tally={score.daily} full={score.effort}/>
    <ul class="parts">
      for part in Part.all {
        <li data-part={part}>
          <Icon name={part_icon(part)}/>
          <span class="amount">"{amount_text(part, score.daily.amount(part))}{ending(part)}"</span>
          <b>{time_text(score.daily.effort_in(part, workspace.workload.costs))}</b>
        </li>
      }
    </ul>
  </section>
}

view Trend() {
  earlier = edits.earlier_score else return
  change = workspace.score.change_from(earlier) else return

  if change == 0 { return }

  <span
    id="trend"
    class="badge"
    class.success={change < 0}
    class.danger={change > 0}
    data-tip="From your last edit"
  >
    "{time_text(change.abs())} {if change < 0 { "less" } else { "more" }}"
  </span>
}

table ending(part: Part) -> Str {
  :tabs      => ""
  :scrolling => " scrolled"
  :pointer   => " of travel"
}

// The recorded calls, with what each takes on the current layout.
import ../rules/effort { Call, Effort, Tally }
import ../rules/wording { time_text }
import ../state/playback
import ../state/recorder
import ../state/workspace
import ./figures { Counts, EffortBar }

pub view CallList() {
  (calls, outcomes) = (workspace.workload.calls, workspace.score.outcomes)
  longest = outcomes.filter_map(it => it.tally?.effort(workspace.workload.costs)).max() else 0

  <section class="panel">
    <header>
      <h2>"Typical calls"</h2>
      <button
        class="small record"
        disabled={workspace.layout.placements.is_empty()}
        on.click={recorder.start(none)}
      >
        "Record a call"
      </button>
    </header>
    if calls.is_empty() {
      <p class="note">
        "Record a call by clicking through it, and it’s replayed after every edit."
      </p>
    }
    <ul class="tiles">
      for at, call in calls {
        <CallTile call={call} tally={outcomes[at].tally} longest={longest}/>
      }
    </ul>
  </section>
}

view CallTile(call: Call, tally: Tally?, longest: Effort) {
  live is_chosen = playback.call?.id == call.id

  <li class="call" class.chosen={@is_chosen} class.impossible={tally is none}>
    <div class="spread">
      <button
        class="plain call-name"
        aria-pressed={@is_chosen}
        on.click={playback.choose(if @is_chosen { none } else { call.id })}
      >
        {call.name}
      </button>
      <label class="per-day note">
        <input
          inputmode="numeric"
          aria-label="Times a day for {call.name}"
          value={call.per_day}
          on.change={workspace.change(it => it.save_call(Call { ..call, per_day: value }))}
        />
        "a day"
      </label>
    </div>
    if tally is some(counted) {
      <EffortBar tally={counted} full={longest}/>
      <div class="spread">
        <Counts tally={counted}/>
        <span class="time">{time_text(counted.effort(workspace.workload.costs))}</span>
      </div>
    } else {
      <p class="danger">
        <b>"Impossible. "</b>
        "It needs {workspace.workload.missing_names(call, workspace.layout).join(", ")}."
      </p>
    }
  </li>
}

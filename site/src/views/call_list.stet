// The recorded calls, with what each takes on the current layout.
import ../rules/effort { Call, Effort, PerDay, Tally }
import ../rules/wording { time_text }
import ../state/per_day
import ../state/playback
import ../state/recorder
import ../state/workspace
import ./figures { Counts, EffortBar }

pub view CallList() {
  (calls, outcomes) = (workspace.workload.calls, workspace.score.outcomes)
  longest = outcomes.filter_map(it => it.tally?.effort(workspace.workload.costs)).max() else 0

  <section class="panel">
    <header>
      <h2>"Typical calls"</h2>
      <button
        class="small record"
        disabled={workspace.layout.placements.is_empty()}
        on.click={recorder.start(none)}
      >
        "Record a call"
      </button>
    </header>
    if calls.is_empty() {
      <p class="note">
        "Record a call by clicking through it, and it’s replayed after every edit."
      </p>
    }
    <ul class="tiles">
      for at, call in calls {
        <CallTile call={call} tally={outcomes[at].tally} longest={longest}/>
      }
    </ul>
  </section>
}

view CallTile(call: Call, tally: Tally?, longest: Effort) {
  live is_chosen = playback.call?.id == call.id

  <li class="call" class.chosen={@is_chosen} class.impossible={tally is none}>
    <div class="spread">
      <button
        class="plain call-name"
        aria-pressed={@is_chosen}
        on.click={playback.choose(if @is_chosen { none } else { call.id })}
      >
        {call.name}
      </button>
      <PerDayField key={per_day.aim_at(call)} call={call}/>
    </div>
    if tally is some(counted) {
      <EffortBar tally={counted} full={longest}/>
      <div class="spread">
        <Counts tally={counted}/>
        <span class="time">{time_text(counted.effort(workspace.workload.costs))}</span>
      </div>
    } else {
      <p class="danger">
        <b>"Impossible. "</b>
        "It needs {workspace.workload.missing_names(call, workspace.layout).join(", ")}."
      </p>
    }
  </li>
}

view PerDayField(call: Call) {
  // Only a field that's tied to a var reports text that isn't a count.
  var typed: PerDay? = per_day.shown(call)

  task follow_saved_count {
    restart on per_day.shown(call)

    @typed = per_day.shown(call)
  }

  // Enter and leaving stand in for on.change, which doesn't come a second time after a refused
  // save. The form is for on.invalid, without which the field says only that it isn't valid.
  <form on.submit={per_day.save(call)}>
    <label class="per-day note">
      <input
        inputmode="numeric"
        required
        aria-label="Times a day for {call.name}"
        class.unsaved={per_day.is_refused(call)}
        value={edit @typed}
        on.input={per_day.note(call, @typed)}
        on.invalid={
          event.prevent_default()
          per_day.give_range("Times a day for {call.name}")
        }
        on.blur={per_day.leave(call)}
      />
      "a day"
    </label>
  </form>
}

// The swaps that would save the most.
import icons { Icon }
import ../rules/batches { Batch, Omission }
import ../rules/blocks { BlockId }
import ../rules/effort { Part }
import ../rules/findings { title }
import ../rules/layouts { Swap, TabId }
import ../rules/swaps { Suggestion }
import ../rules/wording { signed, time_text }
import ../state/advice
import ../state/keep_swapping
import ../state/workspace
import ./figures { Count }

pub view SuggestionList() {
  <section id="suggestions" class="panel" tabindex="-1">
    <header>
      <h2>"Helpful swaps"</h2>
      if keep_swapping.run.running {
        <button class="small" on.click={keep_swapping.run.stop()}>"Stop swapping"</button>
      } else if advice.suggestions is some([_, ..]) {
        <button
          class="small"
          data-tip="Make the best swap until none is offered"
          on.click={keep_swapping.run()}
        >
          <Icon name={icons.sparkles}/>"Keep swapping"
        </button>
      }
    </header>
    match advice.suggestions {
      _ if workspace.score.impossible_calls() > 0 => <MissingBlocks/>
      none => <p class="note">"Trying every swap…"</p>
      some(_) if workspace.score.calls_a_day() == 0 => <p class="note">
        "There are no calls to replay."
      </p>
      some([]) if advice.held_back is not none => <p class="note">
        "Each swap that would lower the effort is held back by a requirement or a pin."
      </p>
      some([]) => <p class="alert success">
        "No single swap lowers the effort. Moving a block or changing the panes still might."
      </p>
      some(found) => {
        <ul class="tiles">
          for suggestion in found key suggestion.swap { <SuggestionTile suggestion={suggestion}/> }
        </ul>
        if advice.batch is some(batch) and not keep_swapping.run.running {
          <SwapAll key={advice.list_id} batch={batch}/>
        }
        <p class="note">"Each swap was tried by itself, so the savings don’t add up."</p>
      }
    }
    if advice.held_back is some(held) { <HeldBack held={held}/> }
  </section>
}

view MissingBlocks() {
  names = workspace.workload.missing_blocks(workspace.layout).map(id => workspace.block(id).name)

  <p class="note">
    "No swap is offered while a call is impossible, since a swap has to be tried on every call."
  </p>
  <p class="alert warning">"Missing from this layout: {names.join(", ")}."</p>
  <p class="note">"Put back what’s missing, or edit or delete the calls that need it."</p>
}

view SuggestionTile(suggestion: Suggestion) {
  (one, other) = names_in(suggestion.swap)

  <li
    class="suggestion"
    on.pointerenter={advice.point_at(copy suggestion.swap)}
    on.pointerleave={advice.point_at(none)}
    on.focusin={advice.point_at(copy suggestion.swap)}
    on.focusout={advice.point_at(none)}
  >
    <b class="pair">{one} <span class="muted">" ⇄ "</span> {other}</b>
    <span class="saving success">"Saves {time_text(suggestion.saving)} a day"</span>
    <span class="counts">
      for part in Part.all {
        change = suggestion.score.daily.amount(part) - workspace.score.daily.amount(part)
        if change != 0 { <Count part={part} text={signed(change)}/> }
      }
    </span>
    <button
      class="small"
      aria-label="Swap {one} with {other}"
      on.click={advice.apply(suggestion.swap)}
    >
      "Swap"
    </button>
  </li>
}

// Each list has a button of its own, which takes only a first press that began on it. The list can
// change during a click, as when that saves a typed count, or between the halves of a double one.
view SwapAll(batch: Batch) {
  var has_first_press = false

  // A key's click has a count of 0.
  fn click(count: Int) {
    if count == 0 or (count == 1 and @has_first_press) { advice.swap_all() }
  }

  <p class="spread">
    <span id="together" class="saving success">
      "{batch.swaps.size.with_noun("swap")}, saving {time_text(batch.saving)} a day"
    </span>
    <button
      id="swap-all"
      class="small"
      aria-describedby="together"
      on.pointerdown={@has_first_press = not wait_for_second_press.running}
      on.pointerup={wait_for_second_press()}
      on.click={click(event.click_count)}
    >
      "Swap all"
    </button>
  </p>
  for omission in batch.left_out { <p class="left-out note">{why_left_out(omission)}</p> }
}

// The browser's count of clicks can't be relied on for a finger, or for a mouse that slips.
action wait_for_second_press() {
  restart if running

  await race(() => await sleep(500ms), () => await Window.wait_for_press_outside("#swap-all"))
}

// No block is in two listed swaps, so they never take a pinned one off its tab together.
fn why_left_out(omission: Omission) -> Text {
  (one, other) = names_in(omission.swap)
  broken = omission.obstacles.requirements.map(it => title(workspace.workload, it))
  harm = if broken.is_empty() {
    "save nothing more"
  } else {
    "break a requirement: {broken.join(", ")}"
  }

  "“Swap all” leaves out {one} ⇄ {other}. After those that are kept above it, it would {harm}."
}

view HeldBack(held: Suggestion) {
  (one, other) = names_in(held.swap)

  <div id="held-back">
    <b>"{one} ⇄ {other}"</b>
    <p class="note">"This would save {time_text(held.saving)} a day, but it’s held back by:"</p>
    <ul>
      for requirement in held.obstacles.requirements key requirement {
        <li>{title(workspace.workload, requirement)}</li>
      }
      for id in held.obstacles.pins { <li>"The pin on {workspace.block(id).name}"</li> }
    </ul>
  </div>
}

fn names_in(swap: Swap) -> (Text, Text) {
  match swap {
    :blocks(one, other) => (workspace.block(one).name, workspace.block(other).name)
    :tabs(one, other) => (tab_name(one), tab_name(other))
    :group(members, [block]) => (group_name(members), workspace.block(block).name)
    :group(members, partner) => (group_name(members), group_name(partner))
  }
}

fn group_name(blocks: [BlockId]) -> Text {
  for requirement in workspace.workload.requirements {
    if requirement is :together(name, members) and members == blocks { return name }
  }

  panic("a suggestion names a group that has gone")
}

fn tab_name(id: TabId) -> Text {
  tab = workspace.layout.tab(id) else panic("a suggestion names a tab that has gone")
  "{tab.name} tab"
}

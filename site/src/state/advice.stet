// Searches for helpful swaps after every edit.
import ../rules/batches { Batch }
import ../rules/effort { Workload }
import ../rules/layouts { Layout, Swap }
import ../rules/swaps { Advice, Suggestion, best_swaps }
import ./edits
import ./resizing
import ./workspace

const suggestions_shown = 4

data Search { workload: Workload, layout: Layout, found: Advice }

var last_search: Search? = none
var searches_done = 0
var pointed_at: Swap? = none

// This is none until the search is over, so a swap is never offered for a layout it wasn't tried
// on.
live latest: Advice? = match @last_search {
  some(done) if done.workload == workspace.workload and done.layout == workspace.layout =>
    done.found
  else => none
}

pub live suggestions: List<Suggestion>? = @latest?.offered
pub live held_back: Suggestion? = @latest?.held_back

// Tells one list of suggestions from the next. A layout's copy needs no search of its own.
pub live list_id = (@searches_done, workspace.project.current)

// The page tests try this after each event.
tested claim every offered in @suggestions else [] {
  offered.score == workspace.workload.score(workspace.layout.swapped(offered.swap))
    and offered.saving == workspace.score.effort - offered.score.effort
    and offered.score.impossible_calls() == 0
}

// They try this too, which would fail if advice outlasted a new requirement or pin.
tested claim every offered in @suggestions else [] {
  after = workspace.layout.swapped(offered.swap)
  workspace.checklist.all(
    it => not it.is_met or not workspace.workload.broken_by(after).has(it.requirement)
  ) and workspace.layout.placements.all(it => not it.is_pinned or after.tab_of(it.block) == it.tab)
}

// What "Swap all" would do, if there's enough of a list for it.
pub live batch: Batch? = match @suggestions {
  some(listed) if listed.size >= 2 =>
    Batch.of(workspace.workload, workspace.layout, listed.map(it => it.swap))
  else => none
}

// The page tests try this too, which would fail if the figure beside the button were out of date.
tested claim if @batch is some(shown) {
  shown.saving > 0
    and shown.saving == workspace.score.effort - workspace.workload.score(shown.after).effort
}

// The suggestion to mark on the desktop.
pub live preview: Swap? = (@suggestions else []).first_where(it => it.swap == @pointed_at)?.swap

task search {
  restart on workspace.workload, workspace.layout

  (workload, layout) = (copy workspace.workload, copy workspace.layout)
  found = await best_swaps(workload, layout, suggestions_shown)
  @last_search = Search { workload, layout, found }
  @searches_done += 1
}

pub fn point_at(swap: Swap?) { @pointed_at = swap }

// While a divider is held, the suggestions are for panes that haven't been saved, and may never be.
pub fn apply(swap: Swap, joins_last: Bool = false) -> ignorable Bool {
  if resizing.is_under_way { return false }
  edits.change_layout(it => it = it.swapped(swap), joins_last: joins_last)
}

pub fn swap_all() {
  if resizing.is_under_way { return }
  after = copy @batch?.after else return
  edits.change_layout(it => it = copy after)
}

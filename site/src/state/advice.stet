// Searches for helpful swaps after every edit.
import ../rules/effort { Workload }
import ../rules/layouts { Layout, Swap }
import ../rules/swaps { Suggestion, candidates, helpful, shortlist }
import ./workspace

const suggestions_shown = 4

// A large search pauses after placing or visiting about this many blocks, to let the page respond.
const work_between_pauses = 20_000

data Search { workload: Workload, layout: Layout, found: List<Suggestion> }

var last_search: Search? = none
var pointed_at: Swap? = none

// This is none until the search is over, so a swap is never offered for a layout it wasn't tried
// on.
pub live suggestions: List<Suggestion>? = match @last_search {
  some(done) if done.workload == workspace.workload and done.layout == workspace.layout =>
    done.found
  else => none
}

// The suggestion to mark on the desktop.
pub live preview: Swap? = (@suggestions else []).first_where(it => it.swap == @pointed_at)?.swap

task search {
  restart on workspace.workload, workspace.layout

  (workload, layout) = (copy workspace.workload, copy workspace.layout)
  work_per_swap = 1 + layout.placements.size + workload.calls.sum(call => call.steps.size)
  swaps = candidates(layout)
  batch = work_between_pauses.ceil_div(work_per_swap)
  var found = List<Suggestion>()
  for from in 0..swaps.size by batch {
    if from > 0 { await sleep(1ms) }
    found += helpful(workload, layout, swaps[from..min(from + batch, swaps.size)])
  }

  @last_search = Search { workload, layout, found: shortlist(found, suggestions_shown) }
}

pub fn point_at(swap: Swap?) { @pointed_at = swap }

pub fn apply(swap: Swap, joins_last: Bool = false) {
  workspace.change_layout(it => it = it.swapped(swap), joins_last: joins_last)
}

// Makes the best swap again and again, slowly enough to watch, as one step for Undo.
pub action apply_all() {
  skip if running

  var has_swapped = false
  loop {
    if copy @suggestions is some(found) {
      apply(found.first()?.swap else return, joins_last: has_swapped)
      has_swapped = true
    }

    // Any other change means that the person has taken over.
    expected = copy workspace.project
    await sleep(400ms)
    if workspace.project != expected { return }
  }
}

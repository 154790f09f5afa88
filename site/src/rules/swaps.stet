// Finds the swaps that would help, by trying each one and replaying every call.
import ./effort { Effort, Score, Workload }
import ./layouts { Layout, Swap }

// `score` is the layout's after the swap, and `saving` is how much less effort a day then takes.
pub data Suggestion { swap: Swap, score: Score, saving: Effort }

// Every pair of tabs, and every pair of blocks.
pub fn candidates(layout: Layout) -> List<Swap> {
  var swaps = List<Swap>()
  for at, tab in layout.tabs {
    for other in layout.tabs[at + 1..] { swaps.push(:tabs(tab.id, other.id)) }
  }

  for at, one in layout.placements {
    for other in layout.placements[at + 1..] { swaps.push(:blocks(one.block, other.block)) }
  }

  swaps
}

// Returns those of `swaps` that lower the weighted effort.
pub fn helpful(workload: Workload, layout: Layout, swaps: [Swap]) -> List<Suggestion> {
  spec now = workload.score(layout)
  claim every found in result {
    found.score == workload.score(layout.swapped(found.swap))
      and found.score.effort < now.effort
      and found.saving == now.effort - found.score.effort
  }

  // None that helps is missed.
  claim every swap in swaps {
    workload.score(layout.swapped(swap)).effort >= now.effort
      or result.any(found => found.swap == swap)
  }

  // No saving comes from making a call impossible.
  claim every found in result {
    found.score.outcomes.size == workload.calls.size and every i, call in workload.calls {
      (found.score.outcomes[i].tally is none) == call.steps.any(block => not layout.has(block))
    }
  }

  effort = workload.score(layout).effort
  var suggestions = List<Suggestion>()
  for swap in swaps {
    score = workload.score(layout.swapped(swap))
    if score.effort < effort {
      suggestions.push(Suggestion { swap, score, saving: effort - score.effort })
    }
  }

  suggestions
}

// Up to `count` of the largest savings. No block or tab is in two of them, or one badly placed
// block would fill the whole list.
pub fn shortlist(suggestions: [Suggestion], count: Size) -> List<Suggestion> {
  claim every kept in result { suggestions.has(kept) }
  claim if count > 0 { result.is_empty() == suggestions.is_empty() }

  var kept = List<Suggestion>()
  for suggestion in suggestions.sorted_by(it => -it.saving) {
    if kept.size < count and not kept.any(other => overlap(other.swap, suggestion.swap)) {
      kept.push(suggestion)
    }
  }

  kept
}

fn overlap(one: Swap, other: Swap) -> Bool {
  match (one, other) {
    (:blocks(a, b), :blocks(c, d)) | (:tabs(a, b), :tabs(c, d)) =>
      a == c or a == d or b == c or b == d
    else => false
  }
}

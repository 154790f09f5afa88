// Works out what "Swap all" does with the swaps that are listed.
import ./blocks { BlockId }
import ./effort { Effort, Workload }
import ./layouts { Layout, Swap }
import ./obstacles { Obstacles, keeps_what_must_stay }

// If nothing is in its `obstacles`, the swap would have saved nothing more.
pub data Omission { key swap: Swap, obstacles: Obstacles }

// `after` is the layout once `swaps` are made, and `saving` is how much less effort a day it takes.
pub data Batch { swaps: List<Swap>, after: Layout, saving: Effort, left_out: List<Omission> = [] }

// The layout after just these swaps, made from the first to the last.
spec fn in_turn(layout: Layout, swaps: [Swap]) -> Layout? {
  last = swaps.last() else return layout
  before = try in_turn(layout, swaps[..swaps.size - 1])
  if before.swapped(last) returns _ { before.swapped(last) } else { none }
}

// Replaying the calls after these swaps gives a lower effort, and what must stay has stayed.
spec fn are_worth_making(workload: Workload, layout: Layout, swaps: [Swap]) -> Bool {
  require layout.has_only(workload.blocks)

  in_turn(layout, swaps) is some(after)
    and after.has_only(workload.blocks)
    and workload.score(layout) returns _
    and workload.score(after) returns _
    and workload.score(after).effort < workload.score(layout).effort
    and keeps_what_must_stay(workload, layout, after)
}

// Its layout comes of just its swaps, has the same blocks, and saves just what's stated.
spec fn Batch.is_as_stated(self, workload: Workload, layout: Layout) -> Bool {
  require layout.has_only(workload.blocks)

  in_turn(layout, @swaps) == @after
    and @after.has_only(workload.blocks)
    and (every block: BlockId { @after.has(block) == layout.has(block) })
    and workload.score(layout) returns _
    and workload.score(@after) returns _
    and @saving == workload.score(layout).effort - workload.score(@after).effort
}

// Swaps that are each fine alone can together break a requirement, or fail to lower the effort.
// Only then are any left out.
pub fn Batch.of(workload: Workload, layout: Layout, listed: [Swap]) -> Batch {
  require layout.has_only(workload.blocks)
  claim result.is_as_stated(workload, layout)
  claim every swap in result.swaps { listed.has(swap) }
  claim if are_worth_making(workload, layout, listed) {
    result.swaps == listed and result.left_out.is_empty()
  }

  // None is dropped without being named.
  claim result.swaps.size + result.left_out.size == listed.size
  claim every swap in listed {
    result.swaps.has(swap) or result.left_out.any(it => it.swap == swap)
  }

  // Whatever is listed, a click never makes the day harder, breaks a requirement that was met, or
  // takes a pinned block off its tab.
  claim result.saving > 0 or result.swaps.is_empty()
  claim keeps_what_must_stay(workload, layout, result.after)

  // The first that a search offers is worth making alone, so there's always something to do.
  claim if listed.size > 0 and are_worth_making(workload, layout, listed[..1]) {
    result.swaps.first() == listed[0]
  }

  (whole, in_its_way) = try_together(workload, layout, listed)
  if whole.saving > 0 and in_its_way.is_empty() { return whole }

  var kept = Batch { swaps: [], after: layout, saving: 0 }, left_out = List<Omission>()
  for swap in listed {
    (longer, obstacles) = try_together(workload, layout, copy kept.swaps + [swap])
    if longer.saving > kept.saving and obstacles.is_empty() {
      kept = longer
    } else {
      left_out.push(Omission { swap, obstacles })
    }
  }

  Batch { ..kept, left_out }
}

fn try_together(workload: Workload, layout: Layout, swaps: [Swap]) -> (Batch, Obstacles) {
  require layout.has_only(workload.blocks)
  claim result.0.swaps == swaps and result.0.left_out.is_empty()
  claim result.0.is_as_stated(workload, layout)
  claim result.1.are_exact(workload, layout, result.0.after)

  var after = copy layout
  for at, swap in swaps {
    invariant in_turn(layout, swaps[..at]) == after

    after = after.swapped(swap)
  }

  saving = workload.score(layout).effort - workload.score(after).effort
  obstacles = Obstacles.between(workload, layout, after, workload.broken_by(layout))
  (Batch { swaps, after, saving }, obstacles)
}

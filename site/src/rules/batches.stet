// Works out what "Swap all" does with the swaps that are listed.
import ./effort { Effort, Workload }
import ./layouts { Layout, Swap }
import ./obstacles { Obstacles }

// If nothing is in its `obstacles`, the swap would have saved nothing more.
pub data Omission { key swap: Swap, obstacles: Obstacles }

// `after` is the layout once `swaps` are made, and `saving` is how much less effort a day it takes.
pub data Batch { swaps: List<Swap>, after: Layout, saving: Effort, left_out: List<Omission> = [] }

// Swaps that are each fine alone can together break a requirement, or fail to lower the effort.
// Only then are any left out.
pub fn Batch.of(workload: Workload, layout: Layout, listed: [Swap]) -> Batch {
  require layout.has_only(workload.blocks)

  (whole, in_its_way) = try_together(workload, layout, listed)
  if whole.saving > 0 and in_its_way.is_empty() { return whole }

  var kept = Batch { swaps: [], after: layout, saving: 0 }, left_out = List<Omission>()
  for swap in listed {
    (longer, obstacles) = try_together(workload, layout, copy kept.swaps + [swap])
    if longer.saving > kept.saving and obstacles.is_empty() {
      kept = longer
    } else {
      left_out.push(Omission { swap, obstacles })
    }
  }

  Batch { ..kept, left_out }
}

fn try_together(workload: Workload, layout: Layout, swaps: [Swap]) -> (Batch, Obstacles) {
  require layout.has_only(workload.blocks)

  var after = copy layout
  for swap in swaps { after = after.swapped(swap) }

  saving = workload.score(layout).effort - workload.score(after).effort
  obstacles = Obstacles.between(workload, layout, after, workload.broken_by(layout))
  (Batch { swaps, after, saving }, obstacles)
}

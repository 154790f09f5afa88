// What holds a swap back.
import ./blocks { BlockId }
import ./effort { Workload }
import ./layouts { Layout }
import ./requirements { Requirement }

// The requirements that a swap would break, and the pinned blocks that it would take off their
// tabs.
pub data Obstacles { requirements: List<Requirement> = [], pins: List<BlockId> = [] }

pub fn Obstacles.is_empty(self) -> Bool { @requirements.is_empty() and @pins.is_empty() }

// Each requirement that was met still is, and each pinned block is on the tab that it was on.
pub spec fn keeps_what_must_stay(workload: Workload, before: Layout, after: Layout) -> Bool {
  opaque

  require before.has_only(workload.blocks) and after.has_only(workload.blocks)

  (every wanted in workload.requirements {
    if workload.is_met(wanted, before) { workload.is_met(wanted, after) }
  })
    and every was in before.placements {
      if was.is_pinned { after.tab_of(was.block) == was.tab }
    }
}

// These are all that's in the way, and nothing else.
pub spec fn Obstacles.are_exact(self, workload: Workload, before: Layout, after: Layout) -> Bool {
  opaque

  require before.has_only(workload.blocks) and after.has_only(workload.blocks)
  claim if result { @is_empty() == keeps_what_must_stay(workload, before, after) }

  (every wanted: Requirement {
    @requirements.has(wanted)
      == (workload.requirements.has(wanted)
        and workload.is_met(wanted, before)
        and not workload.is_met(wanted, after))
  })
    and every block: BlockId {
      @pins.has(block) == (before.is_pinned(block) and after.tab_of(block) != before.tab_of(block))
    }
}

// A search works out `already_broken` once, for all the swaps that it tries.
pub fn Obstacles.between(
  workload: Workload,
  before: Layout,
  after: Layout,
  already_broken: [Requirement],
) -> Obstacles {
  require after.has_only(workload.blocks)
  proved require before.has_only(workload.blocks) and workload.are_broken(already_broken, before)
  claim result.are_exact(workload, before, after)

  moved = before.placements.filter(was => was.is_pinned and after.tab_of(was.block) != was.tab)
  Obstacles {
    requirements: workload.broken_by(after).filter(it => not already_broken.has(it)),
    pins: moved.map(was => was.block),
  }
}

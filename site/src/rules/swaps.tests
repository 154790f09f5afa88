import ./effort { Call, Costs }
import ./fixtures { SmallId, SmallTab, rearranged, small_layout, small_workload }

fn savings(workload: Workload) -> List<(Swap, Effort)> {
  found = helpful(workload, small_layout(), candidates(workload, small_layout()))
  found.map(suggestion => (suggestion.swap, suggestion.saving))
}

test "a swap that helps one call and hurts another goes by how common they are" {
  // Only tab changes count here, at a second each.
  costs = Costs { tab_change: 1000, row_scrolled: 0, thousand_pixels: 0 }
  var workload = Workload { ..small_workload(), costs }
  expect savings(workload) == [(:blocks(2, 4), 100_000_000), (:blocks(3, 4), 90_000_000)]

  // The second swap now only breaks even.
  workload.calls[1].per_day = 100
  expect savings(workload) == [(:blocks(2, 4), 100_000_000)]
}

expect savings(Workload { ..small_workload(), calls: [] }).is_empty()

test "tabs that are swapped trade panes" {
  layout = small_layout().swapped(:tabs(1, 3))
  expect layout.tabs_in(0).map(tab => tab.name) == ["Actions", "More"]
  expect layout.first_tab(1) == 1 and layout.blocks_on(1) == [1, 2, 3]
}

test "every pair is tried once, and a swap undoes itself" (changes: List<(SmallId, SmallTab)>) {
  layout = rearranged(changes)
  swaps = candidates(small_workload(), layout)
  expect swaps.size == 3 + 10
  for at, swap in swaps {
    expect layout.swapped(swap) != layout and layout.swapped(swap).swapped(swap) == layout
    expect swaps[..at].all(other => layout.swapped(other) != layout.swapped(swap))
  }
}

test "the shortlist has the largest savings that share no block" {
  score = small_workload().score(small_layout())
  swaps: List<Swap> = [:blocks(5, 6), :tabs(1, 2), :blocks(3, 4), :blocks(2, 3), :blocks(1, 2)]
  found = List.filled_by(5, at => Suggestion { swap: swaps[at], score, saving: at + 1 })
  expect shortlist(found, 3).map(it => it.swap) == [:blocks(1, 2), :blocks(3, 4), :tabs(1, 2)]
}

test "pauses don't change what a search offers" (changes: List<(SmallId, SmallTab)>) {
  (workload, layout) = (small_workload(), rearranged(changes))
  at_once = shortlist(helpful(workload, layout, candidates(workload, layout)), 13)

  // Each of the 13 swaps is 11 blocks' work.
  for swaps_between_pauses in [1, 2, 6, 12, 13, 14] {
    expect best_swaps(workload, layout, 13, work_between_pauses: 11 * swaps_between_pauses)
      == Advice { offered: at_once }
  }
}

test "a search offers nothing while a block that a call needs is deleted" (
  changes: List<(SmallId, SmallTab)>,
  deleted: List<SmallId>,
) {
  var layout = rearranged(changes)
  for block in deleted { layout.delete(block) }

  // History is the one block that no call needs.
  offered = best_swaps(small_workload(), layout, 13).offered
  if deleted.all(block => block == 2) {
    expect offered
      == shortlist(helpful(small_workload(), layout, candidates(small_workload(), layout)), 13)
  } else {
    expect offered.is_empty()
  }
}

test "a group takes its partner's place, and each keeps its own order" {
  // Main has 1, 2 and 3, and Actions has 5 and 4.
  layout = rearranged([(4, 3)])
  (swap, main, actions) = each(
    (Swap.group([2, 1], [3]), "3 1 2", "5 4"),
    (Swap.group([2, 3], [1]), "2 3 1", "5 4"),
    (Swap.group([4, 5], [2]), "1 5 4 3", "2"),
    (Swap.group([4, 5], [1, 2, 3]), "5 4", "1 2 3"),
  )
  after = layout.swapped(swap)
  expect [1, 3].map(tab => after.blocks_on(tab).map(id => "{id}").join(" ")) == [main, actions]
}

test "only a group that's together is swapped as one" {
  workload = Workload {
    ..small_workload(),
    requirements: [:together("A", [1, 2]), :together("B", [4, 5])],
  }

  expect candidates(workload, small_layout())[13..]
    == [:group([1, 2], [3]), :group([1, 2], [4]), :group([1, 2], [5])]
  expect candidates(workload, rearranged([(4, 3)])).has(:group([1, 2], [4, 5]))
}

test "a tie goes to a swap of two tabs or blocks, and not of a group" {
  // The one call needs just Balance, and saves a second wherever that's on an open tab.
  workload = Workload {
    ..small_workload(),
    calls: [Call { id: 1, name: "Balance", per_day: 1, steps: [4] }],
    costs: Costs { tab_change: 1000, row_scrolled: 0, thousand_pixels: 0 },
    requirements: [:together("A", [1, 2])],
  }

  expect savings(workload).has((:group([1, 2], [4]), 1_000_000))
  expect best_swaps(workload, small_layout(), 4).offered.map(it => (it.swap, it.saving))
    == [(:tabs(1, 2), 1_000_000), (:blocks(3, 4), 1_000_000)]
}

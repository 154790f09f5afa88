import ./effort { Call, Costs }
import ./fixtures { rearranged, small_layout, small_workload }
import ./requirements { Requirement }

// The one call needs just Balance. Only tab changes count here, at a second each.
fn balance_call() -> Workload {
  Workload {
    ..small_workload(),
    calls: [Call { id: 1, name: "Balance", per_day: 1, steps: [4] }],
    costs: Costs { tab_change: 1000, row_scrolled: 0, thousand_pixels: 0 },
  }
}

test "swaps that together only break even aren't all made" {
  // Either swap brings Balance to an open tab, and both put it back on a shut one.
  batch = Batch.of(balance_call(), small_layout(), [:tabs(1, 2), :blocks(3, 4)])
  expect batch == Batch {
    swaps: [:tabs(1, 2)],
    after: small_layout().swapped(:tabs(1, 2)),
    saving: 1_000_000,
    left_out: [Omission { swap: :blocks(3, 4), obstacles: Obstacles {} }],
  }
}

test "a swap that adds nothing is still made, if together they lower the effort" {
  listed: List<Swap> = [:blocks(3, 4), :blocks(1, 2)]
  batch = Batch.of(balance_call(), small_layout(), listed)
  expect batch.swaps == listed and batch.saving == 1_000_000 and batch.left_out.is_empty()
  expect batch.after.blocks_on(1) == [2, 1, 4]
}

test "two swaps that each keep a group together aren't both made, if that would part it" {
  // Main has 1, 2, 3 and 4, and the group is in the middle. The call scrolls two rows to reach 3.
  pair = Requirement.together("Pair", [2, 3])
  workload = Workload {
    ..small_workload(),
    calls: [Call { id: 1, name: "Call", per_day: 1, steps: [3] }],
    costs: Costs { tab_change: 0, row_scrolled: 1000, thousand_pixels: 0 },
    requirements: [pair],
  }

  layout = rearranged([(4, 1)])
  batch = Batch.of(workload, layout, [:blocks(1, 3), :blocks(2, 4)])
  expect batch.after.blocks_on(1) == [3, 2, 1, 4] and batch.saving == 2_000_000
  expect batch.left_out
    == [Omission { swap: :blocks(2, 4), obstacles: Obstacles { requirements: [pair] } }]
  expect workload.broken_by(layout.swapped(:blocks(2, 4))).is_empty()
}

test "a requirement that's already broken leaves nothing out" {
  workload = Workload { ..balance_call(), requirements: [:together("Apart", [1, 5])] }
  expect Batch.of(workload, small_layout(), [:blocks(3, 4), :blocks(1, 2)]).swaps.size == 2
}

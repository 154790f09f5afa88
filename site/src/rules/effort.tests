import ./fixtures { rearranged, small_layout, small_workload }
import ./frames { Splits }

test "each call counts as often as it comes" {
  score = small_workload().score(small_layout())
  expect score.outcomes.map(outcome => outcome.tally)
    == [Tally { tab_changes: 1, travel: 643 }, Tally { rows_scrolled: 2, travel: 693 }]
  expect score.daily == Tally { tab_changes: 100, rows_scrolled: 20, travel: 71_230 }
  expect score.effort == 120_000_000 + 4_000_000 + 106_845_000
  expect score.calls_a_day() == 110
}

fn without(block: BlockId) -> Layout {
  var layout = small_layout()
  layout.delete(block)
  layout
}

test "an impossible call is left out of the totals" {
  score = small_workload().score(without(4))
  expect score.impossible_calls() == 1 and score.calls_a_day() == 10
  expect score.daily == Tally { rows_scrolled: 20, travel: 6930 }
}

test "the best layout is the first of the cheapest that can take every call" {
  layouts = [without(4), small_layout(), rearranged([(4, 3)]), rearranged([(4, 3)])]
  scores = layouts.map(layout => small_workload().score(layout))
  expect best(scores, [[], [], [], []]) == 2
  expect best(scores[..1], [[]]) is none and best([], []) is none

  // Nor can one win that breaks a requirement.
  expect best(scores, [[], [], [:in_sight(3)], []]) == 3
}

// The one panic that isn't ruled out is a total's overflow, and scrolling can add the most to it.
test "the totals have room for 1,000 blocks and 10,000 steps" {
  set_time_limit(120s)
  var layout = Layout(:stacked), blocks: Blocks = Map()
  layout.set_splits(Splits { top: 0 })
  tab = layout.add_tab("All", 0)
  for id in 0..1000 {
    blocks[id] = Block { name: "Tall", kind: :notes, rows: 8 }
    layout.place(id, tab)
  }

  // Each step scrolls from one end to the other.
  steps = List.filled_by(10_000, step => if step % 2 == 0 { 999 } else { 0 })
  calls = [Call { id: 1, name: "Longest", per_day: 9999, steps }]
  costs = Costs { tab_change: 10_000, row_scrolled: 10_000, thousand_pixels: 10_000 }
  expect Workload { blocks, calls, costs }.score(layout).effort
    == 9999 * (10_000 * 999 * 8 * 10_000_000 + 240 * 10_000)
}

// A slow agent, written from README.md's "What's counted", who works in pixels and turns the wheel
// a row at a time. It calls none of the code that it checks.
import random
import ./blocks { Block, BlockId, Blocks }
import ./effort { Call, Costs, Tally, Workload }
import ./frames { Desktop, Frame, Splits }
import ./layouts { Layout }

data Edges { left: Int, right: Int, top: Int, bottom: Int }

// A pane is where its name says. A divider is nudged until each pane is at least 160 × 80.
fn edges_of(pane: Int, layout: Layout, desktop: Desktop) -> Edges {
  (width, height, names) = (desktop.width, desktop.height, layout.frame.pane_names())
  var first = width * layout.splits.left / 100, second = width * layout.splits.right / 100
  while first < 160 { first += 1 }
  while width - first < (if names.has("Middle") { 320 } else { 160 }) { first -= 1 }
  while second - first < 160 { second += 1 }
  while width - second < 160 { second -= 1 }
  if not names.has("Middle") { second = first }
  var level = 80
  while level + 20 <= height * layout.splits.top / 100 and level + 120 <= height { level += 40 }

  name = names[pane].lower_ascii()
  var edges = Edges { left: 0, right: width, top: 0, bottom: height }
  if name.contains("left") { edges.right = first }
  if name.contains("middle") { (edges.left, edges.right) = (first, second) }
  if name.contains("right") { edges.left = second }
  if name.contains("top") { edges.bottom = level }
  if name.contains("bottom") { edges.top = level }
  edges
}

data Agent { x: Int, y: Int, tally: Tally = Tally {} }

fn Agent.point_at(edit self, x: Int, y: Int) {
  (across, down) = (F64(x - @x), F64(y - @y))
  @tally.travel += (across * across + down * down).sqrt().round().to_int() else panic("too far")
  (@x, @y) = (x, y)
}

pub fn work_through(steps: [BlockId], layout: Layout, workload: Workload) -> Tally? {
  var agent = Agent { x: workload.desktop.width / 2, y: workload.desktop.height / 2 }
  var open = [0; 4], scrolled = Map<Int, Int>()
  for block in steps {
    placement = try layout.placements.first_where(it => it.block == block)
    tab = layout.tabs.filter(it => it.id == placement.tab)[0]
    pane = edges_of(tab.pane, layout, workload.desktop)
    titles = layout.tabs.filter(it => it.pane == tab.pane)
    title = titles.find(tab) else panic("a tab is in its own pane")
    if open[tab.pane] != title {
      var width = 112
      while width * titles.size + 32 > pane.right - pane.left { width -= 1 }
      agent.point_at(pane.left + title * width + width / 2, pane.top + 20)
      agent.tally.tab_changes += 1
      open[tab.pane] = title
    }

    // This has the block that's on each of the tab's rows.
    rows = layout.placements.filter(it => it.tab == tab.id).flat_map(it => {
      List.filled(workload.blocks.get(it.block)?.rows else 0, it.block)
    })

    (ceiling, height) = (pane.top + 40, 40 * rows.count(it => it == block))
    unscrolled = ceiling + 40 * (rows.find(block) else panic("a block has a row"))
    var top = unscrolled - (scrolled.get(tab.id) else 0)
    while top < ceiling or (top > ceiling and top + height > pane.bottom) {
      top += if top < ceiling { 40 } else { -40 }
      agent.tally.rows_scrolled += 1
    }

    scrolled[tab.id] = unscrolled - top
    var bottom = top + height
    while bottom > pane.bottom { bottom -= 40 }
    agent.point_at((pane.left + pane.right) / 2, (top + bottom) / 2)
  }

  agent.tally
}

pub fn any_workload(edit dice: random.Rng, desktop: Desktop) -> Workload {
  var blocks: Blocks = Map(), calls = List<Call>()
  for id in 0..=dice.below(16) {
    blocks[id] = Block { name: "Block", kind: :field, rows: 1 + dice.below(8) }
  }

  for id in 0..dice.below(5) {
    steps = List.filled_by(1 + dice.below(10), _ => Int(dice.below(blocks.size)))
    calls.push(Call { id, name: "Call", per_day: 1 + dice.below(9999), steps })
  }

  costs = Costs {
    tab_change: dice.below(10_001),
    row_scrolled: dice.below(10_001),
    thousand_pixels: dice.below(10_001),
  }

  Workload { blocks, calls, desktop, costs }
}

// About one block in twenty is left out.
pub fn any_layout(edit dice: random.Rng, frame: Frame, blocks: Blocks) -> Layout {
  var layout = Layout(frame)
  layout.set_splits(Splits { left: dice.below(101), right: dice.below(101), top: dice.below(101) })
  for _ in 0..=dice.below(8) { _ = layout.add_tab("Tab", dice.below(frame.panes)) }
  for id, _ in blocks {
    tab = layout.tabs[dice.below(layout.tabs.size)].id
    if dice.below(20) > 0 { layout.place(id, tab, before: dice.below(blocks.size)) }
  }

  layout
}

test "scores match the slow agent's, on every frame and desktop" (seed: u64) {
  var dice = random.new(seed)
  for frame in Frame.all {
    for desktop in Desktop.all {
      workload = any_workload(edit dice, desktop)
      layout = any_layout(edit dice, frame, workload.blocks)
      (score, costs) = (workload.score(layout), workload.costs)
      var microseconds = 0, calls_taken = 0
      for at, call in workload.calls {
        expected = work_through(call.steps, layout, workload)
        expect score.outcomes[at].tally == expected
        tally = expected else continue
        milliseconds =
          tally.tab_changes * costs.tab_change + tally.rows_scrolled * costs.row_scrolled
        microseconds += call.per_day * (1000 * milliseconds + tally.travel * costs.thousand_pixels)
        calls_taken += call.per_day
      }

      expect score.effort == microseconds and score.calls_a_day() == calls_taken
    }
  }
}

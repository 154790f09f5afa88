import ./fixtures { SmallId, SmallTab, rearranged, small_blocks, small_layout }
import ./layouts { Layout }

fn moves_on(layout: Layout, steps: [BlockId]) -> List<Move> {
  replay(Screen(layout, small_blocks(), :vga), steps) else panic("the call is impossible")
}

test "the pointer goes from the middle of the desktop to the middle of each block" {
  moves = moves_on(small_layout(), [1, 5, 5])
  expect moves.map(move => (move.target.x, move.target.y)) == [(160, 60), (480, 60), (480, 60)]
  expect moves.map(move => move.travel) == [241, 320, 0]
}

test "a hidden block is reached by way of its tab, and each pane keeps its own tab open" {
  moves = moves_on(small_layout(), [4, 5, 4, 1])
  expect moves.map(move => move.tab_click?.x) == [168, none, none, 56]
  expect moves.map(move => move.travel) == [267 + 41, 320, 320, 111 + 111]
}

test "a tab scrolls no further than it has to, and stays there while another is open" {
  moves = moves_on(small_layout(), [3, 4, 3, 2, 1])
  expect moves.map(move => move.rows_scrolled) == [2, 0, 0, 1, 1]
  expect moves.map(move => move.target.y) == [400, 60, 400, 200, 60]
}

test "a block that's taller than its pane is scrolled to its top" {
  var layout = small_layout()
  layout.set_frame(:stacked)
  moves = moves_on(layout, [2, 2])
  expect moves.map(move => (move.rows_scrolled, move.target.y)) == [(1, 140), (0, 140)]
}

test "a call follows its block to another pane, and is impossible once that's deleted" {
  var layout = rearranged([(4, 3)])
  expect moves_on(layout, [4])[0] is Move { tab_click: none, target: Point { x: 480, y: 100 }, .. }
  layout.delete(4)
  expect replay(Screen(layout, small_blocks(), :vga), [1, 4]) is none
}

test "scrolling matches an agent who turns the wheel a row at a time" (
  changes: List<(SmallId, SmallTab)>,
  steps: List<SmallId>,
) {
  (layout, blocks) = (rearranged(changes), small_blocks())
  var tops = [0; 4]
  for move in moves_on(layout, steps.map(id => Int(id))) {
    tab = layout.tab_of(move.spot.block) else panic("no block is deleted")
    rows = layout.blocks_on(tab).flat_map(id => List.filled(blocks.get(id)?.rows else 0, id))
    var turns = 0
    while rows[..tops[tab]].has(move.spot.block) { (tops[tab], turns) = (tops[tab] - 1, turns + 1) }
    while rows[min(tops[tab] + 11, rows.size)..].has(move.spot.block) {
      (tops[tab], turns) = (tops[tab] + 1, turns + 1)
    }

    expect move.rows_scrolled == turns
  }
}

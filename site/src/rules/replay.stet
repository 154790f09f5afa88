// Replays one call over a screen, as an agent would work through it.
import ./blocks { BlockId }
import ./frames { Point, row_height }
import ./layouts { TabId }
import ./screens { Screen, Spot, max_first_row }

// What it takes to reach one block. `tab_click` is where its tab is clicked, if that's needed, and
// `top_row` is the row that the tab is scrolled to afterward.
pub type Move {
  pub readonly spot: Spot,
  pub readonly tab_click: Point?,
  pub readonly rows_scrolled: Int,
  pub readonly top_row: Int,
  pub readonly target: Point,
  pub readonly travel: Int,
}
  // The pointer never ends outside the block's pane, or on its tabs.
  claim @spot.area.covers(@target) and @target.y > @spot.area.y + row_height
  // No tab is scrolled above its top, and no step gives any effort back.
  claim 0 <= @top_row <= max_first_row and @rows_scrolled >= 0 and @travel >= 0

// A pane shows the tab that was last used in it, or else its first. A step changes tabs just when
// its block is on some other one.
pub spec fn needs_tab_change(spots: [Spot], step: Int) -> Bool {
  spot = spots[step]
  match last_tab_used(spots, step, spot.pane) {
    some(tab) => tab != spot.tab
    none => not spot.is_on_first_tab
  }
}

spec fn last_tab_used(spots: [Spot], before_step: Int, pane: Size) -> TabId? {
  require 0 <= before_step <= spots.size

  if before_step == 0 { return none }
  latest = spots[before_step - 1]
  if latest.pane == pane { latest.tab } else { last_tab_used(spots, before_step - 1, pane) }
}

// A tab begins at its top, and stays where it was last scrolled to.
spec fn top_row_after(moves: [Move], tab: TabId) -> Int {
  claim 0 <= result <= max_first_row

  latest = moves.last() else return 0
  if latest.spot.tab == tab { latest.top_row } else { top_row_after(moves[..moves.size - 1], tab) }
}

// All of a block is in view, or its top is at the top of a pane that's too short for it.
spec fn is_in_view(spot: Spot, top_row: Int) -> Bool {
  room = spot.area.height / row_height - 1
  if spot.rows > room { return top_row == spot.first_row }
  top_row <= spot.first_row and spot.first_row + spot.rows <= top_row + room
}

// The move brings its block into view, and no shorter scroll would.
spec fn has_exact_scrolling(move: Move, from_row: Int) -> Bool {
  is_in_view(move.spot, move.top_row)
    and move.rows_scrolled == (move.top_row - from_row).abs()
    and every row: Int {
      if is_in_view(move.spot, row) { move.rows_scrolled <= (row - from_row).abs() }
    }
}

// The pointer goes straight to the middle of what shows of the block, by way of any tab it clicks.
spec fn has_exact_travel(move: Move, from: Point) -> Bool {
  (spot, area) = (move.spot, move.spot.area)
  top = area.y + row_height + (spot.first_row - move.top_row) * row_height
  bottom = min(top + spot.rows * row_height, area.y + area.height / row_height * row_height)
  move.target.x == area.x + area.width / 2
    and 2 * move.target.y == top + bottom
    and match move.tab_click {
      some(title) => title == spot.tab_center
        and move.travel == from.distance_to(title) + title.distance_to(move.target)
      none => move.travel == from.distance_to(move.target)
    }
}

// Whether each move goes on from where the earlier ones left its tab and the pointer.
pub spec fn has_exact_motion(moves: [Move], start: Point) -> Bool {
  every i, move in moves {
    has_exact_scrolling(move, top_row_after(moves[..i], move.spot.tab))
      and has_exact_travel(move, if i == 0 { start } else { moves[i - 1].target })
  }
}

// Returns a move for each step, or none if the call is impossible.
pub fn replay(screen: Screen, steps: [BlockId]) -> List<Move>? {
  claim never panics
  claim (result is none) == steps.any(block => not screen.spots.has(block))
  claim if result is some(moves) {
    moves.size == steps.size
      and every i, block in steps { screen.spots.get(block) == moves[i].spot }
  }

  claim if result is some(moves) and screen.locate(steps) is some(spots) {
    every i, move in moves { (move.tab_click is not none) == needs_tab_change(spots, i) }
  }

  claim if result is some(moves) { has_exact_motion(moves, screen.start) }

  walk(screen.start, try screen.locate(steps))
}

fn walk(start: Point, spots: [Spot]) -> List<Move> {
  proved require start.is_in_range()
  claim result.size == spots.size
  claim every i, move in result { move.spot == spots[i] }
  claim every i, move in result { (move.tab_click is not none) == needs_tab_change(spots, i) }
  claim has_exact_motion(result, start)

  // A tab stays where it was scrolled to while another one is open.
  var open_tabs = Map<Size, TabId>(), top_rows = Map<TabId, Int>()
  var moves = List<Move>(), pointer = start
  for step, spot in spots {
    invariant every pane: Size { open_tabs.get(pane) == last_tab_used(spots, step, pane) }
    invariant every tab: TabId { (top_rows.get(tab) else 0) == top_row_after(moves, tab) }
    invariant moves.size == step
      and pointer == if step == 0 { start } else { moves[step - 1].target }
    invariant pointer.is_in_range()
    invariant has_exact_motion(moves, start)

    is_open = open_tabs.get(spot.pane).map(tab => tab == spot.tab) else spot.is_on_first_tab
    move = reach(spot, pointer, is_open, top_rows.get(spot.tab) else 0)
    open_tabs[spot.pane] = spot.tab
    top_rows[spot.tab] = move.top_row
    pointer = move.target
    moves.push(move)
  }

  moves
}

// The pointer goes by way of the tab if that's shut, to the middle of what shows of the block.
fn reach(spot: Spot, pointer: Point, is_open: Bool, old_top_row: Int) -> Move {
  proved require pointer.is_in_range() and 0 <= old_top_row <= max_first_row
  claim result.spot == spot and (result.tab_click is none) == is_open
  claim has_exact_scrolling(result, old_top_row)
  claim has_exact_travel(result, pointer)

  room = spot.area.visible_rows()
  rows_shown = min(spot.rows, room)
  top_row = scroll_to_show(spot.first_row, rows_shown, room, old_top_row)
  top_edge = spot.area.y + (1 + spot.first_row - top_row) * row_height
  target = Point { x: spot.area.center().x, y: top_edge + rows_shown * row_height / 2 }
  tab_click: Point? = if is_open { none } else { spot.tab_center }
  by_way_of = tab_click else pointer
  travel = pointer.distance_to(by_way_of) + by_way_of.distance_to(target)
  Move { spot, tab_click, rows_scrolled: (top_row - old_top_row).abs(), top_row, target, travel }
}

// Returns the new top row of a pane that has `room` rows.
fn scroll_to_show(first_row: Int, rows: Int, room: Int, top_row: Int) -> Int {
  require rows <= room

  // The rows come into view, and no shorter scroll would do.
  claim result <= first_row and first_row + rows <= result + room
  claim every other: Int {
    if other <= first_row and first_row + rows <= other + room {
      top_row <= result <= other or other <= result <= top_row
    }
  }

  top_row.clamp(first_row + rows - room, first_row)
}

// Works out where a layout puts each block on a desktop. The replay and the drawing both go by
// this.
import ./blocks { BlockId, BlockRows, Blocks, max_block_rows }
import ./frames { Area, Desktop, Point, row_height }
import ./layouts { Layout, Placement, Tab, TabId }

const max_tab_width = 112

// The end of each strip of tabs is left free for the pane's menu.
const pane_menu_width = 32

// No list has room for enough blocks to pass this.
pub const max_first_row = max_block_rows * (1 << 56)

// Where one block is. `first_row` counts from the top of its tab, and `area` is its whole pane's.
pub type Spot {
  pub readonly block: BlockId,
  pub readonly pane: Size,
  pub readonly tab: TabId,
  pub readonly is_on_first_tab: Bool,
  pub readonly tab_center: Point,
  pub readonly area: Area,
  pub readonly first_row: Int,
  pub readonly rows: BlockRows,
}
  claim any desktop: Desktop { @area.is_pane_of(desktop) }
  claim @area.covers(@tab_center)
  claim 0 <= @first_row <= max_first_row

// `start` is where the pointer is when a call begins.
pub type Screen { pub readonly start: Point, pub readonly spots: Map<BlockId, Spot> }
  claim @start.is_in_range()

pub fn tab_width(area: Area, tab_count: Size) -> Int {
  min(max_tab_width, (area.width - pane_menu_width) / max(tab_count, 1))
}

// A pane's tabs stand side by side from its left edge, in the layout's order.
spec fn is_middle_of_title(point: Point, layout: Layout, id: TabId, area: Area) -> Bool {
  every at, tab in layout.tabs {
    width = tab_width(area, layout.tabs.count(it => it.pane == tab.pane))
    left_edge = area.x + layout.tabs[..at].count(it => it.pane == tab.pane) * width
    tab.id != id or (point.x == left_edge + width / 2 and point.y == area.y + row_height / 2)
  }
}

fn tab_center(layout: Layout, tab: Tab, area: Area) -> Point {
  proved require layout.tab(tab.id) == tab
  claim is_middle_of_title(result, layout, tab.id, area)
  claim if any desktop: Desktop { area.is_pane_of(desktop) } { area.covers(result) }

  at = layout.tabs.find_where(it => it.id == tab.id) else panic("the tab isn't in this layout")
  to_its_left = layout.tabs[..at].count(it => it.pane == tab.pane)
  width = tab_width(area, layout.tabs.count(it => it.pane == tab.pane))
  Point { x: area.x + to_its_left * width + width / 2, y: area.y + row_height / 2 }
}

// How many rows these placements take up on one tab.
spec fn rows_on(tab: TabId, placements: [Placement], blocks: Blocks) -> Int {
  placements.sum(it => if it.tab == tab { Int(blocks.get(it.block)?.rows else 0) } else { 0 })
}

pub fn Screen.new(layout: Layout, blocks: Blocks, desktop: Desktop) -> Screen {
  require layout.has_only(blocks)
  claim never panics

  // It has just the layout's blocks, each on the tab and in the pane that the layout says.
  claim every block: BlockId { result.spots.has(block) == layout.has(block) }
  claim every block, spot in result.spots {
    spot.block == block
      and layout.tab_of(block) == spot.tab
      and layout.tab(spot.tab)?.pane == spot.pane
      and spot.is_on_first_tab == (layout.first_tab(spot.pane) == spot.tab)
  }

  // A block is as tall as it's meant to be, and begins where those above it on its tab end.
  claim every at, placement in layout.placements {
    result.spots.get(placement.block) is some(spot)
      and spot.rows == blocks.get(placement.block)?.rows
      and spot.first_row == rows_on(placement.tab, layout.placements[..at], blocks)
  }

  // Its pane and its tab's title are where the frame puts them.
  claim every _, spot in result.spots {
    layout.frame.areas(layout.splits, desktop).get(spot.pane) == spot.area
      and is_middle_of_title(spot.tab_center, layout, spot.tab, spot.area)
  }

  claim 2 * result.start.x == desktop.width and 2 * result.start.y == desktop.height

  areas = layout.frame.areas(layout.splits, desktop)
  var spots = Map<BlockId, Spot>(), rows_used = Map<TabId, Int>()
  for at, placement in layout.placements {
    invariant every id: TabId {
      (rows_used.get(id) else 0) == rows_on(id, layout.placements[..at], blocks)
    }

    invariant every _, used in rows_used { 0 <= used <= at * max_block_rows }

    tab = layout.tab(placement.tab) else panic("a block is on a tab that has gone")
    rows = blocks.get(placement.block)?.rows else panic("a layout has an unknown block")
    first_row = rows_used.get(tab.id) else 0
    rows_used[tab.id] = first_row + rows
    spots[placement.block] = Spot {
      block: placement.block,
      pane: tab.pane,
      tab: tab.id,
      is_on_first_tab: layout.first_tab(tab.pane) == tab.id,
      tab_center: tab_center(layout, tab, areas[tab.pane]),
      area: areas[tab.pane],
      first_row,
      rows,
    }
  }

  Screen { start: Point { x: desktop.width / 2, y: desktop.height / 2 }, spots }
}

// Where each of a call's blocks is now, or none if any of them has been deleted.
pub fn Screen.locate(self, steps: [BlockId]) -> List<Spot>? {
  claim (result is none) == steps.any(block => not @spots.has(block))
  claim if result is some(found) {
    found.size == steps.size and every i, block in steps { @spots.get(block) == found[i] }
  }

  var spots = List<Spot>()
  for block in steps { spots.push(try @spots.get(block)) }

  spots
}

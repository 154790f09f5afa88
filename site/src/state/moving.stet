// Dragging blocks among the tabs and the shelf of deleted blocks.
import page
import extra/sortable
import ../rules/blocks { BlockId }
import ../rules/layouts { TabId }
import ./stage
import ./workspace

// The board has a list for each tab, in the order that they're drawn, and then one for the shelf.
live tab_order = workspace.layout.tabs.sorted_by(tab => tab.pane).map(tab => tab.id)
live lists = @tab_order.map(tab => workspace.layout.blocks_on(tab)) + [workspace.deleted_blocks]

pub live shelf_list = @tab_order.size

pub live board =
  sortable.board(@lists, id => id, id => workspace.block(id).name, on.move: drop(value))

// The block that's being held over a tab's title, and that tab.
var over_tab: (BlockId, TabId)? = none

// Whether the pointer is dragging that block. If it's only hovering, the keys may put it down.
var is_dragged = false

pub fn list_of(tab: TabId) -> Size { @tab_order.find(tab) else panic("no tab has this id") }

fn drop(move: sortable.Move<BlockId>) {
  if @over_tab is not none and @is_dragged { return }
  tab = @tab_order.get(move.to.list) else return workspace.change_layout(it => it.delete(move.id))
  workspace.change_layout(it => it.place(move.id, tab, before: move.before))
  stage.show_tab(tab)
}

// The arrow keys can carry a block to a tab that's shut. That has to open in the very same drawing,
// or the block would lose the focus and fall back.
pub fn tab_opened_by_keys() -> TabId? {
  move = try @board.planned
  if @board.is_pressed { none } else { @tab_order.get(move.to.list) }
}

// A tab opens when a block is dragged over its title. The board has captured the pointer, so the
// titles hear nothing themselves.
pub fn follow_pointer(x: F64, y: F64) {
  move = copy (@board.planned else return)
  (@over_tab, @is_dragged) = (none, @board.is_pressed)
  for tab in @tab_order {
    box = page.rect("[role=tab]:has(#tab-name-{tab})") else continue
    if box.x <= x < box.x + box.width and box.y <= y < box.y + box.height {
      @over_tab = (move.id, tab)
      stage.show_tab(tab)
    }
  }
}

pub fn release_pointer() {
  (block, tab) = @over_tab else return
  workspace.change_layout(it => it.place_on_top(block, tab))
}

// The wait lets both the board and `release_pointer` hear of a drop, in either order.
task forget_tab_after_drag {
  run while @board.planned is none

  _ = await Window.next_frame()
  @over_tab = none
}

// Dragging blocks among the tabs and the shelf of deleted blocks.
import browser
import page
import extra/sortable
import ../rules/blocks { BlockId }
import ../rules/frames { row_height }
import ../rules/layouts { TabId }
import ./edits
import ./stage
import ./workspace

// The board has a list for each tab, in the order that they're drawn, and then one for the shelf.
live tab_order = workspace.layout.tabs.sorted_by(tab => tab.pane).map(tab => tab.id)
live lists = @tab_order.map(tab => workspace.layout.blocks_on(tab)) + [workspace.deleted_blocks]

pub live shelf_list = @tab_order.size

pub live board =
  sortable.board(@lists, id => id, id => workspace.block(id).name, on.move: drop(value))

// What a block can be let go on. `pane` is any part of that tab's pane but a title.
pub type Target = title(TabId) | pane(open_tab: TabId) | shelf

// What's under the pointer while it drags a block.
pub var target: Target? = none

// The board leaves a gap in whichever list is nearest, even if that's shut or in another pane.
pub var is_gap_astray = false

data Drop { block: BlockId, target: Target, before: BlockId? }

var last_drop: Drop? = none

pub fn list_of(tab: TabId) -> Size { @tab_order.find(tab) else panic("no tab has this id") }

// The board decides a move by the keys or by a click. A drag is for `release_pointer`.
fn drop(move: sortable.Move<BlockId>) {
  if @board.is_pressed { return }
  tab = @tab_order.get(move.to.list) else return edits.change_layout(it => it.delete(move.id))
  edits.change_layout(it => it.place(move.id, tab, before: move.before))
  stage.show_tab(tab)
}

// The arrow keys can carry a block to a tab that's shut. That has to open in the very same drawing,
// or the block would lose the focus and fall back.
pub fn tab_opened_by_keys() -> TabId? {
  move = try @board.planned
  if @board.is_pressed { none } else { @tab_order.get(move.to.list) }
}

// The board has captured the pointer, so what's under it hears nothing itself.
fn target_at(x: F64, y: F64) -> Target? {
  under = document.elements_from_point(x, y)
  for tab in @tab_order {
    if under.any(it => it.matches("[role=tab]:has(#tab-name-{tab})")) { return :title(tab) }
  }

  for pane in 0..workspace.layout.frame.panes {
    if under.any(it => it.id == "pane-{pane}") { return :pane((try stage.open_tab(pane)).id) }
  }

  if under.any(it => it.id == "shelf") { :shelf } else { none }
}

fn list_at(target: Target) -> Size {
  match target {
    :title(tab) | :pane(tab) => list_of(tab)
    :shelf => @shelf_list
  }
}

// A tab opens when a block is held over its title.
pub fn follow_pointer(x: F64, y: F64) {
  move = copy (@board.planned else return)
  found = target_at(x, y)
  if found is some(:title(tab)) { stage.show_tab(tab) }
  if not @board.is_pressed { return }
  (@target, @is_gap_astray) = (found, found.map(it => list_at(it)) != move.to.list)
}

task forget_target_after_drag {
  run while not @board.is_pressed

  (@target, @is_gap_astray) = (none, false)
}

// This hears of a release before the board does, so the page is still as the person saw it.
task note_drops {
  window.on_pointerup(event => @last_drop = drop_at(event), capture: true)
  await until false
}

fn drop_at(event: browser.PointerEvent) -> Drop? {
  move = try @board.planned
  found = try target_at(event.client_x, event.client_y)

  // A block that was lifted by its handle can be put on a title too, by a click.
  if not @board.is_pressed and found is not :title(_) { return none }
  before = match found {
    :pane(tab) if list_of(tab) != move.to.list => block_below(event.client_y, tab, move.id)
    else => move.before
  }

  Drop { block: move.id, target: found, before }
}

// The first block whose middle is below `y`, on a tab that has no gap.
fn block_below(y: F64, tab: TabId, lifted: BlockId) -> BlockId? {
  var top = (try page.rect("#rows-{tab} > ul")).y
  row = F64(row_height) * try stage.scale()
  for id in workspace.layout.blocks_on(tab).filter(it => it != lifted) {
    height = F64(workspace.block(id).rows) * row
    if y <= top + height / 2.0 { return id }
    top += height
  }

  none
}

pub fn release_pointer() {
  // If the drag goes on, it was another finger that lifted.
  if @board.is_pressed { return }
  Drop { block, target: onto, before } = replace(edit @last_drop, none) else return
  var after = copy workspace.layout
  match onto {
    :title(tab) => after.place_on_top(block, tab)
    :pane(tab) => after.place(block, tab, before: before)
    :shelf => after.delete(block)
  }

  // A block that's put back where it was is no step for Undo.
  if @tab_order.all(tab => after.blocks_on(tab) == workspace.layout.blocks_on(tab)) { return }
  edits.change_layout(it => it = copy after)
}

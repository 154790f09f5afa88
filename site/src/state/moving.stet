// Moving blocks among the tabs and the shelf of deleted blocks.
//
// Every move ends as a `Drop`, which `land` makes. What differs is who says where:
// - The board does for the keys, and for a click in a list while a block is lifted by its handle.
// - The pointer does for a drag, and for such a click on a tab's title. The board knows nothing of
//   titles, and in a drag it takes the nearest list, even if that's shut or in another pane.
import browser
import page
import extra/sortable
import ../rules/blocks { BlockId }
import ../rules/frames { row_height }
import ../rules/layouts { Layout, TabId }
import ./edits
import ./stage
import ./workspace

// What a block can be put on. `pane` is any part of that tab's pane but a title.
pub type Target = title(TabId) | pane(open_tab: TabId) | shelf

// In a pane, the block goes just above `before`, or else at the bottom.
data Drop { block: BlockId, target: Target, before: BlockId? }

// The board has a list for each tab, in the order that they're drawn, and then one for the shelf.
live tab_order = workspace.layout.tabs.sorted_by(tab => tab.pane).map(tab => tab.id)
live lists = @tab_order.map(tab => workspace.layout.blocks_on(tab)) + [workspace.deleted_blocks]

pub live shelf_list = @tab_order.size

pub live board =
  sortable.board(@lists, id => id, id => workspace.block(id).name, on.move: land_by_board(value))

// What's under the pointer while it drags a block, and whether the board's gap is somewhere else.
pub var target: Target? = none
pub var is_gap_astray = false

// What was under the pointer as it was let go, until the board has heard of that too.
var released: Drop? = none

pub fn list_of(tab: TabId) -> Size { @tab_order.find(tab) else panic("no tab has this id") }

fn list_at(target: Target) -> Size {
  match target {
    :title(tab) | :pane(tab) => list_of(tab)
    :shelf => @shelf_list
  }
}

fn target_of(list: Size) -> Target { :pane(@tab_order.get(list) else return :shelf) }

fn Drop.apply(self, edit layout: Layout) {
  match @target {
    :title(tab) => layout.place_on_top(@block, tab)
    :pane(tab) => layout.place(@block, tab, before: @before)
    :shelf => layout.delete(@block)
  }
}

fn land(drop: Drop) { edits.change_layout(it => drop.apply(edit it)) }

fn land_by_board(move: sortable.Move<BlockId>) {
  // The board reports a drag too, which is for the pointer to decide.
  if @board.is_pressed { return }
  drop = Drop { block: move.id, target: target_of(move.to.list), before: move.before }
  land(drop)
  if drop.target is :pane(tab) { stage.show_tab(tab) }
}

// This relies on an order of events that extra/sortable doesn't promise. The board has to hear of
// a release after the first listener and before the second, and to report a drag while `is_pressed`
// is still true. If a new version doesn't, the tests of drags will fail.
task land_by_pointer {
  // The block is still lifted, so the page is as the person saw it.
  window.on_pointerup(event => @released = drop_at(event), capture: true)

  // If the board is still pressed by now, it was another finger that lifted.
  window.on_pointerup(_ => {
    if @board.is_pressed { return }
    drop = replace(edit @released, none) else return
    if not is_put_back(drop) { land(drop) }
  })

  await until false
}

// A block that's put back where it was is no step for Undo. The board reports no such move.
fn is_put_back(drop: Drop) -> Bool {
  var after = copy workspace.layout
  drop.apply(edit after)
  @tab_order.all(tab => after.blocks_on(tab) == workspace.layout.blocks_on(tab))
}

// This is none if the release lands no block, or is a click that the board decides.
fn drop_at(event: browser.PointerEvent) -> Drop? {
  move = try @board.planned
  found = try target_at(event.client_x, event.client_y)
  if not @board.is_pressed and found is not :title(_) { return none }
  before = match found {
    :pane(tab) if list_of(tab) != move.to.list => block_below(event.client_y, tab, move.id)
    else => move.before
  }

  Drop { block: move.id, target: found, before }
}

// The board has captured the pointer, so what's under it hears nothing itself.
fn target_at(x: F64, y: F64) -> Target? {
  under = document.elements_from_point(x, y)
  for tab in @tab_order {
    if under.any(it => it.matches("[role=tab]:has(#tab-name-{tab})")) { return :title(tab) }
  }

  for pane in 0..workspace.layout.frame.panes {
    if under.any(it => it.id == "pane-{pane}") { return :pane((try stage.open_tab(pane)).id) }
  }

  if under.any(it => it.id == "shelf") { :shelf } else { none }
}

// The first block whose middle is below `y`, on a tab that has no gap.
fn block_below(y: F64, tab: TabId, lifted: BlockId) -> BlockId? {
  var top = (try page.rect("#rows-{tab} > ul")).y
  row = F64(row_height) * try stage.scale()
  for id in workspace.layout.blocks_on(tab).filter(it => it != lifted) {
    height = F64(workspace.block(id).rows) * row
    if y <= top + height / 2.0 { return id }
    top += height
  }

  none
}

// A tab opens when a block is held over its title.
pub fn follow_pointer(x: F64, y: F64) {
  move = copy (@board.planned else return)
  found = target_at(x, y)
  if found is some(:title(tab)) { stage.show_tab(tab) }
  if not @board.is_pressed { return }
  (@target, @is_gap_astray) = (found, found.map(it => list_at(it)) != move.to.list)
}

task forget_target_after_drag {
  run while not @board.is_pressed

  (@target, @is_gap_astray) = (none, false)
}

// The arrow keys can carry a block to a tab that's shut. That has to open in the very same drawing,
// or the block would lose the focus and fall back.
pub fn tab_opened_by_keys() -> TabId? {
  move = try @board.planned
  if @board.is_pressed { none } else { @tab_order.get(move.to.list) }
}

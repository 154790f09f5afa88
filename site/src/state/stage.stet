// What the drawn desktop is showing, apart from the layout itself.
import page
import ../rules/frames { row_height }
import ../rules/layouts { Tab, TabId }
import ../rules/replay { Move }
import ./moving
import ./workspace

var chosen_tabs = Map<Int, TabId>()
var top_rows = Map<TabId, Int>()

// Each layout numbers its own tabs, so a choice in one means nothing in another.
task forget_tabs {
  restart on workspace.project.current, workspace.project.layouts.size

  show_first_tabs()
}

pub fn open_tab(pane: Int) -> Tab? {
  tabs = workspace.layout.tabs_in(pane)
  tabs.first_where(tab => tab.id == moving.tab_opened_by_keys())
    else tabs.first_where(tab => tab.id == @chosen_tabs.get(pane))
    else tabs.first()
}

pub fn first_open_tab() -> TabId? {
  open_tab(try workspace.layout.tabs.map(tab => tab.pane).min())?.id
}

pub fn show_tab(id: TabId) {
  if workspace.layout.tab(id) is some(tab) { @chosen_tabs[tab.pane] = id }
}

pub fn show_first_tabs() { @chosen_tabs.clear() }

// How many of the page's pixels one of the desktop's takes.
pub fn scale() -> F64? {
  (try page.rect("#desktop")).width / F64(workspace.workload.desktop.width)
}

pub fn scroll(tab: TabId, row: Int) {
  pixels = F64(row * row_height) * (scale() else return)
  Window.scroll("rows-{tab}", 0, pixels.round().to_int() else return)
}

pub fn note_scroll(tab: TabId, pixels: F64) {
  rows = pixels / (F64(row_height) * (scale() else 1.0))
  @top_rows[tab] = rows.round().to_int() else 0
}

pub fn forget_scroll(tab: TabId) { @top_rows[tab] = 0 }

pub fn top_row(tab: TabId) -> Int { @top_rows.get(tab) else 0 }

// Whether a move's block is now drawn where the move ends.
pub fn is_showing(move: Move) -> Bool {
  open_tab(move.spot.pane)?.id == move.spot.tab and top_row(move.spot.tab) == move.top_row
}

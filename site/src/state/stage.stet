// What the drawn desktop is showing, apart from the layout itself.
import ../rules/layouts { Tab, TabId }
import ./moving
import ./workspace

var chosen_tabs = Map<Int, TabId>()

// Each layout numbers its own tabs, so a choice in one means nothing in another.
task forget_tabs {
  restart on workspace.project.current, workspace.project.layouts.size

  show_first_tabs()
}

pub fn open_tab(pane: Int) -> Tab? {
  tabs = workspace.layout.tabs_in(pane)
  tabs.first_where(tab => tab.id == moving.tab_opened_by_keys())
    else tabs.first_where(tab => tab.id == @chosen_tabs.get(pane))
    else tabs.first()
}

pub fn first_open_tab() -> TabId? {
  open_tab(try workspace.layout.tabs.map(tab => tab.pane).min())?.id
}

pub fn show_tab(id: TabId) {
  if workspace.layout.tab(id) is some(tab) { @chosen_tabs[tab.pane] = id }
}

pub fn show_first_tabs() { @chosen_tabs.clear() }

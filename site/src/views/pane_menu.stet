// The menu at the end of a pane's tabs.
import icons { Icon }
import widgets/menus { Menu, MenuItem }
import ../rules/layouts { Tab }
import ../state/editors
import ../state/edits
import ../state/stage
import ../state/workspace

pub view PaneMenu(pane: Size, name: Str) {
  <Menu class="plain pane-menu" aria-label="{name} pane’s menu">
    view label() { <Icon name={icons.ellipsis_vertical}/> }
    <MenuItem on.click={editors.open(:new_tab(pane))}>"Add a tab…"</MenuItem>
    if stage.open_tab(pane) is some(tab) { <TabItems tab={tab}/> }
  </Menu>
}

view TabItems(tab: Tab) {
  <MenuItem on.click={editors.open(:new_block(tab.id))}>"Add a block here…"</MenuItem>

  blocks = workspace.layout.blocks_on(tab.id)

  if blocks.any(id => not workspace.layout.is_pinned(id)) {
    <MenuItem on.click={set_pins(tab, true)}>"Pin all on this tab"</MenuItem>
  }
  if blocks.any(id => workspace.layout.is_pinned(id)) {
    <MenuItem on.click={set_pins(tab, false)}>"Unpin all on this tab"</MenuItem>
  }
  <hr/>
  <MenuItem on.click={editors.open(:rename_tab(tab))}>"Rename this tab…"</MenuItem>
  if workspace.layout.first_tab(tab.pane) != tab.id {
    <MenuItem on.click={move_tab(tab, tab.pane)}>"Put this tab first"</MenuItem>
  }
  for pane, name in workspace.layout.frame.pane_names() key pane {
    if pane == tab.pane { continue }
    <MenuItem on.click={move_tab(tab, pane)}>"Move it to the {name.lower_ascii()} pane"</MenuItem>
  }
  <MenuItem class="danger" on.click={edits.change_layout(it => it.delete_tab(tab.id))}>
    "Delete this tab"
  </MenuItem>
}

fn set_pins(tab: Tab, is_pinned: Bool) {
  edits.change_layout(it => it.set_pins(it.blocks_on(tab.id), is_pinned))
}

fn move_tab(tab: Tab, pane: Size) {
  edits.change_layout(it => it.move_tab(tab.id, pane, is_first: pane == tab.pane))
  stage.show_tab(tab.id)
}

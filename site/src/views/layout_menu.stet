// Chooses among the saved layouts, and makes more of them.
import icons { Icon }
import widgets/menus { Menu, MenuItem, RadioItem }
import widgets/toasts
import ../rules/projects { blank_layout }
import ../state/editors
import ../state/edits
import ../state/workspace

pub view LayoutMenu() {
  <Menu aria-label="Layout: {workspace.layout_name}">
    view label() {
      <b id="layout-name">{workspace.layout_name}</b><Icon name={icons.chevron_down}/>
    }
    for at, saved in workspace.project.layouts key at {
      <RadioItem checked={at == workspace.project.current} on.click={edits.open_layout(at)}>
        {saved.name}
      </RadioItem>
    }
    <hr/>
    <MenuItem on.click={editors.open(:rename_layout)}>"Rename this layout…"</MenuItem>
    <MenuItem on.click={edits.change(it => it.add_layout("New layout", blank_layout()))}>
      "New empty layout"
    </MenuItem>
    if workspace.project.layouts.size > 1 {
      <MenuItem class="danger" on.click={delete()}>"Delete this layout"</MenuItem>
    }
  </Menu>
  <button
    class="duplicate"
    data-tip="Keep this layout to compare, and edit a copy"
    on.click={duplicate()}
  >
    <Icon name={icons.copy_icon}/>"Try a copy"
  </button>
}

fn duplicate() {
  (name, layout) = (copy workspace.layout_name, copy workspace.layout)
  if not edits.change(it => it.add_layout("Idea", layout)) { return }
  toasts.show("You’re editing a copy. “{name}” is kept as it was.")
}

fn delete() {
  name = copy workspace.layout_name
  if not edits.change(it => it.delete_layout()) { return }
  toasts.show("Deleted “{name}”. Undo brings it back.")
}

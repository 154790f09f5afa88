// Which dialog is open.
import ../rules/blocks { BlockId }
import ../rules/layouts { Tab, TabId }
import ./advice
import ./workspace

pub type Editor =
  | new_block(tab: TabId?)
  | edit_block(BlockId)
  | new_tab(pane: Size)
  | rename_tab(Tab)
  | rename_layout
  | costs
  | help

pub var current: Editor? = none

pub live is_form_open = @current is some(editor) and editor is not :help

// Another browser tab may have taken away the block, the tab or the pane that a dialog is about.
task close_at_change {
  restart on workspace.project

  close()
}

pub fn open(editor: Editor) {
  advice.apply_all.stop()
  @current = editor
}

pub fn close() { @current = none }

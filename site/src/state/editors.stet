// Which dialog is open.
import ../rules/blocks { Block, BlockId }
import ../rules/effort { Costs }
import ../rules/frames { Frame }
import ../rules/layouts { Tab, TabId }
import ../rules/requirements { Requirement }
import ./workspace

pub type Editor =
  | new_block(tab: TabId?)
  | edit_block(BlockId)
  | new_tab(pane: Size)
  | rename_tab(Tab)
  | rename_layout
  | costs
  | requirement(original: Requirement?)
  | help

pub var current: Editor? = none

pub live is_form_open = @current is some(editor) and editor is not :help

// All that the forms take for granted, or write back as they found it.
data Basis {
  layout_name: Text,
  frame: Frame,
  tabs: List<Tab>,
  costs: Costs,
  block: Block? = none,
  block_tab: TabId? = none,
}

var opened_with: Basis? = none

fn basis() -> Basis {
  (layout, workload) = (workspace.layout, workspace.workload)
  shared = Basis {
    layout_name: workspace.layout_name,
    frame: layout.frame,
    tabs: layout.tabs,
    costs: workload.costs,
  }

  some(:edit_block(id)) = @current else return shared
  Basis { ..shared, block: workload.blocks.get(id), block_tab: layout.tab_of(id) }
}

// Another browser tab may have changed the block, the tab or the pane that a dialog is about.
task close_if_outdated {
  restart on workspace.project

  if is_outdated() { close() }
}

// A requirement is shared by all layouts, so its form depends on none of them.
fn is_outdated() -> Bool {
  some(:requirement(original)) = @current else return basis() != @opened_with
  original is some(was) and not workspace.workload.requirements.has(was)
}

pub fn open(editor: Editor) {
  @current = editor
  @opened_with = basis()
}

pub fn close() { @current = none }

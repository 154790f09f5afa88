// The project, which is saved in the browser, and what follows from it.
import storage
import extra/undo
import ../rules/blocks { Block, BlockId }
import ../rules/layouts { Layout }
import ../rules/projects { Project, read_project }
import ../rules/sample { sample_project }
import ../rules/screens { Screen }

var history = undo.History<Project>.new(max_steps: 200)

// Undo mustn't erase what was done in another browser tab.
live store = storage.slot(
  "project",
  sample_project(),
  from_text: read_project,
  on.outside_change: @history.clear(),
)

pub live project = @store.value
pub live workload = @project.workload
pub live layout_name = @project.layouts[@project.current].name
pub live layout = @project.layouts[@project.current].layout
pub live areas = @layout.frame.areas(@layout.splits, @workload.desktop)
pub live screen = Screen(@layout, @workload.blocks, @workload.desktop)
pub live score = @workload.score(@layout)
pub live deleted_blocks = @workload.blocks.keys().filter(id => not @layout.has(id))
pub live can_undo = @history.can_undo()
pub live can_redo = @history.can_redo()

pub fn block(id: BlockId) -> Block { @workload.blocks.get(id) else panic("no block has this id") }

// Saves a change as one step for Undo.
pub fn change(make_change: fn(edit Project)) {
  var changed = copy @project
  make_change(edit changed)
  if changed == @project { return }
  @history.record(@project)
  @store.set(changed)
}

pub fn change_layout(make_change: fn(edit Layout)) {
  change(it => make_change(edit it.layouts[it.current].layout))
}

pub fn undo_change() {
  var earlier = copy @project
  if @history.undo(edit earlier) { @store.set(earlier) }
}

pub fn redo_change() {
  var later = copy @project
  if @history.redo(edit later) { @store.set(later) }
}

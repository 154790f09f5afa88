// The project, which is saved in the browser, and what follows from it.
import storage
import ../rules/blocks { Block, BlockId }
import ../rules/projects { Project, read_project }
import ../rules/sample { sample_project }
import ../rules/screens { Screen }

live store = storage.slot("project", sample_project(), from_text: read_project)

pub live project = @store.value
pub live workload = @project.workload
pub live layout_name = @project.layouts[@project.current].name
pub live layout = @project.layouts[@project.current].layout
pub live areas = @layout.frame.areas(@layout.splits, @workload.desktop)
pub live screen = Screen(@layout, @workload.blocks, @workload.desktop)
pub live score = @workload.score(@layout)

pub fn block(id: BlockId) -> Block { @workload.blocks.get(id) else panic("no block has this id") }

pub fn change(make_change: fn(edit Project)) {
  var changed = copy @project
  make_change(edit changed)
  if changed == @project { return }
  @store.set(changed)
}

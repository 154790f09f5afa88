// The project as the page shows it, and what follows from it. edits.stet is for changing it.
import ../rules/blocks { Block, BlockId, BlockRef }
import ../rules/findings { findings }
import ../rules/screens { Screen }
import ./resizing
import ./saving

pub live project = saving.project
pub live workload = @project.workload
pub live layout_name = @project.layouts[@project.current].name
pub live layout = resizing.with_trial_splits(@project.layouts[@project.current].layout)
pub live areas = @layout.frame.areas(@layout.splits, @workload.desktop)
pub live screen = Screen(@layout, @workload.blocks, @workload.desktop)
pub live score = @workload.score(@layout)
pub live checklist = findings(@workload, @layout)
pub live deleted_blocks = @workload.blocks.keys().filter(id => not @layout.has(id))

pub fn block(id: BlockId) -> Block { @workload.block(id) }

pub fn block_ref(id: BlockId) -> BlockRef { BlockRef(id, @workload.blocks) }

pub fn still_has(wanted: BlockRef) -> Bool { wanted.is_in(@workload.blocks) }

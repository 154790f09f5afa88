// The call that's being recorded or edited. Nothing is saved until it's finished.
import extra/sortable
import widgets/toasts
import ../rules/blocks { BlockId, BlockRef }
import ../rules/effort { Call, PerDay }
import ../rules/replay { Move, replay }
import ./edits
import ./playback
import ./stage
import ./workspace

// A call may use a block twice, so each step has an id of its own.
pub data Step { key id: Int, block: BlockRef }

pub var is_recording = false
pub var original: Call? = none

var clicked: List<Step> = []
var next_step_id = 0

pub live steps = @clicked.filter(step => workspace.still_has(step.block))
pub live steps_left_out = @clicked.size - @steps.size
pub live moves: List<Move> = replay(workspace.screen, @steps.map(step => step.block.id)) else []

// Begins a new call, or reopens one.
pub fn start(call: Call?) {
  playback.stop()
  stage.show_first_tabs()
  (@is_recording, @original, @clicked) = (true, call, [])
  for block in call?.steps else [] { add_step(block) }
}

pub fn add_step(block: BlockId) {
  @clicked.push(Step { id: @next_step_id, block: workspace.block_ref(block) })
  @next_step_id += 1
}

pub fn remove_step(id: Int) { @clicked.retain(step => step.id != id) }

pub fn move_step(move: sortable.Move<Int>) { move.apply(edit @clicked, step => step.id) }

pub fn cancel() { @is_recording = false }

pub fn finish(name: Str, per_day: PerDay) {
  if @steps.is_empty() { return }
  id = workspace.project.id_for_recording(@original)
  call = Call { id, name, per_day, steps: @steps.map(step => step.block.id) }
  if not edits.change(it => it.save_call(call)) { return }
  @is_recording = false
  playback.choose(id)
  if @original is some(was) and was.id != id {
    toasts.show(
      "Another browser tab changed “{was.name}”, so this was saved as a new call.",
      kind: :warning,
    )
  }
}

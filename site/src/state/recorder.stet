// The call that's being recorded or edited. Nothing is saved until it's finished.
import extra/sortable
import ../rules/blocks { BlockId }
import ../rules/effort { Call, PerDay }
import ../rules/replay { Move, replay }
import ./advice
import ./playback
import ./stage
import ./workspace

// A call may use a block twice, so each step has an id of its own.
pub data Step { key id: Int, block: BlockId }

pub var is_recording = false
pub var original: Call? = none

var clicked: List<Step> = []
var next_step_id = 0

// Another browser tab can discard a block in the middle of a recording.
pub live steps = @clicked.filter(step => workspace.workload.blocks.has(step.block))
pub live moves: List<Move> = replay(workspace.screen, @steps.map(step => step.block)) else []

// The id of a block or a call that has gone may be given to the next one that's made.
task forget_what_has_gone {
  restart on workspace.workload

  @clicked = copy @steps
  if not workspace.workload.calls.any(call => call.id == @original?.id) { @original = none }
}

// Begins a new call, or reopens one.
pub fn start(call: Call?) {
  advice.apply_all.stop()
  playback.stop()
  stage.show_first_tabs()
  (@is_recording, @original, @clicked) = (true, call, [])
  for block in call?.steps else [] { add_step(block) }
}

pub fn add_step(block: BlockId) {
  @clicked.push(Step { id: @next_step_id, block })
  @next_step_id += 1
}

pub fn remove_step(id: Int) { @clicked.retain(step => step.id != id) }

pub fn move_step(move: sortable.Move<Int>) { move.apply(edit @clicked, step => step.id) }

pub fn cancel() { @is_recording = false }

pub fn finish(name: Str, per_day: PerDay) {
  if @steps.is_empty() { return }
  id = workspace.project.id_for_recording(@original)
  call = Call { id, name, per_day, steps: @steps.map(step => step.block) }
  if not workspace.change(it => it.save_call(call)) { return }
  @is_recording = false
  playback.choose(id)
}

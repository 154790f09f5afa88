// Every change to the project goes through here, to be saved and to be a step for Undo.
import extra/undo
import widgets/toasts
import ../rules/effort { Score }
import ../rules/layouts { Layout }
import ../rules/projects { Project }
import ./resizing
import ./saving
import ./workspace

var history = undo.History<Project>.new(max_steps: 200)

// What this browser tab last made of the project, which is where its history leads.
var last_made: Project? = none

// What the layout scored before the latest change, if that rearranged it.
pub var earlier_score: Score? = none

pub live can_undo = @history.can_undo()
pub live can_redo = @history.can_redo()

// Makes a change as a step for Undo, or with `joins_last`, as more of the step before. Returns
// false if it's refused.
pub fn change(make_change: fn(edit Project), joins_last: Bool = false) -> ignorable Bool {
  before = copy workspace.project
  var changed = copy before
  make_change(edit changed)
  if changed == before { return true }
  if not commit(changed) { return false }
  if not joins_last { @history.record(before) }
  true
}

pub fn change_layout(make_change: fn(edit Layout), joins_last: Bool = false) -> ignorable Bool {
  before: Score? = if joins_last { copy @earlier_score } else { copy workspace.score }
  is_made = change(it => it.arrange(make_change), joins_last: joins_last)
  if is_made { @earlier_score = before }
  is_made
}

pub fn new_stamp() -> Int { Random.below(1 << 48) }

pub fn replace_project(take other: Project) {
  other.stamp_blocks(new_stamp())
  change(it => it = copy other)
}

// Looking at another layout isn't a step for Undo.
pub fn open_layout(at: Size) {
  var opened = copy workspace.project
  opened.open_layout(at)
  commit(opened)
}

// If it's refused, the step goes back, to be tried again.
pub fn undo_change() {
  var earlier = copy workspace.project
  if @history.undo(edit earlier) and not commit(earlier) { @history.redo(edit earlier) }
}

pub fn redo_change() {
  var later = copy workspace.project
  if @history.redo(edit later) and not commit(later) { @history.undo(edit later) }
}

// Makes `changed` the project, or else says why it can't be.
fn commit(changed: Project) -> ignorable Bool {
  if not saving.save(changed) {
    catch_up()
    toasts.show(
      "Another browser tab has changed the project. Please try that again.",
      kind: :warning,
    )
    return false
  }

  (@last_made, @earlier_score) = (changed, none)
  resizing.cancel()
  true
}

// This is for when the project has just become what another browser tab saved. Undo mustn't erase
// an edit from there, but opening a layout isn't one.
pub fn catch_up() {
  if @last_made is some(own) and not own.has_same_work(workspace.project) { @history.clear() }
  @earlier_score = none
  resizing.cancel()
}

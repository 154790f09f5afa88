// The project, which is saved in the browser, and what follows from it.
import page
import storage
import extra/undo
import widgets/toasts
import ../rules/blocks { Block, BlockId }
import ../rules/effort { Score }
import ../rules/findings { findings }
import ../rules/frames { Splits }
import ../rules/layouts { Layout }
import ../rules/projects { Project, read_project }
import ../rules/sample { sample_project }
import ../rules/screens { Screen }

var history = undo.History<Project>.new(max_steps: 200)

// What this browser tab last saved, which is where its history leads.
var last_saved: Project? = none

// What the layout scored before the latest change, if that rearranged it.
pub var earlier_score: Score? = none

// Where the dividers are while one is being dragged.
var trial_splits: Splits? = none

// Earlier versions of the page saved in :local. What's there stands in until the first save.
var inherited_text: Text? = if Storage.get(:unsent, "project") is none {
  Storage.get(:local, "project")
} else {
  none
}

live inherited = read_project(@inherited_text else "")

// A browser that's killed can lose a minute of saves in any area but this one.
live store = storage.slot(
  "project",
  @inherited else sample_project(),
  from_text: read_project,
  area: :unsent,
  shows_notice: false,
  on.outside_change: catch_up(),
)

// Once a save has failed, the slot no longer follows other browser tabs.
live other_tabs = storage.watch("project", on.outside_change: look_for_other_edits())

// A project that couldn't be saved, and what was stored when its first edit failed.
data Unsaved { project: Project, base: Project, base_text: Text? }

var unsaved: Unsaved? = none

// Whether saving that would erase another browser tab's edit.
pub var is_overtaken = false

pub live project = @unsaved?.project else @store.value

pub live is_unreadable = @store.is_unreadable
  or (@store.found is none and @inherited_text is not none and @inherited is none)

pub live is_unsaved = @unsaved is not none
pub live workload = @project.workload
pub live layout_name = @project.layouts[@project.current].name
pub live layout = with_splits(@project.layouts[@project.current].layout, @trial_splits)
pub live is_resizing = @trial_splits is not none
pub live areas = @layout.frame.areas(@layout.splits, @workload.desktop)
pub live screen = Screen(@layout, @workload.blocks, @workload.desktop)
pub live score = @workload.score(@layout)
pub live checklist = findings(@workload, @layout)
pub live deleted_blocks = @workload.blocks.keys().filter(id => not @layout.has(id))
pub live can_undo = @history.can_undo()
pub live can_redo = @history.can_redo()

// A saved project that couldn't be read.
pub var unreadable_text: Text? = none

task find_unreadable_text {
  restart on @is_unreadable

  @unreadable_text = unreadable_in(:unsent) else unreadable_in(:local)
}

// The slot moves such a text to the second key at the next save.
fn unreadable_in(area: page.StorageArea) -> Text? {
  if Storage.get(area, "project") is some(text) and read_project(text) is none { return text }
  Storage.get(area, "project.unread")
}

pub fn block(id: BlockId) -> Block { @workload.block(id) }

// Saves a change as a step for Undo, or with `joins_last`, as more of the step before. Returns
// false if `save` refuses it.
pub fn change(make_change: fn(edit Project), joins_last: Bool = false) -> ignorable Bool {
  before = copy @project
  var changed = copy before
  make_change(edit changed)
  if changed == before { return true }
  if not save(changed) { return false }
  if not joins_last { @history.record(before) }
  true
}

pub fn change_layout(make_change: fn(edit Layout), joins_last: Bool = false) -> ignorable Bool {
  before: Score? = if joins_last { copy @earlier_score } else { copy @score }
  is_made = change(it => it.arrange(make_change), joins_last: joins_last)
  if is_made { @earlier_score = before }
  is_made
}

pub fn new_stamp() -> Int { Random.below(1 << 48) }

pub fn replace_project(take other: Project) {
  other.stamp_blocks(new_stamp())
  change(it => it = copy other)
}

// Looking at another layout isn't a step for Undo.
pub fn open_layout(at: Size) {
  var opened = copy @project
  opened.open_layout(at)
  save(opened)
}

fn with_splits(take saved: Layout, splits: Splits?) -> Layout {
  if splits is some(trial) { saved.set_splits(trial) }
  saved
}

pub fn try_splits(splits: Splits?) { @trial_splits = splits }

pub fn keep_splits() {
  splits = replace(edit @trial_splits, none) else return
  change_layout(it => it.set_splits(splits))
}

// If the save is refused, the step goes back, to be tried again.
pub fn undo_change() {
  var earlier = copy @project
  if @history.undo(edit earlier) and not save(earlier) { @history.redo(edit earlier) }
}

pub fn redo_change() {
  var later = copy @project
  if @history.redo(edit later) and not save(later) { @history.undo(edit later) }
}

// A frozen browser tab misses what the others save. An edit names things as the page showed them,
// so if that was out of date, the edit is refused and the page catches up.
fn save(changed: Project) -> ignorable Bool {
  if @is_unsaved {
    save_after_failure(changed)
  } else if not save_if_up_to_date(changed) {
    catch_up()
    toasts.show(
      "Another browser tab has changed the project. Please try that again.",
      kind: :warning,
    )
    return false
  }

  (@last_saved, @earlier_score, @trial_splits) = (changed, none, none)
  true
}

fn save_if_up_to_date(changed: Project) -> Bool {
  shown = copy @project
  base = @store.change(newest => {
    if newest == shown { replace(edit newest, copy changed) } else { copy newest }
  })

  if @store.has_failed {
    @unsaved = Unsaved { project: @store.value, base, base_text: Storage.get(:unsent, "project") }
  }

  base == shown
}

// The slot's `change` would go on failing once another browser tab had so much as opened a layout.
fn save_after_failure(changed: Project) {
  look_for_other_edits()
  if not @is_overtaken { @store.set(changed) }
  is_saved = not @is_overtaken and not @store.has_failed
  @unsaved = if is_saved { none } else { @unsaved.map(it => Unsaved { ..it, project: changed }) }
}

fn look_for_other_edits() {
  @is_overtaken = @unsaved is some(own)
    and Storage.get(:unsent, "project") is some(text)
    and text != own.base_text
    and not (read_project(text) is some(newest) and newest.has_same_work(own.base))
}

// Undo mustn't erase an edit from another browser tab. Opening a layout there isn't one.
fn catch_up() {
  if @last_saved is some(own) and not own.has_same_work(@project) { @history.clear() }
  (@earlier_score, @trial_splits) = (none, none)
}

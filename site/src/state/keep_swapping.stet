// "Keep swapping" makes the best swap again and again, until the person takes over.
//
// `should_stop_before_swap` and `stop_at_once` list all that counts as taking over, apart from the
// "Stop swapping" button. They cover any change to the project, any menu and any dialog of
// editors.stet. If a new kind of edit can begin without one of those, add it there.
import ../rules/projects { Project }
import ./advice
import ./editors
import ./moving
import ./open_menu
import ./per_day
import ./recorder
import ./resizing
import ./sections
import ./workspace

// It goes slowly enough to watch, and its swaps are one step for Undo.
pub action run() {
  skip if running

  var has_swapped = false
  loop {
    if copy advice.suggestions is some(found) {
      best = found.first() else return
      if not advice.apply(best.swap, joins_last: has_swapped) { return }
      has_swapped = true
    }

    left_as = copy workspace.project
    await sleep(400ms)
    if should_stop_before_swap(left_as) { return }
  }
}

// These stop it only if they hold when the next swap is due.
fn should_stop_before_swap(left_as: Project) -> Bool {
  workspace.project != left_as or resizing.is_under_way or moving.board.planned is not none
}

// These stop it however briefly they last. A menu that was already open doesn't, and nor does a
// count that was already typed.
task stop_at_once {
  run while run.running

  keystrokes = per_day.keystrokes
  await race(
    () => await open_menu.wait_for_new("[role=menu]"),
    () => {
      await until editors.current is not none
        or recorder.is_recording
        or per_day.keystrokes != keystrokes
        or sections.current != :arrange
    },
  )

  run.stop()
}

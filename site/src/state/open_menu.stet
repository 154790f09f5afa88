// Menus speak of "this tab" and "this layout", so those mustn't change while one is open.
// keep_swapping.stet stops for a menu too.
import page
import widgets/menus
import ./playback
import ./workspace

// A replay opens tabs.
task stop_replay {
  run while playback.play.running

  await wait_for_new(".pane [role=menu]")
  playback.stop()
}

// A menu doesn't say when it opens.
pub fn wait_for_new(selector: Str) {
  loop {
    await Window.wait_for_match(selector)
    if page.exists(selector) { return }
  }
}

live layout_names = workspace.project.layouts.map(saved => saved.name)

// Another browser tab can't be stopped, and Undo's keys work in a menu too.
task close_if_outdated {
  restart on workspace.project.current, @layout_names, workspace.layout.frame, workspace.layout.tabs

  menus.close_menu()
}

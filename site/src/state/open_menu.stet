// Menus speak of "this tab" and "this layout", so those mustn't change while one is open.
import page
import widgets/menus
import ./advice
import ./playback
import ./workspace

task stop_swapping {
  run while advice.apply_all.running

  await wait_for_new("[role=menu]")
  advice.apply_all.stop()
}

// A replay opens tabs.
task stop_replay {
  run while playback.play.running

  await wait_for_new(".pane [role=menu]")
  playback.stop()
}

// A menu doesn't say when it opens.
fn wait_for_new(selector: Str) {
  loop {
    await Window.wait_for_match(selector)
    if page.exists(selector) { return }
  }
}

live layout_names = workspace.project.layouts.map(saved => saved.name)

// Another browser tab can't be stopped, and Undo's keys work in a menu too.
task close_if_outdated {
  restart on workspace.project.current, @layout_names, workspace.layout.frame, workspace.layout.tabs

  menus.close_menu()
}

// Saving while there's room. full_storage.tests has the rest.
import test_tabs { css, wait }
import ../pages { click_each, open_small, save_elsewhere, saved_project, three_layouts }
import ../rules/projects { read_project }

with test_tabs

test "an edit is saved in the one area that outlasts a killed browser" {
  tab = open_small()
  tab.click("Try a copy")
  expect read_project(tab.stored(:unsent, "project") else "")?.layouts.size == 2
}

test "an edit in a browser tab that has fallen behind keeps the layouts that were made meanwhile" {
  tab = open_small()
  save_elsewhere(tab, three_layouts(), is_heard: false)
  tab.click("Delete History")
  expect saved_project(tab).layouts.size == 3
  tab.click("Delete History")
  expect saved_project(tab).layouts.size == 3
    and tab.texts(css("#shelf .block-name")) == ["History"]
}

test "nothing is saved over a project that the page hasn't shown, and the page says so" {
  set_time_limit(240s)
  tab = open_small()
  click_each(tab, ["Try a copy", "Delete History", "Undo"])
  save_elsewhere(tab, three_layouts(), is_heard: false)
  clicks = each(
    "Undo",
    "Redo",
    "Try a copy",
    "Keep swapping",
    "Delete this call",
    "Pin Name",
    "Layout: Idea/Small",
    "Layout: Idea/Delete this layout",
    "Panes/One pane",
    "Project/Load the sample…/Replace",
    "Record a call/Use Name/Save call",
  )
  click_each(tab, clicks.split('/').list())
  wait(1s)
  expect saved_project(tab) == three_layouts() and tab.is_disabled("Undo")
  expect tab.screen().contains("Another browser tab has changed the project")

  // A recording that wasn't saved is still there to save.
  expect tab.is_visible("Recording") == clicks.ends_with("Save call")
}

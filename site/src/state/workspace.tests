import json
import test_tabs { css, open_blank_tab, open_tab, wait }
import ../pages {
  click_each, open_sample, open_small, save_elsewhere, saved_project, three_layouts,
}

with test_tabs

test "an edit in a browser tab that has fallen behind keeps the layouts that were made meanwhile" {
  tab = open_small()
  save_elsewhere(tab, three_layouts(), is_heard: false)
  tab.click("Delete History")
  expect saved_project(tab)?.layouts.size == 3
  tab.click("Delete History")
  expect saved_project(tab)?.layouts.size == 3
    and tab.texts(css("#shelf .block-name")) == ["History"]
}

test "nothing is saved over a project that the page hasn't shown, and the page says so" {
  set_time_limit(240s)
  tab = open_small()
  click_each(tab, ["Try a copy", "Delete History", "Undo"])
  save_elsewhere(tab, three_layouts(), is_heard: false)
  clicks = each(
    "Undo",
    "Redo",
    "Try a copy",
    "Keep swapping",
    "Delete this call",
    "Layout: Idea/Small",
    "Layout: Idea/Delete this layout",
    "Panes/One pane",
    "Project/Load the sample…/Replace",
    "Record a call/Use Name/Save call",
  )
  click_each(tab, clicks.split('/').list())
  wait(1s)
  expect saved_project(tab) == three_layouts() and tab.is_disabled("Undo")
  expect tab.screen().contains("Another browser tab has changed the project")

  // A recording that wasn't saved is still there to save.
  expect tab.is_visible("Recording") == clicks.ends_with("Save call")
}

test "edits go on while the storage is full, and the first that fits saves them all" {
  tab = open_small()
  tab.set_storage_full(true)
  click_each(tab, ["Try a copy", "Delete this call"])
  tab.set_storage_full(false)
  tab.click("Try a copy")
  expect saved_project(tab)?.layouts.size == 3 and saved_project(tab)?.workload.calls.size == 1
}

test "an edit is saved in the one area that outlasts a killed browser" {
  tab = open_small()
  tab.click("Try a copy")
  expect read_project(tab.stored(:unsent, "project") else "")?.layouts.size == 2
}

test "a project that an earlier version saved is carried on with" {
  tab = open_blank_tab()
  tab.store(:local, "project", json.encode(three_layouts()))
  tab.visit("/")
  tab.click("Try a copy")
  tab.reload()
  expect saved_project(tab)?.layouts.size == 4 and tab.texts(css("#layout-name")) == ["Idea"]
}

test "if what an earlier version saved can't be read, the page says so and keeps it" {
  tab = open_blank_tab()
  tab.store(:local, "project", "nonsense")
  tab.visit("/")
  expect tab.is_visible("The Project menu can save yours to a file.")
  click_each(tab, ["Try a copy", "Project", "Save the unreadable project"])
  expect tab.downloads()[0].text() == "nonsense"
  expect not tab.is_visible("The Project menu can save yours to a file.")
}

test "Undo outlasts opening a layout in another browser tab, but not an edit there" {
  set_time_limit(120s)
  (first, second) = (open_sample(), open_tab("/"))
  first.click("Delete this call")
  click_each(second, ["Layout: Today’s screen", "Two long lists"])
  expect first.texts(css("#layout-name")) == ["Two long lists"] and first.is_enabled("Undo")
  first.click("Undo")
  expect first.count(css(".call")) == 5 and second.count(css(".call")) == 5

  first.click("Delete this call")
  expect first.is_enabled("Undo") and second.count(css(".call")) == 4
  second.type("Times a day for Moving house", "6")
  second.press("enter")
  expect first.is_disabled("Undo")
}

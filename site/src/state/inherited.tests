import json
import test_tabs { css, open_blank_tab }
import ../pages { click_each, saved_project, three_layouts }

with test_tabs

test "a project that an earlier version saved is carried on with" {
  tab = open_blank_tab()
  tab.store(:local, "project", json.encode(three_layouts()))
  tab.visit("/")
  tab.click("Try a copy")
  tab.reload()
  expect saved_project(tab).layouts.size == 4 and tab.texts(css("#layout-name")) == ["Idea"]
}

test "if what an earlier version saved can't be read, the page says so and keeps it" {
  tab = open_blank_tab()
  tab.store(:local, "project", "nonsense")
  tab.visit("/")
  expect tab.is_visible("The Project menu can save yours to a file.")
  click_each(tab, ["Try a copy", "Project", "Save the unreadable project"])
  expect tab.downloads()[0].text() == "nonsense"
  expect not tab.is_visible("The Project menu can save yours to a file.")
}

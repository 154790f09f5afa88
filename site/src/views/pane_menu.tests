import test_tabs { open_tab }
import ../pages { blocks_in, click_each, effort_shown, marked_with, open_small }

with test_tabs

test "blocks are pinned one by one or a tab at a time, each as one step that changes no effort" {
  tab = open_small()
  tab.click("Pin History")
  expect marked_with(tab, ".pin") == ["History"]
  click_each(tab, ["Left pane’s menu", "Pin all on this tab", "Unpin Name"])
  expect marked_with(tab, ".pin") == ["History", "Notes"] and effort_shown(tab) == "3 min 51 s"
  click_each(tab, ["Pin Save", "Left pane’s menu", "Unpin all on this tab"])
  expect marked_with(tab, ".pin") == ["Save"]
  click_each(tab, ["Undo", "More"])
  expect marked_with(tab, ".pin") == ["Save"]
  tab.click("Main")
  expect marked_with(tab, ".pin") == ["History", "Notes", "Save"]
}

test "a pinned block can be moved by hand, and its pin shows in other browser tabs" {
  tab = open_small()
  click_each(tab, ["Pin Name", "Edit Name"])
  tab.type("Tab", "Right pane: Actions")
  tab.click("Done")
  expect marked_with(open_tab("/"), ".pin") == ["Name"]
  expect blocks_in(tab, 1) == ["Name", "Save"]
}

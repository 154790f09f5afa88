import test_tabs { BrowserTab, css, open_tab, wait }
import ../pages { blocks_in, effort_shown, open_small, saved_project, small_project }

with test_tabs

fn block(name: Str) -> Text { css(".block-name", text: name) }

fn carry(tab: BrowserTab, name: Str, to: Str) {
  tab.point_at(block(name), 25.0, 8.0)
  tab.pointer_down()
  tab.point_at(block(name), 15.0, 8.0)
  tab.point_at(to, 20.0, 4.0)
  wait(400ms)
}

test "a call follows a block that's dragged to another pane" {
  tab = open_small()
  tab.click("More")
  carry(tab, "Balance", block("Save"))
  tab.pointer_up()
  expect blocks_in(tab, 1) == ["Balance", "Save"]
  expect tab.texts(css(".call .count"))[..3] == ["0", "0", "{241 + 320 + 40}"]
}

test "a block can be dropped on a tab's title, in one step" {
  tab = open_small()
  carry(tab, "Save", block("History"))
  tab.point_at("More", 20.0, 10.0)
  tab.pointer_up()
  expect blocks_in(tab, 0) == ["Save", "Balance"]
  tab.click("Undo")
  expect blocks_in(tab, 1) == ["Save"] and tab.is_disabled("Undo")
}

test "a block can be carried through a tab's title into that tab" {
  tab = open_small()
  carry(tab, "Name", "More")
  tab.point_at(css("#pane-0"), 100.0, 300.0)
  wait(400ms)
  tab.pointer_up()
  expect blocks_in(tab, 0) == ["Balance", "Name"]
}

test "Escape cancels a drag, even over a tab's title" {
  tab = open_small()
  carry(tab, "Name", "More")
  tab.press("escape")
  wait(100ms)
  tab.pointer_up()
  expect tab.is_disabled("Undo")
}

test "the keys carry a block to a tab that was shut" {
  tab = open_small()
  tab.press_in(css("#pane-0 li:first-child > button"), "space")
  tab.press("right")
  tab.press("space")
  expect blocks_in(tab, 0) == ["Name", "Balance"] and tab.is_enabled("Undo")
}

test "a call that needs a deleted block is impossible until that's put back" {
  tab = open_small()
  tab.click("Delete Name")
  expect tab.texts(css(".call p")) == ["Impossible. It needs Name."]

  // Notes has moved up, so the other call now scrolls just one row.
  expect tab.is_visible("This leaves out 1 impossible call.") and effort_shown(tab) == "12.4 s"
  expect not tab.is_visible("Discard Name")
  tab.click("Put back Name")
  expect tab.count(css(".call p")) == 0 and effort_shown(tab) == "3 min 51 s"
}

test "an unused block can be discarded, and the keys undo and redo that" {
  tab = open_small()
  tab.click("Delete History")
  tab.click("Discard History")
  tab.press("ctrl+z")
  expect tab.texts(css("#shelf .block-name")) == ["History"]
  tab.press("ctrl+shift+z")
  expect tab.count(css("#shelf .block-name")) == 0
}

test "Undo can't erase another browser tab's work" {
  tab = open_small()
  tab.click("Delete History")
  open_tab("/").click("Delete Notes")
  expect blocks_in(tab, 0) == ["Name"] and tab.is_disabled("Undo")
}

test "a double click doesn't delete the block that slides up into its place" {
  tab = open_small()
  tab.point_at("Delete Name", 5.0, 5.0)
  tab.double_click("Delete Name")
  expect blocks_in(tab, 0) == ["History", "Notes"]
}

test "a block that Undo takes away in the middle of a drag isn't dropped" {
  tab = open_small()
  tab.click("Add a block")
  tab.type("Label", "Extra")
  tab.click("Done")
  carry(tab, "Extra", each(Text("More"), block("Save")))
  tab.press("ctrl+z")
  tab.pointer_up()
  expect saved_project(tab) == small_project()
}

test "a move by the keys is kept, though the mouse is on a tab's title" {
  tab = open_small()
  tab.press_in("Move Name", "space")
  tab.press("down")
  tab.point_at("Main", 20.0, 10.0)
  tab.press("space")
  expect blocks_in(tab, 0) == ["History", "Name", "Notes"]
}

test "a lifted block lands where the keys or a click put it, wherever the mouse has been" {
  set_time_limit(240s)
  tab = open_small()
  for (title, clicked_tab) in [("Main", 1), ("More", 2), ("Actions", 3)] {
    for is_clicked in [true, false] {
      tab.click("Main")
      tab.press_in("Move History", "space")
      tab.press("right")
      tab.point_at(title, 20.0, 10.0)
      if is_clicked { tab.click(title) } else { tab.press("space") }
      landed = saved_project(tab).layouts.first()?.layout.tab_of(2)
      expect landed == if is_clicked { clicked_tab } else { 2 }
      tab.click("Undo")
    }
  }
}

import test_tabs { css }
import ../pages { blocks_in, effort_shown, open_small }

with test_tabs

test "a call that needs a deleted block is impossible until that's put back" {
  tab = open_small()
  tab.click("Delete Name")
  expect tab.texts(css(".call p")) == ["Impossible. It needs Name."]

  // Notes has moved up, so the other call now scrolls just one row.
  expect tab.is_visible("This leaves out 1 impossible call.") and effort_shown(tab) == "12.4 s"
  expect not tab.is_visible("Discard Name")
  tab.click("Put back Name")
  expect tab.count(css(".call p")) == 0 and effort_shown(tab) == "3 min 51 s"
}

test "an unused block can be discarded, and the keys undo and redo that" {
  tab = open_small()
  tab.click("Delete History")
  tab.click("Discard History")
  tab.press("ctrl+z")
  expect tab.texts(css("#shelf .block-name")) == ["History"]
  tab.press("ctrl+shift+z")
  expect tab.count(css("#shelf .block-name")) == 0
}

test "a double click doesn't delete the block that slides up into its place" {
  tab = open_small()
  tab.point_at("Delete Name", 5.0, 5.0)
  tab.double_click("Delete Name")
  expect blocks_in(tab, 0) == ["History", "Notes"]
}

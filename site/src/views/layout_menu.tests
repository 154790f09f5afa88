import test_tabs { css }
import ../pages { blocks_in, click_each, open_small }

with test_tabs

test "editing a copy leaves the original, and Undo goes to the layout that it changes" {
  tab = open_small()
  click_each(tab, ["Try a copy", "Delete History", "Layout: Idea", "Small"])
  expect blocks_in(tab, 0) == ["Name", "History", "Notes"]
  tab.click("Undo")
  expect tab.texts(css("#layout-name")) == ["Idea"] and blocks_in(tab, 0).has("History")
}

test "an empty layout has every block on its shelf, and the last layout can't be deleted" {
  tab = open_small()
  click_each(tab, ["Layout: Small", "New empty layout"])
  expect tab.count(css("#shelf .face")) == 5 and tab.count(css(".impossible")) == 2
  click_each(tab, ["Layout: New layout", "Rename this layout…"])
  tab.type("Title", "Small")
  click_each(tab, ["Done", "Layout: Small 2", "Delete this layout", "Layout: Small"])
  expect not tab.is_visible("Delete this layout")
}

import test_tabs { css }
import ../pages { open_small, save_unheard, saved_project, three_layouts }

with test_tabs

test "an edit in a browser tab that has fallen behind keeps the layouts that were made meanwhile" {
  tab = open_small()
  save_unheard(tab, three_layouts())
  tab.click("Delete History")
  expect saved_project(tab)?.layouts.size == 3
  tab.click("Delete History")
  expect saved_project(tab)?.layouts.size == 3
    and tab.texts(css("#shelf .block-name")) == ["History"]
}

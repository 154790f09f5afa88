import test_tabs { open_tab }
import ./pages { blocks_in, open_small, tabs_in }

with test_tabs

test "a first visit opens the sample" {
  expect tabs_in(open_tab("/"), 0) == ["Customer", "Billing", "Service"]
}

test "each pane shows the blocks of its open tab" {
  tab = open_small()
  expect blocks_in(tab, 0) == ["Name", "History", "Notes"]
  tab.click("More")
  expect blocks_in(tab, 0) == ["Balance"] and blocks_in(tab, 1) == ["Save"]
}

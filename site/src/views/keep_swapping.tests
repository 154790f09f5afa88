// "Keep swapping" stops when the person takes over.
import test_tabs { BrowserTab, css, wait }
import ../pages { click_each, effort_shown, open_on_laptop, tabs_in }

with test_tabs

// The first swap is made at once.
fn start_swapping() -> BrowserTab {
  tab = open_on_laptop()
  tab.click("Keep swapping")
  expect effort_shown(tab) == "9 min 26 s"
  tab
}

test "opening a pane's menu stops the swapping, so the tab that was open is the one deleted" {
  set_time_limit(120s)
  tab = start_swapping()
  tab.click("Bottom right pane’s menu")
  wait(3s)
  expect effort_shown(tab) == "9 min 26 s"
  tab.click("Delete this tab")
  expect tabs_in(tab, 2) == ["Repairs"] and tabs_in(tab, 0) == ["Customer", "Billing", "Service"]
  tab.click("Undo")
  expect effort_shown(tab) == "9 min 26 s"
  tab.click("Undo")
  expect effort_shown(tab) == "11 min 47 s"
}

test "leaving “Arrange” stops the swapping" {
  set_time_limit(120s)
  tab = start_swapping()
  tab.click("Compare and export")
  wait(3s)
  expect tab.texts(css(".standing strong")) == ["9 min 26 s", "8 min 24 s"]
}

test "typing a count stops the swapping" {
  set_time_limit(120s)
  tab = start_swapping()
  tab.type("Times a day for Moving house", "50")
  wait(3s)
  expect effort_shown(tab) == "9 min 26 s"
  tab.press("enter")
  expect effort_shown(tab) == "13 min 46 s"
}

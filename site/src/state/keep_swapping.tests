// "Keep swapping" stops when the person takes over.
import test_tabs { BrowserTab, becomes_true, css, open_tab, wait }
import ../pages {
  click_each, effort_shown, open_on_laptop, sample_block, save_elsewhere, saved_project, tabs_in,
}
import ../rules/sample { sample_project }

with test_tabs

// The first swap is made at once.
fn start_swapping() -> BrowserTab {
  tab = open_on_laptop()
  tab.click("Keep swapping")
  expect effort_shown(tab) == "9 min 26 s"
  tab
}

test "opening a pane's menu stops the swapping, so the tab that was open is the one deleted" {
  set_time_limit(120s)
  tab = start_swapping()
  tab.click("Bottom right pane’s menu")
  wait(3s)
  expect effort_shown(tab) == "9 min 26 s"
  tab.click("Delete this tab")
  expect tabs_in(tab, 2) == ["Repairs"] and tabs_in(tab, 0) == ["Customer", "Billing", "Service"]
  tab.click("Undo")
  expect effort_shown(tab) == "9 min 26 s"
  tab.click("Undo")
  expect effort_shown(tab) == "11 min 47 s"
}

test "leaving “Arrange” stops the swapping" {
  set_time_limit(120s)
  tab = start_swapping()
  tab.click("Compare and export")
  wait(3s)
  expect tab.texts(css(".standing strong")) == ["9 min 26 s", "8 min 24 s"]
}

test "typing a count stops the swapping" {
  set_time_limit(120s)
  tab = start_swapping()
  tab.type("Times a day for Moving house", "50")
  wait(3s)
  expect effort_shown(tab) == "9 min 26 s"
  tab.press("enter")
  expect effort_shown(tab) == "13 min 46 s"
}

// Expects that the swapping has stopped, and then takes its swap back and starts it again.
fn expect_stopped(tab: BrowserTab, cause: Str) {
  wait(1s)
  expect "{cause}: {effort_shown(tab)}" == "{cause}: 9 min 26 s"
  click_each(tab, ["Undo", "Keep swapping"])
}

test "every menu on the page stops it, however it's opened and however soon it's closed" {
  set_time_limit(360s)
  key = each("", "enter", "down")
  tab = start_swapping()
  menus = [
    "Project", "Layout: Today’s screen", "Desktop size", "Panes", "Left pane’s menu",
    "Top right pane’s menu", "Bottom right pane’s menu",
  ]
  expect tab.count(css("[aria-haspopup=menu]")) == menus.size
  for menu in menus {
    if key == "" { tab.click(menu) } else { tab.press_in(menu, key) }
    expect tab.count(css("[role=menu]")) == 1
    tab.press("escape")
    expect_stopped(tab, menu)
  }
}

test "so does any typing of a count, and the shortest look at the comparison" {
  set_time_limit(240s)
  tab = start_swapping()
  for text in ["5", "", "lots"] {
    tab.type("Times a day for Moving house", text)
    expect_stopped(tab, "typing “{text}”")
  }

  click_each(tab, ["Compare and export", "Arrange"])
  expect_stopped(tab, "the comparison")
}

test "looking at a tab or a call doesn't stop it, and nor does a menu that was open before" {
  set_time_limit(120s)
  tab = open_on_laptop()
  click_each(tab, ["Panes", "Keep swapping", "Arrange", "Service", "Moving house"])
  wait(1s)
  expect tab.is_visible("Stop swapping")
}

test "swapping to the end makes the sample's first layout the best, until one Undo" {
  set_time_limit(240s)
  tab = start_swapping()
  expect becomes_true(60s, () => not tab.is_visible("Stop swapping"))
  expect effort_shown(tab) == "4 min 9 s"
  expect tab.texts(css(".amount")) == ["54 tab changes", "0 rows scrolled", "122,627 px of travel"]
  tab.click("Compare and export")
  expect tab.texts(css(".best :is(h3, strong)")) == ["Today’s screen", "4 min 9 s"]
  click_each(tab, ["Export Today’s screen", "Breakdown, as a spreadsheet"])
  expect tab.downloads()[0].text().lines().last() == "Whole day,105,54,0,122627,248.74,In all"
  tab.click("Undo")
  expect tab.texts(css(".best :is(h3, strong)")) == ["Two long lists", "8 min 24 s"]
}

test "an edit in another browser tab stops the swapping" {
  set_time_limit(120s)
  (first, second) = (open_on_laptop(), open_tab("/"))
  second.type("Times a day for Pay a bill", "60")
  first.click("Keep swapping")
  second.press("enter")
  wait(5s)
  expect saved_project(first).layouts[0].layout == sample_project().layouts[0].layout
    .swapped(:blocks(sample_block("Account"), sample_block("Security question")))
  expect effort_shown(first) == "10 min 21 s"
  expect first.is_visible("Keep swapping") and first.is_disabled("Undo")
}

test "the shortest look at a dialog or a recording stops it, as does typing the count that's saved" {
  set_time_limit(240s)
  tab = start_swapping()
  for clicks in ["How it works/Close", "Add a block/Cancel", "Record a call/Cancel"] {
    click_each(tab, clicks.split('/').list())
    expect_stopped(tab, clicks)
  }

  tab.type("Times a day for Moving house", "05")
  expect_stopped(tab, "typing “05”")
}

test "a refused count that was typed before doesn't stop it" {
  set_time_limit(120s)
  tab = open_on_laptop()
  var theirs = sample_project()
  theirs.rename_layout("Theirs")
  save_elsewhere(tab, theirs, is_heard: false)
  tab.type("Times a day for Moving house", "50")
  tab.press("tab")
  tab.click("Keep swapping")
  wait(1s)
  expect tab.value(css("input.unsaved")) == "50" and tab.is_visible("Stop swapping")
}

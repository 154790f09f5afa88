// Where "Keep swapping" ends if it's left alone, and then what stops it sooner.
import test_tabs { BrowserTab, css, open_tab, wait }
import ../pages {
  click_each, effort_shown, group, open_on_laptop, open_sample, open_sample_with, open_small,
  sample_block, save_elsewhere, saved_project, tabs_in, verdicts,
}
import ../rules/sample { sample_project }
import ../views/suggestions { held_back, offers, payment, swap_to_the_end, three_in_sight }

with test_tabs

// The first swap is made at once.
fn start_swapping() -> BrowserTab {
  tab = open_on_laptop()
  tab.click("Keep swapping")
  expect effort_shown(tab) == "9 min 26 s"
  tab
}

test "swapping goes on until none helps, and is undone in one step" {
  tab = open_small()
  tab.click("Keep swapping")
  wait(10s)
  expect tab.has_text(css("#suggestions"), "No single swap lowers the effort.")
  tab.click("Undo")
  expect effort_shown(tab) == "3 min 51 s" and tab.is_disabled("Undo")
}

test "swapping to the end makes the sample's first layout the best, until one Undo" {
  set_time_limit(240s)
  tab = open_on_laptop()
  swap_to_the_end(tab)
  expect effort_shown(tab) == "4 min 9 s"
  expect tab.texts(css(".amount")) == ["54 tab changes", "0 rows scrolled", "122,627 px of travel"]
  tab.click("Compare and export")
  expect tab.texts(css(".best :is(h3, strong)")) == ["Today’s screen", "4 min 9 s"]
  click_each(tab, ["Export Today’s screen", "Breakdown, as a spreadsheet"])
  expect tab.downloads()[0].text().lines().last() == "Whole day,105,54,0,122627,248.74,In all"
  tab.click("Undo")
  expect tab.texts(css(".best :is(h3, strong)")) == ["Two long lists", "8 min 24 s"]
}

test "swapping keeps blocks in sight, and then shows what's held back" {
  set_time_limit(240s)
  tab = open_sample_with(three_in_sight)
  expect effort_shown(tab) == "11 min 47 s" and held_back(tab).is_empty()
  expect offers(tab) == [
    "Account ⇄ Security question: 2 min 21 s",
    "Contact history ⇄ Offers: 1 min 40 s",
    "Greeting script ⇄ Wrap up: 1 min 33 s",
    "Address ⇄ Restart router: 56.8 s",
  ]
  swap_to_the_end(tab)
  expect effort_shown(tab) == "4 min 49 s" and verdicts(tab) == ["Met.", "Met.", "Met."]
  expect held_back(tab) == ["Billing tab ⇄ Actions tab", "43.9 s", "Transfer call in sight"]
  expect offers(tab).is_empty() and not tab.screen().contains("No single swap")
}

test "swapping keeps groups together, and names all that holds the next swap back" {
  set_time_limit(240s)
  groups = [
    payment,
    group("Contact", ["Address", "Email", "Phone"]),
    group("Line", ["Line status", "Local outages"]),
  ]
  tab = open_sample_with(three_in_sight + groups)
  swap_to_the_end(tab)
  expect effort_shown(tab) == "3 min 57 s" and verdicts(tab).count(it => it == "Met.") == 6
  expect held_back(tab)
    == ["Transfer call ⇄ Email", "10.9 s", "Transfer call in sight", "“Contact” together"]
  tab.click("Undo")
  expect effort_shown(tab) == "11 min 47 s" and verdicts(tab).size == 6
}

test "Undo stops the swapping" {
  tab = open_small()
  tab.click("Keep swapping")
  tab.click("Undo")
  wait(10s)
  expect effort_shown(tab) == "3 min 51 s"
}

test "an edit in another browser tab stops the swapping" {
  set_time_limit(120s)
  (first, second) = (open_on_laptop(), open_tab("/"))
  second.type("Times a day for Pay a bill", "60")
  first.click("Keep swapping")
  second.press("enter")
  wait(5s)
  expect saved_project(first).layouts[0].layout == sample_project().layouts[0].layout
    .swapped(:blocks(sample_block("Account"), sample_block("Security question")))
  expect effort_shown(first) == "10 min 21 s"
  expect first.is_visible("Keep swapping") and first.is_disabled("Undo")
}

// A swap that helps with the divider where it's being held may not help where it's saved.
test "dragging a divider stops the swapping" {
  tab = open_sample()
  tab.click("Keep swapping")
  tab.point_at("First column’s width", 3.0, 200.0)
  tab.pointer_down()
  tab.point_at(css("#desktop"), 100.0, 200.0)
  saved = saved_project(tab)
  wait(2s)
  expect saved_project(tab) == saved and tab.is_visible("Keep swapping")
}

test "picking up a block stops the swapping" {
  tab = open_sample()
  tab.click("Keep swapping")
  tab.press_in("Move Name", "space")
  saved = saved_project(tab)
  wait(2s)
  expect saved_project(tab) == saved and tab.is_visible("Keep swapping")
}

test "nothing is swapped once an edit of any kind has begun" {
  set_time_limit(240s)
  tab = open_sample()
  tab.click("Keep swapping")
  match each("Add a block", "Change the weights", "Record a call", "Move Name", "a drag") {
    "a drag" => {
      tab.point_at("Move Name", 5.0, 5.0)
      tab.pointer_down()
      tab.point_at(css("#desktop"), 100.0, 200.0)
    }
    control => tab.click(control)
  }

  saved = saved_project(tab)
  wait(1s)
  expect saved != sample_project() and saved_project(tab) == saved
}

test "opening a pane's menu stops the swapping, so the tab that was open is the one deleted" {
  set_time_limit(120s)
  tab = start_swapping()
  tab.click("Bottom right pane’s menu")
  wait(3s)
  expect effort_shown(tab) == "9 min 26 s"
  tab.click("Delete this tab")
  expect tabs_in(tab, 2) == ["Repairs"] and tabs_in(tab, 0) == ["Customer", "Billing", "Service"]
  tab.click("Undo")
  expect effort_shown(tab) == "9 min 26 s"
  tab.click("Undo")
  expect effort_shown(tab) == "11 min 47 s"
}

test "leaving “Arrange” stops the swapping" {
  set_time_limit(120s)
  tab = start_swapping()
  tab.click("Compare and export")
  wait(3s)
  expect tab.texts(css(".standing strong")) == ["9 min 26 s", "8 min 24 s"]
}

test "typing a count stops the swapping" {
  set_time_limit(120s)
  tab = start_swapping()
  tab.type("Times a day for Moving house", "50")
  wait(3s)
  expect effort_shown(tab) == "9 min 26 s"
  tab.press("enter")
  expect effort_shown(tab) == "13 min 46 s"
}

// Expects that the swapping has stopped, and then takes its swap back and starts it again.
fn expect_stopped(tab: BrowserTab, cause: Str) {
  wait(1s)
  expect "{cause}: {effort_shown(tab)}" == "{cause}: 9 min 26 s"
  click_each(tab, ["Undo", "Keep swapping"])
}

test "every menu on the page stops it, however it's opened and however soon it's closed" {
  set_time_limit(360s)
  key = each("", "enter", "down")
  tab = start_swapping()
  menus = [
    "Project", "Layout: Today’s screen", "Desktop size", "Panes", "Left pane’s menu",
    "Top right pane’s menu", "Bottom right pane’s menu",
  ]
  expect tab.count(css("[aria-haspopup=menu]")) == menus.size
  for menu in menus {
    if key == "" { tab.click(menu) } else { tab.press_in(menu, key) }
    expect tab.count(css("[role=menu]")) == 1
    tab.press("escape")
    expect_stopped(tab, menu)
  }
}

test "so does any typing of a count, and the shortest look at the comparison" {
  set_time_limit(240s)
  tab = start_swapping()
  for text in ["5", "", "lots"] {
    tab.type("Times a day for Moving house", text)
    expect_stopped(tab, "typing “{text}”")
  }

  click_each(tab, ["Compare and export", "Arrange"])
  expect_stopped(tab, "the comparison")
}

test "the shortest look at a dialog or a recording stops it, as does typing the count that's saved" {
  set_time_limit(240s)
  tab = start_swapping()
  for clicks in ["How it works/Close", "Add a block/Cancel", "Record a call/Cancel"] {
    click_each(tab, clicks.split('/').list())
    expect_stopped(tab, clicks)
  }

  tab.type("Times a day for Moving house", "05")
  expect_stopped(tab, "typing “05”")
}

test "looking at a tab or a call doesn't stop it, and nor does a menu that was open before" {
  set_time_limit(120s)
  tab = open_on_laptop()
  click_each(tab, ["Panes", "Keep swapping", "Arrange", "Service", "Moving house"])
  wait(1s)
  expect tab.is_visible("Stop swapping")
}

test "a refused count that was typed before doesn't stop it" {
  set_time_limit(120s)
  tab = open_on_laptop()
  var theirs = sample_project()
  theirs.rename_layout("Theirs")
  save_elsewhere(tab, theirs, is_heard: false)
  tab.type("Times a day for Moving house", "50")
  tab.press("tab")
  tab.click("Keep swapping")
  wait(1s)
  expect tab.value(css("input.unsaved")) == "50" and tab.is_visible("Stop swapping")
}

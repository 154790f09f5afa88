import test_tabs { css, open_tab }
import ./pages {
  blocks_in, click_each, open_project, open_small, requiring, small_project, tabs_in,
}
import ./rules/projects { Project, read_project }

with test_tabs

test "a first visit opens the sample" {
  expect tabs_in(open_tab("/"), 0) == ["Customer", "Billing", "Service"]
}

test "each pane shows the blocks of its open tab" {
  tab = open_small()
  expect blocks_in(tab, 0) == ["Name", "History", "Notes"]
  tab.click("More")
  expect blocks_in(tab, 0) == ["Balance"] and blocks_in(tab, 1) == ["Save"]
}

test "the help opens and closes" {
  tab = open_small()
  tab.click("How it works")
  expect tab.is_visible("What’s counted")
  tab.click("Close")
  expect not tab.is_visible("What’s counted")
}

test "both sections fit a phone" {
  tab = open_tab("/")
  tab.resize(390, 800)
  for name in ["Arrange", "Compare and export"] {
    tab.click(name)
    expect not tab.overflows_horizontally(css("html"))
    expect not tab.overflows_horizontally(css(".section"))
  }
}

test "random use of two browser tabs never panics, or saves what can't be read" {
  set_time_limit(480s)
  (one, other) = (open_small(), open_tab("/"))
  for _ in 0..6 {
    one.run_random_steps(30)
    other.run_random_steps(10)
    expect read_project(one.stored(:unsent, "project") else "") is not none
  }
}

test "an empty project leads from its first block to its first call" {
  tab = open_project(Project.blank())
  expect tab.is_disabled("Record a call")
  tab.click("New block on Actions")
  tab.type("Label", "Hang up")
  click_each(tab, ["Done", "Record a call", "Use Hang up", "Save call"])

  // The pointer goes from (400, 300) to (600, 60).
  expect blocks_in(tab, 1) == ["Hang up"] and tab.is_visible("3,120 px of travel")
}

test "the browser asks before the page is left, just when some work isn't saved" {
  set_time_limit(120s)
  (clicks, is_storage_full, is_asked) = each(
    ("Edit this call/Remove step 1", false, true),
    ("Edit this call/Remove step 1/Save call", false, false),
    ("Record a call/Cancel", false, false),
    ("Edit Name/Action button", false, true),
    ("Edit Name/Action button/Done", false, false),
    ("How it works", false, false),
    ("Try a copy", false, false),
    ("Try a copy", true, true),
  )
  tab = open_small()
  tab.set_storage_full(is_storage_full)
  click_each(tab, clicks.split('/').list())
  tab.reload()
  expect tab.browser_messages().has("Leave site?") == is_asked
}

test "the help has every tooltip that the keyboard can't reach" {
  tab = open_project(requiring(small_project(), [:in_sight(1), :together("Pair", [1, 3])]))
  click_each(tab, ["Pin Name", "Delete History", "How it works"])
  explained = tab.texts(css("dialog :is(dt, b)")).map(term => ":not([data-tip='{term}'])").join("")
  expect tab.count(css("#trend")) == 1 and tab.count(css("[data-tip]:not(button){explained}")) == 0
}

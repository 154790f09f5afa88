import test_tabs { css, open_tab }
import ./pages {
  blocks_in, click_each, effort_shown, open_project, open_small, requiring, small_project, tabs_in,
}
import ./rules/projects { Project, read_project }
import ./views/suggestions { offers, swap_to_the_end }

with test_tabs

test "a first visit opens the sample" {
  expect tabs_in(open_tab("/"), 0) == ["Customer", "Billing", "Service"]
}

test "README.md's example runs as shown" {
  set_time_limit(240s)
  tab = open_tab("/")
  tab.resize(1366, 768)
  expect tab.texts(css("#layout-name")) == ["Today’s screen"] and effort_shown(tab) == "11 min 47 s"
  expect tab.texts(css(".amount"))
    == ["195 tab changes", "210 rows scrolled", "287,118 px of travel"]

  tab.click("Record a call")
  click_each(tab, ["Use Name", "Use Security question", "Billing", "Use Balance", "Use Wrap up"])
  tab.type("Name of the call", "Check a balance")
  tab.type("Times a day", "20")
  tab.click("Save call")
  expect effort_shown(tab) == "13 min 17 s"

  click_each(tab, ["Try a copy", "Add a requirement"])
  tab.type("Block", "Greeting script")
  tab.click("Done")
  expect offers(tab)[0] == "Account ⇄ Security question: 2 min 53 s"
  tab.click("Swap Account with Security question")
  expect effort_shown(tab) == "10 min 24 s"
  swap_to_the_end(tab)
  expect effort_shown(tab) == "3 min 54 s"

  tab.click("Compare and export")
  expect tab.texts(css(".layout-cards :is(h3, strong)"))
    == ["Today’s screen", "13 min 17 s", "Two long lists", "9 min 30 s", "Idea", "3 min 54 s"]
  click_each(tab, ["Export the best", "Export Idea", "Breakdown, as a spreadsheet"])
  expect tab.downloads().map(file => file.name) == ["Idea.html", "Idea.csv"]
  expect tab.downloads()[1].text().lines().last() == "Whole day,125,28,0,133277,233.52,In all"
}

test "each pane shows the blocks of its open tab" {
  tab = open_small()
  expect blocks_in(tab, 0) == ["Name", "History", "Notes"]
  tab.click("More")
  expect blocks_in(tab, 0) == ["Balance"] and blocks_in(tab, 1) == ["Save"]
}

test "the help opens and closes" {
  tab = open_small()
  tab.click("How it works")
  expect tab.is_visible("What’s counted")
  tab.click("Close")
  expect not tab.is_visible("What’s counted")
}

test "both sections fit a phone" {
  tab = open_tab("/")
  tab.resize(390, 800)
  for name in ["Arrange", "Compare and export"] {
    tab.click(name)
    expect not tab.overflows_horizontally(css("html"))
    expect not tab.overflows_horizontally(css(".section"))
  }
}

test "random use of two browser tabs never panics, or saves what can't be read" {
  set_time_limit(480s)
  (one, other) = (open_small(), open_tab("/"))
  for _ in 0..6 {
    one.run_random_steps(30)
    other.run_random_steps(10)
    expect read_project(one.stored(:unsent, "project") else "") is not none
  }
}

test "an empty project leads from its first block to its first call" {
  tab = open_project(Project.blank())
  expect tab.is_disabled("Record a call")
  tab.click("New block on Actions")
  tab.type("Label", "Hang up")
  click_each(tab, ["Done", "Record a call", "Use Hang up", "Save call"])

  // The pointer goes from (400, 300) to (600, 60).
  expect blocks_in(tab, 1) == ["Hang up"] and tab.is_visible("3,120 px of travel")
}

test "the browser asks before the page is left, just when some work isn't saved" {
  set_time_limit(120s)
  (clicks, is_storage_full, is_asked) = each(
    ("Edit this call/Remove step 1", false, true),
    ("Edit this call/Remove step 1/Save call", false, false),
    ("Record a call/Cancel", false, false),
    ("Edit Name/Action button", false, true),
    ("Edit Name/Action button/Done", false, false),
    ("How it works", false, false),
    ("Try a copy", false, false),
    ("Try a copy", true, true),
  )
  tab = open_small()
  tab.set_storage_full(is_storage_full)
  click_each(tab, clicks.split('/').list())
  tab.reload()
  expect tab.browser_messages().has("Leave site?") == is_asked
}

test "the help has every tooltip that the keyboard can't reach" {
  tab = open_project(requiring(small_project(), [:in_sight(1), :together("Pair", [1, 3])]))
  click_each(tab, ["Pin Name", "Delete History", "How it works"])
  explained = tab.texts(css("dialog :is(dt, b)")).map(term => ":not([data-tip='{term}'])").join("")
  expect tab.count(css("#trend")) == 1 and tab.count(css("[data-tip]:not(button){explained}")) == 0
}

import test_tabs { css }
import ../pages {
  click_each, effort_shown, group, in_sight, open_project, open_sample_with, open_small, verdicts,
}
import ../rules/projects { Project }

with test_tabs

test "the day's effort is broken down by part and by call" {
  tab = open_small()
  expect effort_shown(tab) == "3 min 51 s"
  expect tab.texts(css("#average")) == ["2.1 s a call, over 110 calls"]
  expect tab.texts(css(".amount")) == ["100 tab changes", "20 rows scrolled", "71,230 px of travel"]
  expect tab.texts(css(".parts b")) == ["2 min 0 s", "4.0 s", "1 min 47 s"]
  expect tab.texts(css(".call .count")) == ["1", "0", "643", "0", "2", "693"]
  expect tab.texts(css(".call .time")) == ["2.2 s", "1.4 s"]
}

test "the bar's stretches are in proportion" {
  tab = open_small()
  whole = tab.bounding_box(css(".results .effort-bar")).width
  stretches = tab.bounding_boxes(css(".results .effort-bar span"))
  expect stretches.map(box => (100.0 * box.width / whole).round()) == [52.0, 2.0, 46.0]
}

test "how common a call is changes its weight, and is saved" {
  tab = open_small()
  tab.type("Times a day for Check", "10")
  tab.press("enter")
  expect effort_shown(tab) == "36.0 s"
  tab.reload()
  expect effort_shown(tab) == "36.0 s"
}

test "a count that makes no sense is refused" {
  tab = open_small()
  tab.type("Times a day for Check", each("0", "-3", "lots", "", "10000"))
  tab.press("tab")
  expect effort_shown(tab) == "3 min 51 s" and tab.value("Times a day for Check") == "100"
}

test "a project with no calls takes no effort" {
  tab = open_project(Project.blank())
  expect effort_shown(tab) == "0.0 s" and tab.count(css("#average")) == 0
}

test "each call's bar is drawn against the longest call" {
  tab = open_small()
  whole = tab.bounding_box(css(".call:first-child .effort-bar")).width
  stretches = tab.bounding_boxes(css(".call .effort-bar [data-part=pointer]"))
  expect stretches.map(box => (100.0 * box.width / whole).round()) == [45.0, 48.0]
}

test "a requirement that an edit breaks is counted under the effort, in a laptop's window" {
  tab = open_sample_with([in_sight("Name"), in_sight("Marketing consent")])
  tab.resize(1366, 768)
  expect verdicts(tab) == ["Met.", "Met."] and tab.count(css("#broken-count")) == 0
  tab.click("Delete Marketing consent")
  expect tab.texts(css("#broken-count")) == ["This layout breaks 1 requirement."]
  (effort, warning) = (tab.bounding_box(css("#effort")), tab.bounding_box(css("#broken-count")))
  expect 0.0 < effort.y < warning.y and warning.y + warning.height < 768.0
  tab.click("Undo")
  expect tab.count(css("#broken-count")) == 0
}

test "the count is of the requirements that the open layout breaks" {
  tab = open_sample_with([
    in_sight("Name"),
    in_sight("Call notes"),
    group("Apart", ["Email", "Balance"]),
  ])
  expect tab.texts(css("#broken-count")) == ["This layout breaks 2 requirements."]
  click_each(tab, ["Layout: Today’s screen", "Two long lists"])
  expect tab.texts(css("#broken-count")) == ["This layout breaks 1 requirement."]
}

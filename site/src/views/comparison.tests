import test_tabs { css }
import ../pages { blocks_in, click_each, open_project, open_small, three_layouts }
import ../rules/projects { Project }

with test_tabs

test "the best layout is the cheapest that can take every call" {
  tab = open_project(three_layouts())
  tab.click("Compare and export")
  expect tab.texts(css(".card strong")) == ["3 min 51 s", "14.4 s", "1 min 45 s"]
  expect tab.texts(css(".card .badge")) == ["2 min 6 s more", "1 impossible call", "Best"]
  expect tab.has_text(css("#verdict"), "“Better” takes every call")
  tab.click("Arrange Better")
  expect blocks_in(tab, 1) == ["Save", "Balance"]
}

test "the tables have each layout's totals, and each call's time" {
  tab = open_project(three_layouts())
  tab.click("Compare and export")
  expect tab.texts(css(".totals td")).chunks(6).map(cells => cells.join(" | ")) == [
    "Small | 100 | 20 | 71,230 | 0 | 3 min 51 s",
    "Broken | 0 | 20 | 6,930 | 1 | 14.4 s",
    "Better | 0 | 20 | 67,230 | 0 | 1 min 45 s",
  ]
  expect tab.texts(css(".call-time")) == ["2.2 s", "Impossible", "0.9 s", "1.4 s", "1.4 s", "1.4 s"]
  expect tab.texts(css(".call-time.success")) == ["0.9 s", "1.4 s", "1.4 s", "1.4 s"]
}

test "no layout is the best if none can take every call, or if there are no calls" {
  tab = open_small()
  click_each(tab, ["Delete Save", "Compare and export"])
  expect tab.is_visible("No layout can take every call, so none is the best.")
  blank = open_project(Project.blank())
  blank.click("Compare and export")
  expect blank.count(css(".card")) == 1 and not blank.is_visible("Best")
}

test "a layout or a call can go while it's being compared" {
  tab = open_small()
  click_each(tab, ["Try a copy", "Delete this call", "Undo", "Compare and export"])
  expect tab.texts(css(".card .badge")) == ["Best", "Just as good"]
  tab.click("Redo")
  expect tab.texts(css(".call-time")) == ["1.4 s", "1.4 s"]
  click_each(tab, ["Undo", "Undo"])
  expect tab.texts(css(".call-time")) == ["2.2 s", "1.4 s"]
}

test "each thumbnail is of its own layout" {
  tab = open_project(three_layouts())
  tab.click("Compare and export")
  labels = [1, 2, 3].map(card => tab.texts(css(".card:nth-child({card}) text")))
  expect labels.map(shown => shown.has("Balance")) == [false, false, true]
}

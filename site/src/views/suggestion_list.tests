import test_tabs { BrowserTab, becomes_true, css, wait }
import ../pages {
  blocks_in, effort_shown, large_project, open_project, open_small, saved_project, small_project,
}
import ../rules/effort { Costs }
import ../rules/sample { sample_project }

with test_tabs

// Only tab changes count here, at a second each.
fn open_counting_tabs() -> BrowserTab {
  var project = small_project()
  project.set_costs(Costs { tab_change: 1000, row_scrolled: 0, thousand_pixels: 0 })
  open_project(project)
}

test "a swap saves what it said it would" {
  tab = open_counting_tabs()
  expect tab.texts(css(".pair")) == ["History ⇄ Balance"]
  expect tab.texts(css(".saving")) == ["Saves 1 min 40 s a day"]
  expect tab.texts(css(".suggestion [data-part=tabs]")) == ["−100"]
  tab.click("Swap History with Balance")
  expect blocks_in(tab, 0) == ["Name", "Balance", "Notes"]
  expect effort_shown(tab) == "0.0 s" and tab.texts(css("#trend")) == ["1 min 40 s less"]
  tab.click("Undo")
  expect tab.count(css("#trend")) == 0
}

test "making a call impossible isn't shown as a saving" {
  tab = open_small()
  tab.click("Delete Name")
  expect tab.count(css("#trend")) == 0
}

test "pointing at a swap marks its blocks and their tabs" {
  tab = open_counting_tabs()
  tab.hover("Swap History with Balance")
  expect tab.texts(css(".face.marked .block-name")) == ["History"]
  expect tab.texts(css(".tab-name.marked")) == ["Main", "More"]
}

test "swapping goes on until none helps, and is undone in one step" {
  tab = open_small()
  tab.click("Keep swapping")
  wait(10s)
  expect tab.has_text(css("#suggestions"), "No single swap lowers the effort.")
  tab.click("Undo")
  expect effort_shown(tab) == "3 min 51 s" and tab.is_disabled("Undo")
}

test "Undo stops the swapping" {
  tab = open_small()
  tab.click("Keep swapping")
  tab.click("Undo")
  wait(10s)
  expect effort_shown(tab) == "3 min 51 s"
}

test "a long search offers nothing from before the edit" {
  set_time_limit(240s)
  tab = open_project(large_project())
  expect becomes_true(10s, () => tab.count(css(".suggestion")) == 4)
  tab.click("Delete History")
  expect tab.is_visible("Trying every swap…") and tab.count(css(".suggestion")) == 0
  expect becomes_true(10s, () => tab.count(css(".suggestion")) == 4)
}

test "nor does it offer anything from before a call became more common" {
  set_time_limit(240s)
  tab = open_project(large_project())
  expect becomes_true(10s, () => tab.count(css(".suggestion")) == 4)
  tab.type("Times a day for Note", "500")
  tab.press("enter")
  expect tab.is_visible("Trying every swap…") and tab.count(css(".suggestion")) == 0
}

// A swap that helps with the divider where it's being held may not help where it's saved.
test "dragging a divider stops the swapping" {
  tab = open_project(sample_project())
  tab.click("Keep swapping")
  tab.point_at("First column’s width", 3.0, 200.0)
  tab.pointer_down()
  tab.point_at(css("#desktop"), 100.0, 200.0)
  saved = saved_project(tab)
  wait(2s)
  expect saved_project(tab) == saved and tab.is_visible("Keep swapping")
}

test "picking up a block stops the swapping" {
  tab = open_project(sample_project())
  tab.click("Keep swapping")
  tab.press_in("Move Name", "space")
  saved = saved_project(tab)
  wait(2s)
  expect saved_project(tab) == saved and tab.is_visible("Keep swapping")
}

test "nothing is swapped once an edit of any kind has begun" {
  set_time_limit(240s)
  tab = open_project(sample_project())
  tab.click("Keep swapping")
  match each("Add a block", "Change the weights", "Record a call", "Move Name", "a drag") {
    "a drag" => {
      tab.point_at("Move Name", 5.0, 5.0)
      tab.pointer_down()
      tab.point_at(css("#desktop"), 100.0, 200.0)
    }
    control => tab.click(control)
  }

  saved = saved_project(tab)
  wait(1s)
  expect saved != sample_project() and saved_project(tab) == saved
}

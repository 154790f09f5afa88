import test_tabs { BrowserTab, becomes_true, css, wait }
import ../pages {
  blocks_in, click_each, effort_shown, large_project, open_project, open_sample, open_small,
  saved_project, small_project,
}
import ../rules/effort { Costs }
import ../rules/sample { sample_project }

with test_tabs

// Only tab changes count here, at a second each.
fn open_counting_tabs() -> BrowserTab {
  var project = small_project()
  project.set_costs(Costs { tab_change: 1000, row_scrolled: 0, thousand_pixels: 0 })
  open_project(project)
}

test "a swap saves what it said it would" {
  tab = open_counting_tabs()
  expect tab.texts(css(".pair")) == ["History ⇄ Balance"]
  expect tab.texts(css(".saving")) == ["Saves 1 min 40 s a day"]
  expect tab.texts(css(".suggestion [data-part=tabs]")) == ["−100"]
  tab.click("Swap History with Balance")
  expect blocks_in(tab, 0) == ["Name", "Balance", "Notes"]
  expect effort_shown(tab) == "0.0 s" and tab.texts(css("#trend")) == ["1 min 40 s less"]
  tab.click("Undo")
  expect tab.count(css("#trend")) == 0
}

test "making a call impossible isn't shown as a saving" {
  tab = open_small()
  tab.click("Delete Name")
  expect tab.count(css("#trend")) == 0
}

test "pointing at a swap marks its blocks and their tabs" {
  tab = open_counting_tabs()
  tab.hover("Swap History with Balance")
  expect tab.texts(css(".face.marked .block-name")) == ["History"]
  expect tab.texts(css(".tab-name.marked")) == ["Main", "More"]
}

test "swapping goes on until none helps, and is undone in one step" {
  tab = open_small()
  tab.click("Keep swapping")
  wait(10s)
  expect tab.has_text(css("#suggestions"), "No single swap lowers the effort.")
  tab.click("Undo")
  expect effort_shown(tab) == "3 min 51 s" and tab.is_disabled("Undo")
}

test "Undo stops the swapping" {
  tab = open_small()
  tab.click("Keep swapping")
  tab.click("Undo")
  wait(10s)
  expect effort_shown(tab) == "3 min 51 s"
}

test "a long search offers nothing from before the edit" {
  set_time_limit(240s)
  tab = open_project(large_project())
  expect becomes_true(10s, () => tab.count(css(".suggestion")) == 4)
  click_each(tab, ["Panes", "One pane"])
  expect tab.is_visible("Trying every swap…") and tab.count(css(".suggestion")) == 0
  expect becomes_true(10s, () => tab.count(css(".suggestion")) == 4)
  tab.click("Delete History")
  expect tab.is_visible("Missing from this layout: History.") and tab.count(css(".suggestion")) == 0
}

test "nor does it offer anything from before a call became more common" {
  set_time_limit(240s)
  tab = open_project(large_project())
  expect becomes_true(10s, () => tab.count(css(".suggestion")) == 4)
  tab.type("Times a day for Note", "500")
  tab.press("enter")
  expect tab.is_visible("Trying every swap…") and tab.count(css(".suggestion")) == 0
}

// A swap that helps with the divider where it's being held may not help where it's saved.
test "dragging a divider stops the swapping" {
  tab = open_sample()
  tab.click("Keep swapping")
  tab.point_at("First column’s width", 3.0, 200.0)
  tab.pointer_down()
  tab.point_at(css("#desktop"), 100.0, 200.0)
  saved = saved_project(tab)
  wait(2s)
  expect saved_project(tab) == saved and tab.is_visible("Keep swapping")
}

test "picking up a block stops the swapping" {
  tab = open_sample()
  tab.click("Keep swapping")
  tab.press_in("Move Name", "space")
  saved = saved_project(tab)
  wait(2s)
  expect saved_project(tab) == saved and tab.is_visible("Keep swapping")
}

test "nothing is swapped once an edit of any kind has begun" {
  set_time_limit(240s)
  tab = open_sample()
  tab.click("Keep swapping")
  match each("Add a block", "Change the weights", "Record a call", "Move Name", "a drag") {
    "a drag" => {
      tab.point_at("Move Name", 5.0, 5.0)
      tab.pointer_down()
      tab.point_at(css("#desktop"), 100.0, 200.0)
    }
    control => tab.click(control)
  }

  saved = saved_project(tab)
  wait(1s)
  expect saved != sample_project() and saved_project(tab) == saved
}

fn first_offer(tab: BrowserTab) -> Text {
  _ = becomes_true(10s, () => tab.count(css(".suggestion")) > 0)
  "{tab.texts(css(".pair"))[0]}: {tab.texts(css(".saving"))[0]}"
}

// Expects that nothing is offered, and that the panel says only why.
fn expect_held_back(tab: BrowserTab, missing: Str) {
  wait(1s)
  expect tab.count(css(".suggestion")) == 0 and not tab.is_visible("Keep swapping")
  expect tab.texts(css("#suggestions p")) == [
    "No swap is offered while a call is impossible, since a swap has to be tried on every call.",
    "Missing from this layout: {missing}.",
    "Put back what’s missing, or edit or delete the calls that need it.",
  ]
}

test "no swap is offered until the block that calls need is back" {
  tab = open_sample()
  tab.click("Delete Call notes")
  expect effort_shown(tab) == "1 min 12 s" and tab.is_visible("This leaves out 4 impossible calls.")
  expect_held_back(tab, "Call notes")
  tab.click("Undo")
  expect first_offer(tab) == "Account ⇄ Security question: Saves 2 min 21 s a day"
  expect effort_shown(tab) == "11 min 47 s" and tab.count(css(".suggestion")) == 4
  expect tab.is_visible("Keep swapping")
}

test "each missing block is named once, even if no call is possible" {
  tab = open_sample()
  click_each(tab, ["Delete Wrap up", "Delete Email"])
  expect_held_back(tab, "Email, Wrap up")
}

test "a deleted block that no call needs holds nothing back, and isn't named" {
  tab = open_sample()
  tab.click("Delete Marketing consent")
  expect first_offer(tab) == "Account ⇄ Security question: Saves 2 min 4 s a day"
  expect effort_shown(tab) == "11 min 25 s"
  tab.click("Delete Call notes")
  expect_held_back(tab, "Call notes")
}

test "a missing block holds back only its own layout, and only while a call needs it" {
  tab = open_sample()
  click_each(tab, ["Repairs", "Delete Book engineer"])
  expect_held_back(tab, "Book engineer")
  click_each(tab, ["Layout: Today’s screen", "Two long lists"])
  expect first_offer(tab) == "Contact history ⇄ Book engineer: Saves 2 min 4 s a day"
  click_each(tab, ["Layout: Two long lists", "Today’s screen", "Moving house", "Delete this call"])
  expect first_offer(tab) == "Address ⇄ Security question: Saves 2 min 17 s a day"
  expect effort_shown(tab) == "11 min 10 s"
}

import test_tabs { css }
import ../pages { click_each, effort_shown, open_small, tabs_in }

with test_tabs

test "fewer panes mean more tab changes, and a new pane gets a tab" {
  tab = open_small()
  click_each(tab, ["Panes", "One pane"])
  expect tabs_in(tab, 0) == ["Main", "More", "Actions"] and tab.is_visible("210 tab changes")
  click_each(tab, ["Panes", "Top and bottom"])
  expect tabs_in(tab, 1) == ["Untitled"]
}

test "a taller desktop needs no scrolling" {
  tab = open_small()
  click_each(tab, ["Desktop size", "800 × 600"])
  expect tab.is_visible("0 rows scrolled")
}

test "a divider's drag is one step, which Escape cancels" {
  tab = open_small()
  whole = tab.bounding_box(css("#desktop")).width
  tab.point_at("First column’s width", 3.0, 200.0)
  tab.pointer_down()
  for share in [0.6, 0.75] { tab.point_at(css("#desktop"), whole * share, 200.0) }

  // The left pane's middle is now at 240, which is 197 pixels from where the pointer starts.
  expect tab.texts(css(".step .count"))[0] == "197"
  is_canceled = each(false, true)
  if is_canceled { tab.press("escape") }
  tab.pointer_up()
  if not is_canceled { tab.click("Undo") }
  expect effort_shown(tab) == "3 min 51 s" and tab.is_disabled("Undo")
}

test "an arrow key moves a divider by one row" {
  tab = open_small()
  click_each(tab, ["Panes", "Top and bottom"])
  expect tab.is_visible("80 rows scrolled")
  tab.press_in("Top pane’s height", "down")
  expect tab.is_visible("70 rows scrolled")
}

test "each weight applies to its own count" {
  tab = open_small()
  tab.click("Change the weights")
  tab.type("A tab change", "100")
  tab.type("A row of scrolling", "1000")
  tab.type("1,000 pixels of pointer travel", "0")
  tab.click("Done")
  expect tab.texts(css(".parts b")) == ["10.0 s", "20.0 s", "0.0 s"]
}

test "a drag leaves nothing behind if Undo takes its divider away" {
  tab = open_small()
  click_each(tab, ["Panes", "Three columns"])
  tab.point_at("Second column’s width", 3.0, 200.0)
  tab.pointer_down()
  tab.point_at(css("#desktop"), 560.0, 200.0)
  tab.press("ctrl+z")
  tab.pointer_up()
  expect effort_shown(tab) == "3 min 51 s" and tab.is_disabled("Undo")
}

test "the second of three columns is resized without the first" {
  tab = open_small()
  click_each(tab, ["Panes", "Three columns"])
  for _ in 0..2 { tab.press_in("Second column’s width", "right") }
  dividers = ["First column’s width", "Second column’s width"]
  expect dividers.map(name => tab.attribute(name, "aria-valuenow")) == ["211", "480"]
}

test "splitting the left column leaves the right one's tabs where they are" {
  tab = open_small()
  click_each(tab, ["Panes", "Split on the left"])
  expect tabs_in(tab, 1) == ["Untitled"] and tabs_in(tab, 2) == ["Actions"]
}

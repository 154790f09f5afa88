// Where a dragged block lands, by where the pointer is when it's let go.
import test_tabs { BrowserTab, css, wait }
import ../pages { blocks_in, effort_shown, open_on_laptop, saved_project }
import ../rules/sample { sample_project }

with test_tabs

fn block(name: Str) -> Text { css(".block-name", text: name) }

// Takes a block straight to a point of the window, so that it crosses no title.
fn carry(tab: BrowserTab, name: Str, x: F64, y: F64) {
  tab.point_at(block(name), 25.0, 8.0)
  tab.pointer_down()
  tab.point_at(block(name), 15.0, 8.0)
  tab.point_at(css(".app"), x, y)
  wait(400ms)
}

fn drop_email(tab: BrowserTab, x: F64, y: F64) {
  carry(tab, "Email", x, y)
  tab.pointer_up()
}

test "a block that's let go on a pane's strip of tabs or its scroll bar lands in that pane" {
  set_time_limit(120s)
  tab = open_on_laptop()
  menu = tab.bounding_box("Bottom right pane’s menu")
  drop_email(tab, menu.x - 30.0, menu.y + menu.height / 2.0)
  expect blocks_in(tab, 2)[0] == "Email" and effort_shown(tab) == "11 min 10 s"
  tab.click("Undo")
  (pane, script) = (tab.bounding_box(css("#pane-1")), tab.bounding_box(block("Greeting script")))
  drop_email(tab, pane.x + pane.width - 2.0, script.y + 8.0)
  expect blocks_in(tab, 1) == ["Email", "Greeting script", "Call notes"]
}

test "a block that's let go off the desktop stays where it was, unless that's on the shelf" {
  set_time_limit(120s)
  tab = open_on_laptop()
  (call, effort) = (tab.bounding_box(css(".call.chosen")), tab.bounding_box(css("#effort")))
  desktop = tab.bounding_box(css("#desktop"))
  for (x, y) in [
    (call.x + 40.0, call.y + 20.0),
    (effort.x + 40.0, effort.y + 15.0),
    (desktop.x - 12.0, desktop.y + desktop.height + 10.0),
  ] {
    drop_email(tab, x, y)
    expect blocks_in(tab, 0)[2..4] == ["Address", "Email"] and effort_shown(tab) == "11 min 47 s"
    expect saved_project(tab) == sample_project() and tab.is_disabled("Undo")
  }

  shelf = tab.bounding_box(css("#shelf .tray"))
  drop_email(tab, shelf.x + 100.0, shelf.y + 30.0)
  expect tab.texts(css("#shelf .block-name")) == ["Email"]
  expect tab.texts(css(".impossible .call-name")) == ["Upgrade the plan"]
}

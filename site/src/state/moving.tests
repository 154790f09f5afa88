// Where a block lands when it's dragged, and then when it's moved by the keys or by clicks.
import test_tabs { BoundingBox, BrowserTab, css, wait }
import ../pages {
  blocks_in, effort_shown, open_on_laptop, open_small, sample_block, save_elsewhere, saved_project,
  small_project,
}
import ../rules/projects { Project }
import ../rules/sample { sample_project }

with test_tabs

const whole_page = css(".app")

fn block(name: Str) -> Text { css(".block-name", text: name) }

// Lifts a block and takes it straight to a point of `to`, so that it crosses no title.
fn carry(tab: BrowserTab, name: Str, to: Str, x: F64 = 20.0, y: F64 = 4.0) {
  tab.point_at(block(name), 25.0, 8.0)
  tab.pointer_down()
  tab.point_at(block(name), 15.0, 8.0)
  tab.point_at(to, x, y)
  wait(400ms)
}

test "a call follows a block that's dragged to another pane" {
  tab = open_small()
  tab.click("More")
  carry(tab, "Balance", block("Save"))
  tab.pointer_up()
  expect blocks_in(tab, 1) == ["Balance", "Save"]
  expect tab.texts(css(".call .count"))[..3] == ["0", "0", "{241 + 320 + 40}"]
}

test "a block can be dropped on a tab's title, in one step" {
  tab = open_small()
  carry(tab, "Save", block("History"))
  tab.point_at("More", 20.0, 10.0)
  tab.pointer_up()
  expect blocks_in(tab, 0) == ["Save", "Balance"]
  tab.click("Undo")
  expect blocks_in(tab, 1) == ["Save"] and tab.is_disabled("Undo")
}

test "a block can be carried through a tab's title into that tab" {
  tab = open_small()
  carry(tab, "Name", "More")
  tab.point_at(css("#pane-0"), 100.0, 300.0)
  wait(400ms)
  tab.pointer_up()
  expect blocks_in(tab, 0) == ["Balance", "Name"]
}

fn drop_email(tab: BrowserTab, x: F64, y: F64) {
  carry(tab, "Email", whole_page, x: x, y: y)
  tab.pointer_up()
}

test "a block that's let go on a pane's strip of tabs or its scroll bar lands in that pane" {
  set_time_limit(120s)
  tab = open_on_laptop()
  menu = tab.bounding_box("Bottom right pane’s menu")
  drop_email(tab, menu.x - 30.0, menu.y + menu.height / 2.0)
  expect blocks_in(tab, 2)[0] == "Email" and effort_shown(tab) == "11 min 10 s"
  tab.click("Undo")
  (pane, script) = (tab.bounding_box(css("#pane-1")), tab.bounding_box(block("Greeting script")))
  drop_email(tab, pane.x + pane.width - 2.0, script.y + 8.0)
  expect blocks_in(tab, 1) == ["Email", "Greeting script", "Call notes"]
}

test "a block that's let go off the desktop stays where it was, unless that's on the shelf" {
  set_time_limit(120s)
  tab = open_on_laptop()
  (call, effort) = (tab.bounding_box(css(".call.chosen")), tab.bounding_box(css("#effort")))
  desktop = tab.bounding_box(css("#desktop"))
  for (x, y) in [
    (call.x + 40.0, call.y + 20.0),
    (effort.x + 40.0, effort.y + 15.0),
    (desktop.x - 12.0, desktop.y + desktop.height + 10.0),
  ] {
    drop_email(tab, x, y)
    expect blocks_in(tab, 0)[2..4] == ["Address", "Email"] and effort_shown(tab) == "11 min 47 s"
    expect saved_project(tab) == sample_project() and tab.is_disabled("Undo")
  }

  shelf = tab.bounding_box(css("#shelf .tray"))
  drop_email(tab, shelf.x + 100.0, shelf.y + 30.0)
  expect tab.texts(css("#shelf .block-name")) == ["Email"]
  expect tab.texts(css(".impossible .call-name")) == ["Upgrade the plan"]
}

fn is_in(box: BoundingBox, x: F64, y: F64) -> Bool {
  box.x <= x < box.x + box.width and box.y <= y < box.y + box.height
}

// What letting go should make of the project, going only by what's drawn under the pointer.
fn after_drop(tab: BrowserTab, take project: Project, name: Str, x: F64, y: F64) -> Project {
  (id, layout) = (sample_block(name), copy project.layouts[0].layout)
  if is_in(tab.bounding_box(css("#shelf")), x, y) { project.arrange(it => it.delete(id)) }
  for drawn in layout.tabs {
    title = "[role=tab]:has(#tab-name-{drawn.id})"
    if is_in(tab.bounding_box(css(title)), x, y) {
      project.arrange(it => it.place_on_top(id, drawn.id))
      return project
    }
  }

  pane = tab.bounding_boxes(css(".pane")).find_where(box => is_in(box, x, y)) else return project
  open_name = tab.texts(css("#pane-{pane} [aria-selected=true]")).first() else return project
  open = layout.tabs.first_where(it => it.name == open_name) else panic("the layout has that tab")
  rows = tab.bounding_boxes(css("#rows-{open.id} .sortable-row:not(.lifted)"))
  others = layout.blocks_on(open.id).filter(it => it != id)
  before = others.get(rows.count(row => row.y + row.height / 2.0 < y))
  project.arrange(it => it.place(id, open.id, before: before))
  project
}

// Points just inside and outside each corner, and some that are level with the titles or the rows.
fn points_round(box: BoundingBox) -> List<(F64, F64)> {
  (left, right, top, bottom) = (box.x, box.x + box.width, box.y, box.y + box.height)
  [
    (left - 3.0, top - 3.0), (right + 3.0, bottom + 3.0), (left - 3.0, bottom + 3.0),
    (left + 2.0, top + 2.0), (right - 2.0, top + 2.0), (left + 2.0, bottom - 2.0),
    (right - 2.0, bottom - 2.0), (right - 40.0, top + 20.0), (right - 2.0, top + 70.0),
    (left + 90.0, top + 85.0),
  ]
}

fn lists_of(project: Project) -> List<List<Int>> {
  layout = project.layouts[0].layout
  layout.tabs.map(it => layout.blocks_on(it.id))
}

test "wherever a block is let go, it lands by what's under the pointer, or nothing changes" {
  set_time_limit(480s)

  // One block is short, one is tall, and one is on the shelf while a pane has no tab.
  name = each("Account", "Call notes", "Phone")
  var project = sample_project()
  if name == "Phone" {
    project.arrange(it => it.delete(sample_block(name)))
    project.arrange(it => it.move_tab(4, 0))
  }

  tab = open_on_laptop()
  save_elsewhere(tab, project)
  for (x, y) in tab.bounding_boxes(css(".pane, #shelf")).flat_map(box => points_round(box)) {
    tab.click("Customer")
    tab.scroll_by(css("#rows-1"), 0.0, -500.0)
    carry(tab, name, whole_page, x: x, y: y)
    expected = after_drop(tab, project, name, x, y)
    tab.pointer_up()
    expect (x, y, lists_of(saved_project(tab))) == (x, y, lists_of(expected))
    is_moved = lists_of(expected) != lists_of(project)
    expect tab.is_enabled("Undo") == is_moved
    if is_moved { tab.click("Undo") }
    expect saved_project(tab) == project
  }
}

test "the pane or the shelf that a block would land in is outlined, and no gap shows elsewhere" {
  set_time_limit(120s)
  tab = open_on_laptop()
  (outlined, gap) = (css(".target"), css(".sortable-gap"))
  carry(tab, "Email", whole_page, x: 800.0, y: 420.0)
  expect tab.attribute(outlined, "id") == "pane-2" and tab.is_visible(gap)
  tab.point_at(css("#effort"), 40.0, 15.0)
  expect tab.count(outlined) == 0 and not tab.is_visible(gap)
  tab.point_at(css("#shelf"), 100.0, 60.0)
  expect tab.count(css("#shelf .target")) == 1 and tab.is_visible(gap)
  tab.pointer_up()
  expect tab.count(outlined) == 0
}

test "Escape cancels a drag, even over a tab's title" {
  tab = open_small()
  carry(tab, "Name", "More")
  tab.press("escape")
  wait(100ms)
  tab.pointer_up()
  expect tab.is_disabled("Undo")
}

test "Escape cancels a drag, however soon the block is let go after it" {
  tab = open_on_laptop()
  title = tab.bounding_box("Billing")
  carry(tab, "Email", whole_page, x: title.x + 20.0, y: title.y + each(10.0, 100.0))
  tab.press("escape")
  tab.pointer_up()
  expect saved_project(tab) == sample_project()
}

test "a block that Undo takes away in the middle of a drag isn't dropped" {
  tab = open_small()
  tab.click("Add a block")
  tab.type("Label", "Extra")
  tab.click("Done")
  carry(tab, "Extra", each(Text("More"), block("Save")))
  tab.press("ctrl+z")
  tab.pointer_up()
  expect saved_project(tab) == small_project()
}

test "a finger's drag lands when that finger lifts, and not when another does" {
  set_time_limit(120s)
  tab = open_on_laptop()
  tab.finger_down(block("Email"), 25.0, 8.0)
  wait(1s)
  tab.finger_move(block("Transfer call"), 20.0, 2.0)
  wait(400ms)
  tab.finger_down(css("#shelf h2"), 20.0, 5.0, finger: 2)
  tab.finger_up(finger: 2)
  expect saved_project(tab) == sample_project()
  tab.finger_up()
  expect blocks_in(tab, 2).has("Email")
}

test "the keys carry a block to a tab that was shut" {
  tab = open_small()
  tab.press_in(css("#pane-0 li:first-child > button"), "space")
  tab.press("right")
  tab.press("space")
  expect blocks_in(tab, 0) == ["Name", "Balance"] and tab.is_enabled("Undo")
}

test "the keys carry a block past the last tab to the shelf, in one step" {
  set_time_limit(120s)
  tab = open_on_laptop()
  tab.press_in("Move Transfer call", "space")
  for key in ["right", "right", "space"] { tab.press(key) }
  expect tab.texts(css("#shelf .block-name")) == ["Transfer call"]
  expect effort_shown(tab) == "11 min 36 s"
  tab.click("Undo")
  expect effort_shown(tab) == "11 min 47 s" and tab.is_disabled("Undo")
}

test "a move by the keys is kept, though the mouse is on a tab's title" {
  tab = open_small()
  tab.press_in("Move Name", "space")
  tab.press("down")
  tab.point_at("Main", 20.0, 10.0)
  tab.press("space")
  expect blocks_in(tab, 0) == ["History", "Name", "Notes"]
}

test "a lifted block lands where the keys or a click put it, wherever the mouse has been" {
  set_time_limit(240s)
  tab = open_small()
  for (title, clicked_tab) in [("Main", 1), ("More", 2), ("Actions", 3)] {
    for is_clicked in [true, false] {
      tab.click("Main")
      tab.press_in("Move History", "space")
      tab.press("right")
      tab.point_at(title, 20.0, 10.0)
      if is_clicked { tab.click(title) } else { tab.press("space") }
      landed = saved_project(tab).layouts.first()?.layout.tab_of(2)
      expect landed == if is_clicked { clicked_tab } else { 2 }
      tab.click("Undo")
    }
  }
}

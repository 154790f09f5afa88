import test_tabs { BrowserTab, css, wait }
import ../pages { blocks_in, open_project, open_small }
import ../rules/frames { Desktop, Frame, Point }
import ../rules/replay { replay }
import ../rules/sample { sample_project }
import ../rules/screens { Screen }

with test_tabs

fn line_ends(tab: BrowserTab) -> List<Text> {
  List.filled_by(tab.count(css(".route > svg line")), at => {
    line = css(".route > svg line:nth-of-type({at + 1})")
    ["x1", "y1", "x2", "y2"].map(name => tab.attribute(line, name) else "?").join(" ")
  })
}

test "the route goes by way of the tab, and names the block that's out of sight" {
  tab = open_small()
  expect line_ends(tab) == ["320 240 160 60", "160 60 168 20", "168 20 160 60", "160 60 480 60"]
  expect tab.texts(css(".step-number")) == ["1", "2 Balance", "3"]
  expect tab.texts(css(".step .count")) == ["241", "1", "82", "320"]
  tab.click("More")
  expect tab.texts(css(".step-number")) == ["1 Name", "2", "3"]
  tab.click("Hide the route")
  expect tab.count(css(".step-number")) == 0
}

test "blocks say how often they're used, and panes how much is out of sight" {
  tab = open_small()
  expect tab.texts(css(".uses")) == ["100×", "10×", "110×"]
  expect tab.texts(css(".rows-below")) == ["↓ 2 more rows"]
}

test "at each step, the block is drawn just where the replay counted it to be" {
  tab = open_small()
  tab.click("Note")
  for step, (name, x, y) in [("Notes", 160.0, 400.0), ("Save", 480.0, 60.0)] {
    tab.click(css(".steps li:nth-child({step + 1}) button"))
    desktop = tab.bounding_box(css("#desktop"))
    face = tab.bounding_box(css("li:has([aria-label='Delete {name}']) .face"))
    scale = desktop.width / 640.0
    expect (face.x + face.width / 2.0 - desktop.x - x * scale).abs() < 1.0
    expect (face.y + face.height / 2.0 - desktop.y - y * scale).abs() < 1.0
    number = tab.bounding_boxes(css(".step-number"))[step]
    expect (number.x + number.width / 2.0 - desktop.x - x * scale).abs() < 1.0
    expect (number.y + number.height / 2.0 - desktop.y - y * scale).abs() < 1.0
  }
}

// Whether a point of the desktop is in the middle of an element, or of its top `rows` rows.
fn is_drawn_at(tab: BrowserTab, target: Str, point: Point, rows: Int, desktop: Desktop) -> Bool {
  (whole, box) = (tab.bounding_box(css("#desktop")), tab.bounding_box(css(target)))
  scale = whole.width / F64(desktop.width)
  (box.x + box.width / 2.0 - whole.x - F64(point.x) * scale).abs() < 1.0
    and (box.y - whole.y - F64(point.y - 20 * rows) * scale).abs() < 1.0
}

test "on other frames and desktops too, tabs and blocks are drawn where they're counted" {
  set_time_limit(240s)
  (frame, desktop) = each(
    (Frame.three_columns, Desktop.vga),
    (Frame.quarters, Desktop.xga),
    (Frame.split_left, Desktop.svga),
  )
  var project = sample_project()
  project.set_desktop(desktop)
  project.arrange(it => it.set_frame(frame))
  (workload, call) = (project.workload, project.workload.calls[2])
  screen = Screen(project.layouts[0].layout, workload.blocks, desktop)
  tab = open_project(project)
  tab.click(call.name)
  for step, move in replay(screen, call.steps) else panic("the sample has every block") {
    tab.click(css(".steps li:nth-child({step + 1}) button"))
    spot = move.spot
    row = "li:has([aria-label='Delete {workload.block(spot.block).name}'])"
    expect is_drawn_at(tab, row, move.target, min(spot.rows, spot.area.visible_rows()), desktop)
    expect is_drawn_at(tab, "[role=tab]:has(#tab-name-{spot.tab})", spot.tab_center, 1, desktop)
  }
}

test "a replay opens tabs as it goes, and puts them back at its end" {
  tab = open_small()
  tab.click("Replay")
  wait(2800ms)
  expect blocks_in(tab, 0) == ["Balance"]
  expect tab.texts(css(".step[aria-pressed=true] .step-name")) == ["2 Balance"]
  wait(5s)
  expect blocks_in(tab, 0) == ["Name", "History", "Notes"] and tab.is_enabled("Replay")
}

test "an edit stops a replay, and an impossible call can't be played" {
  tab = open_small()
  tab.click("Replay")
  expect tab.count(css("#agent-pointer")) == 1
  tab.click("Delete Save")
  wait(3s)
  expect tab.count(css("#agent-pointer")) == 0 and tab.is_disabled("Replay")
  expect tab.texts(css(".step:has(.danger) .step-name")) == ["3 Save"]
}

test "choosing a call shows the screen as that call finds it" {
  tab = open_small()
  tab.click("More")
  tab.click("Note")
  expect blocks_in(tab, 0) == ["Name", "History", "Notes"]
}

expect Point { x: 0, y: 0 }.distance_to(Point { x: -30, y: 40 }) == 50
expect Point { x: 0, y: 0 }.distance_to(Point { x: 1, y: 1 }) == 1
expect Point { x: 0, y: 0 }.distance_to(Point { x: 2, y: 2 }) == 3

test "stacked panes meet at a whole row" {
  expect Frame.split_right.areas(Splits { left: 40, top: 45 }, :svga) == [
    Area { x: 0, y: 0, width: 320, height: 600 },
    Area { x: 320, y: 0, width: 480, height: 280 },
    Area { x: 320, y: 280, width: 480, height: 320 },
  ]
}

fn are_apart(a: Area, b: Area) -> Bool {
  a.x + a.width <= b.x or b.x + b.width <= a.x or a.y + a.height <= b.y or b.y + b.height <= a.y
}

test "usable panes tile the desktop" (frame: Frame, splits: Splits, desktop: Desktop) {
  areas = frame.areas(splits, desktop)
  expect areas.size == frame.panes and frame.pane_names().size == frame.panes
  expect areas.sum(area => area.width * area.height) == desktop.width * desktop.height
  for i, area in areas {
    expect area.width >= 160 and area.visible_rows() >= 1
    expect areas[..i].all(other => are_apart(area, other))
  }
}

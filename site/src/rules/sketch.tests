import ./fixtures { small_layout, small_workload }

test "a sketch shows the first tabs, cut off at the bottom of their panes" {
  shapes = sketch(small_workload(), small_layout()).filter(shape => shape.look is :block(_))
  expect shapes.map(shape => "{shape.label} {shape.area.x} {shape.area.y} {shape.area.height}")
    == ["Name 8 43 34", "History 8 83 314", "Notes 8 403 74", "Save 328 43 34"]
}

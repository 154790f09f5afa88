// Blocks 1 and 2 are on tab 1, in the left pane, and block 3 is on tab 2, in the right.
fn two_tabs() -> Layout {
  var layout = Layout(:two_columns)
  (left, right) = (layout.add_tab("Left", 0), layout.add_tab("Right", 1))
  layout.place(1, left)
  layout.place(2, left)
  layout.place(3, right)
  layout
}

test "a block that's placed again moves" {
  var layout = two_tabs()
  layout.place(3, 1, before: 2)
  expect layout.blocks_on(1) == [1, 3, 2] and layout.blocks_on(2).is_empty()
  layout.place(1, 1)
  expect layout.blocks_on(1) == [3, 2, 1]
}

test "a block stays where it is if its new tab has gone" {
  var layout = two_tabs()
  layout.place(1, 9)
  expect layout == two_tabs()
}

test "a tab takes its blocks along, and can be put first" {
  var layout = two_tabs()
  layout.move_tab(1, 1)
  expect layout.first_tab(0) is none and layout.first_tab(1) == 2
  layout.move_tab(1, 1, is_first: true)
  expect layout.first_tab(1) == 1 and layout.blocks_on(1) == [1, 2]
}

test "deleting a tab deletes just its blocks" {
  var layout = two_tabs()
  layout.delete_tab(1)
  expect layout.placements == [Placement { block: 3, tab: 2 }]
}

test "a frame with fewer panes keeps every tab" {
  var layout = two_tabs()
  layout.set_frame(:single)
  expect layout.tabs_in(0).map(tab => tab.name) == ["Left", "Right"]
}

test "a saved layout is refused if a block is in it twice, or on a missing tab" {
  saved = json.encode(two_tabs())
  expect json.try_decode<Layout>(saved) == two_tabs()
  expect json.try_decode<Layout>(saved.replace(`"block":2`, `"block":1`)) is none
  expect json.try_decode<Layout>(saved.replace(`"tab":2`, `"tab":7`)) is none
}

fn pins(layout: Layout) -> List<BlockId> { [1, 2, 3].filter(block => layout.is_pinned(block)) }

test "a pin follows its block, and is saved" {
  var layout = two_tabs()
  layout.set_pins([1], true)
  match each(0..4) {
    0 => layout.place(1, 2)
    1 => layout.place_on_top(1, 2)
    2 => layout = layout.swapped(:blocks(1, 3))
    else => layout = json.try_decode<Layout>(json.encode(layout)) else panic("it reads back")
  }

  expect pins(layout) == [1]
}

test "a pin ends when its block leaves the layout" {
  var layout = two_tabs()
  layout.set_pins([1, 3], true)
  if each(true, false) { layout.delete(1) } else { layout.delete_tab(1) }
  layout.place(1, 2)
  expect pins(layout) == [3]
}

import ./fixtures { rearranged, small_blocks, small_layout }
import ./frames { Splits }

fn breach_of(requirement: Requirement, layout: Layout) -> Breach? {
  requirement.breach(layout, Screen(layout, small_blocks(), :vga))
}

test "a block is in sight if a first step takes no tab change and no scrolling" {
  expect [1, 2, 3, 4, 5].map(block => breach_of(:in_sight(block), small_layout()))
    == [none, none, :out_of_sight(false, 2), :out_of_sight(true, 0), none]
}

test "a block that ends on its pane's last row is in sight, and one a row lower isn't" {
  var layout = Layout(:stacked)
  tab = layout.add_tab("Top", 0)
  for block in [1, 3, 4] { layout.place(block, tab) }
  expect breach_of(:in_sight(3), layout) is none
  expect breach_of(:in_sight(4), layout) == :out_of_sight(false, 1)
}

test "a block that's taller than its pane is in sight only at the top" {
  var layout = small_layout()
  layout.set_frame(:stacked)
  layout.set_splits(Splits { top: 30 })
  expect breach_of(:in_sight(2), layout) == :out_of_sight(false, 1)
  layout.delete(1)
  expect breach_of(:in_sight(2), layout) is none
}

test "a group is together in any order, whatever is on other tabs" {
  // Name is placed after Balance and Save, but is next under Notes on its own tab.
  expect breach_of(:together("Pair", [1, 3]), rearranged([(1, 1)])) is none
  expect breach_of(:together("Pair", [1, 3]), small_layout()) == :split_by([2])
  expect breach_of(:together("Pair", [3, 4]), small_layout()) == :on_several_tabs
}

test "a layout that lacks a requirement's block breaks it" {
  var layout = small_layout()
  layout.delete(1)
  expect breach_of(:in_sight(1), layout) == :missing([1])
  expect breach_of(:together("Three", [1, 2, 3]), layout) == :missing([1])
}

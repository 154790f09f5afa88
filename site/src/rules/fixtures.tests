// A screen that's small enough to work out by hand. The desktop is 640 × 480, so each pane is 320
// wide and shows 11 rows, and the pointer starts at (320, 240).
//
//     | Main | More |        | Actions |
//     | 1 Name               | 5 Save
//     | 2 History (8 rows)   |
//     | 3 Notes (4 rows)     |           "More" has just 4 Balance.
import ./blocks { Block, Blocks }
import ./effort { Call, Workload }
import ./layouts { Layout }

pub fn small_blocks() -> Blocks {
  var all: Blocks = Map()
  all[1] = Block { name: "Name", kind: :field }
  all[2] = Block { name: "History", kind: :notes, rows: 8 }
  all[3] = Block { name: "Notes", kind: :notes, rows: 4 }
  all[4] = Block { name: "Balance", kind: :field }
  all[5] = Block { name: "Save", kind: :button }
  all
}

pub fn small_layout() -> Layout {
  var layout = Layout(:two_columns)
  main = layout.add_tab("Main", 0)
  more = layout.add_tab("More", 0)
  actions = layout.add_tab("Actions", 1)
  for block in 1..=3 { layout.place(block, main) }
  layout.place(4, more)
  layout.place(5, actions)
  layout
}

// "Check" takes a tab change and 241 + 41 + 41 + 320 pixels. "Note" takes two rows of scrolling and
// 226 + 467 pixels.
pub fn small_workload() -> Workload {
  calls = [
    Call { id: 1, name: "Check", per_day: 100, steps: [1, 4, 5] },
    Call { id: 2, name: "Note", per_day: 10, steps: [3, 5] },
  ]

  Workload { blocks: small_blocks(), calls, desktop: :vga }
}

pub type SmallId = Int where 1 <= it <= 5
pub type SmallTab = Int where 1 <= it <= 3

pub fn rearranged(moves: [(SmallId, SmallTab)]) -> Layout {
  var layout = small_layout()
  for (block, tab) in moves { layout.place(block, tab) }

  layout
}

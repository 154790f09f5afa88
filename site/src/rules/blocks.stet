// The things that an agent reads, fills in or presses.

pub type BlockId = Int

pub const max_block_rows = 8

pub type BlockRows = Int where 1 <= it <= max_block_rows, "A block is 1 to 8 rows high."

pub table Kind | label: Str       | usual_rows: BlockRows {
  field        | "Customer field" | 1
  notes        | "Notes"          | 3
  button       | "Action button"  | 1
}

// `example` is only drawn, so that the screen looks like the real one. `stamp` is a random number
// that a block gets as it comes into the project, to tell it from others that have had its id.
pub data Block { name: Text, kind: Kind, rows: BlockRows = 1, example: Text = "", stamp: Int = 0 }

pub type Blocks = Map<BlockId, Block>

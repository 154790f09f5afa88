// The things that an agent reads, fills in or presses.

pub type BlockId = Int

pub const max_block_rows = 8

pub type BlockRows = Int where 1 <= it <= max_block_rows, "A block is 1 to 8 rows high."

pub table Kind | label: Str       | usual_rows: BlockRows {
  field        | "Customer field" | 1
  notes        | "Notes"          | 3
  button       | "Action button"  | 1
}

// `example` is only drawn, so that the screen looks like the real one. `stamp` is a random number
// that a block gets as it comes into the project, to tell it from others that have had its id.
pub data Block { name: Text, kind: Kind, rows: BlockRows = 1, example: Text = "", stamp: Int = 0 }

pub type Blocks = Map<BlockId, Block>

// One very block, for whatever has to remember it while the project changes. An id alone won't do,
// since another browser tab can discard the block or replace the project, and the id is then
// reused. `stamp` is none if the block had already gone.
pub type BlockRef { pub readonly id: BlockId, stamp: Int? }

pub fn BlockRef.new(id: BlockId, known: Blocks) -> BlockRef {
  BlockRef { id, stamp: known.get(id)?.stamp }
}

pub fn BlockRef.is_in(self, known: Blocks) -> Bool {
  known.get(@id) is some(block) and block.stamp == @stamp
}

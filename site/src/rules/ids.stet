// Numbers new blocks, tabs and calls.

// Counts on from the largest id. A file may have the largest Int, and then this fills a gap.
pub fn unused_id(taken: [Int]) -> Int {
  claim not taken.has(result)

  var id = (taken.max() else 0).checked_add(1) else 1
  while taken.has(id) { id += 1 }

  id
}

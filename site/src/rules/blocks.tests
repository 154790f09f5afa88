import ./fixtures { small_blocks }

test "a reference outlasts an edit of its block, but isn't to another that gets its id" {
  var known = small_blocks()
  (name, missing) = (BlockRef(1, known), BlockRef(6, known))
  known[1] = Block { ..known[1], name: "Caller" }
  expect name.is_in(known) and name == BlockRef(1, known) and not missing.is_in(known)
  _ = known.swap_remove(1)
  expect not name.is_in(known)
  known[1] = Block { name: "Name", kind: :field, stamp: 7 }
  expect not name.is_in(known) and name != BlockRef(1, known)
}

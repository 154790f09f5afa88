import ./fixtures { small_layout, small_workload }

test "each figure is under its own heading" {
  expect breakdown(small_workload(), small_layout()).map(row => row.join(" | ")) == [
    "Call | Times a day | Tab changes | Rows scrolled | Pointer travel (px) | Seconds | Note",
    "Check | 100 | 1 | 0 | 643 | 2.16 | Each time",
    "Note | 10 | 0 | 2 | 693 | 1.44 | Each time",
    "Whole day | 110 | 100 | 20 | 71230 | 230.85 | In all",
  ]
}

test "an impossible call names each block that it lacks once, and no others" {
  var workload = small_workload(), layout = small_layout()
  workload.calls[0].steps = [4, 1, 5, 4]
  for block in [1, 2, 4] { layout.delete(block) }
  expect breakdown(workload, layout)[1].last() == "Impossible without Name, Balance"
}

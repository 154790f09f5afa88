import ./breakdown { breakdown_csv }
import ./effort { Costs }
import ./fixtures { small_layout, small_workload }

test "a report gives the weights that it was scored with" {
  costs = Costs { tab_change: 100, row_scrolled: 1000, thousand_pixels: 0 }
  text = report(Workload { ..small_workload(), costs }, "Small", small_layout()).text()
  expect text.contains("A tab change counts as 100 ms, a row of scrolling as 1000 ms")
  expect text.contains("pointer travel as 0 ms") and text.contains("30.0 s of effort")
}

test "a report lists each requirement as met or broken, and the spreadsheet is unchanged" {
  workload = Workload {
    ..small_workload(),
    requirements: [:in_sight(1), :together("<Pair>", [1, 3])],
  }

  text = report(workload, "Small", small_layout()).text()
  expect text.contains("<li>Name in sight: Met. It shows on the Main tab")
  expect text.contains("<li>“&lt;Pair&gt;” together: <mark>Broken.</mark> Name and Notes have")
  expect breakdown_csv(workload, small_layout()) == breakdown_csv(small_workload(), small_layout())
}

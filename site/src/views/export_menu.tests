import test_tabs
import ../pages { click_each, open_project, three_layouts }
import ../rules/effort { Call }

with test_tabs

test "the report is of the best layout, and not the one that's being edited" {
  var project = three_layouts()
  project.save_call(Call { ..project.workload.calls[0], name: "<Check>" })
  tab = open_project(project)
  click_each(tab, ["Compare and export", "Export the best"])
  file = tab.downloads()[0]
  expect file.name == "Better.html"
  for part in [
    "1 min 45 s of effort",
    "Scrolling <b>4.0 s</b> 20 rows",
    "<td>&lt;Check&gt;</td><td>100</td><td>0</td><td>0</td><td>603</td><td>0.90</td>",
    "320 × 480 pixels, 320 from the left and 0 from the top",
    "<b>Actions</b><ol><li>Save <small>Action button, 1 row</small></li><li>Balance",
  ] {
    expect file.text().contains(part)
  }
}

test "both exports say which calls are impossible" {
  tab = open_project(three_layouts())
  click_each(tab, ["Compare and export", "Export Broken", "Breakdown, as a spreadsheet"])
  expect tab.downloads()[0].text().lines()[1..] == [
    "Check,100,,,,,Impossible without Balance",
    "Note,10,0,2,693,1.44,Each time",
    "Whole day,10,0,20,6930,14.40,Leaves out 1 impossible call",
  ]
  click_each(tab, ["Export Broken", "Report, as a web page"])
  expect tab.downloads()[1].text().contains("This leaves out 1 impossible call.")
}

// Excel needs a byte-order mark to read UTF-8, and takes a bare 3-1 for a date.
test "a spreadsheet shows the calls' names as they were typed" {
  var project = three_layouts()
  for at, name in ["Can’t pay", "3-1"] {
    project.save_call(Call { ..project.workload.calls[at], name })
  }

  tab = open_project(project)
  click_each(tab, ["Compare and export", "Export Small", "Breakdown, as a spreadsheet"])
  file = tab.downloads()[0]
  expect file.body.starts_with("\u{feff}Call,")
  expect file.text().lines()[1..3]
    == ["Can’t pay,100,1,0,643,2.16,Each time", `"'3-1","10","0","2","693","1.44","Each time"`]
}

import ./fixtures { rearranged, small_layout, small_workload }

fn said(requirement: Requirement, layout: Layout = small_layout()) -> Text {
  finding = findings(Workload { ..small_workload(), requirements: [requirement] }, layout)[0]
  "{finding.verdict()}. {finding.reason}"
}

expect said(:in_sight(1)) == "Met. It shows on the Main tab when a call begins."
expect said(:in_sight(3)) == "Broken. It takes 2 rows of scrolling."
expect said(:in_sight(4)) == "Broken. It takes a change to the More tab."

expect said(:in_sight(3), rearranged([(2, 2), (3, 2)]))
  == "Broken. It takes a change to the More tab, and 2 rows of scrolling."

expect said(:together("A", [1, 2, 3]))
  == "Met. Name, History and Notes are next to each other on the Main tab."

expect said(:together("A", [1, 3])) == "Broken. Name and Notes have History between them."

expect said(:together("A", [1, 2, 5]))
  == "Broken. Name, History and Save are spread over the Main and Actions tabs."

expect said(:together("A", [1, 2]), Layout(:single))
  == "Broken. This layout lacks Name and History."

import ./sample { sample_project }

test "a project reads back as it was saved" {
  project = each(sample_project(), Project.blank())
  expect read_project(json.encode(project)) == project
}

// What a file may hold, which is a Project's fields without its claims.
data Unchecked { workload: Workload, layouts: List<NamedLayout>, current: Size = 0 }
Unchecked is Json

test "a project whose parts don't agree is refused" {
  sample = sample_project()
  var project = Unchecked { workload: sample.workload, layouts: sample.layouts }
  expect read_project(json.encode(project)) == sample
  match each(0..11) {
    0 => project.current = 2
    1 => project.workload.calls[1].id = 1
    2 => project.workload.calls[0].steps.push(99)
    3 => project.workload.calls[0].steps.clear()
    4 => project.workload.requirements = [:in_sight(99)]
    5 => project.workload.requirements = [:in_sight(1), :in_sight(1)]
    6 => project.workload.requirements = [:together("Unknown", [1, 99])]
    7 => project.workload.requirements = [:together("Alone", [1])]
    8 => project.workload.requirements = [:together("Twice", [1, 1])]
    9 => project.workload.requirements = [:together("One", [1, 2]), :together("Other", [3, 2])]
    else => project.layouts[1].layout.place(99, 1)
  }

  expect read_project(json.encode(project)) is none
}

test "a block is discarded only if no call or layout has it" {
  var project = Project.blank()
  ids = ["A", "B", "C"].map(name => project.add_block(Block { name, kind: :field }))
  project.arrange(it => it.place(ids[0], 1))
  project.save_call(Call { id: 1, name: "Call", per_day: 1, steps: [ids[1]] })
  for id in ids { project.discard_block(id) }
  expect project.workload.blocks.values().map(block => block.name) == ["A", "B"]
}

test "a block that a requirement names isn't discarded" {
  var project = Project.blank()
  ids = ["A", "B", "C", "D"].map(name => project.add_block(Block { name, kind: :field }))
  project.save_requirement(:in_sight(ids[0]))
  project.save_requirement(:together("Pair", [ids[1], ids[2]]))
  for id in ids { project.discard_block(id) }
  expect project.workload.blocks.values().map(block => block.name) == ["A", "B", "C"]
}

test "a requirement that's changed keeps its place, and doesn't clash with its old self" {
  (pair, three) = (Requirement.together("Pair", [1, 2]), Requirement.together("Three", [1, 2, 3]))
  var project = sample_project()
  project.save_requirement(pair)
  project.save_requirement(:in_sight(1))
  expect project.clash_with(three, none) == pair
  project.save_requirement(three, original: pair)
  expect project.workload.requirements == [three, :in_sight(1)]
  expect read_project(json.encode(project)) == project
}

test "layouts have different names, and the last can't be deleted" {
  var project = Project.blank()
  for _ in 0..3 { project.add_layout("Idea", blank_layout()) }
  project.rename_layout("Idea 3")
  expect project.layouts.map(saved => saved.name) == ["First layout", "Idea", "Idea 2", "Idea 3"]
  for _ in 0..5 { project.delete_layout() }
  expect project == Project.blank()
}

test "a file that has the largest id can still get a new block, call and tab" {
  largest = Int.max_value()
  text = """
    \{"workload": \{
      "blocks": [[{largest}, \{"name": "Last", "kind": "field"}]],
      "calls": [\{"id": {largest}, "name": "Last", "per_day": 1, "steps": [{largest}]}]
    }, "layouts": [\{"name": "Last", "layout": \{
      "frame": "single", "splits": \{}, "placements": [],
      "tabs": [\{"id": {largest}, "name": "Last", "pane": 0}, \{"id": 1, "name": "One", "pane": 0}]
    }}]}
    """
  var project = read_project(text) else panic("the file is valid")
  expect project.add_block(Block { name: "New", kind: :field }) == 1
  expect project.unused_call_id() == 1
  project.arrange(it => _ = it.add_tab("New", 0))
  expect project.layouts[0].layout.tabs.map(tab => tab.id) == [largest, 1, 2]
}

test "opening a layout leaves the work the same, and no edit does" {
  var project = sample_project()
  project.open_layout(1)
  expect project.has_same_work(sample_project())
  match each(0..7) {
    0 => project.delete_call(1)
    1 => project.set_desktop(:hd)
    2 => project.arrange(it => it.delete(1))
    3 => project.rename_layout("Lists")
    4 => project.save_requirement(:in_sight(1))
    5 => project.arrange(it => it.set_pins([1], true))
    else => project.delete_layout()
  }

  expect not project.has_same_work(sample_project())
}

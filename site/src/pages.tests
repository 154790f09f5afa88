// Helpers for the page tests.
import json
import test_tabs { BrowserTab, css, open_blank_tab }
import ./rules/blocks { Block }
import ./rules/effort { Call }
import ./rules/fixtures { rearranged, small_layout, small_workload }
import ./rules/projects { Project, read_project }
import ./rules/requirements { Requirement }
import ./rules/sample { sample_project }

pub fn open_project(project: Project, browser: Str = "tab") -> BrowserTab {
  tab = open_blank_tab(browser: browser)
  tab.resize(1440, 900)
  tab.visit("/")
  save_elsewhere(tab, project, is_heard: false)
  tab.reload()
  tab
}

// The test fails if nothing is saved, or if that can't be read.
pub fn saved_project(tab: BrowserTab) -> Project {
  text = tab.stored(:unsent, "project") else panic("no project is saved")
  read_project(text) else panic("the saved project can't be read")
}

// Saves a project as another browser tab would. A tab that's frozen doesn't hear of it.
pub fn save_elsewhere(tab: BrowserTab, project: Project, is_heard: Bool = true) {
  tab.store(:unsent, "project", json.encode(project), is_heard: is_heard)
}

// The screen and the calls that rules/fixtures.tests describes.
pub fn small_project() -> Project {
  workload = small_workload()
  var project = Project(workload.blocks, "Small", small_layout())
  project.set_desktop(workload.desktop)
  for call in workload.calls { project.save_call(call) }

  project
}

// "Better" has Balance under Save, so "Check" takes 241 + 322 + 40 pixels and no tab change.
// "Broken" lacks Balance.
pub fn three_layouts() -> Project {
  var project = small_project()
  project.add_layout("Broken", small_layout())
  project.arrange(it => it.delete(4))
  project.add_layout("Better", rearranged([(4, 3)]))
  project.open_layout(0)
  project
}

// A hundred blocks, and thirty calls of twenty steps.
pub fn large_project() -> Project {
  var project = small_project()
  for number in 6..=100 {
    id = project.add_block(Block { name: "Field {number}", kind: :field })
    project.arrange(it => it.place(id, 1 + number % 3))
  }

  for id in 3..=30 {
    steps = List.filled_by(20, step => 1 + (id * 31 + step * step * 7) % 100)
    project.save_call(Call { id, name: "Call {id}", per_day: 5, steps })
  }

  project
}

pub fn open_small() -> BrowserTab { open_project(small_project()) }

pub fn open_sample() -> BrowserTab { open_project(sample_project()) }

// The sample, in a laptop's window.
pub fn open_on_laptop() -> BrowserTab {
  tab = open_sample()
  tab.resize(1366, 768)
  tab
}

pub fn blocks_in(tab: BrowserTab, pane: Int) -> List<Text> {
  tab.texts(css("#pane-{pane} .block-name"))
}

pub fn tabs_in(tab: BrowserTab, pane: Int) -> List<Text> {
  tab.texts(css("#pane-{pane} .tab-name"))
}

pub fn effort_shown(tab: BrowserTab) -> Text { tab.texts(css("#effort")).join("") }

pub fn click_each(tab: BrowserTab, targets: [Str]) {
  for target in targets { tab.click(target) }
}

// The blocks that have this mark, on the open tabs and the shelf.
pub fn marked_with(tab: BrowserTab, mark: Str) -> List<Text> {
  tab.texts(css(".face:has({mark}) .block-name"))
}

pub fn sample_block(name: Str) -> Int {
  sample_project().workload.blocks.filter((_, block) => block.name == name).map((id, _) => id)[0]
}

pub fn in_sight(name: Str) -> Requirement { :in_sight(sample_block(name)) }

pub fn group(name: Str, members: [Str]) -> Requirement {
  :together(name, members.map(member => sample_block(member)))
}

pub fn requiring(take project: Project, requirements: [Requirement]) -> Project {
  for requirement in requirements { project.save_requirement(requirement) }

  project
}

pub fn open_sample_with(requirements: [Requirement]) -> BrowserTab {
  open_project(requiring(sample_project(), requirements))
}

pub fn fill_in_group(tab: BrowserTab, name: Str, members: [Str]) {
  click_each(tab, ["Add a requirement", "Together"])
  tab.type("Group’s name", name)
  for member in members {
    tab.type("Blocks", member)
    tab.press("enter")
  }
}

// "Met." or "Broken.", for each requirement.
pub fn verdicts(tab: BrowserTab) -> List<Text> { tab.texts(css(".requirement p b")) }

// The window's corner is on the backdrop of any dialog.
pub fn click_outside(tab: BrowserTab) {
  box = tab.bounding_box(css("dialog"))
  tab.point_at(css("dialog"), 5.0 - box.x, 5.0 - box.y)
  tab.pointer_down()
  tab.pointer_up()
}

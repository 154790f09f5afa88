import json
import random
import test_tabs { BrowserTab, css, open_blank_tab, open_tab, wait }
import ../pages {
  click_each, open_project, open_sample, open_small, save_elsewhere, saved_project, three_layouts,
}
import ../rules/effort { Call, PerDay }
import ../rules/projects { Project, read_project }

with test_tabs

test "an edit in a browser tab that has fallen behind keeps the layouts that were made meanwhile" {
  tab = open_small()
  save_elsewhere(tab, three_layouts(), is_heard: false)
  tab.click("Delete History")
  expect saved_project(tab).layouts.size == 3
  tab.click("Delete History")
  expect saved_project(tab).layouts.size == 3
    and tab.texts(css("#shelf .block-name")) == ["History"]
}

test "nothing is saved over a project that the page hasn't shown, and the page says so" {
  set_time_limit(240s)
  tab = open_small()
  click_each(tab, ["Try a copy", "Delete History", "Undo"])
  save_elsewhere(tab, three_layouts(), is_heard: false)
  clicks = each(
    "Undo",
    "Redo",
    "Try a copy",
    "Keep swapping",
    "Delete this call",
    "Pin Name",
    "Layout: Idea/Small",
    "Layout: Idea/Delete this layout",
    "Panes/One pane",
    "Project/Load the sample…/Replace",
    "Record a call/Use Name/Save call",
  )
  click_each(tab, clicks.split('/').list())
  wait(1s)
  expect saved_project(tab) == three_layouts() and tab.is_disabled("Undo")
  expect tab.screen().contains("Another browser tab has changed the project")

  // A recording that wasn't saved is still there to save.
  expect tab.is_visible("Recording") == clicks.ends_with("Save call")
}

test "edits go on while the storage is full, and the first that fits saves them all" {
  tab = open_small()
  tab.set_storage_full(true)
  click_each(tab, ["Try a copy", "Delete this call"])
  tab.set_storage_full(false)
  tab.click("Try a copy")
  expect saved_project(tab).layouts.size == 3 and saved_project(tab).workload.calls.size == 1
}

test "an edit is saved in the one area that outlasts a killed browser" {
  tab = open_small()
  tab.click("Try a copy")
  expect read_project(tab.stored(:unsent, "project") else "")?.layouts.size == 2
}

test "a project that an earlier version saved is carried on with" {
  tab = open_blank_tab()
  tab.store(:local, "project", json.encode(three_layouts()))
  tab.visit("/")
  tab.click("Try a copy")
  tab.reload()
  expect saved_project(tab).layouts.size == 4 and tab.texts(css("#layout-name")) == ["Idea"]
}

test "if what an earlier version saved can't be read, the page says so and keeps it" {
  tab = open_blank_tab()
  tab.store(:local, "project", "nonsense")
  tab.visit("/")
  expect tab.is_visible("The Project menu can save yours to a file.")
  click_each(tab, ["Try a copy", "Project", "Save the unreadable project"])
  expect tab.downloads()[0].text() == "nonsense"
  expect not tab.is_visible("The Project menu can save yours to a file.")
}

test "Undo outlasts opening a layout in another browser tab, but not an edit there" {
  set_time_limit(120s)
  (first, second) = (open_sample(), open_tab("/"))
  first.click("Delete this call")
  click_each(second, ["Layout: Today’s screen", "Two long lists"])
  expect first.texts(css("#layout-name")) == ["Two long lists"] and first.is_enabled("Undo")
  first.click("Undo")
  expect first.count(css(".call")) == 5 and second.count(css(".call")) == 5

  first.click("Delete this call")
  expect first.is_enabled("Undo") and second.count(css(".call")) == 4
  second.type("Times a day for Moving house", "6")
  second.press("enter")
  expect first.is_disabled("Undo")
}

type Step = edit_here | open_here | undo | redo | edit_elsewhere | open_elsewhere

// What one browser tab should do beside another. `has_missed_edit` is about the other's edits.
data Model {
  saved: Project,
  shown: Project,
  past: List<Project> = [],
  future: List<Project> = [],
  has_missed_edit: Bool = false,
}

fn Model.catch_up(edit self) {
  if @has_missed_edit { (@past, @future) = ([], []) }
  (@shown, @has_missed_edit) = (copy @saved, false)
}

fn with_count(take project: Project, per_day: PerDay) -> Project {
  project.save_call(Call { ..project.workload.calls[0], per_day })
  project
}

fn with_next_layout(take project: Project) -> Project {
  project.open_layout((project.current + 1) % project.layouts.size)
  project
}

fn Model.step_elsewhere(edit self, tab: BrowserTab, saved: Project, is_heard: Bool) {
  @saved = saved
  save_elsewhere(tab, saved, is_heard: is_heard)
  if is_heard { @catch_up() }
}

// A browser tab that's behind refuses the step, and only catches up.
fn Model.step_here(edit self, tab: BrowserTab, step: Step) {
  var next = copy @shown
  match step {
    :undo if not @past.is_empty() => tab.click("Undo")
    :redo if not @future.is_empty() => tab.click("Redo")
    :open_here => {
      next = with_next_layout(next)
      click_each(tab, [
        "Layout: {@shown.layouts[@shown.current].name}",
        next.layouts[next.current].name,
      ])
    }
    :edit_here => {
      next.set_desktop(if next.workload.desktop == :vga { :hd } else { :vga })
      click_each(tab, ["Desktop size", next.workload.desktop.label()])
    }
    else => return
  }

  if @shown != @saved { return @catch_up() }
  match step {
    :undo => (next, @future) = (@past.remove(@past.size - 1), @future + [@shown])
    :redo => (next, @past) = (@future.remove(@future.size - 1), @past + [@shown])
    :edit_here => (@past, @future) = (@past + [@shown], [])
    else => {}
  }

  (@saved, @shown) = (next, next)
}

test "Undo and Redo outlast any opening of layouts, and never erase another browser tab's edit" {
  set_time_limit(480s)
  var rng = random.new(each(1, 2, 3))
  var model = Model { saved: three_layouts(), shown: three_layouts() }
  tab = open_project(model.saved)

  // Edits elsewhere are the rarest, so that the history has time to grow.
  steps: List<Step> = Step.all + [:edit_here, :undo, :undo, :redo, :open_elsewhere, :open_elsewhere]
  for number in 1..=70 {
    is_heard = rng.below(2) == 0
    match steps[rng.below(steps.size)] {
      :edit_elsewhere => {
        model.has_missed_edit = true
        model.step_elsewhere(tab, with_count(model.saved, number), is_heard)
      }
      :open_elsewhere => model.step_elsewhere(tab, with_next_layout(model.saved), is_heard)
      step => model.step_here(tab, step)
    }

    expect saved_project(tab) == model.saved
    expect tab.is_disabled("Undo") == model.past.is_empty()
    expect tab.is_disabled("Redo") == model.future.is_empty()
  }
}

test "a step that's refused for a missed opening of a layout leaves both Undo and Redo as they were" {
  set_time_limit(120s)
  var model = Model { saved: three_layouts(), shown: three_layouts() }
  tab = open_project(model.saved)
  for step in [Step.edit_here, :edit_here, :undo] { model.step_here(tab, step) }
  model.step_elsewhere(tab, with_next_layout(model.saved), false)
  model.step_here(tab, each(Step.undo, Step.redo, Step.edit_here, Step.open_here))
  expect tab.screen().contains("Another browser tab has changed the project")
  for step in [Step.redo, :undo, :undo] {
    model.step_here(tab, step)
    expect saved_project(tab) == model.saved
  }

  expect model.saved == three_layouts() and tab.is_disabled("Undo")
}

// Undo and Redo, beside another browser tab.
import random
import test_tabs { BrowserTab, css, open_tab }
import ../pages {
  blocks_in, click_each, open_project, open_sample, open_small, save_elsewhere, saved_project,
  three_layouts,
}
import ../rules/projects { Project }
import ./model_steps { change_desktop, open_next_layout, with_count, with_next_layout }

with test_tabs

test "Undo can't erase another browser tab's work" {
  tab = open_small()
  tab.click("Delete History")
  open_tab("/").click("Delete Notes")
  expect blocks_in(tab, 0) == ["Name"] and tab.is_disabled("Undo")
}

test "Undo outlasts opening a layout in another browser tab, but not an edit there" {
  set_time_limit(120s)
  (first, second) = (open_sample(), open_tab("/"))
  first.click("Delete this call")
  click_each(second, ["Layout: Today’s screen", "Two long lists"])
  expect first.texts(css("#layout-name")) == ["Two long lists"] and first.is_enabled("Undo")
  first.click("Undo")
  expect first.count(css(".call")) == 5 and second.count(css(".call")) == 5

  first.click("Delete this call")
  expect first.is_enabled("Undo") and second.count(css(".call")) == 4
  second.type("Times a day for Moving house", "6")
  second.press("enter")
  expect first.is_disabled("Undo")
}

type Step = edit_here | open_here | undo | redo | edit_elsewhere | open_elsewhere

// What one browser tab should do beside another. `has_missed_edit` is about the other's edits.
data Model {
  saved: Project,
  shown: Project,
  past: List<Project> = [],
  future: List<Project> = [],
  has_missed_edit: Bool = false,
}

fn Model.catch_up(edit self) {
  if @has_missed_edit { (@past, @future) = ([], []) }
  (@shown, @has_missed_edit) = (copy @saved, false)
}

fn Model.step_elsewhere(edit self, tab: BrowserTab, saved: Project, is_heard: Bool) {
  @saved = saved
  save_elsewhere(tab, saved, is_heard: is_heard)
  if is_heard { @catch_up() }
}

// A browser tab that's behind refuses the step, and only catches up.
fn Model.step_here(edit self, tab: BrowserTab, step: Step) {
  var next = copy @shown
  match step {
    :undo if not @past.is_empty() => tab.click("Undo")
    :redo if not @future.is_empty() => tab.click("Redo")
    :open_here => next = open_next_layout(tab, @shown)
    :edit_here => next = change_desktop(tab, @shown)
    else => return
  }

  if @shown != @saved { return @catch_up() }
  match step {
    :undo => (next, @future) = (@past.remove(@past.size - 1), @future + [@shown])
    :redo => (next, @past) = (@future.remove(@future.size - 1), @past + [@shown])
    :edit_here => (@past, @future) = (@past + [@shown], [])
    else => {}
  }

  (@saved, @shown) = (next, next)
}

test "Undo and Redo outlast any opening of layouts, and never erase another browser tab's edit" {
  set_time_limit(480s)
  var rng = random.new(each(1, 2, 3))
  var model = Model { saved: three_layouts(), shown: three_layouts() }
  tab = open_project(model.saved)

  // Edits elsewhere are the rarest, so that the history has time to grow.
  steps: List<Step> = Step.all + [:edit_here, :undo, :undo, :redo, :open_elsewhere, :open_elsewhere]
  for number in 1..=70 {
    is_heard = rng.below(2) == 0
    match steps[rng.below(steps.size)] {
      :edit_elsewhere => {
        model.has_missed_edit = true
        model.step_elsewhere(tab, with_count(model.saved, number), is_heard)
      }
      :open_elsewhere => model.step_elsewhere(tab, with_next_layout(model.saved), is_heard)
      step => model.step_here(tab, step)
    }

    expect saved_project(tab) == model.saved
    expect tab.is_disabled("Undo") == model.past.is_empty()
    expect tab.is_disabled("Redo") == model.future.is_empty()
  }
}

test "a step that's refused for a missed opening of a layout leaves both Undo and Redo as they were" {
  set_time_limit(120s)
  var model = Model { saved: three_layouts(), shown: three_layouts() }
  tab = open_project(model.saved)
  for step in [Step.edit_here, :edit_here, :undo] { model.step_here(tab, step) }
  model.step_elsewhere(tab, with_next_layout(model.saved), false)
  model.step_here(tab, each(Step.undo, Step.redo, Step.edit_here, Step.open_here))
  expect tab.screen().contains("Another browser tab has changed the project")
  for step in [Step.redo, :undo, :undo] {
    model.step_here(tab, step)
    expect saved_project(tab) == model.saved
  }

  expect model.saved == three_layouts() and tab.is_disabled("Undo")
}

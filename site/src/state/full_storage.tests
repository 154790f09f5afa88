// What's saved, and what the page says, once the browser's storage has been full.
import random
import test_tabs { BrowserTab, css, open_tab, wait }
import ../pages {
  click_each, open_on_laptop, open_project, open_small, save_elsewhere, saved_project,
  three_layouts,
}
import ../rules/projects { Project, read_project }
import ./model_steps { change_desktop, open_next_layout, with_count, with_next_layout }

with test_tabs

const warning = css("#unsaved")

fn enter(tab: BrowserTab, call: Str, count: Int) {
  tab.type("Times a day for {call}", "{count}")
  tab.press("enter")
}

fn counts(tab: BrowserTab) -> List<Text> {
  ["Pay a bill", "Internet is down", "Moving house"].map(it => tab.value("Times a day for {it}"))
}

fn save_to_file(tab: BrowserTab) -> Project? {
  click_each(tab, ["Project", "Save to a file"])
  read_project((try tab.downloads().last()).text())
}

// The first has had no room for a 60, and there's room again.
fn two_tabs() -> (BrowserTab, BrowserTab) {
  first = open_on_laptop()
  first.click("Pin Name")
  second = open_tab("/")
  first.set_storage_full(true)
  enter(first, "Pay a bill", 60)
  first.set_storage_full(false)
  (first, second)
}

test "the page says so if it can't save" {
  tab = open_small()
  tab.set_storage_full(true)
  tab.click("Try a copy")
  expect tab.screen().contains("Your latest changes aren’t saved.")
}

test "edits go on while the storage is full, and the first that fits saves them all" {
  tab = open_small()
  tab.set_storage_full(true)
  click_each(tab, ["Try a copy", "Delete this call"])
  tab.set_storage_full(false)
  tab.click("Try a copy")
  expect saved_project(tab).layouts.size == 3 and saved_project(tab).workload.calls.size == 1
}

test "a warning that can't be dismissed stays for as long as an edit is unsaved" {
  set_time_limit(120s)
  (first, _) = two_tabs()
  first.press("escape")
  wait(1m)
  expect first.has_text(warning, "“Save to a file”")
  expect first.count(css("#unsaved button")) == 0 and not first.is_visible("Dismiss")
  first.click("Compare and export")
  expect first.is_visible(warning)
}

test "the next edit saves them all, though another browser tab has opened a layout" {
  set_time_limit(120s)
  (first, second) = two_tabs()
  click_each(second, ["Layout: Today’s screen", "Two long lists"])
  enter(first, "Moving house", 8)
  expect not first.is_visible(warning)
  first.reload()
  expect counts(first) == ["60", "31", "8"] and counts(second) == ["60", "31", "8"]
  expect first.browser_messages().is_empty()
}

test "if another browser tab has edited the project, both keep their work, and the page says why" {
  set_time_limit(120s)
  (first, second) = two_tabs()
  enter(second, "Internet is down", 40)
  enter(first, "Moving house", 8)
  expect counts(first) == ["60", "31", "8"]
  expect save_to_file(first)?.workload.calls.map(it => Int(it.per_day)) == [60, 31, 14, 9, 8]
  expect first.has_text(warning, "Another browser tab has changed the project")
  first.reload()
  expect first.browser_messages() == ["Leave site?"] and counts(first) == ["46", "40", "5"]
}

test "the warning goes at an Undo to what's stored, and Redo brings it back" {
  set_time_limit(120s)
  tab = open_on_laptop()
  tab.click("Pin Name")
  tab.set_storage_full(true)
  enter(tab, "Pay a bill", 60)
  expect tab.is_visible(warning)
  tab.click("Undo")
  expect counts(tab)[0] == "46" and not tab.is_visible(warning)
  tab.click("Redo")
  expect counts(tab)[0] == "60" and tab.is_visible(warning)
}

test "unsaved edits can be saved again once another browser tab has undone its own" {
  set_time_limit(120s)
  (first, second) = two_tabs()
  enter(second, "Internet is down", 40)
  expect first.has_text(warning, "Another browser tab has changed the project")
  second.click("Undo")
  expect first.has_text(warning, "your next edit will try again")
  enter(first, "Moving house", 8)
  expect not first.is_visible(warning) and counts(second) == ["60", "31", "8"]
}

test "they're saved too if room was made by clearing all that the site had stored" {
  set_time_limit(120s)
  (first, _) = two_tabs()
  first.store(:unsent, "project", none)
  enter(first, "Moving house", 8)
  expect not first.is_visible(warning) and saved_project(first) == save_to_file(first)
}

test "what another browser tab has saved isn't overwritten just because it can't be read" {
  set_time_limit(120s)
  (first, _) = two_tabs()
  first.store(:unsent, "project", "from a newer page")
  enter(first, "Moving house", 8)
  expect first.stored(:unsent, "project") == "from a newer page"
  expect first.has_text(warning, "Another browser tab has changed the project")
}

type Step = edit_here | open_here | edit_elsewhere | open_elsewhere | fill | free | reload

// What one browser tab should do beside another. `is_overtaken` is whether the other has edited the
// project since this one's first unsaved step, and `knows_why` whether this one could tell.
data Model {
  saved: Project,
  shown: Project,
  is_full: Bool = false,
  is_unsaved: Bool = false,
  is_overtaken: Bool = false,
  knows_why: Bool = false,
}

fn Model.step_elsewhere(edit self, tab: BrowserTab, saved: Project, is_heard: Bool) {
  if @is_unsaved and saved.workload != @saved.workload { @is_overtaken = true }
  @saved = saved
  save_elsewhere(tab, saved, is_heard: is_heard)
  if is_heard and @is_unsaved { @knows_why = @is_overtaken }
  if is_heard and not @is_unsaved { @shown = saved }
}

fn Model.step_here(edit self, tab: BrowserTab, step: Step) {
  next = if step == :open_here {
    open_next_layout(tab, @shown)
  } else {
    change_desktop(tab, @shown)
  }

  // One that's behind, and has nothing of its own to lose, refuses the step and catches up.
  if not @is_unsaved and @shown != @saved {
    @shown = copy @saved
    return
  }

  // A step back to what's stored needs no room.
  @is_unsaved = @is_overtaken or (@is_full and next != @saved)
  (@shown, @knows_why) = (next, @is_overtaken)
  if not @is_unsaved { @saved = next }
}

test "all that shows is saved or warned of, and another browser tab's edit is never overwritten" {
  set_time_limit(480s)
  var rng = random.new(each(1, 2, 3))
  var model = Model { saved: three_layouts(), shown: three_layouts() }
  tab = open_project(model.saved)
  steps: List<Step> = Step.all + [:edit_here, :edit_here, :open_elsewhere]
  for number in 1..=80 {
    (step, is_heard) = (steps[rng.below(steps.size)], rng.below(2) == 0)
    match step {
      :edit_elsewhere => model.step_elsewhere(tab, with_count(model.saved, number), is_heard)
      :open_elsewhere => model.step_elsewhere(tab, with_next_layout(model.saved), is_heard)
      :edit_here | :open_here => model.step_here(tab, step)
      :fill | :free => {
        model.is_full = step == :fill
        tab.set_storage_full(model.is_full)
      }
      :reload => {
        asked = tab.browser_messages().size
        tab.reload()
        expect (tab.browser_messages().size > asked) == model.is_unsaved
        model = Model { saved: model.saved, shown: model.saved, is_full: model.is_full }
      }
    }

    // The browser allows only ten downloads in a row without a pause.
    wait(1s)
    expect saved_project(tab) == model.saved and save_to_file(tab) == model.shown
    expect (number, tab.is_visible(warning)) == (number, model.is_unsaved)
    expect tab.texts(warning).any(it => it.contains("Another browser tab")) == model.knows_why
  }
}

test "Undo doesn't overwrite another browser tab's edit, even by way of the project that was saved" {
  set_time_limit(120s)
  tab = open_project(three_layouts())
  tab.set_storage_full(true)
  click_each(tab, ["Desktop size", "800 × 600"])
  tab.set_storage_full(false)
  save_elsewhere(tab, with_count(three_layouts(), 7))
  click_each(tab, ["Desktop size", "640 × 480", "Undo"])
  expect saved_project(tab) == with_count(three_layouts(), 7) and tab.is_visible(warning)
}

test "a project that couldn't be read is still kept, if the save over it has to wait for room" {
  set_time_limit(120s)
  tab = open_project(three_layouts())
  tab.store(:unsent, "project", "nonsense")
  tab.reload()
  for is_full in [true, false] {
    tab.set_storage_full(is_full)
    tab.click("Try a copy")
    expect tab.is_visible(warning) == is_full
  }

  expect saved_project(tab).layouts.size == 4
  expect tab.stored(:unsent, "project.unread") == "nonsense"
}

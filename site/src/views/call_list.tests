import test_tabs { BrowserTab, css, wait }
import ../pages {
  click_each, effort_shown, open_on_laptop, open_sample, open_small, save_elsewhere, saved_project,
  small_project,
}
import ../rules/blocks { Block }
import ../rules/effort { Call }
import ../rules/projects { Project }
import ../rules/sample { sample_project }

with test_tabs

test "the browser asks before a typed count is lost to a reload, but not once it's entered" {
  tab = open_sample()
  tab.type("Times a day for Pay a bill", "60")
  is_entered = each(false, true)
  if is_entered { tab.press("enter") }
  tab.reload()
  expect tab.browser_messages().has("Leave site?") == not is_entered
  if is_entered { expect effort_shown(tab) == "13 min 4 s" }
}

test "a count outlasts a refused save, and Enter again saves it" {
  tab = open_sample()
  tab.type("Times a day for Pay a bill", "60")
  var theirs = sample_project()
  theirs.delete_call(5)
  save_elsewhere(tab, theirs, is_heard: false)
  tab.press("enter")
  expect tab.screen().contains("Another browser tab has changed the project")
  expect saved_project(tab) == theirs and tab.value("Times a day for Pay a bill") == "60"
  tab.press("enter")
  expect saved_project(tab).workload.calls.map(call => Int(call.per_day)) == [60, 31, 14, 9]
}

const field = "Times a day for Check"

// What can follow the typing. "Check" is the first call, and comes 100 times a day.
type Sequel =
  | nothing
  | enter
  | leave
  | type_old_number
  | changed_elsewhere
  | refused_enter
  | refused_leave
  | refused_then_leave
  | refused_in_other_section

fn follow_with(tab: BrowserTab, sequel: Sequel) {
  var theirs = small_project()
  theirs.save_call(Call { ..theirs.workload.calls[0], per_day: 50 })
  if sequel.name.starts_with("refused") { save_elsewhere(tab, theirs, is_heard: false) }
  match sequel {
    :nothing => {}
    :enter | :refused_enter => tab.press("enter")
    :leave | :refused_leave => tab.press("tab")
    :type_old_number => tab.type(field, "100")
    :changed_elsewhere => save_elsewhere(tab, theirs)
    :refused_then_leave => {
      tab.press("enter")
      tab.press("tab")
    }
    :refused_in_other_section => click_each(tab, ["Compare and export", "Arrange"])
  }
}

// Returns the number that's saved.
fn expect_asked_if_unsaved(tab: BrowserTab) -> Int? {
  shown = tab.value(field)
  tab.reload()
  expect tab.browser_messages().has("Leave site?") == (tab.value(field) != shown)
  tab.value(field).to_int()
}

test "a typed count stays in its field, and the browser asks just while that isn't saved" {
  set_time_limit(360s)
  sequel = Sequel.all[each(0..Sequel.all.size)]
  tab = open_small()
  tab.type(field, "60")
  follow_with(tab, sequel)
  expect tab.value(field) == if sequel == :type_old_number { "100" } else { "60" }
  expect expect_asked_if_unsaved(tab) == match sequel {
    :enter | :leave | :refused_then_leave => 60
    :nothing | :type_old_number => 100
    else => 50
  }
}

test "the browser asks about text that isn't a count too, until it's turned down" {
  set_time_limit(360s)
  (text, sequel) = (each("", "0", "lots"), each(Sequel.nothing, Sequel.enter, Sequel.leave))
  tab = open_small()
  tab.type(field, text)
  follow_with(tab, sequel)
  expect tab.value(field) == if sequel == :leave { "100" } else { text }
  expect tab.screen().contains("{field}: Enter a whole number from 1 to 9,999.")
    == (sequel != :nothing)
  expect not tab.screen().contains("This isn't valid.")
  expect expect_asked_if_unsaved(tab) == 100
}

test "a count can be corrected after Enter has turned it down" {
  tab = open_small()
  for text in ["0", "1,000"] {
    tab.type(field, text)
    tab.press("enter")
  }

  expect saved_project(tab).workload.calls.map(call => Int(call.per_day)) == [1000, 10]
}

test "a count that's saved follows Undo and other browser tabs" {
  tab = open_small()
  tab.type(field, "60")
  tab.click("Hide the route")
  tab.click("Undo")
  expect tab.value(field) == "100"
  tab.focus(field)
  follow_with(tab, :changed_elsewhere)
  tab.press("tab")
  expect expect_asked_if_unsaved(tab) == 50
}

test "a count goes with its call, and isn't given to the next that has its id" {
  tab = open_small()
  tab.type(field, "60")
  var theirs = small_project()
  theirs.delete_call(1)
  save_elsewhere(tab, theirs)
  save_elsewhere(tab, small_project())
  expect tab.value(field) == "100" and expect_asked_if_unsaved(tab) == 100
}

test "a refused count isn't saved to the call that has taken its call's place" {
  set_time_limit(120s)
  tab = open_on_laptop()
  var theirs = sample_project()
  theirs.delete_call(5)
  id = theirs.id_for_recording(none)
  theirs.save_call(Call { id, name: "Cancel service", per_day: 10, steps: [0, 21] })
  save_elsewhere(tab, theirs, is_heard: false)
  tab.type("Times a day for Moving house", "77")
  tab.press("enter")
  expect tab.value("Times a day for Cancel service") == "10"
  expect tab.screen().contains("The count that you typed for “Moving house” was dropped")
  tab.click(css("h1"))
  tab.reload()
  expect tab.value("Times a day for Cancel service") == "10" and saved_project(tab) == theirs
}

test "a refused count stays, outlined, if the missed save left its call alone" {
  set_time_limit(120s)
  tab = open_on_laptop()
  var theirs = sample_project()
  theirs.arrange(it => it.set_pins([0], true))
  save_elsewhere(tab, theirs, is_heard: false)
  tab.type("Times a day for Moving house", "77")
  tab.press("enter")
  expect tab.value(css("input.unsaved")) == "77" and saved_project(tab) == theirs
  expect not tab.screen().contains("was dropped")
  tab.press("enter")
  expect saved_project(tab).workload.calls.last()?.per_day == 77
  expect tab.count(css("input.unsaved")) == 0
}

// What another browser tab may do while a count is being typed for "Check".
table Change    | keeps_count: Bool {
  pin           | true
  recount       | true
  rename_block  | true
  delete_other  | true
  delete        | false
  rename        | false
  reorder_steps | false
  reuse_id      | false
  open_copy     | false
  open_sample   | false
}

fn changed_by(change: Change) -> Project {
  var project = small_project()
  check = copy project.workload.calls[0]
  match change {
    :pin => project.arrange(it => it.set_pins([1], true))
    :recount => project.save_call(Call { ..check, per_day: 50 })
    :rename_block => project.save_block(1, Block { name: "Caller", kind: :field }, 1)
    :delete_other => project.delete_call(2)
    :delete => project.delete_call(1)
    :rename => project.save_call(Call { ..check, name: "Look up" })
    :reorder_steps => project.save_call(Call { ..check, steps: check.steps.reversed() })
    :reuse_id => project.save_call(Call { id: 1, name: "Cancel", per_day: 10, steps: [2] })
    :open_copy => project.stamp_blocks(7)
    :open_sample => project = sample_project()
  }

  project
}

test "a typed count reaches only the call that it was typed for, or the page says it was dropped" {
  set_time_limit(480s)
  is_heard = each(true, false)
  tab = open_small()
  for change in Change.all {
    save_elsewhere(tab, small_project())
    tab.type(field, "77")
    var expected = changed_by(change)
    save_elsewhere(tab, expected, is_heard: is_heard)
    if not is_heard { tab.press("enter") }
    is_said = tab.screen().contains("The count that you typed for “Check” was dropped")
    expect (change, is_said) == (change, not change.keeps_count)

    tab.click(css("h1"))
    if change.keeps_count {
      expected.save_call(Call { ..expected.workload.calls[0], per_day: 77 })
    }

    expect saved_project(tab) == expected
    for call in expected.workload.calls {
      expect tab.value("Times a day for {call.name}") == "{call.per_day}"
    }

    wait(10s)
  }
}

test "the rest of a count isn't typed into the call that has taken its call's place" {
  tab = open_small()
  tab.type(field, "7")
  save_elsewhere(tab, changed_by(:reuse_id))
  for key in ["7", "enter"] { tab.press(key) }
  tab.click(css("h1"))
  expect saved_project(tab) == changed_by(:reuse_id)
}

test "a refused count is dropped when this browser tab opens another project" {
  tab = open_small()
  tab.type(field, "77")
  follow_with(tab, :refused_leave)
  click_each(tab, ["Project", "Load the sample…", "Replace"])
  expect tab.value("Times a day for Pay a bill") == "46"
  expect tab.screen().contains("The count that you typed for “Check” was dropped")
}

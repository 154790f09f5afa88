import test_tabs { BrowserTab, css, open_tab }
import ../pages {
  click_each, effort_shown, open_project, open_small, save_elsewhere, saved_project, small_project,
}

with test_tabs

test "a recording keeps the blocks that were clicked, and not the tabs that were browsed" {
  tab = open_small()
  tab.click("Record a call")
  expect tab.is_disabled("Save call")
  click_each(tab, ["More", "Main", "Use Name", "Use Save", "Use Name"])
  tab.type("Name of the call", " Quick ")
  tab.type("Times a day", "20")
  tab.click("Save call")
  expect tab.texts(css(".call-name")) == ["Check", "Note", "Quick"]
  expect tab.texts(css(".call.chosen .count")) == ["0", "0", "881"]
  expect effort_shown(tab) == "4 min 17 s"
}

test "a call isn't saved until it says how common it is" {
  tab = open_small()
  tab.click("Record a call")
  tab.click("Use Name")
  for count in ["", "0"] {
    tab.type("Times a day", count)
    tab.click("Save call")
    expect tab.is_visible("Recording")
  }

  tab.type("Times a day", "3")
  tab.click("Save call")
  expect tab.value("Times a day for Unnamed call") == "3"
}

test "Enter on 0 times a day gives the range" {
  tab = open_small()
  tab.click("Edit this call")
  tab.type("Times a day", "0")
  tab.press("enter")
  expect tab.screen().contains("Times a day: Enter a whole number from 1 to 9,999.")
  expect tab.value("Times a day") == "0" and tab.is_focused("Times a day")
}

test "an impossible call can be mended by removing a step" {
  tab = open_small()
  click_each(tab, ["Delete Save", "Edit this call", "Remove step 3", "Save call"])
  expect tab.texts(css(".step-name")) == ["1 Name", "2 Balance"]
  expect tab.texts(css(".impossible .call-name")) == ["Note"]
  expect tab.value("Times a day for Check") == "100"
}

test "steps can be put in another order" {
  tab = open_small()
  tab.click("Edit this call")
  tab.press_in(css(".recorded li:first-child > button:first-child"), "space")
  tab.press("right")
  tab.press("space")
  expect tab.is_visible("Recording")
  tab.click("Save call")
  expect tab.texts(css(".step-name")) == ["1 Balance", "2 Name", "3 Save"]
}

test "a recording that's canceled changes nothing, and Undo is off meanwhile" {
  tab = open_small()
  click_each(tab, ["Delete History", "Edit this call", "Use Notes"])
  tab.press("ctrl+z")
  tab.click("Cancel")
  expect tab.count(css(".step")) == 3 and tab.is_visible("Put back History")
  tab.click("Record a call")
  expect tab.value("Name of the call") == "" and tab.is_disabled("Save call")
}

test "a block that another browser tab discards drops out of the recording" {
  tab = open_small()
  click_each(tab, ["Record a call", "Use History", "Use Save"])
  other = open_tab("/")
  other.click("Delete History")
  other.click("Discard History")
  tab.click("Save call")
  expect tab.texts(css(".step-name")) == ["1 Save"] and other.count(css(".call")) == 3
}

test "a discarded block's step doesn't come back as the block that gets its id" {
  tab = open_small()
  add_block(tab, "Old")
  click_each(tab, ["Record a call", "Use Old", "Use Save"])
  other = open_tab("/")
  click_each(other, ["Delete Old", "Discard Old"])
  add_block(other, "New")
  tab.click("Save call")
  expect tab.texts(css(".step-name")) == ["1 Save"]
}

fn add_block(tab: BrowserTab, name: Str) {
  tab.click("Add a block")
  tab.type("Label", name)
  tab.click("Done")
}

test "saving a call that was deleted meanwhile doesn't replace the call that got its id" {
  tab = open_small()
  click_each(tab, ["Note", "Edit this call"])
  other = open_tab("/")
  click_each(other, ["Note", "Delete this call", "Record a call", "Use Name", "Save call"])
  tab.click("Save call")
  expect tab.texts(css(".call-name")) == ["Check", "Unnamed call", "Note"]
}

test "a recording's steps don't turn into the blocks of a project that's opened meanwhile" {
  tab = open_small()
  tab.click("Edit this call")
  click_each(open_tab("/"), ["Project", "Load the sample…", "Replace"])
  expect tab.texts(css(".step-name")).is_empty()
}

test "saving a call keeps what another browser tab has made of it meanwhile" {
  tab = open_small()
  tab.click("Edit this call")
  click_each(open_tab("/"), ["Edit this call", "Use Notes", "Save call"])
  click_each(tab, ["Use History", "Save call"])
  calls = saved_project(tab).workload.calls
  expect calls.map(call => call.steps) == [[1, 4, 5, 3], [3, 5], [1, 4, 5, 2]]
}

type Interruption = rename_block | replace_block | replace_call | edit_call | replace_project

// Returns what's left of the steps Name, Balance, Save and Old.
fn interrupt(tab: BrowserTab, how: Interruption) -> List<Text> {
  match how {
    :rename_block => {
      tab.click("Edit Old")
      tab.type("Label", "Renamed")
      tab.click("Done")
      return ["Name", "Balance", "Save", "Renamed"]
    }
    :replace_block => {
      click_each(tab, ["Delete Old", "Discard Old"])
      add_block(tab, "New")
      return ["Name", "Balance", "Save"]
    }
    :replace_project => {
      click_each(tab, ["Project", "Load the sample…", "Replace"])
      return []
    }
    :replace_call => click_each(tab, [
      "Delete this call", "Note", "Delete this call", "Record a call", "Use Notes", "Save call",
    ])
    :edit_call => click_each(tab, ["Edit this call", "Use Notes", "Save call"])
  }

  ["Name", "Balance", "Save", "Old"]
}

test "whatever a recording misses, it has only the blocks that were clicked, and erases no call" {
  set_time_limit(240s)
  tab = open_small()
  add_block(tab, "Old")
  click_each(tab, ["Edit this call", "Use Old"])

  // A second browser makes the changes, so that they arrive all at once.
  other = open_project(saved_project(tab), browser: "other")
  left = interrupt(other, Interruption.all[each(0..Interruption.all.size)])
  theirs = saved_project(other)
  save_elsewhere(tab, theirs, is_heard: false)
  tab.click("Save call")
  expect tab.screen().contains("This recording leaves out") == (left.size < 4)

  click_each(tab, ["Use Name", "Save call"])
  (calls, edited) = (saved_project(tab).workload.calls, small_project().workload.calls[0])
  expect theirs.workload.calls.all(call => calls.has(call) == (call != edited))
  expect tab.texts(css(".step-name")).map(step => Text(step[2..])) == left + ["Name"]
}

test "the browser asks before a recording is lost to a reload" {
  tab = open_small()
  click_each(tab, ["Record a call", "Use Name"])
  tab.reload()
  expect tab.browser_messages() == ["Leave site?"]
}

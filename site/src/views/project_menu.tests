import test_tabs { BrowserTab, css }
import ../pages {
  blocks_in, click_each, effort_shown, group, marked_with, open_sample_with, open_small, verdicts,
}

with test_tabs

fn choose_file(tab: BrowserTab, contents: [u8]) {
  tab.add_file("chosen.json", "application/json", contents)
  tab.type(css("input[type=file]"), "chosen.json")
}

test "a project that's saved to a file opens again" {
  tab = open_small()
  click_each(tab, ["Project", "Save to a file", "Project", "Start an empty project…", "Replace"])
  expect effort_shown(tab) == "0.0 s"
  choose_file(tab, tab.downloads()[0].body)
  tab.click("Replace")
  expect effort_shown(tab) == "3 min 51 s"
}

test "a group and a pin outlast a reload, and being saved to a file" {
  set_time_limit(120s)
  tab = open_sample_with([group("Reach", ["Address", "Phone"])])
  expect tab.texts(css(".requirement p")) == ["Broken. Address and Phone have Email between them."]
  tab.press_in("Move Email", "space")
  for key in ["up", "up", "up", "space"] { tab.press(key) }
  expect blocks_in(tab, 0)[0] == "Email" and verdicts(tab) == ["Met."]
  tab.click("Pin Name")
  tab.reload()
  expect verdicts(tab) == ["Met."] and marked_with(tab, ".pin") == ["Name"]
  click_each(tab, ["Project", "Save to a file", "Project", "Load the sample…", "Replace"])
  expect tab.count(css(".requirement, .mark")) == 0
  choose_file(tab, tab.downloads()[0].body)
  tab.click("Replace")
  expect verdicts(tab) == ["Met."] and marked_with(tab, ".pin") == ["Name"]
}

// This is the sample, as the page saved it before it had requirements or pins.
const older_file: [u8] = embed "project_before_pins.json"

test "an older file opens with no requirements or pins, and the same figures" {
  tab = open_small()
  tab.click("Open a file")
  choose_file(tab, older_file)
  tab.click("Replace")
  expect tab.count(css(".requirement, .mark")) == 0 and effort_shown(tab) == "11 min 47 s"
}

test "a wrong file or a change of mind leaves the project alone" {
  tab = open_small()
  choose_file(tab, `{"layouts": []}`)
  expect tab.is_visible("That isn’t a project file from this page, or it’s damaged.")
  click_each(tab, ["Project", "Load the sample…", "Cancel"])
  expect effort_shown(tab) == "3 min 51 s" and tab.is_disabled("Undo")
}

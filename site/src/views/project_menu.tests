import test_tabs { BrowserTab, css }
import ../pages { blocks_in, click_each, effort_shown, open_small }

with test_tabs

fn choose_file(tab: BrowserTab, contents: [u8]) {
  tab.add_file("chosen.json", "application/json", contents)
  tab.type(css("input[type=file]"), "chosen.json")
}

test "a project that's saved to a file opens again" {
  tab = open_small()
  click_each(tab, ["Project", "Save to a file", "Project", "Start an empty project…", "Replace"])
  expect effort_shown(tab) == "0.0 s"
  choose_file(tab, tab.downloads()[0].body)
  tab.click("Replace")
  expect effort_shown(tab) == "3 min 51 s"
}

test "a wrong file or a change of mind leaves the project alone" {
  tab = open_small()
  choose_file(tab, `{"layouts": []}`)
  expect tab.is_visible("That isn’t a project file from this page, or it’s damaged.")
  click_each(tab, ["Project", "Load the sample…", "Cancel"])
  expect effort_shown(tab) == "3 min 51 s" and tab.is_disabled("Undo")
}

test "the page says so if what it saved can't be read" {
  tab = open_small()
  tab.store(:unsent, "project", "nonsense")
  tab.reload()
  expect tab.is_visible("Your saved project couldn’t be read, so this is the sample.")
}

test "the page says so if it can't save" {
  tab = open_small()
  tab.set_storage_full(true)
  tab.click("Try a copy")
  expect tab.screen().contains("Your changes couldn't be saved on this device.")
}

test "a project that can't be read can be saved to a file, even once the sample has been edited" {
  tab = open_small()
  tab.click("Project")
  expect not tab.is_visible("Save the unreadable project")
  tab.store(:unsent, "project", "nonsense")
  tab.reload()
  stage = each(0..3)
  if stage >= 1 { tab.click("Try a copy") }
  if stage >= 2 { tab.reload() }
  click_each(tab, ["Project", "Save the unreadable project"])
  expect tab.downloads()[0].text() == "nonsense"
}

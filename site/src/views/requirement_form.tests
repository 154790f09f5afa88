import test_tabs { BrowserTab, css, open_tab }
import ../pages {
  click_each, click_outside, fill_in_group, group, in_sight, open_on_laptop, open_project,
  open_sample, open_sample_with, open_small, requiring, save_elsewhere, saved_project,
  small_project, verdicts,
}
import ../rules/blocks { Block }
import ../rules/sample { sample_project }

with test_tabs

fn saved_requirements(tab: BrowserTab) -> List<Requirement> {
  saved_project(tab).workload.requirements
}

test "a block is required in sight, and then another in its place" {
  tab = open_sample()
  tab.click("Add a requirement")
  expect tab.is_disabled("Done")
  tab.type("Block", "Account")
  click_each(tab, ["Done", "Add a requirement"])
  expect not tab.texts(css("option")).has("Account") and tab.texts(css("option")).has("Name")
  click_each(tab, ["Cancel", "Change Account in sight"])
  tab.type("Block", "Security question")
  tab.click("Done")
  expect saved_requirements(tab) == [in_sight("Security question")]
  tab.click("Undo")
  expect saved_requirements(tab) == [in_sight("Account")]
}

test "a group needs a name and two blocks, and both can be changed" {
  tab = open_sample()
  fill_in_group(tab, " Reach ", ["Address"])
  expect tab.is_disabled("Done")
  tab.type("Blocks", "pho")
  click_each(tab, [css("[role=option]", text: "Phone"), "Done"])
  expect saved_requirements(tab) == [group("Reach", ["Address", "Phone"])]
  tab.click("Change “Reach” together")
  tab.type("Group’s name", " ")
  expect tab.is_disabled("Done")
  tab.type("Group’s name", "Contact")
  tab.type("Blocks", "Email")
  tab.press("enter")
  tab.click("Done")
  expect tab.texts(css(".requirement-name")) == ["“Contact” together"] and verdicts(tab) == ["Met."]
}

test "a block can't be put in a second group" {
  tab = open_sample_with([group("Payment", ["Balance", "Card on file"])])
  fill_in_group(tab, "Money", [])
  tab.type("Blocks", "an")
  expect tab.texts(css("[role=option]")) == ["Current plan", "Transfer call", "Change plan"]

  // Escape shuts just the list.
  tab.press("escape")
  expect tab.value("Group’s name") == "Money"
}

test "the form outlasts a click outside and a refused save, and then goes on the newest project" {
  tab = open_small()
  fill_in_group(tab, "Pair", ["Name", "Save"])
  click_outside(tab)
  var theirs = requiring(small_project(), [:in_sight(1)])
  theirs.add_layout("Copy", theirs.layouts[0].layout)
  save_elsewhere(tab, theirs, is_heard: false)
  tab.click("Done")
  expect saved_project(tab) == theirs and tab.value("Group’s name") == "Pair"
  tab.click("Done")
  expect saved_project(tab) == requiring(theirs, [:together("Pair", [1, 5])])
  expect not tab.is_visible("Done")
}

test "the browser asks before the form is lost to a reload" {
  tab = open_small()
  fill_in_group(tab, "Pair", [])
  tab.reload()
  expect tab.browser_messages().has("Leave site?")
}

test "the form stays, but can't be saved, if another browser tab groups one of its blocks" {
  set_time_limit(120s)
  tab = open_small()
  fill_in_group(tab, "Pair", ["Name", "Save"])
  theirs = requiring(small_project(), [:together("Theirs", [1, 2])])
  is_heard = each(true, false)
  save_elsewhere(tab, theirs, is_heard: is_heard)
  if not is_heard { tab.click("Done") }
  expect tab.is_disabled("Done") and saved_project(tab) == theirs
  expect tab.texts(css("dialog .alert"))
    == ["“Theirs” together is already required, and a block can be in only one group."]
}

test "the form leaves out a block that another browser tab discards, even if its id is reused" {
  var project = small_project()
  extra = project.add_block(Block { name: "Extra", kind: :field })
  tab = open_project(project)
  fill_in_group(tab, "Three", ["Name", "Extra", "Save"])
  project.discard_block(extra)
  expect project.add_block(Block { name: "Other", kind: :field, stamp: 7 }) == extra
  save_elsewhere(tab, project)
  expect tab.is_visible("This leaves out 1 block that another browser tab has removed.")
  tab.click("Done")
  expect saved_requirements(tab) == [:together("Three", [1, 5])]
}

test "the form leaves out every block if another browser tab replaces the project" {
  set_time_limit(120s)
  tab = open_on_laptop()
  fill_in_group(tab, "Reach", ["Email", "Phone"])
  expect tab.is_enabled("Done")
  click_each(open_tab("/"), ["Project", "Load the sample…", "Replace"])
  expect tab.value("Group’s name") == "Reach" and tab.is_disabled("Done")
  expect tab.is_visible("This leaves out 2 blocks that another browser tab has removed.")
}

test "the form closes just when another browser tab changes or removes its requirement" {
  tab = open_sample_with([in_sight("Name"), in_sight("Email")])
  tab.click("Change Name in sight")
  open_tab("/").click("Remove Email in sight")
  expect tab.is_visible("Done")
  save_elsewhere(tab, sample_project())
  expect not tab.is_visible("Done")
}

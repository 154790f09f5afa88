import test_tabs { BrowserTab, css, open_tab }
import ../pages {
  blocks_in, click_each, click_outside, open_sample, open_small, save_elsewhere, saved_project,
  small_project, tabs_in,
}
import ../rules/blocks { Block }
import ../rules/effort { Call, Costs }
import ../rules/projects { Project }
import ../rules/sample { sample_project }

with test_tabs

test "a new block goes on a new tab" {
  tab = open_small()
  click_each(tab, ["Right pane’s menu", "Add a tab…"])
  tab.type("Title", "Extras")
  click_each(tab, ["Done", "Right pane’s menu", "Add a block here…"])
  tab.type("Label", "  ")
  expect tab.is_disabled("Done")
  tab.type("Label", "Script")
  tab.click(css("dialog button", text: "Notes"))
  expect tab.value("Height") == "3"
  tab.click("Done")
  expect tabs_in(tab, 1) == ["Actions", "Extras"] and blocks_in(tab, 1) == ["Script"]
}

test "a block that's edited stays in its place, and the calls are replayed" {
  tab = open_small()
  tab.click("Edit History")
  tab.type("Label", "Past calls")
  tab.type("Height", "7")
  tab.click("Done")
  expect blocks_in(tab, 0) == ["Name", "Past calls", "Notes"] and tab.is_visible("10 rows scrolled")
}

test "the dialog moves a block to another tab, or out of the layout" {
  tab = open_small()
  tab.click("Edit Name")
  tab.type("Tab", "Right pane: Actions")
  click_each(tab, ["Done", "Edit Save"])
  tab.type("Tab", "Not in this layout")
  tab.click("Done")
  expect blocks_in(tab, 1) == ["Name"] and tab.count(css(".impossible")) == 2
}

test "a form that's left half filled changes nothing" {
  tab = open_small()
  tab.click("Edit Name")
  tab.type("Label", "Nickname")
  tab.press("escape")
  expect tab.is_disabled("Undo")
  tab.click("Edit Name")
  expect tab.value("Label") == "Name"
}

test "moving a tab changes what's open when a call begins" {
  tab = open_small()
  click_each(tab, ["More", "Left pane’s menu", "Put this tab first"])
  expect tabs_in(tab, 0) == ["More", "Main"] and tab.is_visible("210 tab changes")
  click_each(tab, ["Left pane’s menu", "Move it to the right pane"])
  expect tabs_in(tab, 1) == ["Actions", "More"] and blocks_in(tab, 1) == ["Balance"]
}

test "a tab can be renamed, and deleting it sends its blocks to the shelf" {
  tab = open_small()
  click_each(tab, ["Right pane’s menu", "Rename this tab…"])
  tab.type("Title", "Buttons")
  tab.press("enter")
  expect tabs_in(tab, 1) == ["Buttons"]
  click_each(tab, ["Right pane’s menu", "Delete this tab"])
  expect tabs_in(tab, 1).is_empty() and tab.texts(css("#shelf .block-name")) == ["Save"]
}

test "a dialog closes if another browser tab changes the project" {
  tab = open_small()
  tab.click("Edit History")
  expect tab.is_visible("Done")
  click_each(open_tab("/"), ["Delete History", "Discard History"])
  expect not tab.is_visible("Done")
}

test "a half-filled form outlasts another browser tab's edit of something else" {
  tab = open_small()
  tab.click("Add a block")
  tab.type("Label", "Script")
  open_tab("/").click("Delete History")
  tab.click("Done")
  expect blocks_in(tab, 0) == ["Script", "Name", "Notes"]
}

test "a block's form closes just when the block, or where it can go, has changed" {
  set_time_limit(360s)
  var theirs = small_project()
  change = each(0..9)
  match change {
    0 => theirs.delete_call(1)
    1 => theirs.set_desktop(:hd)
    2 => theirs.arrange(it => it.place(1, 3))
    3 => theirs.save_block(1, Block { name: "Caller", kind: :field }, 1)
    4 => theirs.save_block(2, Block { name: "Past", kind: :notes }, 1)
    5 => theirs.arrange(it => it.place(2, 3))
    6 => theirs.arrange(it => it.delete_tab(2))
    7 => theirs.arrange(it => it.set_frame(:three_columns))
    else => theirs.add_layout("Copy", small_project().layouts[0].layout)
  }

  tab = open_small()
  tab.click("Edit History")
  tab.type("Label", "Past calls")

  // A change that's missed comes to light when Done is refused.
  is_heard = each(true, false)
  save_elsewhere(tab, theirs, is_heard: is_heard)
  if not is_heard { tab.click("Done") }
  expect tab.is_visible("Done") == (change < 4) and saved_project(tab) == theirs
}

test "a block's form outlasts a click outside it" {
  tab = open_sample()
  tab.click("Edit Name")
  tab.type("Label", "Caller")
  click_outside(tab)
  expect tab.is_visible("Done") and tab.value("Label") == "Caller"
  tab.click("Done")
  expect blocks_in(tab, 0)[0] == "Caller"
}

test "a click outside the help closes it" {
  tab = open_small()
  tab.click("How it works")
  expect tab.is_visible("What’s counted")
  click_outside(tab)
  expect not tab.is_visible("What’s counted")
}

test "a new block's form outlasts a refused save, and Done again saves it" {
  tab = open_sample()
  tab.click("Add a block")
  tab.type("Label", "Refund script")
  var theirs = sample_project()
  theirs.save_call(Call { ..theirs.workload.calls[0], per_day: 50 })
  save_elsewhere(tab, theirs, is_heard: false)
  tab.click("Done")
  expect tab.screen().contains("Another browser tab has changed the project")
  expect saved_project(tab) == theirs
  expect tab.is_visible("Done") and tab.value("Label") == "Refund script"
  tab.click("Done")
  expect saved_project(tab).workload.blocks.count((_, it) => it.name == "Refund script") == 1
  expect tab.value("Times a day for Pay a bill") == "50" and not tab.is_visible("Done")
}

table Form      | clicks: Str                          | field: Str {
  new_block     | "Add a block"                        | "Label"
  edit_block    | "Edit Name"                          | "Label"
  new_tab       | "Right pane’s menu/Add a tab…"       | "Title"
  rename_tab    | "Right pane’s menu/Rename this tab…" | "Title"
  rename_layout | "Layout: Small/Rename this layout…"  | "Title"
  weights       | "Change the weights"                 | "A tab change"
}

fn fill_in(tab: BrowserTab, form: Form) {
  click_each(tab, form.clicks.split('/').list())
  tab.type(form.field, "77")
}

// What Done makes of a project, once that form has been filled in.
fn with_form_saved(take project: Project, form: Form) -> Project {
  match form {
    :new_block => project.save_block(none, Block { name: "77", kind: :field }, 1)
    :edit_block => project.save_block(1, Block { name: "77", kind: :field }, 1)
    :new_tab => project.arrange(it => _ = it.add_tab("77", 1))
    :rename_tab => project.arrange(it => it.rename_tab(3, "77"))
    :rename_layout => project.rename_layout("77")
    :weights => project.set_costs(Costs { tab_change: 77 })
  }

  project
}

test "every form keeps what's typed until it's saved, and then goes on top of the newest project" {
  set_time_limit(360s)
  form = Form.all[each(0..Form.all.size)]
  tab = open_small()
  fill_in(tab, form)
  click_outside(tab)
  expect tab.is_visible("Done") and saved_project(tab) == small_project()

  var theirs = small_project()
  for call in [1, 2] {
    theirs.delete_call(call)
    save_elsewhere(tab, theirs, is_heard: false)
    tab.click("Done")
    expect tab.value(form.field) == "77" and saved_project(tab) == theirs
  }

  tab.click("Done")
  var saved = saved_project(tab)
  saved.stamp_blocks(0)
  expect saved == with_form_saved(theirs, form) and not tab.is_visible("Done")
}

test "after a click outside a form, Undo's keys do nothing, and Cancel or Escape closes it" {
  set_time_limit(120s)
  tab = open_small()
  tab.click("Delete this call")
  before = saved_project(tab)
  fill_in(tab, :edit_block)
  click_outside(tab)
  tab.press("ctrl+z")
  expect tab.is_visible("Done")
  if each(true, false) { tab.click("Cancel") } else { tab.press("escape") }
  expect not tab.is_visible("Done") and saved_project(tab) == before
}

test "a new tab that's refused opens no other in its place" {
  tab = open_small()
  click_each(tab, ["Actions", "Right pane’s menu", "Move it to the left pane", "Main"])
  fill_in(tab, :new_tab)
  save_elsewhere(tab, with_form_saved(saved_project(tab), :edit_block), is_heard: false)
  tab.click("Done")
  expect blocks_in(tab, 0) == ["77", "History", "Notes"]
}

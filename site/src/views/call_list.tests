import test_tabs
import ../pages { effort_shown, open_sample, save_elsewhere, saved_project }
import ../rules/sample { sample_project }

with test_tabs

test "the browser asks before a typed count is lost to a reload, but not once it's entered" {
  tab = open_sample()
  tab.type("Times a day for Pay a bill", "60")
  is_entered = each(false, true)
  if is_entered { tab.press("enter") }
  tab.reload()
  expect tab.browser_messages().has("Leave site?") == not is_entered
  if is_entered { expect effort_shown(tab) == "13 min 4 s" }
}

test "a count outlasts a refused save, and Enter again saves it" {
  tab = open_sample()
  tab.type("Times a day for Pay a bill", "60")
  var theirs = sample_project()
  theirs.delete_call(5)
  save_elsewhere(tab, theirs, is_heard: false)
  tab.press("enter")
  expect tab.screen().contains("Another browser tab has changed the project")
  expect saved_project(tab) == theirs and tab.value("Times a day for Pay a bill") == "60"
  tab.press("enter")
  expect saved_project(tab)?.workload.calls.map(call => Int(call.per_day)) == [60, 31, 14, 9]
}

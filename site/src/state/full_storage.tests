// What's saved, and what the page says, once the browser's storage has been full.
import test_tabs { BrowserTab, css, open_tab, wait }
import ../pages { click_each, open_on_laptop }
import ../rules/projects { Project, read_project }

with test_tabs

const warning = css("#unsaved")

fn enter(tab: BrowserTab, call: Str, count: Int) {
  tab.type("Times a day for {call}", "{count}")
  tab.press("enter")
}

fn counts(tab: BrowserTab) -> List<Text> {
  ["Pay a bill", "Internet is down", "Moving house"].map(it => tab.value("Times a day for {it}"))
}

fn save_to_file(tab: BrowserTab) -> Project? {
  click_each(tab, ["Project", "Save to a file"])
  read_project((try tab.downloads().last()).text())
}

// The first has had no room for a 60, and there's room again.
fn two_tabs() -> (BrowserTab, BrowserTab) {
  first = open_on_laptop()
  first.click("Pin Name")
  second = open_tab("/")
  first.set_storage_full(true)
  enter(first, "Pay a bill", 60)
  first.set_storage_full(false)
  (first, second)
}

test "a warning that can't be dismissed stays for as long as an edit is unsaved" {
  set_time_limit(120s)
  (first, _) = two_tabs()
  first.press("escape")
  wait(1m)
  expect first.has_text(warning, "“Save to a file”")
  expect first.count(css("#unsaved button")) == 0 and not first.is_visible("Dismiss")
  first.click("Compare and export")
  expect first.is_visible(warning)
}

test "the next edit saves them all, though another browser tab has opened a layout" {
  set_time_limit(120s)
  (first, second) = two_tabs()
  click_each(second, ["Layout: Today’s screen", "Two long lists"])
  enter(first, "Moving house", 8)
  expect not first.is_visible(warning)
  first.reload()
  expect counts(first) == ["60", "31", "8"] and counts(second) == ["60", "31", "8"]
  expect first.browser_messages().is_empty()
}

test "if another browser tab has edited the project, both keep their work, and the page says why" {
  set_time_limit(120s)
  (first, second) = two_tabs()
  enter(second, "Internet is down", 40)
  enter(first, "Moving house", 8)
  expect counts(first) == ["60", "31", "8"]
  expect save_to_file(first)?.workload.calls.map(it => Int(it.per_day)) == [60, 31, 14, 9, 8]
  expect first.has_text(warning, "Another browser tab has changed the project")
  first.reload()
  expect first.browser_messages() == ["Leave site?"] and counts(first) == ["46", "40", "5"]
}

// What "Swap all" makes, and then each way to press it while the list changes in each way.
import test_tabs { BrowserTab, becomes_true, css, wait }
import ../pages {
  blocks_in, click_each, effort_shown, in_sight, open_on_laptop, open_project, open_sample,
  open_sample_with, sample_block, save_elsewhere, saved_project, verdicts,
}
import ../rules/effort { Call }
import ../rules/layouts { Layout }
import ../rules/projects { Project }
import ../rules/sample { sample_project }
import ../rules/wording { time_text }
import ./suggestions { held_back, offers, payment }

with test_tabs

// What the page says beside "Swap all" and under it, once the search is over.
fn together(tab: BrowserTab) -> List<Text> {
  _ = offers(tab)
  expect tab.is_visible("Swap all") == (tab.count(css("#together")) == 1)
  tab.texts(css("#together, .left-out"))
}

fn take_first(tab: BrowserTab, times: Int) {
  for _ in 0..times {
    _ = offers(tab)
    tab.click(css(".suggestion:first-child button"))
  }
}

fn open_long_lists() -> BrowserTab {
  tab = open_sample()
  click_each(tab, ["Layout: Today’s screen", "Two long lists"])
  tab
}

test "“Swap all” makes the listed swaps, saves what it said, and changes no other layout" {
  set_time_limit(120s)
  tab = open_long_lists()
  expect effort_shown(tab) == "8 min 24 s"
  expect together(tab) == ["4 swaps, saving 3 min 40 s a day"]
  expect tab.is_visible("Each swap was tried by itself, so the savings don’t add up.")
  tab.click("Swap all")
  expect effort_shown(tab) == "4 min 45 s" and tab.texts(css("#trend")) == ["3 min 40 s less"]
  (details, actions) = (blocks_in(tab, 0), blocks_in(tab, 1))
  expect details.first() == "Marketing consent" and details.last() == "Greeting script"
  expect actions.first() == "Offers"
  expect actions[actions.size - 2..] == ["Recent invoices", "Contact history"]
  expect offers(tab)[0] == "Call notes ⇄ Change plan: 26.6 s"
  expect saved_project(tab).layouts[0] == sample_project().layouts[0]
  click_each(tab, ["Layout: Two long lists", "Today’s screen"])
  expect effort_shown(tab) == "11 min 47 s"
}

test "“Swap all” is one step for Undo and Redo, and is saved" {
  set_time_limit(120s)
  tab = open_long_lists()
  (listed, before) = (offers(tab), saved_project(tab))
  click_each(tab, ["Swap all", "Undo"])
  expect effort_shown(tab) == "8 min 24 s" and offers(tab) == listed
  expect saved_project(tab) == before and tab.is_disabled("Undo")
  tab.click("Redo")
  expect effort_shown(tab) == "4 min 45 s"
  tab.reload()
  expect effort_shown(tab) == "4 min 45 s"
}

test "“Swap all” isn't joined to the swap before it" {
  set_time_limit(120s)
  tab = open_sample()
  tab.click("Swap Account with Security question")
  expect together(tab) == ["4 swaps, saving 2 min 57 s a day"]
  tab.click("Swap all")
  expect effort_shown(tab) == "6 min 29 s"
  tab.click("Undo")
  expect effort_shown(tab) == "9 min 26 s"
  tab.click("Undo")
  expect effort_shown(tab) == "11 min 47 s"
}

test "“Swap all” swaps a group as one" {
  set_time_limit(120s)
  tab = open_sample_with([payment])
  expect together(tab) == ["4 swaps, saving 6 min 31 s a day"]
  tab.click("Swap all")
  expect effort_shown(tab) == "5 min 16 s"
  expect blocks_in(tab, 0)[6..] == ["Balance", "Card on file", "Account", "Current plan"]
}

test "“Swap all” doesn't make the swap that's held back, and needs two suggestions" {
  set_time_limit(240s)
  var project = sample_project()
  project.arrange(it => it.set_pins(it.placements.map(placed => placed.block), true))
  tab = open_project(project)
  take_first(tab, 5)
  expect effort_shown(tab) == "8 min 37 s" and held_back(tab)[0] == "Offers ⇄ Restart router"
  expect offers(tab) == ["Address ⇄ Current plan: 5.7 s", "Phone ⇄ Account: 2.7 s"]
  expect together(tab) == ["2 swaps, saving 9.0 s a day"]
  tab.click("Swap all")
  expect effort_shown(tab) == "8 min 29 s"
  offers_id = sample_block("Offers")
  expect saved_project(tab).layouts[0].layout.tab_of(offers_id)
    == project.layouts[0].layout.tab_of(offers_id)
  take_first(tab, 2)
  expect together(tab).is_empty() and tab.texts(css(".pair")) == ["Email ⇄ Account"]
}

test "“Swap all” is refused in a browser tab that's behind, which then catches up" {
  set_time_limit(120s)
  tab = open_long_lists()
  var newer = saved_project(tab)
  newer.save_call(Call { ..newer.workload.calls[0], per_day: 60 })
  save_elsewhere(tab, newer, is_heard: false)
  details = blocks_in(tab, 0)
  tab.click("Swap all")
  expect saved_project(tab) == newer and blocks_in(tab, 0) == details and tab.is_disabled("Undo")
  expect tab.screen().contains("Another browser tab has changed the project")
  expect tab.value("Times a day for Pay a bill") == "60" and tab.count(css("#trend")) == 0
}

test "“Swap all” is gone while “Keep swapping” runs" {
  set_time_limit(120s)
  tab = open_sample()
  tab.click("Keep swapping")
  expect offers(tab).size == 4 and together(tab).is_empty()
  tab.click("Stop swapping")
  expect together(tab) == ["4 swaps, saving 2 min 57 s a day"]
}

test "“Swap all” does nothing while a divider is held" {
  set_time_limit(120s)
  tab = open_sample()
  tab.point_at("First column’s width", 3.0, 200.0)
  tab.pointer_down()
  tab.point_at(css("#desktop"), 100.0, 200.0)
  expect not together(tab).is_empty()
  tab.press_in("Swap all", "enter")
  expect saved_project(tab).layouts[0].layout.placements
    == sample_project().layouts[0].layout.placements
}

// All four would raise the effort by over 9 s.
test "“Swap all” leaves swaps out if together they'd raise the effort, and says which" {
  set_time_limit(120s)
  tab = open_sample()
  take_first(tab, 2)
  expect effort_shown(tab) == "7 min 51 s"
  why = "After those that are kept above it, it would save nothing more."
  expect together(tab) == [
    "2 swaps, saving 1 min 7 s a day",
    "“Swap all” leaves out Call notes ⇄ Take payment. {why}",
    "“Swap all” leaves out Contact history ⇄ Offers. {why}",
  ]
  tab.click("Swap all")
  expect effort_shown(tab) == "6 min 44 s" and tab.texts(css("#trend")) == ["1 min 7 s less"]
  expect blocks_in(tab, 1) == ["Wrap up", "Call notes"]
}

// All four would lower the effort, but put Greeting script out of sight.
test "“Swap all” leaves a swap out if together they'd break a requirement, and says which" {
  set_time_limit(240s)
  tab = open_sample_with([in_sight("Greeting script")])
  take_first(tab, 5)
  why = "After those that are kept above it, it would break a requirement"
  expect together(tab) == [
    "3 swaps, saving 1 min 6 s a day",
    "“Swap all” leaves out Email ⇄ Recent invoices. {why}: Greeting script in sight.",
  ]
  tab.click("Swap all")
  expect verdicts(tab) == ["Met."] and tab.texts(css("#trend")) == ["1 min 6 s less"]
}

test "a double click on “Swap all” acts once" {
  set_time_limit(120s)
  tab = open_on_laptop()
  click_each(tab, ["Layout: Today’s screen", "Two long lists"])
  _ = offers(tab)
  tab.double_click("Swap all")
  expect effort_shown(tab) == "4 min 45 s"
  tab.click("Undo")
  expect effort_shown(tab) == "8 min 24 s"
  tab.click("Redo")
  wait(2s)
  tab.click("Swap all")
  expect effort_shown(tab) == "3 min 56 s"
}

test "a click on “Swap all” that saves a typed count makes no swap" {
  set_time_limit(120s)
  tab = open_on_laptop()
  tab.type("Times a day for Moving house", "50")
  tab.point_at("Swap all", 20.0, 10.0)
  tab.pointer_down()
  wait(200ms)
  tab.pointer_up()
  expect saved_project(tab).workload.calls.last()?.per_day == 50
  expect saved_project(tab).layouts == sample_project().layouts
  expect effort_shown(tab) == "17 min 16 s"
  expect offers(tab)[0].starts_with("Contact history ⇄ Book engineer")
  expect together(tab) == ["4 swaps, saving 6 min 18 s a day"]
  wait(2s)
  tab.click("Swap all")
  expect effort_shown(tab) == "10 min 59 s"
}

type Press = mouse | finger | space

fn begin(tab: BrowserTab, press: Press) {
  match press {
    :mouse => {
      tab.point_at("Swap all", 20.0, 10.0)
      tab.pointer_down()
    }
    :finger => tab.finger_down("Swap all", 20.0, 10.0)
    :space => {
      tab.focus("Swap all")
      tab.key_down("space")
    }
  }
}

fn finish(tab: BrowserTab, press: Press) {
  match press {
    :mouse => tab.pointer_up()
    :finger => tab.finger_up()
    :space => tab.key_up("space")
  }
}

fn layouts_of(project: Project) -> List<Layout> { project.layouts.map(it => it.layout) }

// The effort that has gone since `before`, as the page would word it.
fn saving_since(tab: BrowserTab, before: Project) -> Text {
  efforts =
    [before, saved_project(tab)].map(it => it.workload.score(it.layouts[it.current].layout).effort)
  time_text(efforts[0] - efforts[1])
}

fn expect_made_as_shown(tab: BrowserTab, press_button: fn()) {
  expect becomes_true(10s, () => tab.is_visible("Swap all"))
  (before, shown) = (saved_project(tab), tab.texts(css("#together")))
  press_button()
  expect shown == ["4 swaps, saving {saving_since(tab, before)} a day"]
}

type Change = typed_count | count_elsewhere | move_elsewhere | copy_elsewhere | undo

test "a press makes no swap if the project changes during it, and the next makes what's shown" {
  set_time_limit(360s)
  press = Press.all[each(0..Press.all.size)]
  tab = open_on_laptop()
  for change in Change.all {
    // Space can't begin until the field has been left.
    if change == :typed_count and press == :space { continue }
    var theirs = sample_project()
    save_elsewhere(tab, theirs)
    if change == :undo { click_each(tab, ["Desktop size", "1024 × 768"]) }
    if change == :typed_count { tab.type("Times a day for Moving house", "50") }
    wait(1s)
    begin(tab, press)
    match change {
      :count_elsewhere => theirs.save_call(Call { ..theirs.workload.calls[0], per_day: 47 })
      :move_elsewhere => theirs.arrange(it => it.place(0, 2))
      :copy_elsewhere => theirs.add_layout("Copy", sample_project().layouts[0].layout)
      :undo => tab.press("ctrl+z")
      :typed_count => {}
    }

    if theirs != sample_project() { save_elsewhere(tab, theirs) }
    wait(200ms)
    finish(tab, press)
    wait(1s)
    expect (change, layouts_of(saved_project(tab))) == (change, layouts_of(theirs))
    expect_made_as_shown(tab, () => {
      begin(tab, press)
      finish(tab, press)
    })
  }
}

fn press_twice(tab: BrowserTab, press: Press) {
  match press {
    :mouse => tab.double_click("Swap all")
    :finger => for _ in 0..2 {
      begin(tab, press)
      finish(tab, press)
    }
    :space => {
      tab.press_in("Swap all", "space")
      tab.press("space")
    }
  }
}

test "a double press of any kind makes just the list that was shown" {
  set_time_limit(240s)
  tab = open_on_laptop()
  for press in Press.all {
    expect_made_as_shown(tab, () => press_twice(tab, press))
    tab.click("Undo")
    wait(1s)
  }
}

test "a double press that saves a typed count makes no swap" {
  set_time_limit(240s)
  tab = open_on_laptop()
  for (press, count) in [(Press.mouse, 50), (Press.finger, 60)] {
    tab.type("Times a day for Moving house", "{count}")
    press_twice(tab, press)
    expect saved_project(tab).workload.calls[4].per_day == count
    expect layouts_of(saved_project(tab)) == layouts_of(sample_project())
  }
}

// "Swap all" is pressed in each way, while the list changes in each way.
import test_tabs { BrowserTab, becomes_true, css, wait }
import ../pages { click_each, open_on_laptop, save_elsewhere, saved_project }
import ../rules/effort { Call }
import ../rules/layouts { Layout }
import ../rules/projects { Project }
import ../rules/sample { sample_project }
import ../rules/wording { time_text }

with test_tabs

type Press = mouse | finger | space

fn begin(tab: BrowserTab, press: Press) {
  match press {
    :mouse => {
      tab.point_at("Swap all", 20.0, 10.0)
      tab.pointer_down()
    }
    :finger => tab.finger_down("Swap all", 20.0, 10.0)
    :space => {
      tab.focus("Swap all")
      tab.key_down("space")
    }
  }
}

fn finish(tab: BrowserTab, press: Press) {
  match press {
    :mouse => tab.pointer_up()
    :finger => tab.finger_up()
    :space => tab.key_up("space")
  }
}

fn layouts_of(project: Project) -> List<Layout> { project.layouts.map(it => it.layout) }

// The effort that has gone since `before`, as the page would word it.
fn saving_since(tab: BrowserTab, before: Project) -> Text {
  efforts =
    [before, saved_project(tab)].map(it => it.workload.score(it.layouts[it.current].layout).effort)
  time_text(efforts[0] - efforts[1])
}

fn expect_made_as_shown(tab: BrowserTab, press_button: fn()) {
  expect becomes_true(10s, () => tab.is_visible("Swap all"))
  (before, shown) = (saved_project(tab), tab.texts(css("#together")))
  press_button()
  expect shown == ["4 swaps, saving {saving_since(tab, before)} a day"]
}

type Change = typed_count | count_elsewhere | move_elsewhere | copy_elsewhere | undo

test "a press makes no swap if the project changes during it, and the next makes what's shown" {
  set_time_limit(360s)
  press = Press.all[each(0..Press.all.size)]
  tab = open_on_laptop()
  for change in Change.all {
    // Space can't begin until the field has been left.
    if change == :typed_count and press == :space { continue }
    var theirs = sample_project()
    save_elsewhere(tab, theirs)
    if change == :undo { click_each(tab, ["Desktop size", "1024 × 768"]) }
    if change == :typed_count { tab.type("Times a day for Moving house", "50") }
    wait(1s)
    begin(tab, press)
    match change {
      :count_elsewhere => theirs.save_call(Call { ..theirs.workload.calls[0], per_day: 47 })
      :move_elsewhere => theirs.arrange(it => it.place(0, 2))
      :copy_elsewhere => theirs.add_layout("Copy", sample_project().layouts[0].layout)
      :undo => tab.press("ctrl+z")
      :typed_count => {}
    }

    if theirs != sample_project() { save_elsewhere(tab, theirs) }
    wait(200ms)
    finish(tab, press)
    wait(1s)
    expect (change, layouts_of(saved_project(tab))) == (change, layouts_of(theirs))
    expect_made_as_shown(tab, () => {
      begin(tab, press)
      finish(tab, press)
    })
  }
}

fn press_twice(tab: BrowserTab, press: Press) {
  match press {
    :mouse => tab.double_click("Swap all")
    :finger => for _ in 0..2 {
      begin(tab, press)
      finish(tab, press)
    }
    :space => {
      tab.press_in("Swap all", "space")
      tab.press("space")
    }
  }
}

test "a double press of any kind makes just the list that was shown" {
  set_time_limit(240s)
  tab = open_on_laptop()
  for press in Press.all {
    expect_made_as_shown(tab, () => press_twice(tab, press))
    tab.click("Undo")
    wait(1s)
  }
}

test "a double press that saves a typed count makes no swap" {
  set_time_limit(240s)
  tab = open_on_laptop()
  for (press, count) in [(Press.mouse, 50), (Press.finger, 60)] {
    tab.type("Times a day for Moving house", "{count}")
    press_twice(tab, press)
    expect saved_project(tab).workload.calls[4].per_day == count
    expect layouts_of(saved_project(tab)) == layouts_of(sample_project())
  }
}

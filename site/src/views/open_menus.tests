// An item in a menu acts on what the menu was opened on, whatever has happened meanwhile.
import test_tabs { BrowserTab, css, wait }
import ../pages { click_each, open_project, save_elsewhere, saved_project, three_layouts }
import ../rules/projects { Project }

with test_tabs

// Each menu is opened on "Small", whose left pane has Main open.
table Aim | menu: Str          | item: Str {
  tab     | "Left pane’s menu" | "Delete this tab"
  layout  | "Layout: Small"    | "Delete this layout"
  panes   | "Panes"            | "One pane"
}

fn as_aimed(take project: Project, aim: Aim) -> Project {
  match aim {
    :tab => project.arrange(it => it.delete_tab(1))
    :layout => project.delete_layout()
    :panes => project.arrange(it => it.set_frame(:single))
  }

  project
}

table Change   | closes_menu: Bool {
  delete_call  | false
  move_block   | false
  swap_tabs    | true
  delete_tab   | true
  open_layout  | true
  delete_first | true
}

fn changed(take project: Project, change: Change) -> Project {
  match change {
    :delete_call => project.delete_call(1)
    :move_block => project.arrange(it => it.place(5, 2))
    :swap_tabs => project.arrange(it => it = it.swapped(:tabs(1, 3)))
    :delete_tab => project.arrange(it => it.delete_tab(1))
    :open_layout => project.open_layout(2)
    :delete_first => project.delete_layout()
  }

  project
}

fn is_menu_open(tab: BrowserTab) -> Bool { tab.count(css("[role=menu]")) == 1 }

test "a menu closes if another browser tab changes what it's about, and else acts as it was aimed" {
  set_time_limit(360s)
  aim = Aim.all[each(0..Aim.all.size)]
  tab = open_project(three_layouts())
  for change in Change.all {
    save_elsewhere(tab, three_layouts())
    tab.click(aim.menu)
    theirs = changed(three_layouts(), change)
    save_elsewhere(tab, theirs)
    wait(1s)
    expect (change, is_menu_open(tab)) == (change, not change.closes_menu)
    if change.closes_menu { continue }
    tab.click(aim.item)
    expect saved_project(tab) == as_aimed(theirs, aim)
  }
}

test "Undo's keys don't put another tab under a pane's menu" {
  tab = open_project(three_layouts())
  click_each(tab, ["Actions", "Right pane’s menu", "Move it to the left pane", "Left pane’s menu"])
  tab.press("ctrl+z")
  wait(1s)
  expect saved_project(tab) == three_layouts() and not is_menu_open(tab)
}

test "nor does a replay" {
  set_time_limit(120s)
  tab = open_project(three_layouts())
  click_each(tab, ["Replay", Aim.tab.menu])
  wait(3s)
  tab.click(Aim.tab.item)
  expect saved_project(tab) == as_aimed(three_layouts(), :tab)
}

import test_tabs { css }
import ../pages {
  blocks_in, click_each, in_sight, open_project, open_sample_with, open_small, requiring,
  three_layouts,
}
import ../rules/blocks { Block }
import ../rules/effort { Call }
import ../rules/projects { Project }

with test_tabs

test "the best layout is the cheapest that can take every call" {
  tab = open_project(three_layouts())
  tab.click("Compare and export")
  expect tab.texts(css(".card strong")) == ["3 min 51 s", "14.4 s", "1 min 45 s"]
  expect tab.texts(css(".card .badge")) == ["2 min 6 s more", "1 impossible call", "Best"]
  expect tab.has_text(css("#verdict"), "“Better” takes every call")
  tab.click("Arrange Better")
  expect blocks_in(tab, 1) == ["Save", "Balance"]
}

test "the tables have each layout's totals, and each call's time" {
  tab = open_project(three_layouts())
  tab.click("Compare and export")
  expect tab.texts(css(".totals td")).chunks(6).map(cells => cells.join(" | ")) == [
    "Small | 100 | 20 | 71,230 | 0 | 3 min 51 s",
    "Broken | 0 | 20 | 6,930 | 1 | 14.4 s",
    "Better | 0 | 20 | 67,230 | 0 | 1 min 45 s",
  ]
  expect tab.texts(css(".call-time")) == ["2.2 s", "Impossible", "0.9 s", "1.4 s", "1.4 s", "1.4 s"]
  expect tab.texts(css(".call-time.success")) == ["0.9 s", "1.4 s", "1.4 s", "1.4 s"]
}

test "no layout is the best if none can take every call, or if there are no calls" {
  tab = open_small()
  click_each(tab, ["Delete Save", "Compare and export"])
  expect tab.is_visible("No layout can take every call, so none is the best.")
  blank = open_project(Project.blank())
  blank.click("Compare and export")
  expect blank.count(css(".card")) == 1 and not blank.is_visible("Best")
}

test "a layout or a call can go while it's being compared" {
  tab = open_small()
  click_each(tab, ["Try a copy", "Delete this call", "Undo", "Compare and export"])
  expect tab.texts(css(".card .badge")) == ["Best", "Just as good"]
  tab.click("Redo")
  expect tab.texts(css(".call-time")) == ["1.4 s", "1.4 s"]
  click_each(tab, ["Undo", "Undo"])
  expect tab.texts(css(".call-time")) == ["2.2 s", "1.4 s"]
}

test "each thumbnail is of its own layout" {
  tab = open_project(three_layouts())
  tab.click("Compare and export")
  labels = [1, 2, 3].map(card => tab.texts(css(".card:nth-child({card}) text")))
  expect labels.map(shown => shown.has("Balance")) == [false, false, true]
}

test "a layout that breaks a requirement isn't the best, however little it takes" {
  set_time_limit(240s)
  tab = open_sample_with([in_sight("Marketing consent")])
  click_each(tab, [
    "Layout: Today’s screen",
    "Two long lists",
    "Delete Marketing consent",
    "Compare and export",
  ])
  expect tab.texts(css(".card strong")) == ["11 min 47 s", "8 min 1 s"]
    and tab.texts(css(".card .badge")) == ["Best"]
  expect tab.texts(css(".card:nth-child(2) .breaks")) == ["Breaks Marketing consent in sight"]
  expect tab.has_text(
    css("#verdict"),
    "“Today’s screen” takes every call and meets every requirement",
  )
  click_each(tab, ["Export the best", "Export Two long lists", "Report, as a web page"])
  expect tab.downloads().map(file => file.name) == ["Today’s screen.html", "Two long lists.html"]
  expect tab.downloads()[1].text().contains("Marketing consent in sight: <mark>Broken.")

  click_each(tab, ["Arrange Today’s screen", "Delete Marketing consent", "Compare and export"])
  expect tab.is_visible("No layout meets every requirement, so none is the best.")
  expect not tab.is_visible("Export the best")
  tab.click("Arrange")
  expect not tab.is_visible("Discard Marketing consent")
  click_each(tab, ["Remove Marketing consent in sight", "Discard Marketing consent"])
}

test "each card names all that its layout breaks, on the desktop that's chosen" {
  set_time_limit(120s)
  names = ["Contact history", "Security question", "Call notes", "Balance"]
  tab = open_sample_with(names.map(name => in_sight(name)))
  tab.click("Compare and export")
  expect tab.texts(css(".breaks")) == [
    "Breaks Security question in sight, Call notes in sight, Balance in sight",
    "Breaks Security question in sight, Balance in sight",
  ]
  click_each(tab, ["Arrange", "Desktop size", "1024 × 768", "Compare and export"])
  expect tab.texts(css(".breaks")) == ["Breaks Balance in sight", "Breaks Balance in sight"]
  expect tab.count(css(".card .badge")) == 0 and not tab.is_visible("Export the best")
}

test "the page says whether it's the calls, the requirements or both that leave no layout the best" {
  set_time_limit(120s)
  var project = requiring(three_layouts(), [:in_sight(3)])
  project.open_layout(1)
  is_met_by_one = each(true, false)
  if is_met_by_one {
    project.arrange(it => it.delete(2))
  } else {
    unplaced = project.add_block(Block { name: "New", kind: :field })
    project.save_call(Call { id: 3, name: "Lost", per_day: 1, steps: [unplaced] })
  }

  tab = open_project(project)
  tab.click("Compare and export")
  expect tab.texts(css("#verdict"))[0]
    == if is_met_by_one {
      "No layout that can take every call also meets every requirement, so none is the best."
    } else {
      "No layout can take every call or meets every requirement, so none is the best."
    }
}

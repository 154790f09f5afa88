import test_tabs { BrowserTab, becomes_true, css, wait }
import ../pages {
  blocks_in, click_each, effort_shown, fill_in_group, in_sight, large_project, marked_with,
  open_on_laptop, open_project, open_sample, open_sample_with, open_small, saved_project,
  small_project, verdicts,
}
import ../rules/effort { Call, Costs }
import ../rules/sample { sample_project }
import ./suggestions { held_back, offers, payment, swap_to_the_end }

with test_tabs

// Only tab changes count here, at a second each.
fn open_counting_tabs() -> BrowserTab {
  var project = small_project()
  project.set_costs(Costs { tab_change: 1000, row_scrolled: 0, thousand_pixels: 0 })
  open_project(project)
}

test "a swap saves what it said it would" {
  tab = open_counting_tabs()
  expect tab.texts(css(".pair")) == ["History ⇄ Balance"]
  expect tab.texts(css(".saving")) == ["Saves 1 min 40 s a day"]
  expect tab.texts(css(".suggestion [data-part=tabs]")) == ["−100"]
  tab.click("Swap History with Balance")
  expect blocks_in(tab, 0) == ["Name", "Balance", "Notes"]
  expect effort_shown(tab) == "0.0 s" and tab.texts(css("#trend")) == ["1 min 40 s less"]
  tab.click("Undo")
  expect tab.count(css("#trend")) == 0
}

test "a double click on a swap makes it once" {
  set_time_limit(120s)
  tab = open_on_laptop()
  tab.double_click("Swap Account with Security question")
  expect effort_shown(tab) == "9 min 26 s"
  tab.click("Undo")
  expect effort_shown(tab) == "11 min 47 s" and tab.is_disabled("Undo")
}

test "making a call impossible isn't shown as a saving" {
  tab = open_small()
  tab.click("Delete Name")
  expect tab.count(css("#trend")) == 0
}

test "pointing at a swap marks its blocks and their tabs" {
  tab = open_counting_tabs()
  tab.hover("Swap History with Balance")
  expect tab.texts(css(".face.marked .block-name")) == ["History"]
  expect tab.texts(css(".tab-name.marked")) == ["Main", "More"]
}

test "a long search offers nothing from before the edit" {
  set_time_limit(240s)
  tab = open_project(large_project())
  expect becomes_true(10s, () => tab.count(css(".suggestion")) == 4)
  click_each(tab, ["Panes", "One pane"])
  expect tab.is_visible("Trying every swap…") and tab.count(css(".suggestion")) == 0
  expect not tab.is_visible("Swap all")
  expect becomes_true(10s, () => tab.count(css(".suggestion")) == 4)
  tab.click("Delete History")
  expect tab.is_visible("Missing from this layout: History.") and tab.count(css(".suggestion")) == 0
}

test "nor does it offer anything from before a call became more common" {
  set_time_limit(240s)
  tab = open_project(large_project())
  expect becomes_true(10s, () => tab.count(css(".suggestion")) == 4)
  tab.type("Times a day for Note", "500")
  tab.press("enter")
  expect tab.is_visible("Trying every swap…") and tab.count(css(".suggestion")) == 0
}

// Expects that nothing is offered, and that the panel says only why.
fn expect_missing_blocks(tab: BrowserTab, missing: Str) {
  wait(1s)
  expect tab.count(css(".suggestion")) == 0 and not tab.is_visible("Keep swapping")
  expect not tab.is_visible("Swap all")
  expect tab.texts(css("#suggestions p")) == [
    "No swap is offered while a call is impossible, since a swap has to be tried on every call.",
    "Missing from this layout: {missing}.",
    "Put back what’s missing, or edit or delete the calls that need it.",
  ]
}

test "no swap is offered until the block that calls need is back" {
  tab = open_sample()
  tab.click("Delete Call notes")
  expect effort_shown(tab) == "1 min 12 s" and tab.is_visible("This leaves out 4 impossible calls.")
  expect_missing_blocks(tab, "Call notes")
  tab.click("Undo")
  expect offers(tab)[0] == "Account ⇄ Security question: 2 min 21 s"
  expect effort_shown(tab) == "11 min 47 s" and tab.count(css(".suggestion")) == 4
  expect tab.is_visible("Keep swapping")
}

test "each missing block is named once, even if no call is possible" {
  tab = open_sample()
  click_each(tab, ["Delete Wrap up", "Delete Email"])
  expect_missing_blocks(tab, "Email, Wrap up")
}

test "a deleted block that no call needs stops no suggestion, and isn't named" {
  tab = open_sample()
  tab.click("Delete Marketing consent")
  expect offers(tab)[0] == "Account ⇄ Security question: 2 min 4 s"
  expect effort_shown(tab) == "11 min 25 s"
  tab.click("Delete Call notes")
  expect_missing_blocks(tab, "Call notes")
}

test "a missing block stops suggestions only on its layout, and only while a call needs it" {
  tab = open_sample()
  click_each(tab, ["Repairs", "Delete Book engineer"])
  expect_missing_blocks(tab, "Book engineer")
  click_each(tab, ["Layout: Today’s screen", "Two long lists"])
  expect offers(tab)[0] == "Contact history ⇄ Book engineer: 2 min 4 s"
  click_each(tab, ["Layout: Two long lists", "Today’s screen", "Moving house", "Delete this call"])
  expect offers(tab)[0] == "Address ⇄ Security question: 2 min 17 s"
  expect effort_shown(tab) == "11 min 10 s"
}

const usual_offers: List<Text> = [
  "Account ⇄ Security question: 2 min 21 s",
  "Contact history ⇄ Offers: 1 min 40 s",
  "Greeting script ⇄ Restart router: 1 min 33 s",
  "Name ⇄ Marketing consent: 48.9 s",
]

test "a requirement that's met holds a swap back, and one that's broken doesn't" {
  set_time_limit(120s)
  tab = open_sample_with([in_sight("Account")])
  expect offers(tab)[0] == "Address ⇄ Security question: 2 min 20 s"
  expect held_back(tab) == ["Account ⇄ Security question", "2 min 21 s", "Account in sight"]
  tab.click("Change Account in sight")
  tab.type("Block", "Security question")
  tab.click("Done")
  expect verdicts(tab) == ["Broken."] and offers(tab) == usual_offers and held_back(tab).is_empty()
  tab.click("Swap Account with Security question")
  expect verdicts(tab) == ["Met."] and effort_shown(tab) == "9 min 26 s"
}

test "pinned blocks are swapped only within their tabs, and pins belong to one layout" {
  set_time_limit(360s)
  tab = open_sample()
  for (pane, titles) in [
    ("Left", "Billing/Service/Customer"), ("Top right", "Notes"),
    ("Bottom right", "Repairs/Actions"),
  ] {
    for name in titles.split('/') {
      click_each(tab, [name, "{pane} pane’s menu", "Pin all on this tab"])
    }
  }

  expect offers(tab)[1] == "Contact history ⇄ Current plan: 1 min 20 s"
  swap_to_the_end(tab)
  expect effort_shown(tab) == "8 min 25 s"
  tab.click("Try a copy")
  layouts = saved_project(tab).layouts.map(saved => saved.layout)
  for was in sample_project().layouts[0].layout.placements {
    expect layouts[0].tab_of(was.block) == was.tab
  }

  expect layouts.map(layout => layout.placements.count(it => it.is_pinned)) == [24, 0, 24]
  tab.click("Customer")
  expect marked_with(tab, ".pin").has("Marketing consent")
  click_each(tab, ["Delete Marketing consent", "Put back Marketing consent"])
  expect blocks_in(tab, 0).has("Marketing consent")
    and not marked_with(tab, ".pin").has("Marketing consent")
}

test "a group is swapped as one, unless one of its blocks is pinned" {
  set_time_limit(240s)
  tab = open_sample_with([payment])
  expect offers(tab) == [
    "Payment ⇄ Contact history: 3 min 12 s",
    "Account ⇄ Security question: 2 min 21 s",
    "Offers ⇄ Restart router: 1 min 35 s",
    "Greeting script ⇄ Wrap up: 1 min 33 s",
  ]
  tab.click("Billing")
  tab.hover("Swap Payment with Contact history")
  expect tab.texts(css(".face.marked .block-name")) == ["Balance", "Card on file"]
  expect tab.texts(css(".tab-name.marked")) == ["Customer", "Billing"]
  tab.click("Swap Payment with Contact history")
  expect effort_shown(tab) == "8 min 35 s"
    and blocks_in(tab, 0) == ["Recent invoices", "Contact history"]
  tab.click("Customer")
  expect blocks_in(tab, 0)[5..]
    == ["Marketing consent", "Balance", "Card on file", "Security question", "Current plan"]
  click_each(tab, ["Undo", "Billing", "Pin Balance"])
  expect held_back(tab) == ["Payment ⇄ Contact history", "3 min 12 s", "The pin on Balance"]
  expect offers(tab) == usual_offers
}

test "two groups are swapped with each other, and each keeps its order" {
  set_time_limit(240s)
  tab = open_on_laptop()
  fill_in_group(tab, "Payment", ["Balance", "Card on file"])
  tab.click("Done")
  fill_in_group(tab, "Past", ["Marketing consent", "Contact history"])
  tab.click("Done")
  expect offers(tab)[0] == "Payment ⇄ Past: 3 min 20 s"
  tab.click("Swap Payment with Past")
  expect effort_shown(tab) == "8 min 26 s" and verdicts(tab) == ["Met.", "Met."]
  expect blocks_in(tab, 0)[4..8] == ["Phone", "Balance", "Card on file", "Security question"]
  tab.click("Billing")
  expect blocks_in(tab, 0) == ["Recent invoices", "Marketing consent", "Contact history"]
}

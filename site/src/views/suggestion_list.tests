import test_tabs { BrowserTab, becomes_true, css, wait }
import ../pages {
  blocks_in, click_each, effort_shown, fill_in_group, group, in_sight, large_project, marked_with,
  open_on_laptop, open_project, open_sample, open_sample_with, open_small, sample_block,
  save_elsewhere, saved_project, small_project, verdicts,
}
import ../rules/effort { Call, Costs }
import ../rules/sample { sample_project }

with test_tabs

// Only tab changes count here, at a second each.
fn open_counting_tabs() -> BrowserTab {
  var project = small_project()
  project.set_costs(Costs { tab_change: 1000, row_scrolled: 0, thousand_pixels: 0 })
  open_project(project)
}

test "a swap saves what it said it would" {
  tab = open_counting_tabs()
  expect tab.texts(css(".pair")) == ["History ⇄ Balance"]
  expect tab.texts(css(".saving")) == ["Saves 1 min 40 s a day"]
  expect tab.texts(css(".suggestion [data-part=tabs]")) == ["−100"]
  tab.click("Swap History with Balance")
  expect blocks_in(tab, 0) == ["Name", "Balance", "Notes"]
  expect effort_shown(tab) == "0.0 s" and tab.texts(css("#trend")) == ["1 min 40 s less"]
  tab.click("Undo")
  expect tab.count(css("#trend")) == 0
}

test "a double click on a swap makes it once" {
  set_time_limit(120s)
  tab = open_on_laptop()
  tab.double_click("Swap Account with Security question")
  expect effort_shown(tab) == "9 min 26 s"
  tab.click("Undo")
  expect effort_shown(tab) == "11 min 47 s" and tab.is_disabled("Undo")
}

test "making a call impossible isn't shown as a saving" {
  tab = open_small()
  tab.click("Delete Name")
  expect tab.count(css("#trend")) == 0
}

test "pointing at a swap marks its blocks and their tabs" {
  tab = open_counting_tabs()
  tab.hover("Swap History with Balance")
  expect tab.texts(css(".face.marked .block-name")) == ["History"]
  expect tab.texts(css(".tab-name.marked")) == ["Main", "More"]
}

test "swapping goes on until none helps, and is undone in one step" {
  tab = open_small()
  tab.click("Keep swapping")
  wait(10s)
  expect tab.has_text(css("#suggestions"), "No single swap lowers the effort.")
  tab.click("Undo")
  expect effort_shown(tab) == "3 min 51 s" and tab.is_disabled("Undo")
}

test "Undo stops the swapping" {
  tab = open_small()
  tab.click("Keep swapping")
  tab.click("Undo")
  wait(10s)
  expect effort_shown(tab) == "3 min 51 s"
}

test "a long search offers nothing from before the edit" {
  set_time_limit(240s)
  tab = open_project(large_project())
  expect becomes_true(10s, () => tab.count(css(".suggestion")) == 4)
  click_each(tab, ["Panes", "One pane"])
  expect tab.is_visible("Trying every swap…") and tab.count(css(".suggestion")) == 0
  expect not tab.is_visible("Swap all")
  expect becomes_true(10s, () => tab.count(css(".suggestion")) == 4)
  tab.click("Delete History")
  expect tab.is_visible("Missing from this layout: History.") and tab.count(css(".suggestion")) == 0
}

test "nor does it offer anything from before a call became more common" {
  set_time_limit(240s)
  tab = open_project(large_project())
  expect becomes_true(10s, () => tab.count(css(".suggestion")) == 4)
  tab.type("Times a day for Note", "500")
  tab.press("enter")
  expect tab.is_visible("Trying every swap…") and tab.count(css(".suggestion")) == 0
}

// A swap that helps with the divider where it's being held may not help where it's saved.
test "dragging a divider stops the swapping" {
  tab = open_sample()
  tab.click("Keep swapping")
  tab.point_at("First column’s width", 3.0, 200.0)
  tab.pointer_down()
  tab.point_at(css("#desktop"), 100.0, 200.0)
  saved = saved_project(tab)
  wait(2s)
  expect saved_project(tab) == saved and tab.is_visible("Keep swapping")
}

test "picking up a block stops the swapping" {
  tab = open_sample()
  tab.click("Keep swapping")
  tab.press_in("Move Name", "space")
  saved = saved_project(tab)
  wait(2s)
  expect saved_project(tab) == saved and tab.is_visible("Keep swapping")
}

test "nothing is swapped once an edit of any kind has begun" {
  set_time_limit(240s)
  tab = open_sample()
  tab.click("Keep swapping")
  match each("Add a block", "Change the weights", "Record a call", "Move Name", "a drag") {
    "a drag" => {
      tab.point_at("Move Name", 5.0, 5.0)
      tab.pointer_down()
      tab.point_at(css("#desktop"), 100.0, 200.0)
    }
    control => tab.click(control)
  }

  saved = saved_project(tab)
  wait(1s)
  expect saved != sample_project() and saved_project(tab) == saved
}

fn first_offer(tab: BrowserTab) -> Text {
  _ = becomes_true(10s, () => tab.count(css(".suggestion")) > 0)
  "{tab.texts(css(".pair"))[0]}: {tab.texts(css(".saving"))[0]}"
}

// Expects that nothing is offered, and that the panel says only why.
fn expect_missing_blocks(tab: BrowserTab, missing: Str) {
  wait(1s)
  expect tab.count(css(".suggestion")) == 0 and not tab.is_visible("Keep swapping")
  expect not tab.is_visible("Swap all")
  expect tab.texts(css("#suggestions p")) == [
    "No swap is offered while a call is impossible, since a swap has to be tried on every call.",
    "Missing from this layout: {missing}.",
    "Put back what’s missing, or edit or delete the calls that need it.",
  ]
}

test "no swap is offered until the block that calls need is back" {
  tab = open_sample()
  tab.click("Delete Call notes")
  expect effort_shown(tab) == "1 min 12 s" and tab.is_visible("This leaves out 4 impossible calls.")
  expect_missing_blocks(tab, "Call notes")
  tab.click("Undo")
  expect first_offer(tab) == "Account ⇄ Security question: Saves 2 min 21 s a day"
  expect effort_shown(tab) == "11 min 47 s" and tab.count(css(".suggestion")) == 4
  expect tab.is_visible("Keep swapping")
}

test "each missing block is named once, even if no call is possible" {
  tab = open_sample()
  click_each(tab, ["Delete Wrap up", "Delete Email"])
  expect_missing_blocks(tab, "Email, Wrap up")
}

test "a deleted block that no call needs stops no suggestion, and isn't named" {
  tab = open_sample()
  tab.click("Delete Marketing consent")
  expect first_offer(tab) == "Account ⇄ Security question: Saves 2 min 4 s a day"
  expect effort_shown(tab) == "11 min 25 s"
  tab.click("Delete Call notes")
  expect_missing_blocks(tab, "Call notes")
}

test "a missing block stops suggestions only on its layout, and only while a call needs it" {
  tab = open_sample()
  click_each(tab, ["Repairs", "Delete Book engineer"])
  expect_missing_blocks(tab, "Book engineer")
  click_each(tab, ["Layout: Today’s screen", "Two long lists"])
  expect first_offer(tab) == "Contact history ⇄ Book engineer: Saves 2 min 4 s a day"
  click_each(tab, ["Layout: Two long lists", "Today’s screen", "Moving house", "Delete this call"])
  expect first_offer(tab) == "Address ⇄ Security question: Saves 2 min 17 s a day"
  expect effort_shown(tab) == "11 min 10 s"
}

// Each suggestion and its saving, once the search is over.
fn offers(tab: BrowserTab) -> List<Text> {
  expect becomes_true(10s, () => not tab.is_visible("Trying every swap…"))
  (pairs, savings) = (tab.texts(css(".pair")), tab.texts(css(".saving")))
  List.filled_by(
    pairs.size,
    at => "{pairs[at]}: {savings[at].replace("Saves ", "").replace(" a day", "")}",
  )
}

// The swap that's shown as held back, its saving, and all that's in its way.
fn held_back(tab: BrowserTab) -> List<Text> {
  _ = offers(tab)
  expect tab.count(css("#held-back button")) == 0
  tab.texts(css("#held-back :is(b, p, li)"))
    .map(line => line.replace("This would save ", "").replace(" a day, but it’s held back by:", ""))
}

fn keep_swapping(tab: BrowserTab) {
  _ = offers(tab)
  tab.click("Keep swapping")
  expect becomes_true(60s, () => not tab.is_visible("Stop swapping"))
}

const usual_offers: List<Text> = [
  "Account ⇄ Security question: 2 min 21 s",
  "Contact history ⇄ Offers: 1 min 40 s",
  "Greeting script ⇄ Restart router: 1 min 33 s",
  "Name ⇄ Marketing consent: 48.9 s",
]

const three_in_sight = ["Greeting script", "Name", "Transfer call"].map(name => in_sight(name))

test "swapping keeps blocks in sight, and then shows what's held back" {
  set_time_limit(240s)
  tab = open_sample_with(three_in_sight)
  expect effort_shown(tab) == "11 min 47 s" and held_back(tab).is_empty()
  expect offers(tab) == [
    "Account ⇄ Security question: 2 min 21 s",
    "Contact history ⇄ Offers: 1 min 40 s",
    "Greeting script ⇄ Wrap up: 1 min 33 s",
    "Address ⇄ Restart router: 56.8 s",
  ]
  keep_swapping(tab)
  expect effort_shown(tab) == "4 min 49 s" and verdicts(tab) == ["Met.", "Met.", "Met."]
  expect held_back(tab) == ["Billing tab ⇄ Actions tab", "43.9 s", "Transfer call in sight"]
  expect offers(tab).is_empty() and not tab.screen().contains("No single swap")
}

test "a requirement that's met holds a swap back, and one that's broken doesn't" {
  set_time_limit(120s)
  tab = open_sample_with([in_sight("Account")])
  expect offers(tab)[0] == "Address ⇄ Security question: 2 min 20 s"
  expect held_back(tab) == ["Account ⇄ Security question", "2 min 21 s", "Account in sight"]
  tab.click("Change Account in sight")
  tab.type("Block", "Security question")
  tab.click("Done")
  expect verdicts(tab) == ["Broken."] and offers(tab) == usual_offers and held_back(tab).is_empty()
  tab.click("Swap Account with Security question")
  expect verdicts(tab) == ["Met."] and effort_shown(tab) == "9 min 26 s"
}

test "pinned blocks are swapped only within their tabs, and pins belong to one layout" {
  set_time_limit(360s)
  tab = open_sample()
  for (pane, titles) in [
    ("Left", "Billing/Service/Customer"), ("Top right", "Notes"),
    ("Bottom right", "Repairs/Actions"),
  ] {
    for name in titles.split('/') {
      click_each(tab, [name, "{pane} pane’s menu", "Pin all on this tab"])
    }
  }

  expect offers(tab)[1] == "Contact history ⇄ Current plan: 1 min 20 s"
  keep_swapping(tab)
  expect effort_shown(tab) == "8 min 25 s"
  tab.click("Try a copy")
  layouts = saved_project(tab).layouts.map(saved => saved.layout)
  for was in sample_project().layouts[0].layout.placements {
    expect layouts[0].tab_of(was.block) == was.tab
  }

  expect layouts.map(layout => layout.placements.count(it => it.is_pinned)) == [24, 0, 24]
  tab.click("Customer")
  expect marked_with(tab, ".pin").has("Marketing consent")
  click_each(tab, ["Delete Marketing consent", "Put back Marketing consent"])
  expect blocks_in(tab, 0).has("Marketing consent")
    and not marked_with(tab, ".pin").has("Marketing consent")
}

const payment = group("Payment", ["Balance", "Card on file"])

test "a group is swapped as one, unless one of its blocks is pinned" {
  set_time_limit(240s)
  tab = open_sample_with([payment])
  expect offers(tab) == [
    "Payment ⇄ Contact history: 3 min 12 s",
    "Account ⇄ Security question: 2 min 21 s",
    "Offers ⇄ Restart router: 1 min 35 s",
    "Greeting script ⇄ Wrap up: 1 min 33 s",
  ]
  tab.click("Billing")
  tab.hover("Swap Payment with Contact history")
  expect tab.texts(css(".face.marked .block-name")) == ["Balance", "Card on file"]
  expect tab.texts(css(".tab-name.marked")) == ["Customer", "Billing"]
  tab.click("Swap Payment with Contact history")
  expect effort_shown(tab) == "8 min 35 s"
    and blocks_in(tab, 0) == ["Recent invoices", "Contact history"]
  tab.click("Customer")
  expect blocks_in(tab, 0)[5..]
    == ["Marketing consent", "Balance", "Card on file", "Security question", "Current plan"]
  click_each(tab, ["Undo", "Billing", "Pin Balance"])
  expect held_back(tab) == ["Payment ⇄ Contact history", "3 min 12 s", "The pin on Balance"]
  expect offers(tab) == usual_offers
}

test "two groups are swapped with each other, and each keeps its order" {
  set_time_limit(240s)
  tab = open_on_laptop()
  fill_in_group(tab, "Payment", ["Balance", "Card on file"])
  tab.click("Done")
  fill_in_group(tab, "Past", ["Marketing consent", "Contact history"])
  tab.click("Done")
  expect offers(tab)[0] == "Payment ⇄ Past: 3 min 20 s"
  tab.click("Swap Payment with Past")
  expect effort_shown(tab) == "8 min 26 s" and verdicts(tab) == ["Met.", "Met."]
  expect blocks_in(tab, 0)[4..8] == ["Phone", "Balance", "Card on file", "Security question"]
  tab.click("Billing")
  expect blocks_in(tab, 0) == ["Recent invoices", "Marketing consent", "Contact history"]
}

test "swapping keeps groups together, and names all that holds the next swap back" {
  set_time_limit(240s)
  groups = [
    payment,
    group("Contact", ["Address", "Email", "Phone"]),
    group("Line", ["Line status", "Local outages"]),
  ]
  tab = open_sample_with(three_in_sight + groups)
  keep_swapping(tab)
  expect effort_shown(tab) == "3 min 57 s" and verdicts(tab).count(it => it == "Met.") == 6
  expect held_back(tab)
    == ["Transfer call ⇄ Email", "10.9 s", "Transfer call in sight", "“Contact” together"]
  tab.click("Undo")
  expect effort_shown(tab) == "11 min 47 s" and verdicts(tab).size == 6
}

// What the page says beside "Swap all" and under it, once the search is over.
fn together(tab: BrowserTab) -> List<Text> {
  _ = offers(tab)
  expect tab.is_visible("Swap all") == (tab.count(css("#together")) == 1)
  tab.texts(css("#together, .left-out"))
}

fn take_first(tab: BrowserTab, times: Int) {
  for _ in 0..times {
    _ = offers(tab)
    tab.click(css(".suggestion:first-child button"))
  }
}

fn open_long_lists() -> BrowserTab {
  tab = open_sample()
  click_each(tab, ["Layout: Today’s screen", "Two long lists"])
  tab
}

test "“Swap all” makes the listed swaps, saves what it said, and changes no other layout" {
  set_time_limit(120s)
  tab = open_long_lists()
  expect effort_shown(tab) == "8 min 24 s"
  expect together(tab) == ["4 swaps, saving 3 min 40 s a day"]
  expect tab.is_visible("Each swap was tried by itself, so the savings don’t add up.")
  tab.click("Swap all")
  expect effort_shown(tab) == "4 min 45 s" and tab.texts(css("#trend")) == ["3 min 40 s less"]
  (details, actions) = (blocks_in(tab, 0), blocks_in(tab, 1))
  expect details.first() == "Marketing consent" and details.last() == "Greeting script"
  expect actions.first() == "Offers"
  expect actions[actions.size - 2..] == ["Recent invoices", "Contact history"]
  expect offers(tab)[0] == "Call notes ⇄ Change plan: 26.6 s"
  expect saved_project(tab).layouts[0] == sample_project().layouts[0]
  click_each(tab, ["Layout: Two long lists", "Today’s screen"])
  expect effort_shown(tab) == "11 min 47 s"
}

test "“Swap all” is one step for Undo and Redo, and is saved" {
  set_time_limit(120s)
  tab = open_long_lists()
  (listed, before) = (offers(tab), saved_project(tab))
  click_each(tab, ["Swap all", "Undo"])
  expect effort_shown(tab) == "8 min 24 s" and offers(tab) == listed
  expect saved_project(tab) == before and tab.is_disabled("Undo")
  tab.click("Redo")
  expect effort_shown(tab) == "4 min 45 s"
  tab.reload()
  expect effort_shown(tab) == "4 min 45 s"
}

test "“Swap all” isn't joined to the swap before it" {
  set_time_limit(120s)
  tab = open_sample()
  tab.click("Swap Account with Security question")
  expect together(tab) == ["4 swaps, saving 2 min 57 s a day"]
  tab.click("Swap all")
  expect effort_shown(tab) == "6 min 29 s"
  tab.click("Undo")
  expect effort_shown(tab) == "9 min 26 s"
  tab.click("Undo")
  expect effort_shown(tab) == "11 min 47 s"
}

test "“Swap all” swaps a group as one" {
  set_time_limit(120s)
  tab = open_sample_with([payment])
  expect together(tab) == ["4 swaps, saving 6 min 31 s a day"]
  tab.click("Swap all")
  expect effort_shown(tab) == "5 min 16 s"
  expect blocks_in(tab, 0)[6..] == ["Balance", "Card on file", "Account", "Current plan"]
}

test "“Swap all” doesn't make the swap that's held back, and needs two suggestions" {
  set_time_limit(240s)
  var project = sample_project()
  project.arrange(it => it.set_pins(it.placements.map(placed => placed.block), true))
  tab = open_project(project)
  take_first(tab, 5)
  expect effort_shown(tab) == "8 min 37 s" and held_back(tab)[0] == "Offers ⇄ Restart router"
  expect offers(tab) == ["Address ⇄ Current plan: 5.7 s", "Phone ⇄ Account: 2.7 s"]
  expect together(tab) == ["2 swaps, saving 9.0 s a day"]
  tab.click("Swap all")
  expect effort_shown(tab) == "8 min 29 s"
  offers_id = sample_block("Offers")
  expect saved_project(tab).layouts[0].layout.tab_of(offers_id)
    == project.layouts[0].layout.tab_of(offers_id)
  take_first(tab, 2)
  expect together(tab).is_empty() and tab.texts(css(".pair")) == ["Email ⇄ Account"]
}

test "“Swap all” is refused in a browser tab that's behind, which then catches up" {
  set_time_limit(120s)
  tab = open_long_lists()
  var newer = saved_project(tab)
  newer.save_call(Call { ..newer.workload.calls[0], per_day: 60 })
  save_elsewhere(tab, newer, is_heard: false)
  details = blocks_in(tab, 0)
  tab.click("Swap all")
  expect saved_project(tab) == newer and blocks_in(tab, 0) == details and tab.is_disabled("Undo")
  expect tab.screen().contains("Another browser tab has changed the project")
  expect tab.value("Times a day for Pay a bill") == "60" and tab.count(css("#trend")) == 0
}

test "“Swap all” is gone while “Keep swapping” runs" {
  set_time_limit(120s)
  tab = open_sample()
  tab.click("Keep swapping")
  expect offers(tab).size == 4 and together(tab).is_empty()
  tab.click("Stop swapping")
  expect together(tab) == ["4 swaps, saving 2 min 57 s a day"]
}

test "“Swap all” does nothing while a divider is held" {
  set_time_limit(120s)
  tab = open_sample()
  tab.point_at("First column’s width", 3.0, 200.0)
  tab.pointer_down()
  tab.point_at(css("#desktop"), 100.0, 200.0)
  expect not together(tab).is_empty()
  tab.press_in("Swap all", "enter")
  expect saved_project(tab).layouts[0].layout.placements
    == sample_project().layouts[0].layout.placements
}

// All four would raise the effort by over 9 s.
test "“Swap all” leaves swaps out if together they'd raise the effort, and says which" {
  set_time_limit(120s)
  tab = open_sample()
  take_first(tab, 2)
  expect effort_shown(tab) == "7 min 51 s"
  why = "After those that are kept above it, it would save nothing more."
  expect together(tab) == [
    "2 swaps, saving 1 min 7 s a day",
    "“Swap all” leaves out Call notes ⇄ Take payment. {why}",
    "“Swap all” leaves out Contact history ⇄ Offers. {why}",
  ]
  tab.click("Swap all")
  expect effort_shown(tab) == "6 min 44 s" and tab.texts(css("#trend")) == ["1 min 7 s less"]
  expect blocks_in(tab, 1) == ["Wrap up", "Call notes"]
}

// All four would lower the effort, but put Greeting script out of sight.
test "“Swap all” leaves a swap out if together they'd break a requirement, and says which" {
  set_time_limit(240s)
  tab = open_sample_with([in_sight("Greeting script")])
  take_first(tab, 5)
  why = "After those that are kept above it, it would break a requirement"
  expect together(tab) == [
    "3 swaps, saving 1 min 6 s a day",
    "“Swap all” leaves out Email ⇄ Recent invoices. {why}: Greeting script in sight.",
  ]
  tab.click("Swap all")
  expect verdicts(tab) == ["Met."] and tab.texts(css("#trend")) == ["1 min 6 s less"]
}

test "a double click on “Swap all” acts once" {
  set_time_limit(120s)
  tab = open_on_laptop()
  click_each(tab, ["Layout: Today’s screen", "Two long lists"])
  _ = offers(tab)
  tab.double_click("Swap all")
  expect effort_shown(tab) == "4 min 45 s"
  tab.click("Undo")
  expect effort_shown(tab) == "8 min 24 s"
  tab.click("Redo")
  wait(2s)
  tab.click("Swap all")
  expect effort_shown(tab) == "3 min 56 s"
}

test "a click on “Swap all” that saves a typed count makes no swap" {
  set_time_limit(120s)
  tab = open_on_laptop()
  tab.type("Times a day for Moving house", "50")
  tab.point_at("Swap all", 20.0, 10.0)
  tab.pointer_down()
  wait(200ms)
  tab.pointer_up()
  expect saved_project(tab).workload.calls.last()?.per_day == 50
  expect saved_project(tab).layouts == sample_project().layouts
  expect effort_shown(tab) == "17 min 16 s"
  expect offers(tab)[0].starts_with("Contact history ⇄ Book engineer")
  expect together(tab) == ["4 swaps, saving 6 min 18 s a day"]
  wait(2s)
  tab.click("Swap all")
  expect effort_shown(tab) == "10 min 59 s"
}

import test_tabs { css, open_tab }
import ../pages {
  click_each, effort_shown, group, in_sight, marked_with, open_sample, open_sample_with, verdicts,
}

with test_tabs

test "each requirement is met or broken, by the open layout and the desktop's size" {
  names = ["Contact history", "Security question", "Call notes", "Balance"]
  tab = open_sample_with(names.map(name => in_sight(name)))
  expect tab.texts(css(".requirement-name")) == names.map(name => "{name} in sight")
  expect tab.texts(css(".requirement p")) == [
    "Met. It shows on the Customer tab when a call begins.",
    "Broken. It takes 1 row of scrolling.",
    "Broken. It takes 1 row of scrolling.",
    "Broken. It takes a change to the Billing tab.",
  ]
  expect effort_shown(tab) == "11 min 47 s"
  click_each(tab, ["Layout: Today’s screen", "Two long lists"])
  expect verdicts(tab) == ["Met.", "Broken.", "Met.", "Broken."]
  click_each(tab, ["Desktop size", "1024 × 768"])
  expect verdicts(tab) == ["Met.", "Met.", "Met.", "Broken."]
  click_each(tab, ["Layout: Two long lists", "Today’s screen"])
  expect verdicts(tab) == ["Met.", "Met.", "Met.", "Broken."]
}

test "a requirement's blocks are marked, and an edit that breaks it is made all the same" {
  tab = open_sample_with([in_sight("Email"), group("Contact", ["Phone", "Email"])])
  expect marked_with(tab, ".sight") == ["Email"] and marked_with(tab, ".broken").is_empty()
  expect marked_with(tab, ".group-name") == ["Email", "Phone"]
  expect tab.texts(css(".group-name")) == ["Contact", "Contact"]
  tab.click("Delete Phone")
  expect verdicts(tab) == ["Met.", "Broken."] and marked_with(tab, ".broken") == ["Phone", "Email"]
}

test "removing a requirement is one step, which other browser tabs see" {
  tab = open_sample_with([in_sight("Email"), in_sight("Balance")])
  other = open_tab("/")
  tab.click("Remove Email in sight")
  expect other.texts(css(".requirement-name")) == ["Balance in sight"]
  tab.click("Undo")
  expect verdicts(other) == ["Met.", "Broken."]
}

test "the sample has no requirements or pins" {
  tab = open_sample()
  expect tab.count(css(".requirement, .mark")) == 0
}

// Helpers for the tests that read the panel of helpful swaps.
import test_tabs { BrowserTab, becomes_true, css }
import ../pages { group, in_sight }

pub const three_in_sight = ["Greeting script", "Name", "Transfer call"].map(name => in_sight(name))

pub const payment = group("Payment", ["Balance", "Card on file"])

// Each suggestion and its saving, once the search is over.
pub fn offers(tab: BrowserTab) -> List<Text> {
  expect becomes_true(10s, () => not tab.is_visible("Trying every swap…"))
  (pairs, savings) = (tab.texts(css(".pair")), tab.texts(css(".saving")))
  List.filled_by(pairs.size, at => {
    time = savings[at].strip_prefix("Saves ")?.strip_suffix(" a day")
    "{pairs[at]}: {time else panic("a saving is worded in another way")}"
  })
}

// The swap that's shown as held back, its saving, and all that's in its way.
pub fn held_back(tab: BrowserTab) -> List<Text> {
  _ = offers(tab)
  expect tab.count(css("#held-back button")) == 0
  tab.texts(css("#held-back :is(b, p, li)"))
    .map(line => line.replace("This would save ", "").replace(" a day, but it’s held back by:", ""))
}

pub fn swap_to_the_end(tab: BrowserTab) {
  _ = offers(tab)
  tab.click("Keep swapping")
  expect becomes_true(60s, () => not tab.is_visible("Stop swapping"))
}

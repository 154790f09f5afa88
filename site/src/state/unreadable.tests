import test_tabs
import ../pages { click_each, open_small }

with test_tabs

test "the page says so if what it saved can't be read" {
  tab = open_small()
  tab.store(:unsent, "project", "nonsense")
  tab.reload()
  expect tab.is_visible("Your saved project couldn’t be read, so this is the sample.")
}

test "a project that can't be read can be saved to a file, even once the sample has been edited" {
  tab = open_small()
  tab.click("Project")
  expect not tab.is_visible("Save the unreadable project")
  tab.store(:unsent, "project", "nonsense")
  tab.reload()
  stage = each(0..3)
  if stage >= 1 { tab.click("Try a copy") }
  if stage >= 2 { tab.reload() }
  click_each(tab, ["Project", "Save the unreadable project"])
  expect tab.downloads()[0].text() == "nonsense"
}

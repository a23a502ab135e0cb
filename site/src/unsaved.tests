// What the page does once a save has failed.
import test_tabs { BrowserTab, css, open_tab }

with test_tabs

fn tally(tab: BrowserTab) -> Text { tab.texts(css(".tally strong"))[0] }

fn is_warning(tab: BrowserTab) -> Bool { tab.screen().contains("Your changes couldn't be saved") }

fn add_exhibit(tab: BrowserTab, name: Str) {
  tab.click("Add")
  tab.type("Name", name)
  tab.type("Written in", "Slate")
  tab.press_in("Name", "enter")
}

fn dismiss_all(tab: BrowserTab) {
  while tab.count("Dismiss") > 0 { tab.click("Dismiss") }
}

test "a second change that fails is warned of too, until everything is saved" {
  tab = open_tab("/")
  tab.set_storage_full(true)
  add_exhibit(tab, "Sundial")
  dismiss_all(tab)
  add_exhibit(tab, "Metronome")
  expect tally(tab) == "6 of 14" and is_warning(tab)

  tab.set_storage_full(false)
  tab.click(css(".wanted strong", text: "Clockwork Ghost"))
  tab.click("Mark as found")
  expect not is_warning(tab)
  tab.reload()
  expect tab.browser_messages().is_empty() and tally(tab) == "10 of 14"
}

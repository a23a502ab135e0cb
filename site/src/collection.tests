import test_tabs { css, open_tab }
import ./browsing { center, scores, tally }
import ./helpers { address_of }

with test_tabs

test "a find revives as many exhibits as its score promised" {
  (name, score) =
    each(("Clockwork Ghost", 4), ("Unraveler", 3), ("First Egg", 2), ("Ouroboros II", 0))
  tab = open_tab(address_of(name))
  tab.click("Mark as found")
  expect tally(tab) == "{4 + score} of 12" and not scores(tab).any(row => row.contains(name))
}

test "the other scores fall and rise after a find" {
  tab = open_tab(address_of("Unraveler"))
  tab.click("Mark as found")
  expect tab.is_visible("Tartan Maker, Love Letters and Evensong came back to life.")
  tab.click(css(".wanted strong", text: "Reckoner"))
  tab.click("Mark as found")
  expect scores(tab)
    == ["2 First Egg", "1 Clockwork Ghost", "1 Sheepskin", "0 Plainsong", "0 Ouroboros II"]
}

test "the finds in a mended chain are marked together, and undone together" {
  tab = open_tab(address_of("Harbor Payroll"))
  tab.click("With Reckoner and Sheepskin")
  tab.click("Mark Reckoner and Sheepskin as found")
  expect tally(tab) == "5 of 12" and tab.count(css(".block.lost, .block.gap")) == 0
  tab.click("Undo")
  expect tally(tab) == "4 of 12" and tab.is_disabled("Undo")
  tab.click("Redo")
  expect tally(tab) == "5 of 12" and tab.is_disabled("Redo")
}

test "Undo reaches back just 100 changes" {
  set_time_limit(120s)

  tab = open_tab(address_of("Clockwork Ghost"))
  for press in 0..101 {
    tab.click(if press % 2 == 0 { "Mark as found" } else { "Mark as lost" })
  }

  expect tally(tab) == "8 of 12"
  for _ in 0..100 {
    expect tab.is_enabled("Undo")
    tab.click("Undo")
  }

  expect tab.is_disabled("Undo") and tally(tab) == "8 of 12"
}

test "a removal says that Undo brings it back, and a new change leaves nothing to redo" {
  tab = open_tab(address_of("Birdcage"))
  tab.click("Edit")
  tab.click("Remove")
  expect tab.is_visible("Birdcage was removed. Undo brings it back.") and tally(tab) == "2 of 12"
  tab.click("Undo")
  expect tab.is_enabled("Redo")
  center(tab, "Plainsong")
  tab.click("Give up on it")
  expect tab.is_disabled("Redo")
}

test "one message names the exhibits that a change lights, and those that it darkens" {
  tab = open_tab(address_of("Birdcage"))
  tab.click("Edit")
  tab.type("Imitates", "Orrery")
  tab.press("enter")
  expect tab.is_visible(
    "Star Almanac, Tartan Maker and Love Letters came back to life. "
      + "Moth & Candle and Pocket Pond went dark."
  )
  expect tally(tab) == "5 of 12"
}

test "when the last machine fails, everything goes dark and no find helps" {
  tab = open_tab(address_of("Lantern 9"))
  tab.click("Mark as gone")
  expect tab.is_visible("Moth & Candle, Tide Tables, Pocket Pond and Visitors' Book went dark.")
  tab.reload()
  expect tally(tab) == "0 of 12" and tab.texts(css(".wanted .score")).join("") == "0000000"
  tab.click("Mark as working")
  expect tally(tab) == "4 of 12"
}

test "a change in the middle of the building shows the new chain whole" {
  tab = open_tab(address_of("First Egg"))
  tab.click("Mark as found")
  tab.click("The Oracle, running")
  tab.click("Watch it build")
  tab.click("Undo")
  tab.click("Redo")
  expect tab.count(css(".block.ahead")) == 0
}

test "two tabs keep each other's changes, and neither can undo the other's" {
  (first, second) = (open_tab(address_of("First Egg")), open_tab(address_of("Plainsong")))
  first.click("Mark as found")
  second.click("Mark as found")
  expect tally(first) == "7 of 12" and tally(second) == "7 of 12"
  expect first.is_disabled("Undo")
  second.click("Undo")
  expect tally(first) == "6 of 12"
}

import json
import test_tabs { css, open_tab }
import ./browsing { open_with, scores, tally }
import ./helpers { address_of, with_roads }

with test_tabs

fn said_of(name: Str) -> List<Text> {
  open_tab(address_of(name)).texts(css(".centerpiece > header .badge, .verdict"))
}

test "an exhibit says what it would take to run it" {
  expect said_of("Tide Tables") == ["Running", "It can be run today."]
  expect said_of("Evensong") == [
    "Dark",
    "It can't be run today. Finding Unraveler, Plainsong or Clockwork Ghost would put that right.",
  ]
  expect said_of("Harbor Payroll")[1].ends_with("but Reckoner and Sheepskin would together.")
  expect said_of("Mirror Chess")[1].ends_with("wouldn't change that.")
}

test "so do tools, languages and machines" {
  expect said_of("Aesop") == ["Usable", "It can be used today."]
  expect said_of("Shuttle")
    == ["Stranded", "It can't be used today. Finding Clockwork Ghost would put that right."]
  expect said_of("First Egg") == ["Lost", "If it turned up, it could be used at once."]
  expect said_of("Ouroboros II")[1].starts_with("Even if it turned up, it couldn't be used.")
  expect said_of("Wren") == ["Gone, but its code runs", "Programs in Wren code can be run today."]
  expect ["Lantern 9", "Orrery", "Loom"].map(name => said_of(name)[0])
    == ["Working", "Gone", "Stranded"]
}

test "each tab draws the chain with its own find, and changes no score" {
  tab = open_tab(address_of("Evensong"))
  expect tab.texts(css(".block.gap .title")) == ["Orrery"]
  for tool in ["Unraveler", "Plainsong", "Clockwork Ghost"] {
    tab.click("With {tool}")
    expect tab.texts(css(".block.lost .title")) == [tool] and tab.count(css(".block.gap")) == 0
    expect tab.is_visible("Find and start {tool}")
  }

  expect tally(tab) == "4 of 12"
  tab.click("As things stand")
  expect tab.count(css(".block.lost")) == 0
}

test "README.md's example runs as shown" {
  tab = open_tab("/")
  expect tally(tab) == "4 of 12"
  tab.click("Star Almanac, dark")
  expect tab.is_visible("It can't be run today. Finding Clockwork Ghost would put that right.")
  expect tab.texts(css(".block.gap :is(.title, .detail)")) == ["Orrery", "none still works"]

  tab.click("With Clockwork Ghost")
  expect tab.texts(css(".block.lost .title")) == ["Clockwork Ghost"]
  tab.click("Watch it build")
  expect tab.texts(css(".block:not(.ahead) .title")) == ["Lantern 9"]

  tab.click("Mark Clockwork Ghost as found")
  expect tab.is_visible("Star Almanac, Tartan Maker, Love Letters and Evensong came back to life.")
  expect tally(tab) == "8 of 12"
  tab.click("Undo")
  expect tally(tab) == "4 of 12"
}

test "finds that only work together share a tab" {
  tab = open_tab(address_of("Harbor Payroll"))
  tab.click("With Reckoner and Sheepskin")
  tab.reload()
  expect tab.texts(css(".block.lost .title")) == ["Sheepskin", "Reckoner"]
}

test "an address that names nothing shows the first exhibit" {
  tab = open_tab(each("/?item=999", "/?item=abc&with=-"))
  expect tab.texts(css(".centerpiece h2")) == ["Moth & Candle"]
}

fn together(tools: Str) -> Text {
  "It can't be run today. No single find would put that right, but {tools} would together."
}

test "two finds are named where ten others would also do" {
  tab = open_with(json.encode(with_roads([2, 10])))
  expect tab.texts(css(".verdict")) == [together("A1 and A2")]
  expect tab.texts(css(".wanted .score")).join("") == "0".repeat(12)
  tab.click("With A1 and A2")
  tab.click("Mark A1 and A2 as found")
  expect tab.texts(css(".lit")) == ["Sums"]
}

test "the shorter road is named, wherever it's listed" {
  (lengths, tools) = each(([5, 7], "A1, A2, A3, A4 and A5"), ([7, 5], "B1, B2, B3, B4 and B5"))
  tab = open_with(json.encode(with_roads(lengths)))
  expect tab.texts(css(".verdict")) == [together(tools)] and tab.is_visible("With {tools}")
}

test "two finds are picked out of a full catalogue" {
  set_time_limit(120s)

  full = with_roads([2] + List.filled(26, 10))
  expect full.items.size == 500
  expect open_with(json.encode(full)).texts(css(".verdict")) == [together("A1 and A2")]
}

test "a search that's cut short says so, and names a set with no spare tool" {
  set_time_limit(120s)

  tab = open_with(json.encode(with_roads([9] + List.filled(25, 10))))
  tools = "Z1, Z2, Z3, Z4, Z5, Z6, Z7, Z8, Z9 and Z10"
  expect tab.texts(css(".verdict")) == ["{together(tools)} A smaller set may exist."]
  tab.click("With {tools}")
  tab.click("Mark {tools} as found")
  expect tab.texts(css(".lit")) == ["Sums"]
}

test "a tool that's given up is tagged, and keeps its score, its rank and its verdicts" {
  tab = open_tab(address_of("Clockwork Ghost"))
  ranks = scores(tab)
  expect tab.count(css(".given-up")) == 0
  tab.click("Give up on it")
  expect tab.texts(css(".centerpiece header .badge")) == ["Lost", "Given up"]
  expect tab.texts(css(".wanted li:has(.given-up) :is(.score, strong, .badge)"))
    == ["4", "Clockwork Ghost", "Given up"]
  expect scores(tab) == ranks

  tab.click("Star Almanac, dark")
  expect tab.texts(css(".verdict"))
    == ["It can't be run today. Finding Clockwork Ghost would put that right."]
  tab.click(css("nav a", text: "Catalogue"))
  expect tab.texts(css("tbody tr:has(.given-up) :is(a, .badge)"))
    == ["Clockwork Ghost", "Lost", "Given up"]
}

test "only a lost tool can be given up on" {
  tab = open_tab(address_of(each("Wren", "Aesop", "Loom", "Evensong")))
  expect not tab.is_visible("Give up on it")
}

test "giving up can be taken back, and ends when the tool is found" {
  tab = open_tab(address_of("Clockwork Ghost"))
  for (button, is_given_up) in [
    ("Give up on it", true), ("Undo", false), ("Redo", true), ("Look for it again", false),
    ("Undo", true), ("Mark as found", false), ("Undo", true), ("Mark as found", false),
    ("Mark as lost", false),
  ] {
    tab.click(button)
    expect tab.is_visible("Look for it again") == is_given_up
    expect tab.count(css(".given-up")) == if is_given_up { 2 } else { 0 }
  }
}

test "a tool stays given up through an edit and a reload, unless the form says that it's found" {
  tab = open_tab(address_of("Clockwork Ghost"))
  tab.click("Give up on it")
  tab.click("Edit")
  tab.type("Note", "The tape was burnt.")
  tab.click("Save")
  tab.reload()
  expect tab.is_visible("The tape was burnt.") and tab.is_visible("Look for it again")

  for _ in 0..2 {
    tab.click("Edit")
    tab.click("It's lost")
    tab.click("Save")
  }

  expect tab.texts(css(".centerpiece header .badge")) == ["Lost"]
}

test "a form that was open in another tab can't take the mark away" {
  (first, second) = (open_tab(address_of("First Egg")), open_tab(address_of("First Egg")))
  first.click("Edit")
  second.click("Give up on it")
  first.click("Save")
  expect first.is_visible("This entry has changed in another tab. Cancel, and open it again.")
  expect second.is_visible("Look for it again")
}

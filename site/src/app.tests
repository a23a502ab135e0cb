import json
import test_tabs { css, open_tab }
import ./browsing { center, open_with }
import ./helpers { address_of, museum_of }
import ./sample

with test_tabs

test "the gallery lights the exhibits that run" {
  tab = open_tab("/")
  expect tab.texts(css(".tally strong")) == ["4 of 12"]
  expect tab.texts(css(".lit")) == ["Moth & Candle", "Tide Tables", "Pocket Pond", "Visitors' Book"]
}

test "the lost tools are ranked, each with the exhibits that make up its score" {
  tab = open_tab("/")
  expect tab.texts(css(".wanted strong")) == [
    "Clockwork Ghost", "Unraveler", "First Egg", "Plainsong", "Ouroboros II", "Reckoner",
    "Sheepskin",
  ]
  expect tab.texts(css(".wanted .score")) == ["4", "3", "2", "1", "0", "0", "0"]
  expect tab.count(css(".wanted .revives > span")) == 10
  expect tab.attribute(css(".wanted li:nth-child(4) .revives > span"), "aria-label") == "Evensong"
  expect tab.is_visible("Turns Loom into Slate, written in Fable")
  expect tab.texts(css(".wanted li:has(.danger) strong")) == ["Ouroboros II"]
}

test "a tool is only said not to start itself while its own language doesn't run" {
  tab = open_tab(address_of("First Egg"))
  expect tab.texts(css(".wanted .danger")) == ["It couldn't start itself."]
  tab.click("Mark as found")
  expect tab.count(css(".wanted .danger")) == 0
  expect tab.texts(css(".wanted li:nth-child(4) :is(.score, strong)")) == ["0", "Ouroboros II"]
}

test "that goes for an emulator too, and whether or not the code that a tool writes runs" {
  tools = museum_of([:translator(1, 4, 1, true), :emulator(2, 2, true), :emulator(1, 1, true)])
  tab = open_with(json.encode(tools))
  expect tab.texts(css(".wanted li:has(.danger) strong")) == ["Item 29"]
}

test "the window's title names the centered item, or else the screen" {
  tab = open_tab(address_of("Birdcage"))
  expect tab.title() == "Birdcage · Getting Old Code Running"
  for screen in ["Catalogue", "Search plan"] {
    tab.click(css("nav a", text: screen))
    expect tab.title() == "{screen} · Getting Old Code Running"
  }
}

test "any item can be centered by typing its name" {
  tab = open_tab("/")
  center(tab, "ouro")
  expect tab.texts(css(".centerpiece h2")) == ["Ouro"] and tab.value("Center any item") == ""
  center(tab, "or")
  expect tab.texts(css(".centerpiece h2")) == ["Orrery"]
}

test "on a phone, nothing sticks out, and picking a lost tool brings its chain into view" {
  tab = open_tab("/?item=22&with=42")
  tab.resize(360, 740)
  expect not tab.overflows_horizontally(css("html"))
  tab.click(css(".wanted strong", text: "Sheepskin"))
  expect 0.0 <= tab.bounding_box(css(".centerpiece h2")).y < 400.0
  tab.visit("/?show=catalogue")
  expect not tab.overflows_horizontally(css("html"))
}

test "on a phone, every screen shows its whole name" {
  tab = open_tab("/")
  tab.resize(390, 800)
  wall = tab.bounding_box(css(".gallery ul"))
  for exhibit in sample.collection().of_kind(:exhibit) {
    name = css(".gallery .name", text: exhibit.name)
    expect tab.is_visible(name) and not tab.overflows_horizontally(name)
    box = tab.bounding_box(name)
    expect box.y + box.height <= wall.y + wall.height and box.x + box.width <= 390.0
  }
}

test "clicking and typing at random never breaks the page" {
  set_time_limit(120s)

  open_tab("/").run_random_steps(50)
}

test "a whole name centers that very item" {
  tab = open_tab("/?item=15")
  tab.click("Edit")
  tab.type("Name", "Lóom")
  tab.press("enter")
  for (typed, name) in [("Loom", "Loom"), ("Lóom", "Lóom"), ("Wren code", "Wren")] {
    center(tab, typed)
    expect tab.texts(css(".centerpiece h2")) == [name]
  }
}

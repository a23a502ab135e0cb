import json
import test_tabs { BrowserTab, css, open_tab }
import ./browsing { drop, open_with }
import ./helpers { address_of, with_groves }
import ./item { Item }

with test_tabs

const ghost: Str = "Clockwork Ghost: Star Almanac, Tartan Maker, Love Letters, Evensong"
const egg: Str = "First Egg: The Oracle, Endless Garden"
const sheepskin: Str = "Sheepskin: Needed for a later find."
const reckoner: Str = "Reckoner: Harbor Payroll"
const no_search: Str = "No search of this size would revive an exhibit."

fn open_plan(tab: BrowserTab) { tab.click(css("nav a", text: "Search plan")) }

fn choose(tab: BrowserTab, finds: Int) { tab.click(css(".allowance button", text: "{finds}")) }

fn allowance(tab: BrowserTab) -> Text { tab.texts(css(".allowance [aria-pressed=true]")).join(" ") }

fn summary(tab: BrowserTab) -> Text { tab.texts(css(".summary"))[0] }

fn rows(tab: BrowserTab) -> List<Text> {
  var told = List<Text>()
  for at, tool in tab.texts(css(".finds .tool a")) {
    adds = tab.texts(css(".finds > li:nth-child({at + 1}) :is(.chips a, p)"))
    told.push("{tool}: {adds.join(", ")}")
  }

  told
}

test "the plan opens with the best two finds, and says what becomes of each dark exhibit" {
  tab = open_tab("/")
  open_plan(tab)
  expect tab.texts(css(".masthead [aria-current]")) == ["Search plan"] and allowance(tab) == "2"
  expect summary(tab) == "2 finds would revive 6 exhibits, so 10 of 12 would run."
  expect rows(tab) == [ghost, egg] and tab.count(css(".lit")) == 4
  expect tab.texts(css(".promised"))
    == ["Star Almanac", "Tartan Maker", "Love Letters", "Evensong", "The Oracle", "Endless Garden"]
  expect tab.texts(css(".others :is(h3, a)")) == ["Other finds could revive", "Harbor Payroll"]
  expect tab.texts(css(".out-of-reach :is(h3, a)")) == ["Out of reach", "Mirror Chess"]

  choose(tab, 3)
  expect summary(tab) == "2 finds would revive 6 exhibits, so 10 of 12 would run."
  expect rows(tab) == [ghost, egg] and allowance(tab) == "3"
  choose(tab, 1)
  expect summary(tab) == "1 find would revive 4 exhibits, so 8 of 12 would run."
  expect rows(tab) == [ghost] and tab.count(css(".promised")) == 4
}

test "the allowance outlasts a reload, and a whole plan is marked and undone at once" {
  tab = open_tab("/?show=plan")
  choose(tab, 6)
  tab.reload()
  expect summary(tab) == "4 finds would revive 7 exhibits, so 11 of 12 would run."
  expect rows(tab) == [ghost, egg, sheepskin, reckoner] and allowance(tab) == "6"
  tab.click("Mark these as found")
  expect tab.count(css(".lit")) == 11 and summary(tab) == no_search
  tab.click("Undo")
  expect tab.count(css(".lit")) == 4 and rows(tab) == [ghost, egg, sheepskin, reckoner]
}

test "a bad allowance means 2" {
  tab = open_tab("/?show=plan&allowance={each("0", "7", "x", "", "-1", "3.5")}")
  expect allowance(tab) == "2" and rows(tab) == [ghost, egg]
}

test "picking any name centers it, and the allowance is still there on the way back" {
  name = each("Clockwork Ghost", "Evensong", "The Oracle", "Mirror Chess")
  tab = open_tab("/?show=plan&allowance=1")
  tab.click(css(".planner a", text: name))
  expect tab.texts(css(".centerpiece h2")) == [name]
  open_plan(tab)
  expect allowance(tab) == "1"
}

test "the plan's screens stop glowing when it's left" {
  tab = open_tab("/?show=plan")
  screen = each("Explore", "Catalogue")
  tab.click(css("nav a", text: screen))
  expect tab.texts(css(".masthead [aria-current]")) == [screen] and tab.count(css(".promised")) == 0
}

fn expect_plan_without_ghost(tab: BrowserTab) {
  open_plan(tab)
  expect rows(tab) == ["Unraveler: Tartan Maker, Love Letters, Evensong", egg]
  expect tab.texts(css(".out-of-reach a")) == ["Star Almanac", "Mirror Chess"]
}

test "no plan uses a tool that's given up, after an edit, a reload or a download" {
  tab = open_tab(address_of("Clockwork Ghost"))
  tab.click("Give up on it")
  expect_plan_without_ghost(tab)
  tab.click("Explore")
  tab.click("Edit")
  tab.type("Note", "The tape was burnt.")
  tab.click("Save")
  expect_plan_without_ghost(tab)
  tab.reload()
  expect_plan_without_ghost(tab)

  tab.click("Your collection")
  tab.click("Download")
  friend = open_tab("/", browser: "friend")
  drop(friend, tab.downloads()[0].body)
  expect_plan_without_ghost(friend)

  tab.visit(address_of("Clockwork Ghost"))
  tab.click("Mark as found")
  tab.click("Mark as lost")
  open_plan(tab)
  expect rows(tab) == [ghost, egg]
}

test "a tool that can't start itself doesn't stand in for one that's given up" {
  tab = open_tab(address_of("First Egg"))
  tab.click("Give up on it")
  open_plan(tab)
  choose(tab, 6)
  expect rows(tab) == [ghost, sheepskin, reckoner]
  expect tab.texts(css(".out-of-reach a")) == ["The Oracle", "Endless Garden", "Mirror Chess"]
  expect not tab.is_visible("Other finds could revive")

  tab.click(css(".wanted strong", text: "First Egg"))
  tab.click("Look for it again")
  open_plan(tab)
  expect rows(tab) == [ghost, egg, sheepskin, reckoner]
  tab.click("Undo")
  expect rows(tab) == [ghost, sheepskin, reckoner]
}

test "the plan follows what another tab does" {
  (planning, other) = (open_tab("/?show=plan"), open_tab(address_of("First Egg")))
  other.click("Give up on it")
  expect rows(planning) == [ghost]
  planning.click("Mark these as found")
  expect summary(planning) == "2 finds would revive 1 exhibit, so 9 of 12 would run."
  expect other.count(css(".lit")) == 8 and other.is_visible("Look for it again")
}

test "in a full catalogue the best pair is certain, and a larger plan says that it isn't" {
  set_time_limit(120s)

  tab = open_with(json.encode(with_groves(162)), at: "/?show=plan")
  expect summary(tab) == "2 finds would revive 4 exhibits, so 4 of 168 would run."
  expect rows(tab) == ["B: Needed for a later find.", "A: Item 5, Item 6, Item 7, Item 8"]
  choose(tab, 6)
  expect summary(tab)
    == "6 finds would revive 9 exhibits, so 9 of 168 would run. A better plan may exist."
}

test "an empty plan says so too if its search was cut short" {
  set_time_limit(120s)

  roads = helpers.with_roads(List.filled(20, 7))
  tab = open_with(json.encode(roads), at: "/?show=plan&allowance=6")
  expect summary(tab) == "{no_search} A better plan may exist."
}

test "an empty collection has nothing to search for" {
  tab = open_tab("/")
  tab.click("Your collection")
  tab.click("Start an empty one")
  open_plan(tab)
  expect summary(tab) == no_search and not tab.is_visible("Mark these as found")
}

test "on a phone, a row's exhibits go under its tool" {
  tab = open_tab("/?show=plan&allowance=1")
  tab.resize(390, 800)
  (tool, exhibits) = (tab.bounding_box(css(".finds .tool")), tab.bounding_box(css(".finds .chips")))
  expect exhibits.x == tool.x and exhibits.y > tool.y
}

test "the plan fits a phone, even with the longest names" {
  tab = open_tab("/?show=plan&allowance=6")
  tab.resize(390, 800)
  expect rows(tab).size == 4 and not tab.overflows_horizontally(css("html"))

  wide = with_groves(4).items.map(it => Item { ..it, name: "{it.id}".pad_start(40, fill: 'W') })
  tab.store(:local, "museum", helpers.file_of(wide))
  expect rows(tab).size == 6 and not tab.overflows_horizontally(css("html"))
}

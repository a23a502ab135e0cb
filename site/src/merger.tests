import test_tabs { BrowserTab, css, open_tab, role }
import ./browsing { add_exhibit, add_translator, center, drop, fits, scores, stored, tally }
import ./helpers { address_of, named }
import ./sample

with test_tabs

fn placard(tab: BrowserTab) -> List<Text> {
  tab.texts(css(".centerpiece > header :is(h2, .badge), .centerpiece > .note"))
}

fn answer(tab: BrowserTab, typed: Str) {
  tab.type("Merge into", typed)
  tab.click("Merge")
}

fn merge(tab: BrowserTab, language: Str, typed: Str) {
  center(tab, language)
  tab.click("Merge into…")
  answer(tab, typed)
}

// What the catalogue says of the items that a search finds.
fn catalogued(tab: BrowserTab, search: Str) -> List<Text> {
  tab.click(css("nav a", text: "Catalogue"))
  tab.type(css(".catalogue input[type=search]"), search)
  tab.texts(css("tbody td")).chunks(5).map(row => "{row[0]}: {row[2]}")
}

test "a merge lights what was written in the misspelled language, and one Undo takes it back" {
  tab = open_tab("/")
  add_exhibit(tab, "Sundial", written_in: "Quil")
  before = stored(tab)
  expect tally(tab) == "4 of 13"

  merge(tab, "Quil", "quill")
  expect tab.is_visible("Quil was merged into Quill.") and tab.count(css("dialog")) == 0
  expect placard(tab) == ["Quill", "Usable", "The Heron's house language, loved by surveyors."]
  expect tally(tab) == "5 of 13"
  expect stored(tab) is some(it)
    and it.items.size == 44
    and it.items.all(entry => entry.name != "Quil")

  tab.click("Undo")
  expect tab.is_visible("Sundial, dark") and stored(tab) == before
  tab.click("Redo")
  tab.reload()
  expect tally(tab) == "5 of 13" and catalogued(tab, "Sundial") == ["Sundial: Written in Quill"]
}

test "the scores and the search plan follow a merge" {
  tab = open_tab("/")
  add_exhibit(tab, "Sampler", written_in: "Lume")
  merge(tab, "Lume", "Loom")
  expect scores(tab)[..2] == ["5 Clockwork Ghost", "4 Unraveler"]
  tab.click(css("nav a", text: "Search plan"))
  expect tab.texts(css(".summary")) == ["2 finds would revive 7 exhibits, so 11 of 13 would run."]
}

test "a merge into a machine's code leaves the machine gone, and a tool given up" {
  tab = open_tab("/")
  tab.click("Add")
  tab.click("Emulator")
  tab.type("Name", "Drum Major")
  tab.type("Imitates", "Orrery")
  tab.type("Written in", "Heron 2")
  tab.click("It's lost")
  tab.click("Save")
  tab.click("Give up on it")
  expect scores(tab).has("0 Drum Major")

  merge(tab, "Heron 2", "Heron II code")
  expect tab.is_visible("Heron 2 was merged into Heron II code.")
  expect placard(tab)[0] == "Heron II" and tab.is_visible("Mark as working")
  expect tab.texts(css(".wanted li:nth-child(2) :is(.score, strong, .badge, small)"))
    == ["4", "Drum Major", "Given up", "Imitates the Orrery, written in Heron II code"]
}

test "a translator with both ends misspelled works once both are merged" {
  tab = open_tab("/")
  add_translator(tab, "Abacus", "Talley", "Slat", "Quill")

  merge(tab, "Talley", "Tally")
  expect tally(tab) == "4 of 12"
  merge(tab, "Slat", "Slate")
  expect tally(tab) == "5 of 12" and tab.is_visible("Harbor Payroll, running")
  expect catalogued(tab, "Abacus") == ["Abacus: Turns Tally into Slate, written in Quill"]
}

test "on a phone, a merge joins two notes, and its download opens in another browser" {
  tab = open_tab(address_of("Tally"))
  tab.resize(390, 800)
  tab.click("Merge into…")
  expect fits(tab, 390)
  answer(tab, "Fable")
  expect not tab.overflows_horizontally(css("html")) and tally(tab) == "5 of 12"
  expect placard(tab)[2]
    == "A language for games, in which every program must end with a moral. "
      + "A bookkeepers' language with forty words for subtraction."
  expect tab.is_visible("Turns Fable into Bellwether code, written in Slate")

  tab.click("Your collection")
  tab.click("Download")
  friend = open_tab("/", browser: "friend")
  drop(friend, tab.downloads()[0].body)
  expect tally(friend) == "5 of 12"
}

test "on a phone, the longest name and a longer mistake fit the question" {
  tab = open_tab("/")
  tab.resize(390, 800)
  add_exhibit(tab, "Sundial", written_in: "W".repeat(40))
  merge(tab, "W".repeat(40), "M".repeat(100))
  expect tab.is_visible(role(:alert)) and fits(tab, 390)
}

test "a refusal says why and leaves the question open, and neither it nor Cancel changes anything" {
  tab = open_tab(address_of("Tally"))
  tab.click("Merge into…")
  tab.click("Merge")
  expect tab.texts(role(:alert)) == ["Name a language or a machine's code."]
  for (typed, reason) in [
    ("Nowhere", "“Nowhere” isn't listed."),
    ("Tally", "Tally can't be merged into itself."),
    ("Aesop", "Aesop is a translator, not a language or a machine's code."),
    ("Evensong", "Evensong is an exhibit, not a language or a machine's code."),
    (
      "Bellwether",
      "Reckoner would then turn Bellwether code into itself. Edit or remove it first.",
    ),
  ] {
    answer(tab, typed)
    expect tab.texts(role(:alert)) == [reason] and tab.value("Merge into") == typed
  }

  tab.type("Merge into", "Fable")
  expect not tab.is_visible(role(:alert))
  if each(true, false) {
    tab.click("Cancel")
  } else {
    // The first only closes the suggestions.
    for _ in 0..2 { tab.press("escape") }
  }

  expect tab.count(css("dialog")) == 0 and placard(tab)[0] == "Tally"
  expect tab.is_disabled("Undo") and tab.stored(:local, "museum") is none
  tab.click("Merge into…")
  expect tab.value("Merge into") == ""
}

test "only a language can be merged" {
  tab = open_tab("/")
  for name in ["Tally", "Wren", "Aesop", "Birdcage", "Evensong"] {
    center(tab, name)
    expect placard(tab)[0] == name and tab.is_visible("Merge into…") == (name == "Tally")
  }
}

test "the question offers the other languages and the machines' codes" {
  tab = open_tab(address_of("Tally"))
  tab.click("Merge into…")
  expect tab.is_focused("Merge into")
  tab.type("Merge into", "LL")
  expect tab.texts(role(:option)) == ["Bellwether code", "Pollux", "Quill"]
  tab.click(role(:option, "Quill"))
  expect tab.is_disabled("Undo")
  tab.press("enter")
  expect tab.is_visible("Tally was merged into Quill.")
}

test "a question that was left open doesn't merge the language that has taken its place" {
  (first, second) = (open_tab(address_of("Tally")), open_tab("/"))
  first.click("Merge into…")
  merge(second, "Tally", "Slate")
  add_exhibit(second, "Sums", written_in: "Yarn")
  before = stored(second) else panic("it has been saved")
  expect named(before, "Yarn").id == named(sample.collection(), "Tally").id

  answer(first, "Fable")
  expect first.is_visible("This entry has changed in another tab. Cancel, and open it again.")
  expect stored(second) == before
}

test "a question that was left open merges what another tab has since written in the language" {
  (first, second) = (open_tab(address_of("Tally")), open_tab("/"))
  first.click("Merge into…")
  add_exhibit(second, "Sums", written_in: "Tally")
  answer(first, "Fable")
  expect second.is_visible("Sums, running") and tally(second) == "6 of 13"
}

test "a form that was left open doesn't bring back a language that another tab has merged" {
  first = open_tab(address_of(each("Harbor Payroll", "Tally", "Fable")))
  second = open_tab("/")
  first.click("Edit")
  merge(second, "Tally", "Fable")
  before = stored(second)
  first.click("Save")
  expect first.is_visible("This entry has changed in another tab. Cancel, and open it again.")
  expect stored(second) == before
}

import test_tabs { BrowserTab, css, open_tab, role }
import unicode
import ./browsing { drop, open_with, tally }
import ./helpers { Blueprint, add, address_of }
import ./item { Exhibit, Item, Translator }

with test_tabs

// Two translators from a language into itself.
const echoes: Str = `{"items":[{"id":1,"name":"Loom","role":{"kind":"language"}},`
  + `{"id":2,"name":"Echo","role":{"kind":"translator","from":1,"to":1,"written_in":1}},`
  + `{"id":3,"name":"Parrot","role":{"kind":"translator","from":1,"to":1,"written_in":1}}]}`

test "a downloaded collection opens in another browser" {
  tab = open_tab(address_of("First Egg"))
  tab.click("Mark as found")
  tab.click("Your collection")
  tab.click("Download")

  friend = open_tab("/", browser: "friend")
  expect friend.is_visible("4 of 12")
  drop(friend, tab.downloads()[0].body)
  expect friend.is_visible("6 of 12")
}

test "a save or a download from before tools could be given up opens with none given up" {
  earlier = `{"items":[{"id":1,"name":"Mill","role":{"kind":"machine"},"is_lost":true,"note":""},`
    + `{"id":2,"name":"Quern","role":{"kind":"emulator","imitates":1,"written_in":1},`
    + `"is_lost":true,"note":""}]}`
  tab = open_tab("/")
  if each(true, false) { tab.store(:local, "museum", earlier) } else { drop(tab, earlier) }
  tab.reload()
  expect tab.texts(css(".wanted :is(strong, .badge)")) == ["Quern"]
}

test "a bad file is refused, and the collection stays" {
  tab = open_tab("/")
  drop(
    tab,
    each(
      "a shopping list",
      "\{}",
      `{"items":[{"id":1,"name":"A","role":{"kind":"exhibit","written_in":2}}]}`,
      `{"items":[{"id":1,"name":" ","role":{"kind":"language"}}]}`,
      echoes,
    ),
  )
  expect tab.has_text(role(:alert), "That file wasn't opened.")
  tab.click("Close")
  expect tab.is_visible("4 of 12") and tab.is_disabled("Undo")
}

fn expect_refusal(contents: [u8], reason: Str) {
  tab = open_tab("/")
  drop(tab, contents)
  expect tab.texts(role(:alert)) == ["That file wasn't opened. {reason}"]
  tab.click("Close")
  expect tally(tab) == "4 of 12" and tab.count(css(".lit")) == 4 and tab.is_disabled("Undo")
}

test "a file is only too large once it's over 20 MB" {
  set_time_limit(120s)

  (spaces, reason) = each(
    (20_000_001, "It's larger than 20 MB."),
    (20_000_000, "It isn't a collection, or it has been damaged."),
  )
  expect_refusal(" ".repeat(spaces), reason)
}

test "a file that isn't text is refused" { expect_refusal([0xff, 0xfe, 0xfd], "It isn't text.") }

test "the curator's own work is only replaced if she agrees" {
  tab = open_tab(address_of("First Egg"))
  tab.click("Mark as found")
  tab.click("Your collection")
  tab.click("Restore the sample")
  tab.click("Cancel")
  tab.click("Close")
  expect tab.is_visible("6 of 12")

  tab.click("Your collection")
  tab.click("Restore the sample")
  tab.click("Replace")
  expect tab.is_visible("4 of 12")
  tab.click("Undo")
  expect tab.is_visible("6 of 12")
}

test "a museum can be built up from nothing" {
  tab = open_tab("/")
  tab.click("Your collection")
  tab.click("Start an empty one")
  expect tab.is_visible("0 of 0") and tab.is_visible("No tool is listed as lost.")
  tab.click("Add a machine")
  tab.type("Name", "Spindle")
  tab.click("Save")
  tab.click("Add")
  tab.type("Name", "Sums")
  tab.type("Written in", "Spindle")
  tab.press("enter")
  expect tab.is_visible("1 of 1")
  expect tab.is_visible("It's written in Spindle code (step 1). The Spindle runs that.")
}

test "a saved collection that a file couldn't hold still opens, and is mended an entry at a time" {
  tab = open_with(echoes, at: "/?item=2")
  tab.reload()
  tab.click("Edit")
  tab.click("Save")
  expect tab.is_visible("A translator has to turn one language into another.")
  tab.type("Translates into", "Yarn")
  tab.press("enter")
  expect tab.is_visible("Nothing reads Yarn")
}

// Each language is translated into the one before it, which makes the tallest tower that fits.
fn tallest_museum(lost_from: Int) -> Museum {
  var tallest = Museum()
  add(edit tallest, :machine)
  for _ in 2..=250 { add(edit tallest, :language) }

  for from in 2..=250 {
    add(
      edit tallest,
      :translator(Translator { from, to: from - 1, written_in: 1 }),
      is_lost: from >= lost_from,
    )
  }

  add(edit tallest, :exhibit(Exhibit { written_in: 250 }))
  tallest
}

test "the largest collection opens" {
  set_time_limit(120s)

  tab = open_tab("/")
  drop(tab, json.encode(tallest_museum(150)))
  expect tab.count(css(".wanted li")) == 101
  tab.click(css("[role=tab]:nth-child(2)"))
  expect tab.count(css(".steps li")) == 251 and tab.count(css(".block.lost")) == 101
}

test "a download opens again though its notes take three bytes a letter" {
  set_time_limit(120s)

  var wordy = Museum()
  wordy.put(Item { id: 1, name: "Loom", role: :language })
  wordy.put(Item { id: 2, name: "Yarn", role: :language, note: "織".repeat(1_700_000) })
  tab = open_with(json.encode(wordy))
  tab.click("Your collection")
  tab.click("Download")

  friend = open_tab("/", browser: "friend")
  drop(friend, tab.downloads()[0].body)
  expect friend.texts(css(".centerpiece h2")) == ["Loom"]
}

test "the curator is told if a download wouldn't open again" {
  tab = open_with(echoes)
  tab.click("Your collection")
  expect tab.texts(css(".archive .warning")) == [
    "As it stands, a download wouldn't open again. “Echo” can't be listed. "
      + "A translator has to turn one language into another.",
  ]
}

test "a download holds the whole collection, or else comes with a warning" (
  blueprint: Blueprint,
  name: Text,
  note: Text,
) {
  set_time_limit(120s)

  var kept = blueprint.museum()
  kept.put(Item { ..kept.items[0], name: unicode.trim(name), note: unicode.trim(note) })
  tab = open_with(json.encode(kept))

  // A generated name may be the same as a button's.
  tab.click(css(".masthead [aria-label='Your collection']"))
  tab.click(css(".archive button", text: "Download"))

  is_warned = tab.is_visible(css(".archive .warning"))
  reopened = some(intake.read_file(tab.downloads()[0].text())) catch _ { none }
  expect reopened == if is_warned { none } else { some(kept) }
}

test "a huge file is refused without hanging the page" {
  set_time_limit(120s)

  items = List.filled_by(200_000, id => Item { id, name: "{id}", role: :language })
  tab = open_tab("/")

  // With this field spelled out, the file would be over 20 MB, and wouldn't be read at all.
  drop(tab, helpers.file_of(items).replace(`,"is_given_up":false`, ""))
  expect tab.has_text(role(:alert), "A collection can hold up to 500 items.")
}

test "a file with one item too many isn't called damaged" {
  items = List.filled_by(501, id => Item { id, name: "{id}", role: :language })
  expect_refusal(helpers.file_of(items), "A collection can hold up to 500 items.")
}

const look_alikes: List<Item> = [
  Item { id: 1, name: "Heron II", role: :machine },
  Item { id: 2, name: "Heron  II", role: :machine, is_lost: true },
  Item { id: 3, name: "Old Ash", role: :language },
  Item { id: 4, name: "Old  Ash", role: :language },
]

test "a file with two machines that can't be told apart is refused" {
  expect_refusal(helpers.file_of(look_alikes[..2]), "Two items can't both go by “Heron II”.")
}

fn download_warnings(tab: BrowserTab) -> List<Text> {
  tab.click("Your collection")
  warnings = tab.texts(css(".archive .warning"))
  tab.click("Close")
  warnings
}

fn rename(tab: BrowserTab, id: Int, name: Str) {
  tab.visit("/?item={id}")
  tab.click("Edit")
  tab.type("Name", name)
  tab.click("Save")
}

test "look-alikes that a browser has saved still open, and are put right one at a time" {
  warning = "As it stands, a download wouldn't open again. Two items can't both go by"
  tab = open_with(helpers.file_of(look_alikes), at: "/?show=catalogue")
  tab.reload()
  expect tab.texts(css(".catalogue .item-link")) == ["Heron II", "Heron II", "Old Ash", "Old Ash"]
  expect download_warnings(tab) == ["{warning} “Heron II”."]

  tab.click("Add")
  tab.click("Language")
  tab.type("Name", "Birch")
  tab.click("Save")
  rename(tab, 2, "Heron III")
  expect download_warnings(tab) == ["{warning} “Old Ash”."]
  rename(tab, 4, "New Ash")
  expect download_warnings(tab).is_empty()

  tab.click("Your collection")
  tab.click("Download")
  friend = open_tab("/", browser: "friend")
  drop(friend, tab.downloads()[0].body)
  friend.click("Catalogue")
  expect friend.texts(css(".catalogue .item-link"))
    == ["Birch", "Heron II", "Heron III", "New Ash", "Old Ash"]
}

import ./helpers { named }
import ./item { Emulator, Exhibit, Translator }
import ./sample

const quill = Item { id: 1, name: "Quill", role: :language }
const almanac = Item { id: 2, name: "Almanac", role: :exhibit(Exhibit { written_in: 1 }) }

fn small() -> Museum {
  var museum = Museum()
  museum.put(quill)
  museum.put(almanac)
  museum
}

test "an entry can only refer to a listed code" {
  var museum = small()
  in_nothing = Item { id: 3, name: "Orphan", role: :exhibit(Exhibit { written_in: 9 }) }
  in_an_exhibit = Item { ..in_nothing, role: :exhibit(Exhibit { written_in: 2 }) }
  of_a_language = Item { ..in_nothing, role: :emulator(Emulator { imitates: 1, written_in: 1 }) }
  expect museum.put(in_nothing) fails Refusal.broken_reference
  expect museum.put(in_an_exhibit) fails Refusal.broken_reference
  expect museum.put(of_a_language) fails Refusal.broken_reference
}

test "an item is replaced where it stands, and keeps its kind" {
  var museum = small()
  museum.put(Item { ..quill, name: "Quill 2" })
  expect museum.items.map(entry => entry.name) == ["Quill 2", "Almanac"]
  expect museum.put(Item { ..quill, role: :machine }) fails Refusal.changed_kind
}

test "a language stays until nothing is written in it" {
  var museum = small()
  expect museum.remove(quill) fails Refusal.still_mentioned
  museum.remove(almanac)
  museum.remove(quill)
  expect museum.items.is_empty()
}

test "a saved museum reads back, unless it has been damaged" {
  text = json.encode(small())
  expect json.try_decode<Museum>(text) == small()
  expect json.try_decode<Museum>(text.replace(`"written_in":1`, `"written_in":7`)) is none
  expect json.try_decode<Museum>(text.replace(`"id":2`, `"id":1`)) is none
}

test "a full museum takes no new item, though its own can still change" {
  var museum = Museum()
  for id in 1..=max_items { museum.put(Item { ..quill, id }) }
  expect museum.put(Item { ..quill, id: museum.unused_id() }) fails Refusal.full
  museum.put(Item { ..quill, name: "Quill 2" })
}

test "only a lost tool can be given up, and marking it as lost again leaves it so" {
  var museum = sample.collection()
  for entry in sample.collection().items { museum.set_given_up(entry.id, true) }

  museum.set_lost(museum.items.map(entry => entry.id), true)
  expect museum.items.filter(entry => entry.is_given_up).map(entry => entry.id)
    == [35, 36, 37, 38, 39, 42, 43]
}

test "a merged language gives way to the chosen code in every field, and the rest stays" {
  before = sample.collection()
  var museum = copy before
  museum.merge(named(before, "Ouro"), named(before, "Wren"))
  expect museum.items.map(entry => entry.id)
    == before.items.map(entry => entry.id).filter(id => id != 11)
  expect museum.items.filter(entry => not before.items.has(entry)) == [
    Item { ..before.item(2), note: "{before.item(2).note} {before.item(11).note}" },
    Item { ..before.item(23), role: :exhibit(Exhibit { written_in: 2, emblem: :eye }) },
    Item { ..before.item(24), role: :exhibit(Exhibit { written_in: 2, emblem: :flower }) },
    Item { ..before.item(32), role: :translator(Translator { from: 2, to: 3, written_in: 2 }) },
    Item { ..before.item(36), role: :translator(Translator { from: 2, to: 7, written_in: 7 }) },
    Item { ..before.item(38), role: :translator(Translator { from: 2, to: 1, written_in: 2 }) },
  ]

  museum.merge(named(museum, "Slate"), named(museum, "Loom"))
  expect named(museum, "Plainsong").role
    == :translator(Translator { from: 10, to: 9, written_in: 9 })
  expect named(museum, "Paper Heron").role == :emulator(Emulator { imitates: 3, written_in: 9 })
}

test "a merge only puts a space between two notes" {
  (kept, added, both) = each(
    ("Old.", "New.", "Old. New."),
    ("Old.", "", "Old."),
    ("", "New.", "New."),
    ("", "", ""),
    ("Old.", " ", "Old."),
    (" ", "New.", "New."),
  )
  var museum = small()
  museum.put(Item { ..quill, note: kept })
  museum.put(Item { id: 3, name: "Quil", role: :language, note: added })
  museum.merge(museum.item(3), museum.item(1))
  expect museum.items == [Item { ..quill, note: both }, almanac]
}

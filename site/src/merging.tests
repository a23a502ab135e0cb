import json
import ./by_hand
import ./helpers { Blueprint, add, file_of, museum_of, named }
import ./museum { max_items }
import ./sample

fn outcome(before: Museum, language: Item, typed: Str) -> Text {
  var museum = copy before
  chosen = merge(edit museum, language, typed) catch problem {
    expect museum == before
    return problem.message
  }

  "merged into {museum.item(chosen).name}"
}

fn in_sample(name: Str, typed: Str) -> Text {
  outcome(sample.collection(), named(sample.collection(), name), typed)
}

test "a code is found whatever its case or spacing, and a machine by either of its names" {
  expect in_sample("Tally", each("Fable", " fABLE ", "Fa\u{ad}ble")) == "merged into Fable"
  expect in_sample("Tally", each("Wren", "wren  CODE")) == "merged into Wren"
}

test "a refusal says why" {
  expect in_sample("Tally", each("", " \u{200b}")) == "Name a language or a machine's code."
  expect in_sample("Tally", " Nowhere ") == "“Nowhere” isn't listed."
  expect in_sample("Tally", "Fable code") == "“Fable code” isn't listed."
  expect in_sample("Tally", "tally") == "Tally can't be merged into itself."
  expect in_sample("Tally", "Aesop") == "Aesop is a translator, not a language or a machine's code."
  expect in_sample("Tally", "Birdcage")
    == "Birdcage is an emulator, not a language or a machine's code."
  expect in_sample("Tally", "Evensong")
    == "Evensong is an exhibit, not a language or a machine's code."
  expect in_sample(each("Wren", "Aesop", "Evensong"), "Slate") == "Only a language can be merged."
}

test "the two ends of a translator can't be merged, either way round, even if it's lost" {
  expect in_sample("Fable", "Quill")
    == "Aesop would then turn Quill into itself. Edit or remove it first."
  expect in_sample("Quill", "Fable")
    == "Aesop would then turn Fable into itself. Edit or remove it first."
  expect in_sample("Tally", "Bellwether")
    == "Reckoner would then turn Bellwether code into itself. Edit or remove it first."

  both_ways = museum_of([:translator(4, 5, 1, false), :translator(5, 4, 1, true)])
  expect outcome(both_ways, both_ways.item(4), "Item 5")
    == "Item 28 and Item 29 would then turn Item 5 into itself. Edit or remove them first."
}

test "a translator that was already saved from a code into itself doesn't stop a merge" {
  echoes = museum_of([:translator(4, 4, 1, false), :translator(5, 5, 1, false)])
  expect outcome(echoes, echoes.item(4), "Item 5") == "merged into Item 5"
}

test "a language that was saved under a name like another's can be merged into it" {
  var museum = sample.collection()
  twin = Item { id: 44, name: "Quill\u{200b}", role: :language }
  museum.put(twin)
  expect outcome(museum, twin, "Quill") == "merged into Quill"
}

test "a language isn't merged once it has changed or gone" {
  tally = named(sample.collection(), "Tally")
  stale = each(Item { ..tally, name: "Talley" }, Item { ..tally, id: 44 })
  expect outcome(sample.collection(), stale, "Fable") == draft.out_of_date
}

test "a full catalogue can be merged" {
  var museum = sample.collection()
  while museum.items.size < max_items { add(edit museum, :language) }

  expect outcome(museum, museum.item(max_items), "Nowhere") == "“Nowhere” isn't listed."
  expect outcome(museum, museum.item(max_items), "Quill") == "merged into Quill"
}

// It retypes the language wherever a file has it, as the curator would have had to.
fn retyped(items: [Item], language: Id, chosen: Id) -> Text {
  var text = file_of(items.filter(entry => entry.id != language))
  for field in ["from", "to", "written_in"] {
    for end in [",", "}"] {
      text = text.replace("\"{field}\":{language}{end}", "\"{field}\":{chosen}{end}")
    }
  }

  text
}

test "a merge gives what retyping would, darkens nothing, and is refused if a file would be" (
  blueprint: Blueprint,
  picks: (u8, u8),
) {
  sensible = blueprint.sketches.filter(it => not (it is :translator(from, to, _, _) and from == to))
  before = Blueprint { ..blueprint, sketches: sensible }.museum()
  language = before.of_kind(:language)[picks.0 % 3]
  chosen = before.items.filter(it => it.kind().is_code() and it != language)[picks.1 % 5]
  expected = some(intake.read_file(retyped(before.items, language.id, chosen.id))) catch _ { none }

  var museum = copy before
  _ = merge(edit museum, language, chosen.name) catch _ {
    expect expected is none and museum == before
    return
  }

  expect expected == museum and intake.read_file(json.encode(museum)) == museum
  lit = by_hand.running_exhibits(by_hand.at_hand(museum.items)).map(exhibit => exhibit.id)
  expect by_hand.running_exhibits(by_hand.at_hand(before.items)).all(exhibit => lit.has(exhibit.id))
}

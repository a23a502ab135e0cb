import ./by_hand
import ./draft
import ./helpers { Blueprint, file_of, museum_of }
import ./sample
import ./wording

expect read_file(json.encode(sample.collection())) == sample.collection()

test "a file is refused if it has a translator from a language into itself" {
  expect read_file(json.encode(museum_of([:translator(4, 4, 1, false)]))) fails Problem {
    message: "“Item 28” can't be listed. A translator has to turn one language into another.",
  }
}

test "a file's stray spaces are dropped, and so is a mark on what can't be lost" {
  opened = read_file(file_of([
    Item { id: 7, name: " Loom ", role: :language, is_lost: true, note: "Old. " },
  ]))
  expect opened.items == [Item { id: 7, name: "Loom", role: :language, note: "Old." }]
}

test "a file keeps the marks of lost tools that are given up, and drops any other" (
  blueprint: Blueprint,
) {
  items = blueprint.museum().items
    .filter(it => not (it.role is :translator(tool) and tool.from == tool.to))
  opened = read_file(file_of(items.map(entry => Item { ..entry, is_given_up: true })))
  expect opened.items
    == items.map(entry => Item { ..entry, is_given_up: by_hand.is_lost_tool(entry) })
}

test "a full file opens, and is called damaged if it is" {
  var items = List.filled_by(500, id => Item { id, name: "{id}", role: :language })
  expect read_file(file_of(items)).items == items
  items[1].id = 0
  expect read_file(file_of(items)) fails Problem {
    message: "It isn't a collection, or it has been damaged.",
  }
}

type Slip = padded | marked_lost | renamed(Text) | named_after(u8) | named_as_code_of(u8)

fn with_slip(take items: List<Item>, at: Size, slip: Slip) -> List<Item> {
  match slip {
    :padded => items[at].name = " {items[at].name}{" ".repeat(40)}"
    :marked_lost => items[at].is_lost = true
    :renamed(name) => items[at].name = name
    :named_after(other) => items[at].name = items[Int(other) % items.size].name.upper_ascii()
    :named_as_code_of(other) => items[at].name = "{items[Int(other) % items.size].name} code"
  }

  items
}

// Types each item into the form of an empty museum, starting with the languages and machines.
fn typed_in(source: Museum) -> Museum {
  var museum = Museum()
  for entry in source.items.sorted_by(it => not it.kind().is_code()) {
    _ = draft.EntryDraft { ..draft.of(source, entry), original: none }.save(edit museum)
  }

  museum
}

fn described(museum: Museum) -> List<Text> {
  museum.items.map(entry => "{entry.name}: {wording.job(museum, entry)}, {entry.is_lost}").sorted()
}

test "a file gives just what typing its entries would" (blueprint: Blueprint, at: u8, slip: Slip) {
  items = blueprint.museum().items
  text = file_of(with_slip(items, Int(at) % items.size, slip))
  source = json.try_decode<Museum>(text) else panic("a slip breaks no reference")
  from_file = some(described(read_file(text))) catch _ { none }
  from_form = some(described(typed_in(source))) catch _ { none }
  expect from_file == from_form
}

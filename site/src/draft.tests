import ./helpers { Blueprint, named, names }
import ./sample

fn filled(kind: Kind, name: Str, codes: [Str]) -> EntryDraft {
  var entry = EntryDraft { kind, name }
  for at, field in entry.fields() { entry.codes[field] = codes[at] }

  entry
}

fn refusal_of(entry: EntryDraft) -> Text {
  var museum = sample.collection()
  _ = entry.save(edit museum) catch problem { return problem.message }
  "saved"
}

test "saving an untouched form changes nothing" {
  var museum = sample.collection()
  for entry in sample.collection().items { expect of(museum, entry).save(edit museum) == entry.id }

  expect museum == sample.collection()
}

test "codes are found whatever their case, and a machine by either of its names" {
  var museum = sample.collection()
  _ = filled(:translator, " Bobbin ", [" loom", "WREN code", "heron ii"]).save(edit museum)
  expect wording.job(museum, named(museum, "Bobbin"))
    == "Turns Loom into Wren code, written in Heron II code"
  expect museum.items.size == sample.collection().items.size + 1
}

test "a stray space before “code” doesn't make a listed machine a new one" {
  entry = filled(:exhibit, "Sums", ["Wren  code"])
  expect entry.newcomers(sample.collection()).is_empty() and refusal_of(entry) == "saved"
}

test "codes that aren't listed are added once, as the form said they would be" {
  var museum = Museum()
  entry = filled(:translator, "Bobbin", ["Yarn", "Spindle code", "yarn"])
  promised = entry.newcomers(museum)
  _ = entry.save(edit museum)
  expect names(museum.items) == ["Yarn", "Spindle", "Bobbin"] and promised == museum.items[..2]
  expect named(museum, "Yarn").role == :language and named(museum, "Spindle").is_lost
}

test "a tick left from another kind doesn't make an exhibit lost" {
  var museum = Museum()
  id = EntryDraft { ..filled(:exhibit, "Sums", ["Yarn"]), is_lost: true }.save(edit museum)
  expect not museum.item(id).is_lost
}

test "mistakes are explained" {
  expect refusal_of(filled(:language, " ", [])) == "Every item needs a name."
  expect refusal_of(filled(:language, "quill", [])) == "Two items can't both go by “quill”."
  expect refusal_of(filled(:language, "Wren code", [])) == "Two items can't both go by “Wren code”."
  expect refusal_of(filled(:language, "é".repeat(40), [])) == "saved"
  expect refusal_of(filled(:language, "é".repeat(41), [])) == "A name can have up to 40 characters."
  expect refusal_of(filled(:exhibit, "Sums", [""])) == "Fill in “Written in”."
  expect refusal_of(filled(:exhibit, "Sums", ["Aesop"])).starts_with("Aesop is a translator")
  expect refusal_of(filled(:emulator, "Echo", ["Loom", "Slate"])).starts_with("Loom is a language")
  expect refusal_of(filled(:translator, "Echo", ["Loom", "loom", "Slate"]))
    .ends_with("into another.")
}

test "an entry is refused if there's only room for its new language" {
  var museum = Museum()
  for _ in 1..max_items { helpers.add(edit museum, :language) }

  expect filled(:exhibit, "Sums", ["Yarn"]).save(edit museum) fails Problem { .. }
  expect museum.items.size == max_items - 1
}

test "whatever is typed is saved or explained" (kind: Kind, name: Text, first: Text, second: Text) {
  _ = refusal_of(filled(kind, name, [first, second, "{first} code"]))
}

// With few names, two fields often have the same one.
table Typed      | text: Str       | listed_as: Str | is_machine: Bool {
  machine        | "item 1"        | "Item 1"       | true
  its_code       | "Item 1 CODE"   | "Item 1"       | true
  other_machine  | " Item 2 code " | "Item 2"       | true
  language       | "ITEM 4"        | "Item 4"       | false
  other_language | "Item 5"        | "Item 5"       | false
  new_machine    | "Spindle code"  | "Spindle"      | true
}

test "any sensible edit is saved in place, and no other" (
  blueprint: Blueprint,
  at: u8,
  first: Typed,
  second: Typed,
  third: Typed,
) {
  before = blueprint.museum()
  place = Int(at) % before.items.size
  original = before.items[place]
  kind = original.kind()
  codes = filled(kind, "Bobbin", [first.text, second.text, third.text]).codes
  entry = EntryDraft { ..of(before, original), name: "Bobbin", codes }

  var museum = copy before
  if (kind == :translator and first.listed_as == second.listed_as)
      or (kind == :emulator and not first.is_machine) {
    expect entry.save(edit museum) fails Problem { .. }
    return
  }

  expect entry.save(edit museum) == original.id and museum.items[place].name == "Bobbin"
  expect museum.items[before.items.size..] == entry.newcomers(before)
  ids = [first, second, third][..entry.fields().size].map(
    typed => named(museum, typed.listed_as).id
  )
  expect museum.items[place].role == match kind {
    :exhibit => Role.exhibit(Exhibit { written_in: ids[0] })
    :emulator => :emulator(Emulator { imitates: ids[0], written_in: ids[1] })
    :translator => :translator(Translator { from: ids[0], to: ids[1], written_in: ids[2] })
    :language | :machine => original.role
  }
}

// What another tab might do to an item.
type Meddling = rename | swap_names(u8) | annotate | remove | replace

fn meddle(edit museum: Museum, target: Item, meddling: Meddling) {
  match meddling {
    :rename => museum.put(Item { ..target, name: "Bobbin" })
    :swap_names(at) => {
      other = museum.items[Int(at) % museum.items.size]
      museum.put(Item { ..target, name: other.name })
      museum.put(Item { ..other, name: target.name })
    }
    :annotate => museum.put(Item { ..target, note: "On loan." })
    :remove | :replace => {
      museum.remove(target) catch :still_mentioned { return }
      if meddling is :replace {
        museum.put(Item { id: target.id, name: "Yarn", role: :language })
      }
    }
  }
}

test "whatever another tab has done, an untouched form leaves it so" (
  blueprint: Blueprint,
  at: u8,
  meddling: Meddling,
) {
  before = blueprint.museum()
  original = before.items[Int(at) % before.items.size]
  form = of(before, original)
  is_echo = original.role is :translator(tool) and tool.from == tool.to
  for target in before.items {
    var museum = copy before
    meddle(edit museum, target, meddling)
    meddled = copy museum
    is_saved = (form.save(edit museum) == original.id) catch _ { false }
    expect museum == meddled

    // It's only refused if something that it shows is out of date.
    is_current = meddled.items.has(original)
      and wording.job(meddled, original) == wording.job(before, original)
    expect is_saved == (is_current and not is_echo)
  }
}

test "a name that looks just like a listed one isn't taken for a new one" {
  var museum = sample.collection()
  _ = filled(:exhibit, "Sums", [each("Heron  II", "Heron\u{a0}II code", "Heron II\u{200b}")])
    .save(edit museum)
  expect named(museum, "Sums").written_in() == named(museum, "Heron II").id
}

test "a listed language isn't said to be a new machine" {
  entry = filled(:exhibit, "Sums", ["Loom code"])
  expect entry.newcomers(sample.collection()).is_empty()
  expect refusal_of(entry) == "“Loom code” can't be added, since Loom is a language."
}

// The page shows each of these as one space.
table Space   | text: Str {
  plain       | " "
  doubled     | "  "
  no_break    | "\u{a0}"
  narrow      | "\u{202f}"
  tab         | "\t"
  soft_hyphen | "\u{ad} "
  zero_width  | " \u{200b} "
}

test "a name finds its machine however it's spaced" (
  listed: Space,
  spaces: (Space, Space, Space),
  says_code: Bool,
) {
  var museum = Museum()
  machine = filled(:machine, "Éclair{listed.text}II", []).save(edit museum)
  typed =
    "{spaces.0.text}éclair{spaces.1.text}ii{spaces.2.text}{if says_code { "Code" } else { "" }}"
  id = filled(:exhibit, "Sums", [typed]).save(edit museum)
  expect museum.item(id).written_in() == machine
}

test "of two machines whose names look alike, an exhibit keeps its own" (one: Space, other: Space) {
  if one == other { return }

  var museum = Museum()
  for id, space in [one, other] {
    museum.put(Item { id, name: "Heron{space.text}II", role: :machine })
    museum.put(Item { id: id + 2, name: "Sums {id}", role: :exhibit(Exhibit { written_in: id }) })
  }

  before = copy museum
  for entry in before.of_kind(:exhibit) { _ = of(before, entry).save(edit museum) }
  for entry in before.of_kind(:machine) {
    expect of(before, entry).save(edit museum) fails Problem {
      message: "Two items can't both go by “Heron{other.text}II”.",
    }
  }

  expect museum == before
}

test "a name that can't be told from a listed one, or can't be seen, is refused" {
  for name in ["Heron  II", "Heron\u{a0}II", "Heron II  code"] {
    expect refusal_of(filled(:exhibit, name, ["Quill"])) == "Two items can't both go by “{name}”."
  }

  expect refusal_of(filled(:exhibit, "\u{200b}", ["Quill"])) == "Every item needs a name."
  for name in ["HeronII", "Lóom"] {
    expect refusal_of(filled(:exhibit, name, ["Quill"])) == "saved"
  }
}

test "a language or machine that can't be seen isn't added along with an entry" {
  expect refusal_of(filled(:exhibit, "Sums", ["\u{200b}"])) == "Fill in “Written in”."
  expect refusal_of(filled(:exhibit, "Sums", ["\u{200b} code"])) == "Every item needs a name."
}

test "a name is blank if nothing is drawn for it" {
  name = each("\u{2800}", "\u{fffc}", "\u{3164}", "\u{ad} \u{2800} \u{fff9}")
  expect refusal_of(filled(:language, name, [])) == "Every item needs a name."
}

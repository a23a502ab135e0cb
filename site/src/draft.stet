// An entry as it's typed into the form, where codes go by their names.
import unicode
import ./chain { Id }
import ./intake { Problem }
import ./item { Emblem, Emulator, Exhibit, Item, Kind, Role, Translator }
import ./museum { Museum, max_items }
import ./naming
import ./wording

pub table Field | label: Str {
  from          | "Translates from"
  to            | "Translates into"
  imitates      | "Imitates"
  written_in    | "Written in"
}

pub const out_of_date = "This entry has changed in another tab. Cancel, and open it again."

// `original` is the item that's being edited, as it was when the form opened, and `original_codes`
// has what its languages and machines were called then.
pub data EntryDraft {
  original: Item? = none,
  original_codes: Map<Field, Text> = Map(),
  kind: Kind = :exhibit,
  name: Text = "",
  codes: Map<Field, Text> = Map(),
  emblem: Emblem = :prompt,
  is_lost: Bool = false,
  note: Text = "",
}

pub fn of(museum: Museum, entry: Item) -> EntryDraft {
  codes = codes_of(museum, entry)
  EntryDraft {
    original: entry,
    original_codes: codes,
    kind: entry.kind(),
    name: entry.name,
    codes,
    emblem: if entry.role is :exhibit(exhibit) { exhibit.emblem } else { :prompt },
    is_lost: entry.is_lost,
    note: entry.note,
  }
}

fn code_ids(entry: Item) -> List<(Field, Id)> {
  match entry.role {
    :exhibit(exhibit) => [(:written_in, exhibit.written_in)]
    :translator(tool) => [(:from, tool.from), (:to, tool.to), (:written_in, tool.written_in)]
    :emulator(tool) => [(:imitates, tool.imitates), (:written_in, tool.written_in)]
    :language | :machine => []
  }
}

fn codes_of(museum: Museum, entry: Item) -> Map<Field, Text> {
  Map.of(code_ids(entry), ((field, id)) => (field, field.spelling(museum, id)))
}

fn Field.spelling(self, museum: Museum, id: Id) -> Text {
  if self == :imitates { museum.item(id).name } else { wording.code(museum, id) }
}

fn Field.accepts(self, entry: Item) -> Bool {
  if self == :imitates { entry.role is :machine } else { entry.kind().is_code() }
}

// Whether the text is just what this field opens with for that code.
fn Field.spells(self, code: Item, text: Str) -> Bool {
  suffix = if code.role is :machine and self != :imitates { " code" } else { "" }
  @accepts(code) and text.strip_suffix(suffix) == code.name
}

pub fn Field.choices(self, museum: Museum) -> List<Text> {
  museum.items.filter(entry => @accepts(entry)).map(entry => @spelling(museum, entry.id)).sorted()
}

pub fn EntryDraft.fields(self) -> List<Field> {
  match @kind {
    :exhibit => [:written_in]
    :translator => [:from, :to, :written_in]
    :emulator => [:imitates, :written_in]
    :language | :machine => []
  }
}

pub fn EntryDraft.typed(self, field: Field) -> Text { @codes.get(field) else "" }

// The languages and machines that aren't listed yet, and would be added along with this entry.
pub fn EntryDraft.newcomers(self, museum: Museum) -> List<Item> {
  var trial = copy museum
  for field in @fields() {
    _ = @code(field, edit trial) catch _ { continue }
  }

  trial.items[museum.items.size..]
}

spec fn Field.code_in(self, role: Role) -> Id? {
  match (self, role) {
    (:written_in, :exhibit(exhibit)) => exhibit.written_in
    (:written_in, :translator(tool)) => tool.written_in
    (:written_in, :emulator(tool)) => tool.written_in
    (:from, :translator(tool)) => tool.from
    (:to, :translator(tool)) => tool.to
    (:imitates, :emulator(tool)) => tool.imitates
    else => none
  }
}

// Whether one of the items has this id, and the name that's typed in this field.
spec fn EntryDraft.names(self, field: Field, id: Id, items: [Item]) -> Bool {
  typed = unicode.trim(@typed(field))
  any code in items {
    code.id == id
      and code.kind().is_code()
      and (field.spells(code, @typed(field))
        or naming.answers_to(code, typed)
        or code == new_code(id, field, typed))
  }
}

spec fn EntryDraft.describes(self, role: Role, items: [Item]) -> Bool {
  (every field: Field {
    if field.code_in(role) is some(id) { @names(field, id, items) }
  }) and if role is :exhibit(exhibit) { exhibit.emblem == @emblem }
}

// A language, or a machine that's gone. Listing one can't make anything run.
spec fn is_idle_code(entry: Item) -> Bool {
  if entry.is_lost { entry.role is :machine } else { entry.role is :language }
}

spec fn only_gained_idle_codes(before: Museum, after: Museum) -> Bool {
  (every entry in before.items { after.items.has(entry) })
    and every entry in after.items { before.items.has(entry) or is_idle_code(entry) }
}

// Returns the entry's id.
pub fn EntryDraft.save(self, edit museum: Museum) -> Id {
  claim if fails { identical(museum, old museum) }

  // The entry is listed as it was typed.
  claim if succeeds {
    museum.get(result) is some(saved)
      and saved.kind() == @kind
      and saved.name == unicode.trim(@name)
      and saved.note == unicode.trim(@note)
      and saved.is_lost == (@is_lost and @kind is :machine | :translator | :emulator)
      and @describes(saved.role, museum.items)
  }

  // A tool stays given up for just as long as it stays lost.
  claim if succeeds {
    museum.get(result) is some(saved)
      and saved.is_given_up
        == (saved.is_lost_tool() and @original is some(it) and it.is_given_up_tool())
  }

  // It meets the rules that a file has to, and so do the codes that come with it.
  claim if succeeds {
    museum.get(result) is some(saved) and intake.makes_sense(saved)
  }

  claim if succeeds {
    every it in museum.items {
      if it.id == result or not (old museum).items.has(it) { naming.is_sound(it, museum.items) }
    }
  }

  // No name that was sound is spoiled.
  claim if naming.are_sound((old museum).items) { naming.are_sound(museum.items) }

  // It replaces just the item that the form opened on, and a new entry replaces nothing.
  claim if succeeds { (old museum).get(result) == @original }
  claim if succeeds {
    every other in (old museum).items { other.id == result or museum.items.has(other) }
  }

  claim if succeeds {
    every other in museum.items {
      other.id == result or (old museum).items.has(other) or is_idle_code(other)
    }
  }

  if @is_out_of_date(museum) { fail Problem { message: out_of_date } }

  var next = copy museum
  role = @role(edit next)
  id = @original?.id else next.unused_id()
  is_given_up = @original is some(original) and original.is_given_up_tool()
  entry = intake.tidied(Item { id, name: @name, role, is_lost: @is_lost, note: @note, is_given_up })
  intake.check_entry(entry)
  put(edit next, entry)

  // A browser's save may have several bad names, which have to be put right one at a time.
  others = museum.items.map(other => other.id).filter(other => other != id)
  if naming.problem(next, excused: others) is some(message) { fail Problem { message } }

  prove every it in next.items {
    if others.has(it.id) { it.id != id and museum.items.has(it) }
  }

  proof naming.sound_newcomers_spoil_no_name(museum.items, next.items)
  museum = next
  id
}

// The form refers to codes by name, so it's also out of date if one of them has been renamed.
fn EntryDraft.is_out_of_date(self, museum: Museum) -> Bool {
  original = @original else return false
  museum.get(original.id) != original or codes_of(museum, original) != @original_codes
}

fn EntryDraft.role(self, edit museum: Museum) -> Role {
  claim only_gained_idle_codes(old museum, museum)
  claim if succeeds {
    @describes(result, museum.items) and Item { id: 0, name: "", role: result }.kind() == @kind
  }

  var ids = Map<Field, Id>()
  for field in @fields() {
    invariant only_gained_idle_codes(old museum, museum)
    invariant every done, id in ids { @names(done, id, museum.items) }

    ids[field] = @code(field, edit museum)
  }

  match @kind {
    :language => :language
    :machine => :machine
    :exhibit => :exhibit(Exhibit { written_in: ids[:written_in], emblem: @emblem })
    :emulator => :emulator(Emulator { imitates: ids[:imitates], written_in: ids[:written_in] })
    :translator =>
      :translator(Translator { from: ids[:from], to: ids[:to], written_in: ids[:written_in] })
  }
}

// Finds the code that a field names, and adds it if it's new.
fn EntryDraft.code(self, field: Field, edit museum: Museum) -> Id {
  claim only_gained_idle_codes(old museum, museum)
  claim if succeeds { @names(field, result, museum.items) }

  // Nothing is added under a name by which a listed item would be found.
  claim every entry in museum.items {
    (old museum).items.has(entry)
      or every other in (old museum).items { not naming.answers_to(other, entry.name) }
  }

  if @kept_code(field, museum) is some(kept) { return kept.id }

  name = unicode.trim(@typed(field))
  if naming.is_blank(name) { fail Problem { message: "Fill in “{field.label}”." } }

  if naming.find(museum, name) is some(entry) {
    if field.accepts(entry) { return entry.id }
    fail Problem {
      message: "{entry.name} is {entry.kind().with_article}, so it can't go in “{field.label}”.",
    }
  }

  newcomer = new_code(museum.unused_id(), field, name)
  if naming.find(museum, newcomer.name) is some(entry) {
    fail Problem {
      message: "“{name}” can't be added, since {entry.name} is {entry.kind().with_article}.",
    }
  }

  put(edit museum, newcomer)
  newcomer.id
}

// A field that's left alone keeps its code, even if that was saved with a blank or shared name.
fn EntryDraft.kept_code(self, field: Field, museum: Museum) -> Item? {
  (_, id) = try code_ids(try @original).first_where(it => it.0 == field)
  code = try museum.get(id)
  if field.spells(code, @typed(field)) { code } else { none }
}

// A new machine is taken to be gone, so that a slip of the keys can't make anything run.
fn new_code(id: Id, field: Field, name: Str) -> Item {
  machine = name.strip_suffix(" code")
  if machine is none and field != :imitates { return Item { id, name, role: :language } }

  Item { id, name: unicode.trim(machine else name), role: :machine, is_lost: true }
}

fn put(edit museum: Museum, entry: Item) {
  museum.put(entry) catch refusal {
    if refusal != :full { panic("the form made an entry that doesn't fit") }
    fail Problem { message: "The catalogue is full. It holds {max_items} items." }
  }
}

// The catalogue, and the ways to change it.
import json { Json }
import ./chain { Id, Part, can_run }
import ./item { Item, Kind, Role }
import ./reach { Toolkit }

// Every score is worked out again after each change. This limit keeps that quick, and stops a huge
// file from hanging the page.
pub const max_items = 500

pub type Museum { pub readonly items: List<Item> } where items.size <= max_items
  // No two items share an id, and no entry refers to a language or machine that isn't listed.
  claim every later in 0..@items.size {
    every earlier in 0..later { @items[earlier].id != @items[later].id }
  }
  claim every entry in @items { fits(entry, @items) }

pub Museum is Json

pub type Refusal = broken_reference | changed_kind | not_listed | still_mentioned | full

// All that the entry names is a listed language or machine, and only a machine is imitated.
pub spec fn refers_to_listed(entry: Item, items: [Item]) -> Bool {
  (every code: Id {
    if entry.mentions(code) {
      any other in items { other.id == code and other.role is :language | :machine }
    }
  })
    and if entry.role is :emulator(tool) {
      any other in items { other.id == tool.imitates and other.role is :machine }
    }
}

fn has_code(items: [Item], id: Id) -> Bool {
  items.any(entry => entry.id == id and entry.kind().is_code())
}

fn has_machine(items: [Item], id: Id) -> Bool {
  items.any(entry => entry.id == id and entry.kind() == :machine)
}

fn fits(entry: Item, items: [Item]) -> Bool {
  claim result == refers_to_listed(entry, items)

  // These name the codes for the prover to try.
  prove if entry.written_in() is some(code) { entry.mentions(code) }
  prove if entry.role is :translator(tool) { entry.mentions(tool.from) and entry.mentions(tool.to) }

  match entry.role {
    :exhibit(exhibit) => has_code(items, exhibit.written_in)
    :translator(tool) =>
      has_code(items, tool.from) and has_code(items, tool.to) and has_code(items, tool.written_in)
    :emulator(tool) => has_machine(items, tool.imitates) and has_code(items, tool.written_in)
    :language | :machine => true
  }
}

pub fn Museum.new() -> Museum { Museum { items: [] } }

pub fn Museum.get(self, id: Id) -> Item? {
  claim every entry: Item { (result == entry) == (@items.has(entry) and entry.id == id) }

  @items.first_where(entry => entry.id == id)
}

// For an id that came from this museum.
pub fn Museum.item(self, id: Id) -> Item { @get(id) else panic("no item has the id {id}") }

pub fn Museum.of_kind(self, kind: Kind) -> List<Item> {
  @items.filter(entry => entry.kind() == kind)
}

pub fn Museum.lost_tools(self) -> List<Item> {
  claim result
    == @items.filter(entry => entry.is_lost and entry.role is :translator(_) | :emulator(_))

  @items.filter(entry => entry.is_lost_tool())
}

pub fn Museum.unused_id(self) -> Id {
  claim every entry in @items { entry.id != result }

  used = Set.of(@items.map(entry => entry.id))
  var id = 1
  while used.has(id) { id += 1 }
  id
}

// The working machines and the surviving tools, along with the lost ones whose ids are in `found`.
pub fn Museum.parts(self, found: [Id] = []) -> List<Part> {
  claim every part: Part {
    result.has(part) == any entry in @items {
      (not entry.is_lost or found.has(entry.id)) and entry.part() == part
    }
  }

  @items.filter(entry => not entry.is_lost or found.has(entry.id)).filter_map(entry => entry.part())
}

// The parts that the lost tools would be, once found.
pub fn Museum.lost_parts(self) -> List<Part> {
  claim are_lost_parts(self, result) and result.size == @lost_tools().size

  @lost_tools().map(tool => tool.part() else panic("every tool is a part"))
}

pub spec fn are_lost_parts(museum: Museum, parts: [Part]) -> Bool {
  parts.all_distinct(part => part.id) and every part: Part {
    parts.has(part) == any tool in museum.lost_tools() { tool.part() == part }
  }
}

// The codes that would run if the lost items in `found` turned up.
pub fn Museum.running_with(self, found: [Id]) -> Set<Id> {
  claim every code: Id { result.has(code) == can_run(@parts(found: found), code) }

  Toolkit(@parts(found: found)).running_codes()
}

// Adds an item, or replaces the one that has its id.
pub fn Museum.put(edit self, entry: Item) {
  spec is_new = every other in old @items { other.id != entry.id }
  spec keeps_kind = every other in old @items {
    other.id != entry.id or other.kind() == entry.kind()
  }

  spec has_room = not is_new or old @items.size < max_items
  claim succeeds == (fits(entry, old @items) and keeps_kind and has_room)
  claim if fails { identical(self, old self) } else { @items.has(entry) }
  claim every other in old @items { other.id == entry.id or @items.has(other) }
  claim if succeeds and is_new { @items == old @items + [entry] }
  claim if succeeds and not is_new {
    @items == (old @items).map(other => if other.id == entry.id { entry } else { other })
  }

  if not fits(entry, @items) { fail Refusal.broken_reference }
  at = @items.find_where(other => other.id == entry.id) else {
    if @items.size == max_items { fail Refusal.full }
    return @items.push(entry)
  }

  if @items[at].kind() != entry.kind() { fail Refusal.changed_kind }
  @items[at] = entry
}

// The items with these ids have this mark, and aren't given up if it's new. Nothing else has
// changed.
pub spec fn is_marked(before: Museum, after: Museum, ids: [Id], is_lost: Bool) -> Bool {
  after.items.size == before.items.size and every at, entry in before.items {
    after.items[at]
      == if ids.has(entry.id) and entry.is_lost != is_lost {
        Item { ..entry, is_lost, is_given_up: false }
      } else {
        entry
      }
  }
}

pub fn Museum.set_lost(edit self, ids: [Id], is_lost: Bool) {
  claim is_marked(old self, self, ids, is_lost)

  for edit entry in @items {
    if ids.has(entry.id) and entry.is_lost != is_lost {
      entry.is_lost = is_lost
      entry.is_given_up = false
    }
  }
}

// It does nothing unless the item is a lost tool, since another tab may just have found it.
pub fn Museum.set_given_up(edit self, id: Id, is_given_up: Bool) {
  claim @items.size == old @items.size and every at, entry in old @items {
    @items[at]
      == if entry.id == id and entry.is_lost_tool() { Item { ..entry, is_given_up } } else { entry }
  }

  for edit entry in @items {
    if entry.id == id and entry.is_lost_tool() { entry.is_given_up = is_given_up }
  }
}

// It takes the whole entry, since an id may have passed to another item.
pub fn Museum.remove(edit self, entry: Item) {
  claim succeeds
    == ((old @items).has(entry) and every other in old @items { not other.mentions(entry.id) })
  claim if fails { identical(self, old self) }
  claim if succeeds { @items == (old @items).filter(other => other.id != entry.id) }

  // Nothing goes but the very entry that the caller saw.
  claim every other in old @items { other == entry or @items.has(other) }

  if not @items.has(entry) { fail Refusal.not_listed }
  if @items.any(other => other.mentions(entry.id)) { fail Refusal.still_mentioned }
  @items.retain(other => other.id != entry.id)
}

pub spec fn stand_in(code: Id, merged: Id, chosen: Id) -> Id {
  if code == merged { chosen } else { code }
}

// Each field that named the code `merged` names `chosen`, and the role is otherwise the same.
spec fn is_redirected(before: Role, after: Role, merged: Id, chosen: Id) -> Bool {
  match (before, after) {
    (:exhibit(was), :exhibit(now)) =>
      now.written_in == stand_in(was.written_in, merged, chosen) and now.emblem == was.emblem
    (:translator(was), :translator(now)) => now.from == stand_in(was.from, merged, chosen)
      and now.to == stand_in(was.to, merged, chosen)
      and now.written_in == stand_in(was.written_in, merged, chosen)
    (:emulator(was), :emulator(now)) => now.imitates == stand_in(was.imitates, merged, chosen)
      and now.written_in == stand_in(was.written_in, merged, chosen)
    (:language, :language) | (:machine, :machine) => true
    else => false
  }
}

// All that a merge does to an item that remains.
pub spec fn is_carried_over(before: Item, after: Item, language: Item, chosen: Id) -> Bool {
  after == Item { ..before, role: after.role, note: after.note }
    and is_redirected(before.role, after.role, language.id, chosen)
    and if before.id != chosen or language.note.is_blank() {
      after.note == before.note
    } else if before.note.is_blank() {
      after.note == language.note
    } else {
      after.note == "{before.note} {language.note}"
    }
}

// The language is gone, and the other items are carried over in their order.
pub spec fn is_merged(before: Museum, after: Museum, language: Item, chosen: Id) -> Bool {
  remaining = before.items.filter(entry => entry.id != language.id)
  after.items.size == remaining.size
    and every at, entry in remaining { is_carried_over(entry, after.items[at], language, chosen) }
}

pub fn Museum.merge(edit self, language: Item, chosen: Item) {
  proved require @items.has(language) and language.role is :language
  proved require @items.has(chosen) and chosen.kind().is_code() and chosen.id != language.id
  claim is_merged(old self, self, language, chosen.id)

  // Just one item goes, and nothing is left pointing at it.
  claim @items.size == old @items.size - 1
  claim every entry in @items { entry.id != language.id and not entry.mentions(language.id) }

  remaining = @items.filter(entry => entry.id != language.id)
  merged = remaining.map(entry => carried_over(entry, language, chosen.id))

  // The codes that remain are all still listed.
  prove every entry in remaining {
    any other in merged { other.id == entry.id and other.kind() == entry.kind() }
  }

  prove every code: Id {
    if has_code(@items, code) { has_code(merged, stand_in(code, language.id, chosen.id)) }
  }

  prove every code: Id {
    if has_machine(@items, code) { code != language.id and has_machine(merged, code) }
  }

  @items = merged
}

fn carried_over(entry: Item, language: Item, chosen: Id) -> Item {
  claim is_carried_over(entry, result, language, chosen)

  Item {
    ..entry,
    role: entry.role.redirected(language.id, chosen),
    note: if entry.id == chosen { joined(entry.note, language.note) } else { entry.note },
  }
}

fn joined(note: Str, addition: Str) -> Text {
  if addition.is_blank() { note } else if note.is_blank() { addition } else { "{note} {addition}" }
}

// Marking items as found leaves just the parts that supposing them found did.
pub proof fn marking_is_as_supposed(before: Museum, after: Museum, ids: [Id]) {
  require is_marked(before, after, ids, false)
  claim every code: Id {
    can_run(after.parts(), code) == can_run(before.parts(found: ids), code)
  }

  chain.more_parts_run_more(after.parts(), before.parts(found: ids))
  chain.more_parts_run_more(before.parts(found: ids), after.parts())
}

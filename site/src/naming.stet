// The curator refers to items by name, so no name may be blank or stand for two of them.
import unicode
import ./chain { Id }
import ./item { Item }
import ./museum { Museum }

pub const longest = 40

// A machine also answers to the name of its code.
fn keys(entry: Item) -> List<Text> {
  own = unicode.name_key(entry.name)
  if entry.role is :machine { [own, "{own} code"] } else { [own] }
}

pub spec fn answers_to(entry: Item, name: Str) -> Bool {
  keys(entry).has(unicode.name_key(name)) or looks_like(entry, as_shown(name))
}

// An item that has this very name comes before one whose name only looks like it.
pub fn find(museum: Museum, name: Str) -> Item? {
  claim (result is none) == every entry in museum.items { not answers_to(entry, name) }
  claim if result is some(entry) { museum.items.has(entry) and answers_to(entry, name) }

  wanted = unicode.name_key(name)
  if museum.items.first_where(it => keys(it).has(wanted)) is some(entry) { return entry }

  shown = as_shown(name)
  museum.items.first_where(it => looks_like(it, shown))
}

fn looks(entry: Item) -> List<Text> { keys(entry).map(it => as_shown(it)) }

fn looks_like(entry: Item, shown: Str) -> Bool { looks(entry).has(shown) }

// A page shows any run of spaces as one, and some characters not at all.
fn as_shown(name: Str) -> Text {
  var visible = ""
  for letter in name.chars {
    if not unicode.is_default_ignorable(letter) { visible.push_char(letter) }
  }

  unicode.name_key(unicode.words(visible).join(" "))
}

// Unicode doesn't call these ignorable, but nothing is drawn for them: the blank of Braille, and
// the marks for an annotation or an embedded object.
pub fn is_blank(name: Str) -> Bool {
  as_shown(name).chars.all(letter => letter is ' ' | '\u{2800}' | '\u{fff9}'..='\u{fffc}')
}

spec fn is_legible(name: Str) -> Bool { not is_blank(name) and name.char_count() <= 40 }

pub spec fn is_sound(entry: Item, items: [Item]) -> Bool {
  opaque
  is_legible(entry.name)
    and every other in items { other.id == entry.id or not look_alike(other, entry) }
}

pub spec fn are_sound(items: [Item]) -> Bool {
  every entry in items { is_sound(entry, items) }
}

// Whether the finder could take one name for either of them.
spec fn look_alike(one: Item, other: Item) -> Bool {
  any shown in looks(other) { looks_like(one, shown) }
}

// Says what's wrong with the first bad name, if there is one. The items in `excused` may have any
// names, but no other may look like one of theirs.
pub fn problem(museum: Museum, excused: [Id] = []) -> Text? {
  claim (result is none)
    == every entry in museum.items { excused.has(entry.id) or is_sound(entry, museum.items) }

  all_looks = museum.items.map(entry => looks(entry))
  judged = museum.items.map(entry => not excused.has(entry.id))
  for at, entry in museum.items {
    // No judged name so far is at fault, by itself or beside an earlier one.
    invariant every done in 0..at {
      (not judged[done] or is_legible(museum.items[done].name)) and every earlier in 0..done {
        not (judged[done] or judged[earlier]) or not overlap(all_looks[earlier], all_looks[done])
      }
    }

    if judged[at] and is_blank(entry.name) { return "Every item needs a name." }
    if judged[at] and entry.name.char_count() > longest {
      return "A name can have up to {longest} characters."
    }

    for earlier in 0..at {
      if (judged[at] or judged[earlier]) and overlap(all_looks[earlier], all_looks[at]) {
        prove look_alike(entry, museum.items[earlier]) and museum.items[earlier].id != entry.id
        prove not is_sound(museum.items[earlier], museum.items)
        return "Two items can't both go by “{entry.name}”."
      }
    }
  }

  none
}

fn overlap(one: [Text], other: [Text]) -> Bool { other.any(it => one.has(it)) }

pub proof fn sound_newcomers_spoil_no_name(before: [Item], after: [Item]) {
  require every entry in after { before.has(entry) or is_sound(entry, after) }
  claim if are_sound(before) { are_sound(after) }
}

pub proof fn kept_names_stay_sound(before: [Item], after: [Item]) {
  require every now in after {
    any was in before {
      was.id == now.id and was.name == now.name and was.kind() == now.kind()
    }
  }

  claim if are_sound(before) { are_sound(after) }
}

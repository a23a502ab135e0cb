// The curator refers to items by name, so no name may be blank or stand for two of them.
import unicode
import ./item { Item }
import ./museum { Museum }

pub const longest = 40

// A machine also answers to the name of its code.
fn keys(entry: Item) -> List<Text> {
  own = unicode.name_key(entry.name)
  if entry.role is :machine { [own, "{own} code"] } else { [own] }
}

pub spec fn answers_to(entry: Item, name: Str) -> Bool {
  keys(entry).has(unicode.name_key(name)) or looks_like(entry, as_shown(name))
}

// An item that has this very name comes before one whose name only looks like it.
pub fn find(museum: Museum, name: Str) -> Item? {
  claim (result is none) == every entry in museum.items { not answers_to(entry, name) }
  claim if result is some(entry) { museum.items.has(entry) and answers_to(entry, name) }

  wanted = unicode.name_key(name)
  if museum.items.first_where(it => keys(it).has(wanted)) is some(entry) { return entry }

  shown = as_shown(name)
  museum.items.first_where(it => looks_like(it, shown))
}

fn looks(entry: Item) -> List<Text> { keys(entry).map(it => as_shown(it)) }

fn looks_like(entry: Item, shown: Str) -> Bool { looks(entry).has(shown) }

// A page shows any run of spaces as one, and some characters not at all.
fn as_shown(name: Str) -> Text {
  var visible = ""
  for letter in name.chars {
    if not unicode.is_default_ignorable(letter) { visible.push_char(letter) }
  }

  unicode.name_key(unicode.words(visible).join(" "))
}

// Unicode doesn't call these ignorable, but nothing is drawn for them: the blank of Braille, and
// the marks for an annotation or an embedded object.
pub fn is_blank(name: Str) -> Bool {
  as_shown(name).chars.all(letter => letter is ' ' | '\u{2800}' | '\u{fff9}'..='\u{fffc}')
}

pub spec fn are_sound(items: [Item]) -> Bool {
  every at, entry in items {
    not is_blank(entry.name)
      and entry.name.char_count() <= 40
      and every earlier in 0..at { not look_alike(items[earlier], entry) }
  }
}

// Whether the finder could take one name for either of them.
spec fn look_alike(one: Item, other: Item) -> Bool {
  any shown in looks(other) { looks_like(one, shown) }
}

// Says what's wrong with the first bad name, if there is one.
pub fn problem(museum: Museum) -> Text? {
  claim (result is none) == are_sound(museum.items)

  var taken = Set<Text>()
  for at, entry in museum.items {
    // The names so far are sound, and `taken` has just their keys.
    invariant are_sound(museum.items[..at])
    invariant every it: Text {
      taken.has(it) == any earlier in 0..at { keys(museum.items[earlier]).has(it) }
    }

    if unicode.trim(entry.name).is_empty() { return "Every item needs a name." }
    if entry.name.char_count() > longest { return "A name can have up to {longest} characters." }
    if keys(entry).any(it => taken.has(it)) { return "Two items can't both go by “{entry.name}”." }

    for it in keys(entry) { taken.add(it) }
  }

  none
}

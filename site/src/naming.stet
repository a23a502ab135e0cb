// The curator refers to items by name, so no name may be blank or stand for two of them.
import unicode
import ./item { Item }
import ./museum { Museum }

pub const longest = 40

// A machine also answers to the name of its code.
fn keys(entry: Item) -> List<Text> {
  own = unicode.name_key(entry.name)
  if entry.role is :machine { [own, "{own} code"] } else { [own] }
}

pub fn find(museum: Museum, name: Str) -> Item? {
  wanted = unicode.name_key(name)
  if with_key(museum, wanted) is some(entry) { return entry }

  // Spaces after a machine's name are dropped when it's listed, so they don't count here either.
  machine = try wanted.strip_suffix(" code")
  with_key(museum, "{unicode.trim(machine)} code")
}

fn with_key(museum: Museum, wanted: Text) -> Item? {
  museum.items.first_where(entry => keys(entry).has(wanted))
}

pub spec fn are_sound(items: [Item]) -> Bool {
  every at, entry in items {
    not unicode.trim(entry.name).is_empty()
      and entry.name.char_count() <= 40
      and every earlier in 0..at { not share_a_key(items[earlier], entry) }
  }
}

spec fn share_a_key(one: Item, other: Item) -> Bool { any it in keys(other) { keys(one).has(it) } }

// Says what's wrong with the first bad name, if there is one.
pub fn problem(museum: Museum) -> Text? {
  claim (result is none) == are_sound(museum.items)

  var taken = Set<Text>()
  for at, entry in museum.items {
    invariant are_sound(museum.items[..at])
    invariant every it: Text { taken.has(it) == any earlier in 0..at { keys(museum.items[earlier]).has(it) } }

    if unicode.trim(entry.name).is_empty() { return "Every item needs a name." }
    if entry.name.char_count() > longest { return "A name can have up to {longest} characters." }
    if keys(entry).any(it => taken.has(it)) { return "Two items can't both go by “{entry.name}”." }

    for it in keys(entry) { taken.add(it) }
  }

  none
}

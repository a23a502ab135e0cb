// The curator refers to items by name, so no name may be blank or stand for two of them.
import unicode
import ./item { Item }
import ./museum { Museum }

pub const longest = 40

// A machine also answers to the name of its code.
fn keys(entry: Item) -> List<Text> {
  own = unicode.name_key(entry.name)
  if entry.role is :machine { [own, "{own} code"] } else { [own] }
}

pub fn find(museum: Museum, name: Str) -> Item? {
  wanted = unicode.name_key(name)
  museum.items.first_where(entry => keys(entry).has(wanted))
}

// Says what's wrong with the first bad name, if there is one.
pub fn problem(museum: Museum) -> Text? {
  var taken = Set<Text>()
  for entry in museum.items {
    if unicode.trim(entry.name).is_empty() { return "Every item needs a name." }
    if entry.name.char_count() > longest { return "A name can have up to {longest} characters." }
    if keys(entry).any(it => taken.has(it)) { return "Two items can't both go by “{entry.name}”." }

    for it in keys(entry) { taken.add(it) }
  }

  none
}

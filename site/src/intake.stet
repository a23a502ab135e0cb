// What may enter the catalogue. The form and a file are both held to these rules.
//
// They aren't claims of Museum, since then a collection that a browser has already saved with such
// a fault couldn't be read at all.
import json { Json }
import unicode
import ./item { Item }
import ./museum { Museum, max_items }
import ./naming

pub data Problem { message: Text }

// A translator writes another code than it reads, only a machine or a tool can be lost, and only a
// lost tool can be given up.
pub spec fn makes_sense(entry: Item) -> Bool {
  (entry.is_lost_tool() or not entry.is_given_up) and match entry.role {
    :translator(tool) => tool.from != tool.to
    :exhibit(_) | :language => not entry.is_lost
    :machine | :emulator(_) => true
  }
}

// Mends what isn't worth a refusal.
pub fn tidied(entry: Item) -> Item {
  claim result.id == entry.id and result.role == entry.role
  claim result.name == unicode.trim(entry.name) and result.note == unicode.trim(entry.note)
  claim result.is_lost == (entry.is_lost and entry.role is not :exhibit(_) | :language)
  claim result.is_given_up == (entry.is_given_up and result.is_lost_tool())

  Item {
    ..entry,
    name: unicode.trim(entry.name),
    is_lost: entry.is_lost and entry.kind().can_be_lost(),
    note: unicode.trim(entry.note),
    is_given_up: entry.is_given_up_tool(),
  }
}

pub fn check_entry(entry: Item) {
  if entry.role is :translator(tool) and tool.from == tool.to {
    fail Problem { message: "A translator has to turn one language into another." }
  }
}

pub fn read_file(text: Str) -> Museum {
  claim if succeeds {
    naming.are_sound(result.items) and every entry in result.items { makes_sense(entry) }
  }

  // All of the file's items are kept, and a sound one is never refused.
  claim match json.try_decode<Museum>(text) {
    some(decoded) => {
      tidy = decoded.items.map(tidied)
      is_sound = naming.are_sound(tidy) and every entry in tidy { makes_sense(entry) }
      if succeeds { result.items == tidy } else { not is_sound }
    }
    none => fails
  }

  opened = json.try_decode<Museum>(text) else fail Problem { message: why_unreadable(text) }
  admitted(opened)
}

// A file's items, without a museum's rules.
data Listing { items: List<Item> }
Listing is Json

fn why_unreadable(text: Str) -> Text {
  if json.try_decode<Listing>(text) is some(listing) and listing.items.size > max_items {
    return "A collection can hold up to {max_items} items."
  }

  "It isn't a collection, or it has been damaged."
}

fn admitted(opened: Museum) -> Museum {
  spec tidy = opened.items.map(tidied)
  claim succeeds == (naming.are_sound(tidy) and every entry in tidy { makes_sense(entry) })
  claim if succeeds { result.items == tidy }

  var museum = copy opened
  for at, entry in opened.items {
    invariant every place, it in opened.items {
      museum.items[place] == if place < at { tidied(it) } else { it }
    }

    museum.put(tidied(entry)) catch _ { panic("a tidied entry fits where it was") }
  }

  prove museum.items == tidy
  if naming.problem(museum) is some(message) { fail Problem { message } }
  prove naming.are_sound(museum.items)
  for entry in museum.items {
    check_entry(entry) catch problem {
      fail Problem { message: "“{entry.name}” can't be listed. {problem.message}" }
    }
  }

  museum
}

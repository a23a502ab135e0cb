// Where the browser has a save that can't be read.
//
// It stays in the collection's own place until the next save. The slot then copies it to the first
// free key of "museum.unread", "museum.unread.2" and so on, unless one of them has the same text.
import json
import ./museum { Museum }

pub const first_copy = "museum.unread"

// The oldest comes first.
fn copy_keys() -> List<Text> {
  Storage.keys(:local).filter(it => it.starts_with(first_copy)).sorted_by(it => (it.size, it[..]))
}

pub fn has_copy() -> Bool { not copy_keys().is_empty() }

fn in_place() -> Text? {
  text = try Storage.get(:local, "museum")
  if json.try_decode<Museum>(text) is none { text } else { none }
}

pub fn latest() -> Text? {
  in_place() else try Storage.get(:local, try copy_keys().last())
}

// Call this before a save. If it's about to make a copy, the older ones go, so that they can't take
// up its room or be mistaken for the latest.
pub fn make_way() {
  if has_copy() and in_place() is not none { erase_copies() }
}

pub fn erase() {
  erase_copies()
  if in_place() is not none { _ = Storage.set(:local, "museum", none) }
}

fn erase_copies() {
  for it in copy_keys() { _ = Storage.set(:local, it, none) }
}

// Where the browser has a save that can't be read.
//
// It stays in the collection's own place until the next save. The slot then copies it to
// `first_copy_key`, or if that's taken, to the first free one with ".2", ".3" and so on after it.
// No copy is made if one of them has the same text.
import json
import storage
import ./museum { Museum }
import ./storage_keys { collection_key, first_copy_key }

pub var has_copy = is_copy_stored()

live copies_watch = storage.watch(first_copy_key, on.outside_change: look_for_copy())

// The watch only hears other tabs, so call this after a save.
pub fn look_for_copy() { @has_copy = is_copy_stored() }

// The oldest comes first.
fn copy_keys() -> List<Text> {
  Storage.keys(:local)
    .filter(it => it.starts_with(first_copy_key))
    .sorted_by(it => (it.size, it[..]))
}

fn is_copy_stored() -> Bool { not copy_keys().is_empty() }

fn in_place() -> Text? {
  text = try Storage.get(:local, collection_key)
  if json.try_decode<Museum>(text) is none { text } else { none }
}

pub fn latest() -> Text? {
  in_place() else try Storage.get(:local, try copy_keys().last())
}

// Call this before a save. If it's about to make a copy, the older ones go, so that they can't take
// up its room or be mistaken for the latest.
pub fn make_way() {
  if is_copy_stored() and in_place() is not none { erase_copies() }
}

pub fn erase() {
  erase_copies()
  if in_place() is not none { _ = Storage.set(:local, collection_key, none) }
  look_for_copy()
}

fn erase_copies() {
  for it in copy_keys() { _ = Storage.set(:local, it, none) }
}

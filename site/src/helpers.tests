// Small generated museums, and other things that several files' tests use.
import ./item { Emulator, Exhibit, Item, Role, Translator }
import ./museum { Museum }
import ./sample

// There are few codes, so that the tools often meet. The first three are machines.
pub type Code = Int where 1 <= it <= 6
pub type Machine = Int where 1 <= it <= 3

pub type Sketch =
  | translator(from: Code, to: Code, written_in: Code, is_lost: Bool)
  | emulator(imitates: Machine, written_in: Code, is_lost: Bool)

// Only the first machine works. Each code has as many exhibits as its id, so that reviving the
// wrong code gives the wrong score.
pub fn museum_of(sketches: [Sketch]) -> Museum {
  var museum = Museum()
  for id in 1..=3 { add(edit museum, :machine, id > 1) }
  for _ in 4..=6 { add(edit museum, :language, false) }
  for written_in in 1..=6 {
    for _ in 0..written_in { add(edit museum, :exhibit(Exhibit { written_in }), false) }
  }

  for sketch in sketches {
    match sketch {
      :translator(from, to, written_in, is_lost) =>
        add(edit museum, :translator(Translator { from, to, written_in }), is_lost)
      :emulator(imitates, written_in, is_lost) =>
        add(edit museum, :emulator(Emulator { imitates, written_in }), is_lost)
    }
  }

  museum
}

pub fn add(edit museum: Museum, role: Role, is_lost: Bool) {
  id = museum.unused_id()
  museum.put(Item { id, name: "Item {id}", role, is_lost })
}

pub fn named(museum: Museum, name: Str) -> Item {
  museum.items.first_where(entry => entry.name == name) else panic("nothing is named {name}")
}

pub fn names(items: [Item]) -> List<Text> { items.map(entry => entry.name) }

// The address that centers one of the sample's items.
pub fn address_of(name: Str) -> Text { "/?item={named(sample.collection(), name).id}" }

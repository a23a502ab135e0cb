// The museums that several files' tests use, and ways to look into them. The steps that page tests
// share are in browsing.tests.
import json
import random
import ./chain { Id }
import ./item { Emulator, Exhibit, Item, Role, Translator }
import ./museum { Museum }
import ./sample

// There are few codes, so that the tools often meet. The first three are machines.
pub type Code = Int where 1 <= it <= 6
pub type Machine = Int where 1 <= it <= 3

pub type Sketch =
  | translator(from: Code, to: Code, written_in: Code, is_lost: Bool)
  | emulator(imitates: Machine, written_in: Code, is_lost: Bool)

// Only the first machine works. Each code has as many exhibits as its id, so that reviving the
// wrong code gives the wrong score.
pub fn museum_of(sketches: [Sketch]) -> Museum {
  var museum = Museum()
  for id in 1..=3 { add(edit museum, :machine, is_lost: id > 1) }
  for _ in 4..=6 { add(edit museum, :language) }
  for written_in in 1..=6 {
    for _ in 0..written_in { add(edit museum, :exhibit(Exhibit { written_in })) }
  }

  for sketch in sketches {
    match sketch {
      :translator(from, to, written_in, is_lost) =>
        add(edit museum, :translator(Translator { from, to, written_in }), is_lost: is_lost)
      :emulator(imitates, written_in, is_lost) =>
        add(edit museum, :emulator(Emulator { imitates, written_in }), is_lost: is_lost)
    }
  }

  museum
}

// A museum as a file might hold it. Any of its machines may work, and the seed decides its ids and
// the order of its items.
pub data Blueprint { sketches: List<Sketch>, gone: (Bool, Bool, Bool), seed: u32 }

pub fn Blueprint.museum(self) -> Museum {
  var items = museum_of(@sketches).items
  for at, is_gone in [@gone.0, @gone.1, @gone.2] { items[at].is_lost = is_gone }

  // The ids have gaps, and include 0 and negative numbers.
  var rng = random.new(@seed), ids = List.filled_by(items.size, at => 2 * at - 10)
  rng.shuffle(edit ids)
  items = items.map(entry => renumbered(entry, id => ids[id - 1]))
  rng.shuffle(edit items)
  json.try_decode<Museum>(file_of(items)) else panic("the blueprint isn't a museum")
}

fn renumbered(entry: Item, new_id: fn(Id) -> Id) -> Item {
  role: Role = match entry.role {
    :exhibit(exhibit) => :exhibit(Exhibit { written_in: new_id(exhibit.written_in) })
    :translator(tool) => :translator(Translator {
      from: new_id(tool.from),
      to: new_id(tool.to),
      written_in: new_id(tool.written_in),
    })
    :emulator(tool) =>
      :emulator(Emulator { imitates: new_id(tool.imitates), written_in: new_id(tool.written_in) })
    :language | :machine => entry.role
  }

  Item { ..entry, id: new_id(entry.id), role }
}

// Sums is written in Ash, and the Mill works. Each road is that many lost translators, which lead
// from Ash to Mill code. The first road's are A1, A2 and so on, and the second's are B1, B2.
pub fn with_roads(lengths: [Int]) -> Museum {
  var museum = Museum()
  mill = add(edit museum, :machine, name: "Mill")
  ash = add(edit museum, :language, name: "Ash")
  add(edit museum, :exhibit(Exhibit { written_in: ash }), name: "Sums")
  for road, length in lengths {
    letters = "{Char(u8('A' + road % 26))}".repeat(road / 26 + 1)
    var from = ash
    for step in 1..=length {
      name = "{letters}{step}"
      to = if step == length { mill } else { add(edit museum, :language, name: "After {name}") }
      role = Role.translator(Translator { from, to, written_in: mill })
      add(edit museum, role, name: name, is_lost: true)
      from = to
    }
  }

  museum
}

// The Mill works, four exhibits are written in Ash and two in Cedar. The lost A turns Ash into
// Birch, and B and C turn Birch and Cedar into Mill code. Each grove is one more language, with an
// exhibit and a lost translator of its own.
pub fn with_groves(groves: Int) -> Museum {
  var museum = Museum()
  mill = add(edit museum, :machine, name: "Mill")
  ash = add(edit museum, :language, name: "Ash")
  birch = add(edit museum, :language, name: "Birch")
  cedar = add(edit museum, :language, name: "Cedar")
  for written_in in [ash, ash, ash, ash, cedar, cedar] {
    add(edit museum, :exhibit(Exhibit { written_in }))
  }

  for (name, from, to) in [("A", ash, birch), ("B", birch, mill), ("C", cedar, mill)] {
    role = Role.translator(Translator { from, to, written_in: mill })
    add(edit museum, role, name: name, is_lost: true)
  }

  for grove in 1..=groves {
    from = add(edit museum, :language, name: "Grove {grove}")
    add(edit museum, :exhibit(Exhibit { written_in: from }))
    add(edit museum, :translator(Translator { from, to: mill, written_in: mill }), is_lost: true)
  }

  museum
}

// Only the first machine works, and each has up to two exhibits. Tools mostly rest on earlier codes
// than the one that they run, so many finds only pay together. A few survive, and a few are given
// up.
pub fn thicket(seed: u32, lost_tools: Int) -> Museum {
  codes = lost_tools * 2 / 3 + 3
  var rng = random.new(seed), museum = Museum()
  for id in 1..=codes { add(edit museum, :machine, is_lost: id > 1) }
  for written_in in 1..=codes {
    for _ in 0..rng.below(3) { add(edit museum, :exhibit(Exhibit { written_in })) }
  }

  var served = List.filled_by(lost_tools + 3, at => 2 + at % (codes - 1))
  rng.shuffle(edit served)
  for at, from in served {
    written_in = 1 + rng.below(if rng.below(5) == 0 { codes } else { from - 1 })
    role: Role = if rng.below(3) == 0 {
      :emulator(Emulator { imitates: from, written_in })
    } else {
      :translator(Translator { from, to: 1 + rng.below(from - 1), written_in })
    }

    id = add(edit museum, role, name: "Tool {at}", is_lost: at < lost_tools)
    museum.set_given_up(id, rng.below(8) == 0)
  }

  museum
}

// An item that's given no name goes by its id, as in "Item 7".
pub fn add(
  edit museum: Museum,
  role: Role,
  name: Str? = none,
  is_lost: Bool = false,
) -> ignorable Id {
  id = museum.unused_id()
  museum.put(Item { id, name: name else "Item {id}", role, is_lost })
  id
}

pub fn file_of(items: List<Item>) -> Text { "\{\"items\":{json.encode(items)}}" }

pub fn named(museum: Museum, name: Str) -> Item {
  museum.items.first_where(entry => entry.name == name) else panic("nothing is named {name}")
}

pub fn names(items: [Item]) -> List<Text> { items.map(entry => entry.name) }

// The address that centers one of the sample's items.
pub fn address_of(name: Str) -> Text { "/?item={named(sample.collection(), name).id}" }

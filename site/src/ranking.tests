import ./helpers { Sketch, museum_of, names }
import ./sample

// A model that works as a curator would, and shares nothing with the chain. It keeps a shelf of
// copies, each a program in some code, and translates and emulates until nothing new turns up.
fn run_by_hand(museum: Museum, found: Id?) -> List<Item> {
  at_hand = museum.items.filter(entry => not entry.is_lost or entry.id == found)
  var machines = Set.of(at_hand.filter(entry => entry.role is :machine).map(entry => entry.id))
  var shelf = Set.of(at_hand.filter_map(entry => (entry.id, try entry.written_in())))
  loop {
    size_before = machines.size + shelf.size
    running = at_hand.filter(entry => machines.any(code => shelf.has((entry.id, code))))
    for tool in running {
      if tool.role is :emulator(emulator) { machines.add(emulator.imitates) }
      :translator(translator) = tool.role else continue
      for program in at_hand {
        if shelf.has((program.id, translator.from)) { shelf.add((program.id, translator.to)) }
      }
    }

    if machines.size + shelf.size == size_before {
      return running.filter(entry => entry.role is :exhibit(_))
    }
  }
}

test "scores match what a curator would get by hand" (sketches: List<Sketch>) {
  museum = museum_of(sketches)
  today = assemble(museum.parts())
  running = run_by_hand(museum, none)
  expect museum.items.filter(entry => is_running_exhibit(entry, today)) == running
  for row in most_wanted(museum) {
    expect row.revives == run_by_hand(museum, row.tool.id).filter(entry => not running.has(entry))
  }
}

test "the sample's lost tools are ranked" {
  rows = most_wanted(sample.collection())
  expect rows.map(row => "{row.tool.name} {row.revives.size}") == [
    "Clockwork Ghost 4", "Unraveler 3", "First Egg 2", "Plainsong 1",
    "Ouroboros II 0", "Reckoner 0", "Sheepskin 0",
  ]
  expect names(rows[1].revives) == ["Tartan Maker", "Love Letters", "Evensong"]
}

test "two tools that would revive the same exhibits each get the whole score" {
  rows = most_wanted(museum_of([:emulator(2, 1, true), :translator(2, 1, 1, true)]))
  expect rows.map(row => row.revives.size) == [2, 2]
}

test "a tool gets nothing for exhibits that already run" {
  rows = most_wanted(museum_of([:emulator(2, 1, true), :emulator(2, 1, false)]))
  expect rows.map(row => row.revives.size) == [0]
}

expect most_wanted(Museum()).is_empty()

import ./by_hand { at_hand, running_exhibits }
import ./helpers { Blueprint, Sketch, museum_of, names }
import ./sample

fn check_scores(museum: Museum) {
  today = assemble(museum.parts())
  running = running_exhibits(at_hand(museum.items))
  expect museum.items.filter(entry => is_running_exhibit(entry, today)) == running

  rows = museum.items.filter(by_hand.is_lost_tool).map(tool => {
    once_found = running_exhibits(at_hand(museum.items, found: [tool.id]))
    Wanted { tool, revives: once_found.filter(entry => not running.has(entry)) }
  })

  expect most_wanted(museum) == rows.sorted_by(row => -row.revives.size)
}

test "scores match what a curator would get by hand" (sketches: List<Sketch>) {
  check_scores(museum_of(sketches))
}

test "so they do whichever machines work, and however the items are listed" (blueprint: Blueprint) {
  check_scores(blueprint.museum())
}

test "marking a tool as found lights its exhibits, and marking it lost undoes that" (
  blueprint: Blueprint,
) {
  before = blueprint.museum()
  ran = running_exhibits(at_hand(before.items))
  for row in most_wanted(before) {
    var after = copy before
    after.set_lost([row.tool.id], false)
    expect running_exhibits(at_hand(after.items))
      == before.items.filter(entry => ran.has(entry) or row.revives.has(entry))
    after.set_lost([row.tool.id], true)
    expect after == before
  }
}

test "the sample's lost tools are ranked" {
  rows = most_wanted(sample.collection())
  expect rows.map(row => "{row.tool.name} {row.revives.size}") == [
    "Clockwork Ghost 4", "Unraveler 3", "First Egg 2", "Plainsong 1",
    "Ouroboros II 0", "Reckoner 0", "Sheepskin 0",
  ]
  expect names(rows[1].revives) == ["Tartan Maker", "Love Letters", "Evensong"]
}

test "two tools that would revive the same exhibits each get the whole score" {
  rows = most_wanted(museum_of([:emulator(2, 1, true), :translator(2, 1, 1, true)]))
  expect rows.map(row => row.revives.size) == [2, 2]
}

test "a tool gets nothing for exhibits that already run" {
  rows = most_wanted(museum_of([:emulator(2, 1, true), :emulator(2, 1, false)]))
  expect rows.map(row => row.revives.size) == [0]
}

expect most_wanted(Museum()).is_empty()

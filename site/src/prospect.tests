import random
import ./by_hand { at_hand, running_codes }
import ./helpers { Blueprint, Code, Sketch, add, museum_of, named, with_roads }
import ./item { Emulator, Exhibit, Role, Translator }
import ./sample

fn for_sample(name: Str) -> Prospect {
  museum = sample.collection()
  find(museum, named(museum, name).needs())
}

fn ids(names: [Str]) -> List<Id> { names.map(name => named(sample.collection(), name).id) }

expect for_sample("Moth & Candle") == :runs_today
expect for_sample("Star Almanac") == :any_of(ids(["Clockwork Ghost"]))
expect for_sample("Evensong") == :any_of(ids(["Unraveler", "Plainsong", "Clockwork Ghost"]))
expect for_sample("Ouroboros") == :any_of(ids(["First Egg"]))
expect for_sample("Harbor Payroll") == :all_of(ids(["Reckoner", "Sheepskin"]), true)
expect for_sample("Mirror Chess") == :out_of_reach

test "no tool of a set can be left out" (sketches: List<Sketch>, goal: Code, other_goal: Code) {
  museum = museum_of(sketches)
  :all_of(tools, _) = find(museum, [goal, other_goal]) else return
  for spare in tools {
    expect museum.item(spare).is_lost_tool()
    expect not is_enough(museum, tools.filter(id => id != spare), [goal, other_goal])
  }
}

test "the advice on an exhibit holds when it's tried by hand" (blueprint: Blueprint) {
  museum = blueprint.museum()
  lost = museum.items.filter(by_hand.is_lost_tool).map(tool => tool.id)
  for code in museum.items.filter(entry => entry.role is :machine | :language) {
    outlook = find(museum, [code.id])
    expect (outlook is :runs_today) == lights_up(museum, [], code.id)
    expect (outlook is :out_of_reach) == not lights_up(museum, lost, code.id)
    if outlook is :any_of(tools) {
      expect tools == lost.filter(id => lights_up(museum, [id], code.id))
    }

    // The page tells the sets apart by their first tools.
    expect Set.of(outlook.rescues().map(finds => finds[0])).size == outlook.rescues().size
    for finds in outlook.rescues() {
      expect finds == lost.filter(id => finds.has(id)) and lights_up(museum, finds, code.id)
      for spare in finds {
        expect not lights_up(museum, finds.filter(id => id != spare), code.id)
      }
    }
  }
}

fn lights_up(museum: Museum, found: [Id], code: Id) -> Bool {
  running_codes(at_hand(museum.items, found: found)).has(code)
}

// Only the first of eight machines works. Tools mostly rest on the few codes just before the one
// that they run, so the last codes take several finds, by ways that cross and share tools.
fn tangle(seed: u32) -> Museum {
  var rng = random.new(seed), museum = Museum()
  for id in 1..=8 { add(edit museum, :machine, is_lost: id > 1) }
  for written_in in 1..=8 { add(edit museum, :exhibit(Exhibit { written_in })) }

  var codes = List.filled_by(14, at => 2 + at % 7)
  rng.shuffle(edit codes)
  for at, from in codes {
    to = max(1, from - 1 - rng.below(3))
    written_in = if rng.below(5) == 0 { 1 + rng.below(8) } else { max(1, from - 1 - rng.below(3)) }
    role: Role = if rng.below(3) == 0 {
      :emulator(Emulator { imitates: from, written_in })
    } else {
      :translator(Translator { from, to, written_in })
    }

    add(edit museum, role, is_lost: at % 5 != 0)
  }

  museum
}

fn sets_of(size: Int, ids: [Id]) -> List<List<Id>> {
  if size == 0 { return [[]] }

  var sets = List<List<Id>>()
  for at, id in ids {
    for rest in sets_of(size - 1, ids[..at]) { sets.push(rest + [id]) }
  }

  sets
}

test "no smaller set of finds works when each is tried by hand" (seed: u32, other_goal: Code) {
  museum = tangle(seed)
  lost = museum.items.filter(by_hand.is_lost_tool).map(tool => tool.id)
  goals: List<Id> = [8, other_goal]
  for finds in find(museum, goals).rescues() {
    expect finds == lost.filter(id => finds.has(id))
    expect goals.all(goal => lights_up(museum, finds, goal))
    for fewer in sets_of(finds.size - 1, lost) {
      expect not goals.all(goal => lights_up(museum, fewer, goal))
    }
  }
}

type RoadLength = Int where 2 <= it <= 10
type Roads = List<RoadLength> where 1 <= it.size <= 26

test "a whole road is named, and it's the shortest unless the search may be cut short" (
  roads: Roads,
) {
  lengths = roads.map(length => Int(length))
  museum = with_roads(lengths)
  :all_of(tools, is_smallest) =
    find(museum, named(museum, "Sums").goals()) else panic("any road would do")
  expect lengths.has(tools.size) and lights_up(museum, tools, named(museum, "Ash").id)
  if is_smallest {
    expect tools.size == lengths.min()
  } else {
    expect lengths.sum() > 12 and not lengths.has(2)
  }
}

test "lost tools that have no bearing on an exhibit don't use up the search" {
  var museum = with_roads([4, 10])
  for _ in 0..200 {
    from = museum.unused_id()
    add(edit museum, :language)
    add(edit museum, :translator(Translator { from, to: 1, written_in: 1 }), is_lost: true)
  }

  shortest = ["A1", "A2", "A3", "A4"].map(name => named(museum, name).id)
  expect find(museum, named(museum, "Sums").goals()) == :all_of(shortest, true)
}

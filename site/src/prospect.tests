import ./helpers { Code, Sketch, museum_of, named }
import ./sample

fn for_sample(name: Str) -> Prospect {
  museum = sample.collection()
  find(museum, named(museum, name).needs())
}

fn ids(names: [Str]) -> List<Id> { names.map(name => named(sample.collection(), name).id) }

expect for_sample("Moth & Candle") == :runs_today
expect for_sample("Star Almanac") == :any_of(ids(["Clockwork Ghost"]))
expect for_sample("Evensong") == :any_of(ids(["Unraveler", "Plainsong", "Clockwork Ghost"]))
expect for_sample("Ouroboros") == :any_of(ids(["First Egg"]))
expect for_sample("Harbor Payroll") == :all_of(ids(["Reckoner", "Sheepskin"]))
expect for_sample("Mirror Chess") == :out_of_reach

test "no tool of a set can be left out" (sketches: List<Sketch>, goal: Code, other_goal: Code) {
  museum = museum_of(sketches)
  :all_of(tools) = find(museum, [goal, other_goal]) else return
  for spare in tools {
    expect museum.item(spare).is_lost_tool()
    expect not is_enough(museum, tools.filter(id => id != spare), [goal, other_goal])
  }
}

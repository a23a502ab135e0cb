import ./by_hand { at_hand, running_codes }
import ./helpers { Code, Plan, Sketch, museum_of, named }
import ./sample

fn for_sample(name: Str) -> Prospect {
  museum = sample.collection()
  find(museum, named(museum, name).needs())
}

fn ids(names: [Str]) -> List<Id> { names.map(name => named(sample.collection(), name).id) }

expect for_sample("Moth & Candle") == :runs_today
expect for_sample("Star Almanac") == :any_of(ids(["Clockwork Ghost"]))
expect for_sample("Evensong") == :any_of(ids(["Unraveler", "Plainsong", "Clockwork Ghost"]))
expect for_sample("Ouroboros") == :any_of(ids(["First Egg"]))
expect for_sample("Harbor Payroll") == :all_of(ids(["Reckoner", "Sheepskin"]))
expect for_sample("Mirror Chess") == :out_of_reach

test "no tool of a set can be left out" (sketches: List<Sketch>, goal: Code, other_goal: Code) {
  museum = museum_of(sketches)
  :all_of(tools) = find(museum, [goal, other_goal]) else return
  for spare in tools {
    expect museum.item(spare).is_lost_tool()
    expect not is_enough(museum, tools.filter(id => id != spare), [goal, other_goal])
  }
}

test "the advice on an exhibit holds when it's tried by hand" (plan: Plan) {
  museum = plan.museum()
  lost = museum.items.filter(by_hand.is_lost_tool).map(tool => tool.id)
  for code in museum.items.filter(entry => entry.role is :machine | :language) {
    outlook = find(museum, [code.id])
    expect (outlook is :runs_today) == lights_up(museum, [], code.id)
    expect (outlook is :out_of_reach) == not lights_up(museum, lost, code.id)
    if outlook is :any_of(tools) {
      expect tools == lost.filter(id => lights_up(museum, [id], code.id))
    }

    for finds in outlook.rescues() {
      expect finds == lost.filter(id => finds.has(id)) and lights_up(museum, finds, code.id)
      for spare in finds {
        expect not lights_up(museum, finds.filter(id => id != spare), code.id)
      }
    }
  }
}

fn lights_up(museum: Museum, found: [Id], code: Id) -> Bool {
  running_codes(at_hand(museum.items, found: found)).has(code)
}

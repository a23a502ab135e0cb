import ./by_hand { at_hand, running_exhibits }
import ./helpers { Blueprint, thicket, with_groves }
import ./ranking { most_wanted }

fn plans_for(museum: Museum, limit: Size) -> List<SearchPlan> {
  shortlist.for_each_allowance(museum, most_wanted(museum), limit: limit).map(it => of(museum, it))
}

fn told(plan: SearchPlan) -> Text {
  plan.rows.map(row => "{row.tool.name} {row.adds.size}").join(", ")
}

test "a larger allowance may drop a smaller one's tool, and a tool waits for those that it needs" {
  plans = plans_for(with_groves(0), 0)[1..4].map(told)
  expect plans == ["C 2", "B 0, A 4", "C 2, B 0, A 4"]
}

test "tools that add as many go in the catalogue's order" {
  plans = plans_for(with_groves(2), 0)
  expect told(plans[5]) == "C 2, Item 16 1, Item 19 1, B 0, A 4"
}

fn lit(museum: Museum, found: [Id] = []) -> List<Item> {
  running_exhibits(at_hand(museum.items, found: found))
}

// Marks each row's tool as found, and watches the screens.
fn follow(take museum: Museum, plan: SearchPlan) {
  expect plan.revives == by_hand.revived(museum.items, tools_of(plan.rows))
  at_most = lit(museum, found: by_hand.sought(museum.items))
  for at, row in plan.rows {
    before = lit(museum)
    choices = museum.items.filter(
      tool => plan.rows[at..].any(it => it.tool == tool)
        and by_hand.could_be_used(at_hand(museum.items), tool)
    )
    expect row.tool == choices.sorted_by(tool => -lit(museum, found: [tool.id]).size)[0]

    museum.set_lost([row.tool.id], false)
    expect row.adds == lit(museum).filter(exhibit => not before.has(exhibit))
  }

  after = lit(museum)
  dark = museum.items.filter(entry => entry.role is :exhibit(_) and not after.has(entry))
  expect plan.left_for_others == dark.filter(exhibit => at_most.has(exhibit))
  expect plan.out_of_reach == dark.filter(exhibit => not at_most.has(exhibit))
}

test "a plan does just what it says when it's followed by hand" (seed: u32, limit: u8) {
  museum = thicket(seed, 16)
  plans = plans_for(museum, Int(limit))
  for allowance in [2, 6] { follow(museum, plans[allowance]) }
}

test "so it does whichever machines work, and however the items are listed" (blueprint: Blueprint) {
  plans = plans_for(blueprint.museum(), 100)
  follow(blueprint.museum(), plans[6])
}

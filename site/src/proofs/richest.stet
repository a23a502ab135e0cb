// The proof that the search passes over no set that would meet more goals.
part of richest

proof fn one_try_covers_its_code(
  search: Search,
  running: Set<Id>,
  more: Set<Id>,
  tried: Set<Id>,
  code: Id,
  most: Int,
  count: Int,
) {
  require more.has(code) and includes(more, running)
  claim every finds: List<Part> {
    if is_unbeaten(search, more, tried, most - 1, count)
        and search.is_choice(finds, most)
        and avoids(finds, tried)
        and any tool in finds { tool.gives == code } {
      not leads_to(search, running, finds, count + 1)
    }
  } by {
    rest = finds.filter(tool => tool.gives != code)
    prove not leads_to(search, more, rest, count + 1)
  }
}

proof fn idle_finds_lead_nowhere(search: Search, running: Set<Id>, count: Int) {
  require is_settled(running, search.at_hand.parts)
  require count == search.goals.count(goal => running.has(goal))
  claim leads_to(search, running, [], count)
  claim every finds: List<Part> {
    if every tool in finds { not search.would_help(tool, running) } {
      not leads_to(search, running, finds, count + 1)
    }
  } by {
    here = SpecSet.of(running.keys())
    count_same(search.goals, goal => running.has(goal), goal => here.has(goal))
    prove search.could_end_at(here, running, finds)
  }
}

proof fn leading_is_meeting(search: Search, today: Set<Id>, finds: [Part], count: Int) {
  require every code in today { can_run(search.at_hand.parts, code) }
  require every tool in finds { search.lost.has(tool) }
  claim leads_to(search, today, finds, count) == (goals_met_by(search, finds) >= count)

  no_end_falls_short(search, today, finds)
}

// The proof that the search passes over no set that would do.
part of fewest

proof fn one_try_covers_its_code(
  search: Search,
  running: Set<Id>,
  more: Set<Id>,
  before: Set<Id>,
  after: Set<Id>,
  code: Id,
  most: Int,
) {
  require every it in after { it == code or before.has(it) }
  require more.has(code) and includes(more, running)
  require search.is_hopeless(more, before, most - 1)
  claim if search.is_hopeless(running, after, most) { search.is_hopeless(running, before, most) }

  prove every finds: List<Part> {
    if search.is_choice(finds, most)
        and (every tool in finds { not before.has(tool.gives) })
        and any tool in finds { tool.gives == code } {
      not search.leads_to_goals(running, finds)
    }
  } by {
    rest = finds.filter(tool => tool.gives != code)
    prove not search.leads_to_goals(more, rest)
  }
}

pub proof fn leading_is_running(search: Search, today: Set<Id>, finds: [Part]) {
  require every code in today { can_run(search.at_hand.parts, code) }
  require every tool in finds { search.lost.has(tool) }
  claim search.would_do(finds) == search.leads_to_goals(today, finds)

  // That holds goal by goal. One place to end has just what can run, and none has fewer goals.
  claim search.could_end_at(reach.runnable(search.parts_with(finds)), today, finds)
  claim every end: SpecSet<Id> {
    if search.could_end_at(end, today, finds) { has_goals_that_run(search, end, finds) }
  }

  parts = search.parts_with(finds)
  chain.more_parts_run_more(search.at_hand.parts, parts)
  reach.what_runs_is_closed(parts)
  prove search.could_end_at(reach.runnable(parts), today, finds)
  prove every end: SpecSet<Id> {
    if search.could_end_at(end, today, finds) { has_goals_that_run(search, end, finds) }
  } by {
    reach.closed_has_all_that_runs(parts, code => end.has(code) or not search.wanted.has(code))
  }
}

pub spec fn has_goals_that_run(search: Search, end: SpecSet<Id>, finds: [Part]) -> Bool {
  every goal in search.goals { end.has(goal) or not can_run(search.parts_with(finds), goal) }
}

// The proof that the codes which a search comes to rest at tell which of its goals can run.
part of search

// One place to end has just what can run, and none has fewer goals.
pub proof fn no_end_falls_short(search: Search, today: Set<Id>, finds: [Part]) {
  require every code in today { can_run(search.at_hand.parts, code) }
  require every tool in finds { search.lost.has(tool) }
  claim search.could_end_at(reach.runnable(search.parts_with(finds)), today, finds)
  claim every end: SpecSet<Id> {
    if search.could_end_at(end, today, finds) { has_goals_that_run(search, end, finds) }
  }

  parts = search.parts_with(finds)
  chain.more_parts_run_more(search.at_hand.parts, parts)
  reach.what_runs_is_closed(parts)
  prove search.could_end_at(reach.runnable(parts), today, finds)
  prove every end: SpecSet<Id> {
    if search.could_end_at(end, today, finds) { has_goals_that_run(search, end, finds) }
  } by {
    reach.closed_has_all_that_runs(parts, code => end.has(code) or not search.wanted.has(code))
  }
}

pub spec fn has_goals_that_run(search: Search, end: SpecSet<Id>, finds: [Part]) -> Bool {
  every goal in search.goals { end.has(goal) or not can_run(search.parts_with(finds), goal) }
}

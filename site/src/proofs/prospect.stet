// The proofs that a set of finds has no spare tool, and that the search speaks for the museum.
part of prospect

proof fn fewer_finds_are_no_better(museum: Museum, finds: [Id], rest: [Id], id: Id, goals: [Id]) {
  require every other in finds { other == id or rest.has(other) }
  require not would_run(museum, rest, goals)
  claim is_needed(museum, finds, id, goals)

  prove every others: List<Id> {
    if every other in others { finds.has(other) and other != id } {
      not would_run(museum, others, goals)
    }
  } by {
    chain.more_parts_run_more(museum.parts(found: others), museum.parts(found: rest))
  }
}

// The search works with parts, and the advice with their ids.
proof fn search_speaks_for(museum: Museum, search: Search) {
  require search.at_hand.parts == museum.parts()
  require are_lost_parts(museum, search.lost)
  claim every count: Int {
    if fewest.takes_at_least(search, count) { takes_at_least(museum, count, search.goals) }
  }

  prove every ids: List<Id> {
    if are_lost_tools(museum, ids) and would_run(museum, ids, search.goals) {
      any finds: List<Part> {
        search.is_choice(finds, ids.size) and fewest.would_do(search, finds)
      }
    }
  } by {
    finds = search.lost.filter(part => ids.has(part.id))
    pigeonhole(finds, part => part.id, ids)
    prove every entry in museum.items {
      if ids.has(entry.id) { museum.lost_tools().has(entry) }
    }

    prove every entry in museum.items {
      if ids.has(entry.id) and entry.part() is some(part) { finds.has(part) }
    }

    chain.more_parts_run_more(museum.parts(found: ids), search.parts_with(finds))
    prove search.is_choice(finds, ids.size) and fewest.would_do(search, finds)
  }
}

proof fn smallest_has_no_spare(museum: Museum, finds: [Id], goals: [Id]) {
  require finds.size <= Size.max_items() and are_lost_tools(museum, finds)
  require takes_at_least(museum, finds.size, goals)
  claim every id in finds { is_needed(museum, finds, id, goals) } by {
    fewer_finds_are_no_better(museum, finds, finds.filter(other => other != id), id, goals)
  }
}

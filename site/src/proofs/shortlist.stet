// The proofs that the search, which works with parts and codes, speaks for the museum's exhibits.
part of shortlist

proof fn more_finds_revive_more(museum: Museum, fewer: [Id], more: [Id]) {
  require every id in fewer { more.has(id) }
  claim revives(museum, fewer) <= revives(museum, more)

  chain.more_parts_run_more(museum.parts(found: fewer), museum.parts(found: more))
}

proof fn all_finds_revive_most(museum: Museum, all: [Id], allowance: Int) {
  require every id: Id { all.has(id) == is_sought(museum, id) }
  claim none_revives_more(museum, allowance, revives(museum, all))

  prove every finds: List<Id> {
    if is_allowed(museum, finds, allowance) { revives(museum, finds) <= revives(museum, all) }
  } by {
    more_finds_revive_more(museum, finds, all)
  }
}

// `all` has the tools that are sought, and there's a goal for each exhibit that they'd revive.
spec fn is_search_of(museum: Museum, search: Search, all: [Id]) -> Bool {
  (every id: Id { all.has(id) == is_sought(museum, id) })
    and search.at_hand.parts == museum.parts()
    and search.lost.all_distinct(part => part.id)
    and (every part: Part {
      search.lost.has(part) == any tool in museum.items { all.has(tool.id) and tool.part() == part }
    })
    and search.goals == goals_among(museum.items, museum.parts(), museum.parts(found: all))
}

spec fn goals_among(items: [Item], today: [Part], at_most: [Part]) -> [Id] {
  items.filter(entry => is_revived(entry, today, at_most)).filter_map(entry => entry.written_in())
}

proof fn richest_revives_most(museum: Museum, search: Search, all: [Id], best: [Part], most: Int) {
  require is_search_of(museum, search, all) and best.size <= Size.max_items()
  require search.is_choice(best, most) and richest.is_richest(search, best, most)
  claim none_revives_more(museum, most, revives(museum, best.map(tool => tool.id)))

  meeting_is_reviving(museum, search, all, best, best.map(tool => tool.id))
  prove every ids: List<Id> {
    if is_allowed(museum, ids, most) { revives(museum, ids) <= richest.goals_met_by(search, best) }
  } by {
    finds = search.lost.filter(part => ids.has(part.id))
    pigeonhole(finds, part => part.id, ids)
    meeting_is_reviving(museum, search, all, finds, ids)
    prove search.is_choice(finds, most)
  }
}

proof fn meeting_is_reviving(museum: Museum, search: Search, all: [Id], finds: [Part], ids: [Id]) {
  require is_search_of(museum, search, all) and every id in ids { all.has(id) }
  require every part in search.lost { finds.has(part) == ids.has(part.id) }
  claim richest.goals_met_by(search, finds) == revives(museum, ids)

  prove every tool in museum.items {
    if ids.has(tool.id) and tool.part() is some(part) { search.lost.has(part) and finds.has(part) }
  }

  parts = museum.parts(found: ids)
  chain.more_parts_run_more(parts, search.parts_with(finds))
  chain.more_parts_run_more(search.parts_with(finds), parts)
  count_same(
    search.goals,
    goal => can_run(search.parts_with(finds), goal),
    goal => can_run(parts, goal),
  )
  goals_count_exhibits(museum.items, museum.parts(), parts, museum.parts(found: all))
}

proof fn goals_count_exhibits(items: [Item], today: [Part], parts: [Part], at_most: [Part]) {
  require every code: Id { can_run(at_most, code) or not can_run(parts, code) }
  claim goals_among(items, today, at_most).count(goal => can_run(parts, goal))
    == items.count(entry => is_revived(entry, today, parts))

  if items.size > 0 {
    goals_count_exhibits(items[..items.size - 1], today, parts, at_most)
  }
}

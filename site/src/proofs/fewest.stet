// The proof that the search passes over no set that would do.
part of fewest

proof fn one_try_covers_its_code(
  search: Search,
  running: Set<Id>,
  more: Set<Id>,
  before: Set<Id>,
  after: Set<Id>,
  code: Id,
  most: Int,
) {
  require every it in after { it == code or before.has(it) }
  require more.has(code) and includes(more, running)
  require is_hopeless(search, more, before, most - 1)
  claim if is_hopeless(search, running, after, most) { is_hopeless(search, running, before, most) }

  prove every finds: List<Part> {
    if search.is_choice(finds, most)
        and (every tool in finds { not before.has(tool.gives) })
        and any tool in finds { tool.gives == code } {
      not leads_to_goals(search, running, finds)
    }
  } by {
    rest = finds.filter(tool => tool.gives != code)
    prove not leads_to_goals(search, more, rest)
  }
}

pub proof fn leading_is_running(search: Search, today: Set<Id>, finds: [Part]) {
  require every code in today { can_run(search.at_hand.parts, code) }
  require every tool in finds { search.lost.has(tool) }
  claim would_do(search, finds) == leads_to_goals(search, today, finds)

  no_end_falls_short(search, today, finds)
}

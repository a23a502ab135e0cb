// The proofs that a merge does no harm.
part of merging

proof fn items_pair_up(before: Museum, after: Museum, language: Item, chosen: Id) {
  require is_merged(before, after, language, chosen)
  claim every was in before.items {
    was.id == language.id or any now in after.items { is_carried_over(was, now, language, chosen) }
  }

  claim every now in after.items {
    any was in before.items { is_carried_over(was, now, language, chosen) }
  }
}

proof fn merging_spoils_nothing(before: Museum, after: Museum, language: Item, chosen: Item) {
  require may_merge(before, language, chosen) and is_merged(before, after, language, chosen.id)
  claim if naming.are_sound(before.items) { naming.are_sound(after.items) }
  claim if before.items.all(it => makes_sense(it)) { after.items.all(it => makes_sense(it)) }

  items_pair_up(before, after, language, chosen.id)
  naming.kept_names_stay_sound(before.items, after.items)
}

proof fn merging_darkens_nothing(before: Museum, after: Museum, language: Item, chosen: Id) {
  require before.items.has(language) and language.role is :language
  require is_merged(before, after, language, chosen)
  claim every entry in before.items {
    if is_lit(entry, before) { after.get(entry.id) is some(it) and is_lit(it, after) }
  }

  items_pair_up(before, after, language, chosen)
  merging_stops_no_code(before, after, language, chosen)
}

proof fn merging_stops_no_code(before: Museum, after: Museum, language: Item, chosen: Id) {
  require before.items.has(language) and language.role is :language
  require is_merged(before, after, language, chosen)
  claim every code: Id {
    if can_run(before.parts(), code) { can_run(after.parts(), stand_in(code, language.id, chosen)) }
  }

  prove every part in before.parts() {
    any next in after.parts() { stands_in_for(next, part, language.id, chosen) }
  } by {
    part_is_carried_over(before, after, language, chosen, part)
  }

  stand_ins_run(before.parts(), after.parts(), language.id, chosen)
}

// It does for the codes' stand-ins what the part did for the codes.
spec fn stands_in_for(next: Part, part: Part, merged: Id, chosen: Id) -> Bool {
  next.gives == stand_in(part.gives, merged, chosen) and every need in next.needs {
    any was in part.needs { need == stand_in(was, merged, chosen) }
  }
}

proof fn part_is_carried_over(
  before: Museum,
  after: Museum,
  language: Item,
  chosen: Id,
  part: Part,
) {
  require before.items.has(language) and language.role is :language
  require is_merged(before, after, language, chosen) and before.parts().has(part)
  claim any next in after.parts() { stands_in_for(next, part, language.id, chosen) }

  was = before.items.first_where(it => not it.is_lost and it.part() == part) else return
  now = after.items.first_where(it => is_carried_over(was, it, language, chosen)) else return
  next = now.part() else return
  prove after.parts().has(next) and stands_in_for(next, part, language.id, chosen)
}

proof fn stand_ins_run(before: [Part], after: [Part], merged: Id, chosen: Id) {
  require after.size <= Size.max_items()
  require every part in before {
    any next in after { stands_in_for(next, part, merged, chosen) }
  }

  claim every code: Id {
    if can_run(before, code) { can_run(after, stand_in(code, merged, chosen)) }
  }

  reach.what_runs_is_closed(after)
  reach.closed_has_all_that_runs(before, code => can_run(after, stand_in(code, merged, chosen)))
}

// The search for the fewest lost tools that would make all of a Search's goals run.
import ./chain { Id, Part, can_run }
import ./reach { has_all, includes, is_settled }
import ./search { Search, few_tools, most_tries, no_end_falls_short }

part proofs/fewest

pub data CutShort {}

pub spec fn would_do(search: Search, finds: [Part]) -> Bool {
  every goal in search.goals { can_run(search.parts_with(finds), goal) }
}

pub spec fn takes_at_least(search: Search, count: Int) -> Bool {
  every finds: List<Part> {
    if search.is_choice(finds, count - 1) { not would_do(search, finds) }
  }
}

// The smallest set of finds that would do, if it has fewer than `known` tools.
pub fn smallest_under(search: Search, known: Size) -> List<Part>? {
  claim if fails { search.lost.size > 12 and takes_at_least(search, 3) }
  claim if succeeds {
    match result {
      some(finds) => search.is_choice(finds, known - 1)
        and would_do(search, finds)
        and takes_at_least(search, finds.size)
      none => takes_at_least(search, known)
    }
  }

  is_limited = search.lost.size > few_tools
  var best: List<Part>? = none, least: Size = 0, enough = known, tries_left: Size? = none
  while least < enough {
    invariant takes_at_least(search, least) and (tries_left is none or (is_limited and least >= 3))
    invariant match best {
      some(finds) =>
        search.is_choice(finds, known - 1) and would_do(search, finds) and enough == finds.size
      none => enough == known
    }

    if is_limited and least == 3 { tries_left = most_tries }

    // A limited search spends its tries on the small sets. A full one is quicker from the top down.
    most = if is_limited { least } else { enough - 1 }
    if within(search, most, edit tries_left) is some(finds) {
      enough = finds.size
      best = finds
    } else {
      least = most + 1
    }
  }

  best
}

// Looks for up to `most` finds that would do. Each set that it tries uses up one of `tries_left`,
// unless that's none.
fn within(search: Search, most: Size, edit tries_left: Size?) -> List<Part>? {
  claim if old tries_left is none { succeeds and tries_left is none }
  claim if succeeds and result is some(finds) {
    search.is_choice(finds, most) and would_do(search, finds)
  }

  claim if succeeds and result is none {
    every finds: List<Part> {
      if search.is_choice(finds, most) { not would_do(search, finds) }
    }
  }

  today = search.at_hand.running_codes()
  prove every finds: List<Part> {
    if search.is_choice(finds, most) {
      would_do(search, finds) == leads_to_goals(search, today, finds)
    }
  } by {
    leading_is_running(search, today, finds)
  }

  go_on(search, today, Set(), most, edit tries_left)
}

// Starting from these codes, the parts at hand and the finds can't come to rest short of the goals.
spec fn leads_to_goals(search: Search, running: Set<Id>, finds: [Part]) -> Bool {
  every end: SpecSet<Id> {
    if search.could_end_at(end, running, finds) {
      every goal in search.goals { end.has(goal) }
    }
  }
}

// Goes on from the codes that are running, without any tool for the codes in `passed`.
//
// It fails if its tries run out, since a none has to mean that no set would do, and there's no
// partial answer to give. The one in richest.stet has such an answer, so it doesn't fail.
fn go_on(
  search: Search,
  running: Set<Id>,
  passed: Set<Id>,
  most: Size,
  edit tries_left: Size?,
) -> List<Part>? {
  proved require is_settled(running, search.at_hand.parts)
  claim if old tries_left is none { succeeds and tries_left is none }
  claim if succeeds and result is some(finds) {
    search.is_choice(finds, most) and leads_to_goals(search, running, finds)
  }

  claim if succeeds and result is none { is_hopeless(search, running, passed, most) }

  prove search.could_end_at(SpecSet.of(running.keys()), running, [])
  if has_all(running, search.goals) { return [] }
  if most == 0 { return none }

  // One tool for a code leads to just the same place as another, so each code is tried once.
  var tried = copy passed
  for at, tool in search.lost {
    invariant every it in search.lost[..at] {
      tried.has(it.gives) or not search.would_help(it, running)
    }

    invariant if is_hopeless(search, running, tried, most) {
      is_hopeless(search, running, passed, most)
    }

    if tried.has(tool.gives) or not search.would_help(tool, running) { continue }
    if tries_left is some(left) { tries_left = Size.of(left - 1) else fail CutShort {} }

    more = search.at_hand.spread(running, [tool.gives])
    if go_on(search, more, tried, most - 1, edit tries_left) is some(rest) { return [tool] + rest }

    spec before = tried
    tried.add(tool.gives)
    proof one_try_covers_its_code(search, running, more, before, tried, tool.gives, most)
  }

  // None of the other tools could be the first to help.
  prove every finds: List<Part> {
    if search.is_choice(finds, most) and every tool in finds { not tried.has(tool.gives) } {
      search.could_end_at(SpecSet.of(running.keys()), running, finds)
    }
  }

  none
}

spec fn is_hopeless(search: Search, running: Set<Id>, passed: Set<Id>, most: Int) -> Bool {
  every finds: List<Part> {
    if search.is_choice(finds, most) and every tool in finds { not passed.has(tool.gives) } {
      not leads_to_goals(search, running, finds)
    }
  }
}

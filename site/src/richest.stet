// The search for the few lost tools that would make the most of a Search's goals run. A goal that's
// listed twice counts twice.
import ./chain { Id, Part, can_run }
import ./reach { includes, is_settled }
import ./search { Search, no_end_falls_short }

part proofs/richest

pub data Haul { finds: List<Part>, goals_met: Int }

pub spec fn goals_met_by(search: Search, finds: [Part]) -> Int {
  search.goals.count(goal => can_run(search.parts_with(finds), goal))
}

pub spec fn is_richest(search: Search, best: [Part], most: Int) -> Bool {
  every finds: List<Part> {
    if search.is_choice(finds, most) { goals_met_by(search, finds) <= goals_met_by(search, best) }
  }
}

// Looks among the sets of up to `most` finds. Each one that it tries uses up one of `tries_left`,
// unless that's none. If they run out, it returns the best so far.
pub fn within(search: Search, most: Size, edit tries_left: Size?) -> Haul {
  claim search.is_choice(result.finds, most)
  claim if old tries_left is none { tries_left is none }
  claim tries_left == 0 or is_richest(search, result.finds, most)

  today = search.at_hand.running_codes()
  best = go_on(search, today, Set(), most, edit tries_left)

  // The best finds do meet that many goals, and no others meet one more.
  proof leading_is_meeting(search, today, best.finds, best.goals_met)
  prove every finds: List<Part> {
    if tries_left != 0 and search.is_choice(finds, most) {
      goals_met_by(search, finds) <= best.goals_met
    }
  } by {
    leading_is_meeting(search, today, finds, best.goals_met + 1)
  }

  best
}

// Starting from these codes, the parts at hand and the finds can't come to rest with fewer goals.
spec fn leads_to(search: Search, running: Set<Id>, finds: [Part], count: Int) -> Bool {
  every end: SpecSet<Id> {
    if search.could_end_at(end, running, finds) { goals_in(search, end) >= count }
  }
}

spec fn goals_in(search: Search, end: SpecSet<Id>) -> Int {
  search.goals.count(goal => end.has(goal))
}

spec fn avoids(finds: [Part], codes: Set<Id>) -> Bool {
  every tool in finds { not codes.has(tool.gives) }
}

spec fn is_unbeaten(
  search: Search,
  running: Set<Id>,
  passed: Set<Id>,
  most: Int,
  count: Int,
) -> Bool {
  every finds: List<Part> {
    if search.is_choice(finds, most) and avoids(finds, passed) {
      not leads_to(search, running, finds, count + 1)
    }
  }
}

// Goes on from the codes that are running, without any tool for the codes in `passed`.
//
// If its tries run out, the best so far is still of use. So it returns that and leaves `tries_left`
// at 0, where the one in fewest.stet fails. Callers take a 0 to mean that it was cut short.
fn go_on(
  search: Search,
  running: Set<Id>,
  passed: Set<Id>,
  most: Size,
  edit tries_left: Size?,
) -> Haul {
  proved require is_settled(running, search.at_hand.parts)
  claim search.is_choice(result.finds, most)
    and leads_to(search, running, result.finds, result.goals_met)
  claim if old tries_left is none { tries_left is none }
  claim tries_left == 0 or is_unbeaten(search, running, passed, most, result.goals_met)

  var best = Haul { finds: [], goals_met: search.goals.count(goal => running.has(goal)) }
  proof idle_finds_lead_nowhere(search, running, best.goals_met)
  if most == 0 { return best }

  // One tool for a code leads to just the same place as another, so each code is tried once.
  var tried = copy passed
  for at, tool in search.lost {
    invariant search.is_choice(best.finds, most)
      and leads_to(search, running, best.finds, best.goals_met)
    invariant best.goals_met >= search.goals.count(goal => running.has(goal))
    invariant every it in search.lost[..at] {
      tried.has(it.gives) or not search.would_help(it, running)
    }

    invariant tries_left == 0 or every finds: List<Part> {
      if search.is_choice(finds, most) and avoids(finds, passed) and not avoids(finds, tried) {
        not leads_to(search, running, finds, best.goals_met + 1)
      }
    }

    if tried.has(tool.gives) or not search.would_help(tool, running) { continue }
    if tries_left is some(left) { tries_left = Size.of(left - 1) else return best }

    more = search.at_hand.spread(running, [tool.gives])
    rest = go_on(search, more, tried, most - 1, edit tries_left)
    proof one_try_covers_its_code(search, running, more, tried, tool.gives, most, rest.goals_met)
    if rest.goals_met > best.goals_met { best = Haul { ..rest, finds: [tool] + rest.finds } }

    tried.add(tool.gives)
  }

  best
}

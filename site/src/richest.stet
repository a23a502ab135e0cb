// The search for the few lost tools that would make the most goals run.
//
// As in fewest.stet, it supposes one find at a time, and only one that could be used at once. A goal
// that's listed twice counts twice.
import ./chain { Id, Part }
import ./fewest { Search }

pub data Haul { finds: List<Part>, goals_met: Int }

// Looks among the sets of up to `most` finds. Each one that it tries uses up one of `tries_left`,
// unless that's none. If they run out, it returns the best so far.
pub fn within(search: Search, most: Size, edit tries_left: Size?) -> Haul {
  today = search.at_hand.running_codes()
  go_on(search, today, Set(), most, edit tries_left)
}

// Goes on from the codes that are running, without any tool for the codes in `passed`.
fn go_on(search: Search, running: Set<Id>, passed: Set<Id>, most: Size, edit tries_left: Size?) -> Haul {
  var best = Haul { finds: [], goals_met: search.goals.count(goal => running.has(goal)) }
  if most == 0 { return best }

  // One tool for a code leads to just the same place as another, so each code is tried once.
  var tried = copy passed
  for tool in search.lost {
    if tried.has(tool.gives) or not search.would_help(tool, running) { continue }
    if tries_left is some(left) { tries_left = Size.of(left - 1) else return best }

    more = search.at_hand.spread(running, [tool.gives])
    rest = go_on(search, more, tried, most - 1, edit tries_left)
    if rest.goals_met > best.goals_met { best = Haul { ..rest, finds: [tool] + rest.finds } }

    tried.add(tool.gives)
  }

  best
}

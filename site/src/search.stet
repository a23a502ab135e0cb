// What the two searches among lost tools share. fewest.stet looks for the fewest finds that meet
// all the goals, and richest.stet for the few that meet the most.
//
// Each supposes one find at a time, and only one that could be used at once. A *try* adds one find
// to a set.
import ./chain { Id, Part, can_run }
import ./reach { Toolkit, has_all, is_next }

part proofs/search

// How many tries a search for three or more finds may make. It's a count and not a time, so that
// every computer gives the same answer.
pub const most_tries = 10_000

// With no more lost tools than this, a search is never cut short.
pub const few_tools = 12

// `wanted` has the codes that the goals could depend on.
pub type Search {
  pub readonly at_hand: Toolkit,
  pub readonly lost: List<Part>,
  pub readonly goals: List<Id>,
  wanted: Set<Id>,
}
  claim @at_hand.parts.size + @lost.size <= Size.max_items()
  claim has_all(@wanted, @goals)
  claim has_needs_of(@wanted, @at_hand.parts) and has_needs_of(@wanted, @lost)

pub fn Search.new(at_hand: [Part], lost: [Part], goals: [Id]) -> Search {
  claim result.at_hand.parts == at_hand and result.lost == lost and result.goals == goals

  Search {
    at_hand: Toolkit(at_hand),
    lost,
    goals,
    wanted: codes_that_matter(at_hand + lost, goals),
  }
}

spec fn has_needs_of(wanted: Set<Id>, parts: [Part]) -> Bool {
  every part in parts { not wanted.has(part.gives) or has_all(wanted, part.needs) }
}

// The goals, what any part for one of them needs, and so on.
fn codes_that_matter(parts: [Part], goals: [Id]) -> Set<Id> {
  claim has_all(result, goals) and has_needs_of(result, parts)

  var wanted = Set.of(goals)
  loop {
    part = parts.first_where(it => wanted.has(it.gives) and not has_all(wanted, it.needs))
      else return wanted
    wanted.extend(part.needs)
  }
}

pub spec fn Search.parts_with(self, finds: [Part]) -> [Part] {
  @at_hand.parts + @lost.filter(tool => finds.has(tool))
}

pub spec fn Search.is_choice(self, finds: [Part], most: Int) -> Bool {
  finds.size <= most and every tool in finds { @lost.has(tool) }
}

pub fn Search.would_help(self, tool: Part, running: Set<Id>) -> Bool {
  is_next(tool, running) and @wanted.has(tool.gives)
}

pub spec fn Search.could_end_at(self, end: SpecSet<Id>, running: Set<Id>, finds: [Part]) -> Bool {
  @at_hand.could_end_at(end, running) and every tool in finds {
    if @wanted.has(tool.gives) and every need in tool.needs { end.has(need) } {
      end.has(tool.gives)
    }
  }
}

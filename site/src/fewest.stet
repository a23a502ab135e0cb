// The search for the fewest lost tools that would make some codes run.
//
// It supposes one find at a time, and only one that could be used at once.
import ./chain { Id, Part, can_run }
import ./reach { Toolkit, has_all, includes, is_next, is_settled }

part proofs/fewest

// How many sets the search for three or more finds may try. It's a count and not a time, so that
// every computer gives the same answer.
const most_tries = 10_000

// With no more lost tools than this, the search is never cut short.
pub const few_tools = 12

pub data CutShort {}

// `wanted` has the codes that the goals could depend on.
pub type Search {
  pub readonly at_hand: Toolkit,
  pub readonly lost: List<Part>,
  pub readonly goals: List<Id>,
  wanted: Set<Id>,
}
  claim @at_hand.parts.size + @lost.size <= Size.max_items()
  claim has_all(@wanted, @goals)
  claim has_needs_of(@wanted, @at_hand.parts) and has_needs_of(@wanted, @lost)

pub fn Search.new(at_hand: [Part], lost: [Part], goals: [Id]) -> Search {
  claim result.at_hand.parts == at_hand and result.lost == lost and result.goals == goals

  Search { at_hand: Toolkit(at_hand), lost, goals, wanted: codes_behind(at_hand + lost, goals) }
}

spec fn has_needs_of(wanted: Set<Id>, parts: [Part]) -> Bool {
  every part in parts { not wanted.has(part.gives) or has_all(wanted, part.needs) }
}

fn codes_behind(parts: [Part], goals: [Id]) -> Set<Id> {
  claim has_all(result, goals) and has_needs_of(result, parts)

  var wanted = Set.of(goals)
  loop {
    part = parts.first_where(it => wanted.has(it.gives) and not has_all(wanted, it.needs))
      else return wanted
    wanted.extend(part.needs)
  }
}

pub spec fn Search.parts_with(self, finds: [Part]) -> [Part] {
  @at_hand.parts + @lost.filter(tool => finds.has(tool))
}

pub spec fn Search.would_do(self, finds: [Part]) -> Bool {
  every goal in @goals { can_run(@parts_with(finds), goal) }
}

pub spec fn Search.takes_at_least(self, count: Int) -> Bool {
  every finds: List<Part> {
    if @is_choice(finds, count - 1) { not @would_do(finds) }
  }
}

// The smallest set of finds that would do, if it has fewer than `known` tools.
pub fn Search.smallest_under(self, known: Size) -> List<Part>? {
  claim if fails { @lost.size > 12 and @takes_at_least(3) }
  claim if succeeds {
    match result {
      some(finds) =>
        @is_choice(finds, known - 1) and @would_do(finds) and @takes_at_least(finds.size)
      none => @takes_at_least(known)
    }
  }

  is_limited = @lost.size > few_tools
  var best: List<Part>? = none, least: Size = 0, enough = known, tries_left: Size? = none
  while least < enough {
    invariant @takes_at_least(least) and (tries_left is none or (is_limited and least >= 3))
    invariant match best {
      some(finds) => @is_choice(finds, known - 1) and @would_do(finds) and enough == finds.size
      none => enough == known
    }

    if is_limited and least == 3 { tries_left = most_tries }

    // A limited search spends its tries on the small sets. A full one is quicker from the top down.
    most = if is_limited { least } else { enough - 1 }
    if @within(most, edit tries_left) is some(finds) {
      enough = finds.size
      best = finds
    } else {
      least = most + 1
    }
  }

  best
}

// Looks for up to `most` finds that would do. Each set that it tries uses up one of `tries_left`,
// unless that's none.
fn Search.within(self, most: Size, edit tries_left: Size?) -> List<Part>? {
  claim if old tries_left is none { succeeds and tries_left is none }
  claim if succeeds and result is some(finds) { @is_choice(finds, most) and @would_do(finds) }

  claim if succeeds and result is none {
    every finds: List<Part> {
      if @is_choice(finds, most) { not @would_do(finds) }
    }
  }

  today = @at_hand.running_codes()
  prove every finds: List<Part> {
    if @is_choice(finds, most) { @would_do(finds) == @leads_to_goals(today, finds) }
  } by {
    leading_is_running(self, today, finds)
  }

  @go_on(today, Set(), most, edit tries_left)
}

pub spec fn Search.is_choice(self, finds: [Part], most: Int) -> Bool {
  finds.size <= most and every tool in finds { @lost.has(tool) }
}

pub fn Search.would_help(self, tool: Part, running: Set<Id>) -> Bool {
  is_next(tool, running) and @wanted.has(tool.gives)
}

// Starting from these codes, the parts at hand and the finds can't come to rest short of the goals.
spec fn Search.leads_to_goals(self, running: Set<Id>, finds: [Part]) -> Bool {
  every end: SpecSet<Id> {
    if @could_end_at(end, running, finds) {
      every goal in @goals { end.has(goal) }
    }
  }
}

pub spec fn Search.could_end_at(self, end: SpecSet<Id>, running: Set<Id>, finds: [Part]) -> Bool {
  @at_hand.could_end_at(end, running) and every tool in finds {
    if @wanted.has(tool.gives) and every need in tool.needs { end.has(need) } {
      end.has(tool.gives)
    }
  }
}

// Goes on from the codes that are running, without any tool for the codes in `passed`.
fn Search.go_on(
  self,
  running: Set<Id>,
  passed: Set<Id>,
  most: Size,
  edit tries_left: Size?,
) -> List<Part>? {
  proved require is_settled(running, @at_hand.parts)
  claim if old tries_left is none { succeeds and tries_left is none }
  claim if succeeds and result is some(finds) {
    @is_choice(finds, most) and @leads_to_goals(running, finds)
  }

  claim if succeeds and result is none { @is_hopeless(running, passed, most) }

  prove @could_end_at(SpecSet.of(running.keys()), running, [])
  if has_all(running, @goals) { return [] }
  if most == 0 { return none }

  // One tool for a code leads to just the same place as another, so each code is tried once.
  var tried = copy passed
  for at, tool in @lost {
    invariant every it in @lost[..at] { tried.has(it.gives) or not @would_help(it, running) }
    invariant if @is_hopeless(running, tried, most) { @is_hopeless(running, passed, most) }

    if tried.has(tool.gives) or not @would_help(tool, running) { continue }
    if tries_left is some(left) { tries_left = Size.of(left - 1) else fail CutShort {} }

    more = @at_hand.spread(running, [tool.gives])
    if @go_on(more, tried, most - 1, edit tries_left) is some(rest) { return [tool] + rest }

    spec before = tried
    tried.add(tool.gives)
    proof one_try_covers_its_code(self, running, more, before, tried, tool.gives, most)
  }

  // None of the other tools could be the first to help.
  prove every finds: List<Part> {
    if @is_choice(finds, most) and every tool in finds { not tried.has(tool.gives) } {
      @could_end_at(SpecSet.of(running.keys()), running, finds)
    }
  }

  none
}

spec fn Search.is_hopeless(self, running: Set<Id>, passed: Set<Id>, most: Int) -> Bool {
  every finds: List<Part> {
    if @is_choice(finds, most) and every tool in finds { not passed.has(tool.gives) } {
      not @leads_to_goals(running, finds)
    }
  }
}

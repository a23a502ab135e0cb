// The search for the fewest lost tools that would make some codes run.
//
// It supposes one find at a time, and only one that could be used at once. It tries thousands of
// sets, so it follows just what each find changes, and doesn't assemble a chain for it.
import ./chain { Id, Part, assemble, can_run, is_in_order, is_way }

pub data CutShort {}

// `wanted` has the codes that the goals could depend on, and `waiting` says which of the parts at
// hand need each code.
pub type Search {
  pub readonly at_hand: List<Part>,
  pub readonly lost: List<Part>,
  pub readonly goals: List<Id>,
  today: Set<Id>,
  wanted: Set<Id>,
  waiting: Map<Id, List<Part>>,
}
  claim every code: Id { @today.has(code) == can_run(@at_hand, code) }
  claim every goal in @goals { @wanted.has(goal) }
  claim has_needs_of(@wanted, @at_hand) and has_needs_of(@wanted, @lost)
  claim every _, parts in @waiting { every part in parts { @at_hand.has(part) } }
  claim every part in @at_hand {
    every need in part.needs { @waiting.get(need) is some(parts) and parts.has(part) }
  }

pub fn Search.new(at_hand: [Part], lost: [Part], goals: [Id]) -> Search {
  claim result.at_hand == at_hand and result.lost == lost and result.goals == goals

  var waiting = Map<Id, List<Part>>()
  for part in at_hand {
    for need in part.needs { waiting.get_or_insert(need, []).push(part) }
  }

  wanted = codes_behind(at_hand + lost, goals)
  Search { at_hand, lost, goals, today: running_codes(at_hand), wanted, waiting }
}

fn running_codes(parts: [Part]) -> Set<Id> {
  claim every code: Id { result.has(code) == can_run(parts, code) }
  claim every part in parts { result.has(part.gives) or not has_all(result, part.needs) }

  Set.of(assemble(parts).places.keys())
}

fn has_all(codes: Set<Id>, ids: [Id]) -> Bool { ids.all(id => codes.has(id)) }

spec fn has_needs_of(wanted: Set<Id>, parts: [Part]) -> Bool {
  every part in parts { not wanted.has(part.gives) or has_all(wanted, part.needs) }
}

fn codes_behind(parts: [Part], goals: [Id]) -> Set<Id> {
  claim has_all(result, goals) and has_needs_of(result, parts)

  var wanted = Set.of(goals)
  loop {
    part = parts.first_where(it => wanted.has(it.gives) and not has_all(wanted, it.needs))
      else return wanted
    wanted.extend(part.needs)
  }
}

pub spec fn Search.would_do(self, finds: [Part]) -> Bool {
  every goal in @goals { can_run(@at_hand + finds, goal) }
}

// Looks for up to `most` finds that would do. Each set that it tries uses up one of `tries_left`,
// unless that's none.
pub fn Search.within(self, most: Size, edit tries_left: Size?) -> List<Part>? {
  claim if old tries_left is none { succeeds and tries_left is none }
  claim if succeeds and result is some(finds) {
    @is_choice(finds, most) and @would_do(finds)
  }

  claim if succeeds and result is none {
    every finds: List<Part> {
      if @is_choice(finds, most) { not @would_do(finds) }
    }
  }

  prove every finds: List<Part> {
    if @is_choice(finds, most) { @would_do(finds) == @leads_to_goals(@today, finds) }
  } by {
    leading_is_running(self, finds)
  }

  @go_on(@today, Set(), most, edit tries_left)
}

pub spec fn Search.is_choice(self, finds: [Part], most: Int) -> Bool {
  finds.size <= most and every tool in finds { @lost.has(tool) }
}

// Whether this part could be started now, and would add a code that's wanted.
fn Search.is_next(self, part: Part, running: Set<Id>) -> Bool {
  not running.has(part.gives) and @wanted.has(part.gives) and has_all(running, part.needs)
}

spec fn Search.is_settled(self, running: Set<Id>, parts: [Part]) -> Bool {
  every part in parts { not @is_next(part, running) }
}

// Starting from these codes, the parts at hand and the finds can't come to rest short of the goals.
spec fn Search.leads_to_goals(self, running: Set<Id>, finds: [Part]) -> Bool {
  every end: Set<Id> {
    if @is_end_for(end, running) and @is_settled(end, finds) { has_all(end, @goals) }
  }
}

spec fn Search.is_end_for(self, end: Set<Id>, running: Set<Id>) -> Bool {
  @is_settled(end, @at_hand) and every code in running { end.has(code) }
}

// Goes on from the codes that are running, without any tool for the codes in `passed`.
fn Search.go_on(self, running: Set<Id>, passed: Set<Id>, most: Size, edit tries_left: Size?) -> List<Part>? {
  proved require @is_settled(running, @at_hand)
  claim if old tries_left is none { succeeds and tries_left is none }
  claim if succeeds and result is some(finds) {
    @is_choice(finds, most) and @leads_to_goals(running, finds)
  }

  claim if succeeds and result is none { @is_hopeless(running, passed, most) }

  if has_all(running, @goals) { return [] }
  if most == 0 { return none }

  // One tool for a code leads to just the same place as another, so each code is tried once.
  var tried = copy passed
  for at, tool in @lost {
    invariant every it in @lost[..at] { tried.has(it.gives) or not @is_next(it, running) }
    invariant if @is_hopeless(running, tried, most) { @is_hopeless(running, passed, most) }

    if tried.has(tool.gives) or not @is_next(tool, running) { continue }
    if tries_left is some(left) { tries_left = Size.of(left - 1) else fail CutShort {} }

    more = @spread(running, tool.gives)
    if @go_on(more, tried, most - 1, edit tries_left) is some(rest) { return [tool] + rest }

    spec before = tried
    tried.add(tool.gives)
    proof one_try_covers_its_code(self, running, more, before, tried, tool.gives, most)
  }

  none
}

spec fn Search.is_hopeless(self, running: Set<Id>, passed: Set<Id>, most: Int) -> Bool {
  every finds: List<Part> {
    if @is_choice(finds, most) and every tool in finds { not passed.has(tool.gives) } {
      not @leads_to_goals(running, finds)
    }
  }
}

// All that runs once this code does too.
fn Search.spread(self, running: Set<Id>, code: Id) -> Set<Id> {
  proved require @is_settled(running, @at_hand)
  claim result.has(code) and @is_end_for(result, running)
  claim @follows_from(result, running, code)

  var more = copy running, fresh: List<Id> = [code]
  more.add(code)
  while fresh.pop() is some(latest) {
    users = @waiting.get(latest) else continue
    for part in users {
      if @is_next(part, more) {
        more.add(part.gives)
        fresh.push(part.gives)
      }
    }
  }

  more
}

spec fn Search.follows_from(self, more: Set<Id>, running: Set<Id>, code: Id) -> Bool {
  every end: Set<Id> {
    if end.has(code) and @is_end_for(end, running) { every it in more { end.has(it) } }
  }
}

proof fn one_try_covers_its_code(search: Search, running: Set<Id>, more: Set<Id>, before: Set<Id>, after: Set<Id>, code: Id, most: Int) {
  require every it in after { it == code or before.has(it) }
  require more.has(code) and every it in running { more.has(it) }
  require search.is_hopeless(more, before, most - 1)
  claim if search.is_hopeless(running, after, most) { search.is_hopeless(running, before, most) }

  prove every finds: List<Part> {
    if search.is_choice(finds, most) and (every tool in finds { not before.has(tool.gives) }) and any tool in finds { tool.gives == code } {
      not search.leads_to_goals(running, finds)
    }
  } by {
    rest = finds.filter(tool => tool.gives != code)
    prove search.is_choice(rest, most - 1)
    prove not search.leads_to_goals(more, rest)
  }
}

proof fn leading_is_running(search: Search, finds: [Part]) {
  require every tool in finds { search.lost.has(tool) }
  claim search.would_do(finds) == search.leads_to_goals(search.today, finds)
}

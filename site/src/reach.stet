// Which codes run, for callers that ask many times over and have no use for the chain. A part is
// only looked at when a code that it needs has just begun to run.
import ./chain { Id, Part, can_run, is_in_order, is_way }

part proofs/reach

// `waiting` has the parts that need each code.
pub type Toolkit { pub readonly parts: List<Part>, waiting: Map<Id, List<Part>> }
  claim every code: Id {
    every part: Part {
      is_filed(@waiting, code, part) == (@parts.has(part) and part.needs.has(code))
    }
  }

spec fn is_filed(waiting: Map<Id, List<Part>>, code: Id, part: Part) -> Bool {
  waiting.get(code) is some(users) and users.has(part)
}

pub fn Toolkit.new(parts: [Part]) -> Toolkit {
  claim result.parts == parts

  var waiting = Map<Id, List<Part>>()
  for part in parts {
    spec before = waiting
    for done, need in part.needs {
      invariant every code: Id {
        every it: Part {
          is_filed(waiting, code, it)
            == (is_filed(before, code, it) or (it == part and part.needs[..done].has(code)))
        }
      }

      waiting.get_or_insert(need, []).push(part)
    }
  }

  Toolkit { parts, waiting }
}

pub fn has_all(codes: Set<Id>, ids: [Id]) -> Bool { ids.all(id => codes.has(id)) }

// Whether this part could be started, and would make another code run.
pub fn is_next(part: Part, running: Set<Id>) -> Bool {
  not running.has(part.gives) and has_all(running, part.needs)
}

pub spec fn is_settled(running: Set<Id>, parts: [Part]) -> Bool {
  every part in parts { not is_next(part, running) }
}

pub spec fn includes(more: Set<Id>, fewer: Set<Id>) -> Bool {
  every code in fewer { more.has(code) }
}

// All that runs once the codes in `gained` do too.
pub fn Toolkit.spread(self, running: Set<Id>, gained: [Id]) -> Set<Id> {
  proved require every part in @parts { gained.has(part.gives) or not is_next(part, running) }
  claim includes(result, running) and has_all(result, gained) and is_settled(result, @parts)
  claim @has_no_more_than_follows(result, running, gained)

  var more = copy running, fresh: List<Id> = gained
  more.extend(gained)
  while fresh.pop() is some(latest) {
    // Any part that could be started is waiting for a fresh code.
    invariant every it in @parts { not is_next(it, more) or waits_for_any(it, fresh) }
    invariant @has_no_more_than_follows(more, running, gained)

    users = @waiting.get(latest) else continue
    for at, part in users {
      invariant every it in @parts {
        not is_next(it, more) or waits_for_any(it, fresh) or users[at..].has(it)
      }

      invariant @has_no_more_than_follows(more, running, gained)

      if is_next(part, more) {
        more.add(part.gives)
        fresh.push(part.gives)
      }
    }
  }

  more
}

spec fn waits_for_any(part: Part, codes: [Id]) -> Bool {
  any need in part.needs { codes.has(need) }
}

pub spec fn Toolkit.has_no_more_than_follows(
  self,
  more: Set<Id>,
  running: Set<Id>,
  gained: [Id],
) -> Bool {
  every end: SpecSet<Id> {
    if @could_end_at(end, running) and every code in gained { end.has(code) } {
      every code in more { end.has(code) }
    }
  }
}

// Whether `end` has all that's running, and no part would add to it.
pub spec fn Toolkit.could_end_at(self, end: SpecSet<Id>, running: Set<Id>) -> Bool {
  is_closed(@parts, code => end.has(code)) and every code in running { end.has(code) }
}

pub fn Toolkit.running_codes(self) -> Set<Id> {
  claim every code: Id { result.has(code) == can_run(@parts, code) }
  claim is_settled(result, @parts)

  running = @spread(Set(), @parts.filter(part => part.needs.is_empty()).map(part => part.gives))

  // A settled set has all that can run. And what can run is settled, so this has nothing else.
  proof closed_has_all_that_runs(@parts, code => running.has(code))
  proof what_runs_is_closed(@parts)
  prove @could_end_at(runnable(@parts), Set())

  running
}

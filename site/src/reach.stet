// Which codes run, for callers that ask many times over and have no use for the chain. A part is
// only looked at when a code that it needs has just begun to run.
import ./chain { Id, Part, can_run, is_in_order, is_way }

// `waiting` has the parts that need each code.
pub type Toolkit { pub readonly parts: List<Part>, waiting: Map<Id, List<Part>> }
  claim every code: Id {
    every part: Part {
      is_filed(@waiting, code, part) == (@parts.has(part) and part.needs.has(code))
    }
  }

spec fn is_filed(waiting: Map<Id, List<Part>>, code: Id, part: Part) -> Bool {
  waiting.get(code) is some(users) and users.has(part)
}

pub fn Toolkit.new(parts: [Part]) -> Toolkit {
  claim result.parts == parts

  var waiting = Map<Id, List<Part>>()
  for part in parts {
    for need in part.needs { waiting.get_or_insert(need, []).push(part) }
  }

  Toolkit { parts, waiting }
}

pub fn has_all(codes: Set<Id>, ids: [Id]) -> Bool { ids.all(id => codes.has(id)) }

// Whether this part could be started, and would make another code run.
pub fn is_next(part: Part, running: Set<Id>) -> Bool {
  not running.has(part.gives) and has_all(running, part.needs)
}

pub spec fn is_settled(running: Set<Id>, parts: [Part]) -> Bool {
  every part in parts { not is_next(part, running) }
}

pub spec fn includes(more: Set<Id>, fewer: Set<Id>) -> Bool {
  every code in fewer { more.has(code) }
}

// All that runs once the codes in `gained` do too.
pub fn Toolkit.spread(self, running: Set<Id>, gained: [Id]) -> Set<Id> {
  proved require every part in @parts { gained.has(part.gives) or not is_next(part, running) }
  claim includes(result, running) and has_all(result, gained) and is_settled(result, @parts)
  claim @has_no_more_than_follows(result, running, gained)

  var more = copy running, fresh: List<Id> = gained
  more.extend(gained)
  while fresh.pop() is some(latest) {
    users = @waiting.get(latest) else continue
    for part in users {
      if is_next(part, more) {
        more.add(part.gives)
        fresh.push(part.gives)
      }
    }
  }

  more
}

pub spec fn Toolkit.has_no_more_than_follows(
  self,
  more: Set<Id>,
  running: Set<Id>,
  gained: [Id],
) -> Bool {
  every end: Set<Id> {
    if includes(end, running) and has_all(end, gained) and is_settled(end, @parts) {
      includes(end, more)
    }
  }
}

pub fn Toolkit.running_codes(self) -> Set<Id> {
  claim every code: Id { result.has(code) == can_run(@parts, code) }
  claim is_settled(result, @parts)

  @spread(Set(), @parts.filter(part => part.needs.is_empty()).map(part => part.gives))
}

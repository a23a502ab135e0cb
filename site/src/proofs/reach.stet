// The proof that the codes which can run are the least set that no part adds to.
part of reach

pub spec fn runnable(parts: [Part]) -> SpecSet<Id> {
  claim every code: Id { result.has(code) == can_run(parts, code) }

  SpecSet.of(parts.map(part => part.gives).filter(code => can_run(parts, code)))
}

// Each part whose needs are all among these codes gives one of them.
pub spec fn is_closed(parts: [Part], is_among: fn(Id) -> Bool) -> Bool {
  every part in parts {
    is_among(part.gives) or any need in part.needs { not is_among(need) }
  }
}

pub proof fn closed_has_all_that_runs(parts: [Part], is_among: fn(Id) -> Bool) {
  require is_closed(parts, is_among)
  claim every code: Id {
    if can_run(parts, code) { is_among(code) }
  }

  prove every code: Id {
    every steps: List<Part> {
      if is_way(steps, parts, code) { is_among(code) }
    }
  } by {
    closed_has_first_steps(steps, is_among, steps.size)
  }
}

proof fn closed_has_first_steps(steps: [Part], is_among: fn(Id) -> Bool, count: Int) {
  require is_in_order(steps) and is_closed(steps, is_among) and count <= steps.size
  claim every at in 0..count { is_among(steps[at].gives) }

  if count > 0 { closed_has_first_steps(steps, is_among, count - 1) }
}

pub proof fn what_runs_is_closed(parts: [Part]) {
  require parts.size <= Size.max_items()
  claim is_closed(parts, code => can_run(parts, code))

  lengthen_way(parts, [], parts)
}

// Once none of the rest can be added to the steps, they give just what can run.
proof fn lengthen_way(parts: [Part], steps: [Part], rest: [Part]) {
  require is_in_order(steps) and steps.size + rest.size <= Size.max_items()
  require every part: Part { parts.has(part) == (steps.has(part) or rest.has(part)) }
  claim is_closed(parts, code => can_run(parts, code))

  given = steps.map(step => step.gives)
  if rest.find_where(part => part.needs.all(need => given.has(need))) is some(at) {
    lengthen_way(parts, steps + [rest[at]], rest.without(at))
  } else {
    closed_has_all_that_runs(parts, code => given.has(code))
  }
}

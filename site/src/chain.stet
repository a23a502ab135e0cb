// The rule at the heart of the page: nothing is used until the chain has shown how to run it.
//
// A *code* is anything that a program can be written in, which is a language or one machine's own
// instructions. This file knows machines and tools only as parts that make one code run.

pub type Id = Int

// Once every code in `needs` can run, this part makes the code `gives` run too. A working machine
// is a part that needs nothing.
pub data Part { id: Id, gives: Id, needs: List<Id> }

// Parts in an order in which they can be started. `places` says which step gives each code.
pub type Chain { pub readonly steps: List<Part>, pub readonly places: Map<Id, Size> }
  // All that a step needs was given by an earlier step.
  claim is_in_order(@steps)
  claim every code, at in @places { at < @steps.size and @steps[at].gives == code }
  claim every at in 0..@steps.size { @places.get(@steps[at].gives) == at }

pub spec fn is_in_order(steps: [Part]) -> Bool {
  every at in 0..steps.size {
    every need in steps[at].needs {
      any earlier in 0..at { steps[earlier].gives == need }
    }
  }
}

// Whether `steps` is a way to run the code with nothing but `parts`.
pub spec fn is_way(steps: [Part], parts: [Part], code: Id) -> Bool {
  is_in_order(steps)
    and (every step in steps { parts.has(step) })
    and (any step in steps { step.gives == code })
}

// What "runnable" means in every claim. It says nothing of how a way is found.
pub spec fn can_run(parts: [Part], code: Id) -> Bool {
  any steps: List<Part> { is_way(steps, parts, code) }
}

// Whether the parts can run the code with a stack that's at most this many parts high.
pub spec fn runs_within(parts: [Part], code: Id, height: Int) -> Bool {
  height > 0 and any part in parts {
    part.gives == code and every need in part.needs { runs_within(parts, need, height - 1) }
  }
}

// No other choice among the parts would run any of the chain's codes by a lower stack.
pub spec fn is_lowest(chain: Chain, parts: [Part]) -> Bool {
  every step in chain.steps {
    every height: Int {
      if runs_within(parts, step.gives, height) { runs_within(chain.steps, step.gives, height) }
    }
  }
}

// However low a stack can run this step's code, this step can be the top of one that's as low.
pub spec fn tops_a_lowest_stack(step: Part, parts: [Part]) -> Bool {
  every height: Int {
    if runs_within(parts, step.gives, height) {
      every need in step.needs { runs_within(parts, need, height - 1) }
    }
  }
}

fn Chain.new() -> Chain { Chain { steps: [], places: Map() } }

pub fn Chain.runs(self, code: Id) -> Bool { @places.has(code) }

pub fn Chain.runs_all(self, codes: [Id]) -> Bool { codes.all(code => @runs(code)) }

fn Chain.add(edit self, part: Part) {
  proved require @runs_all(part.needs) and not @runs(part.gives)

  @places[part.gives] = @steps.size
  @steps.push(part)
}

// Starts all that can be started. It goes in rounds, so each code is reached by the lowest stack of
// parts that there is, and by the first of them in `parts` if several tie.
pub fn assemble(parts: [Part]) -> Chain {
  claim every step in result.steps { parts.has(step) }
  claim every code: Id { result.runs(code) == can_run(parts, code) }
  claim every step in result.steps { tops_a_lowest_stack(step, parts) }

  var chain = Chain()
  spec var rounds = 0
  loop {
    // Each round adds just the codes whose lowest stack is one part higher.
    invariant rounds >= 0 and has_reached(chain, parts, rounds)

    ready = parts.filter(part => not chain.runs(part.gives) and chain.runs_all(part.needs))
    if ready.is_empty() { break }

    spec before = chain
    prove every part in ready { tops_a_lowest_stack(part, parts) } by {
      first_ready_is_lowest(before, parts, rounds, part)
    }

    for at, part in ready {
      invariant every step in chain.steps { parts.has(step) and tops_a_lowest_stack(step, parts) }
      invariant every code: Id {
        chain.runs(code) == (before.runs(code) or any done in 0..at { ready[done].gives == code })
      }

      if not chain.runs(part.gives) { chain.add(part) }
    }

    spec rounds += 1
  }

  prove every code: Id { chain.runs(code) == can_run(parts, code) } by {
    finds_all(chain, parts, code)
  }

  chain
}

// Each step gives a goal, or something that another step needs.
pub spec fn has_no_spare_step(chain: Chain, goals: [Id]) -> Bool {
  every step in chain.steps {
    goals.has(step.gives) or any user in chain.steps { user.needs.has(step.gives) }
  }
}

// The same chain without the steps that the goals can do without.
pub fn Chain.only_for(self, goals: [Id]) -> Chain {
  claim every step in result.steps { @steps.has(step) }
  claim every goal in goals { result.runs(goal) == @runs(goal) }
  claim has_no_spare_step(result, goals)

  wanted = @codes_behind(goals)
  var shorter = Chain()
  for at, step in @steps {
    invariant every code: Id {
      shorter.runs(code) == (wanted.has(code) and @places.get(code) is some(place) and place < at)
    }

    if wanted.has(step.gives) { shorter.add(step) }
  }

  // A code is wanted for the sake of a step that's kept too. Saying so makes the proof quicker.
  prove every step in @steps {
    if wanted.has(step.gives) { shorter.steps.has(step) }
  }

  shorter
}

// The goals, what their steps need, what those steps need, and so on.
fn Chain.codes_behind(self, goals: [Id]) -> Set<Id> {
  claim every goal in goals { result.has(goal) }
  claim every step in @steps { has_needs_of(result, step) }
  claim every code in result { goals.has(code) or is_needed_by(result, @steps, code) }

  var wanted = Set.of(goals)
  for step in reverse @steps {
    invariant every code in wanted { goals.has(code) or is_needed_by(wanted, @steps, code) }

    // A step only needs earlier ones, so one pass from the end is enough.
    if wanted.has(step.gives) {
      for need in step.needs {
        invariant every code in wanted { goals.has(code) or is_needed_by(wanted, @steps, code) }

        wanted.add(need)
      }
    }
  }

  wanted
}

spec fn has_needs_of(wanted: Set<Id>, step: Part) -> Bool {
  not wanted.has(step.gives) or every need in step.needs { wanted.has(need) }
}

spec fn is_needed_by(wanted: Set<Id>, steps: [Part], code: Id) -> Bool {
  any user in steps { wanted.has(user.gives) and user.needs.has(code) }
}

// No part that could be started would add anything to the chain.
spec fn is_finished(chain: Chain, parts: [Part]) -> Bool {
  every part in parts {
    if chain.runs_all(part.needs) { chain.runs(part.gives) }
  }
}

proof fn finds_all(chain: Chain, parts: [Part], code: Id) {
  require is_finished(chain, parts) and every step in chain.steps { parts.has(step) }
  claim chain.runs(code) == can_run(parts, code)

  // If the chain runs the code, it's a way itself. And if there's any way, the chain has kept up.
  prove if chain.runs(code) { is_way(chain.steps, parts, code) }
  prove every steps: List<Part> {
    if is_way(steps, parts, code) { chain.runs(code) }
  } by {
    if is_way(steps, parts, code) { keeps_up(chain, parts, steps, steps.size) }
  }
}

// A finished chain runs whatever the first `count` steps of any other way would, by induction.
proof fn keeps_up(chain: Chain, parts: [Part], steps: [Part], count: Size) {
  require is_finished(chain, parts) and count <= steps.size
  require is_in_order(steps) and every step in steps { parts.has(step) }
  claim every at in 0..count { chain.runs(steps[at].gives) }

  if count > 0 { keeps_up(chain, parts, steps, count - 1) }
}

// No chain has a step that needs the very code that it gives.
pub proof fn nothing_starts_itself(chain: Chain) {
  claim every step in chain.steps { not step.needs.has(step.gives) }
}

// So whatever a chain runs could be run without any part that needs its own code.
pub proof fn needing_itself_is_no_help(chain: Chain, others: [Part], code: Id) {
  require every step in chain.steps { others.has(step) or step.needs.has(step.gives) }
  claim if chain.runs(code) { can_run(others, code) }

  // The chain can't have used such a part, so it's a way with the others alone.
  nothing_starts_itself(chain)
}

// Another part never stops anything from running.
pub proof fn more_parts_run_more(fewer: [Part], more: [Part]) {
  require every part in fewer { more.has(part) }
  claim every code: Id {
    if can_run(fewer, code) { can_run(more, code) }
  }
}

// The chain runs just the codes that a stack of this height can.
spec fn has_reached(chain: Chain, parts: [Part], height: Int) -> Bool {
  every code: Id { chain.runs(code) == runs_within(parts, code, height) }
}

proof fn fits_any_higher(parts: [Part], code: Id, low: Int, high: Int) {
  require low <= high
  claim if runs_within(parts, code, low) { runs_within(parts, code, high) }

  if low > 0 {
    prove every need: Id {
      if runs_within(parts, need, low - 1) { runs_within(parts, need, high - 1) }
    } by {
      fits_any_higher(parts, need, low - 1, high - 1)
    }
  }
}

// The first parts that are ready to give a code are the tops of its lowest stacks.
proof fn first_ready_is_lowest(chain: Chain, parts: [Part], rounds: Int, part: Part) {
  require has_reached(chain, parts, rounds)
  require chain.runs_all(part.needs) and not chain.runs(part.gives)
  claim tops_a_lowest_stack(part, parts)

  prove every height: Int {
    if runs_within(parts, part.gives, height) {
      every need in part.needs { runs_within(parts, need, height - 1) }
    }
  } by {
    if height <= rounds { fits_any_higher(parts, part.gives, height, rounds) }
  }
}

pub proof fn lowest_steps_make_a_lowest_chain(chain: Chain, parts: [Part]) {
  require every step in chain.steps { tops_a_lowest_stack(step, parts) }
  claim is_lowest(chain, parts)

  // This goes by induction on the height.
  prove every step in chain.steps {
    every height: Int {
      if runs_within(parts, step.gives, height) { runs_within(chain.steps, step.gives, height) }
    }
  }
}

// What an item would bring back to life, or what it's keeping alive.
import ./chain { Chain, Id, Part, assemble, can_run, more_parts_run_more }
import ./item { Item }
import ./museum { Museum, is_marked }
import ./ranking

// The change that's imagined.
pub type Question = if_found | if_lost | if_code_ran(Id) | if_code_stopped(Id)

// What the change would start or stop. `others` has the languages, machines and surviving tools.
pub data Impact { question: Question, exhibits: List<Item>, others: List<Item> }

pub fn Question.is_gain(self) -> Bool { self is :if_found | :if_code_ran(_) }

// What's lost might be found. A survivor might be lost, unless its code doesn't run anyway. An
// exhibit or a language stands for its code.
spec fn question_to_ask(museum: Museum, subject: Item) -> Question {
  code = match subject.role {
    :exhibit(exhibit) => exhibit.written_in
    :translator(translator) => translator.from
    :emulator(emulator) => emulator.imitates
    :language | :machine => subject.id
  }

  stands_for_code = subject.role is :exhibit(_) | :language
  if subject.is_lost and not stands_for_code { return :if_found }
  if not can_run(museum.parts(), code) { return :if_code_ran(code) }
  if stands_for_code { :if_code_stopped(code) } else { :if_lost }
}

// The parts that the museum would have after the change.
spec fn parts_after(museum: Museum, subject: Item, question: Question) -> [Part] {
  survivors = museum.items.filter(entry => not entry.is_lost)
  match question {
    :if_found => museum.parts(found: [subject.id])
    :if_lost => survivors.filter(entry => entry.id != subject.id).filter_map(entry => entry.part())
    :if_code_ran(code) => museum.parts() + [Part { id: code, gives: code, needs: [] }]
    :if_code_stopped(code) =>
      survivors.filter(entry => not entry.makes_run(code)).filter_map(entry => entry.part())
  }
}

spec fn is_of_use(entry: Item, parts: [Part]) -> Bool {
  every goal in entry.goals() { can_run(parts, goal) }
}

spec fn is_changed(entry: Item, before: [Part], after: [Part]) -> Bool {
  is_of_use(entry, before) != is_of_use(entry, after)
}

// Lost tools are left out of `others`, and so is whatever the question is about.
spec fn is_other(entry: Item, subject: Item, question: Question) -> Bool {
  left_out = if question is :if_code_ran(code) | :if_code_stopped(code) { code } else { subject.id }
  entry.role is not :exhibit(_) and not entry.is_lost_tool() and entry.id != left_out
}

pub fn of(museum: Museum, subject: Item) -> Impact {
  spec asked = question_to_ask(museum, subject)
  spec after = parts_after(museum, subject, asked)
  claim result.question == asked
  claim result.exhibits == museum.items.filter(
    entry => entry.role is :exhibit(_) and is_changed(entry, museum.parts(), after)
  )
  claim every entry: Item {
    result.others.has(entry)
      == (museum.items.has(entry)
        and is_changed(entry, museum.parts(), after)
        and is_other(entry, subject, asked))
  }

  // Nothing that's in use is said to come back, and nothing that's out of use to be kept alive.
  claim every entry in result.exhibits + result.others {
    is_of_use(entry, museum.parts()) != result.question.is_gain()
  }

  claim if subject.is_lost_tool() {
    result.exhibits == museum.items.filter(
      entry => ranking.is_revived(entry, museum.parts(), museum.parts(found: [subject.id]))
    )
  }

  today = assemble(museum.parts())
  question = question_for(subject, today)

  // The proof passes without this step, but takes far longer.
  prove question == asked
  imagined = assemble(imagined_parts(museum, subject, question))
  proof two_chains_show_the_change(today, imagined, museum, subject, question)
  (less, more) = if question.is_gain() { (today, imagined) } else { (imagined, today) }

  // A gain stops nothing and a loss starts nothing, so looking one way finds every change.
  prove every entry in museum.items {
    is_changed(entry, museum.parts(), after)
      == (more.runs_all(entry.goals()) and not less.runs_all(entry.goals()))
  }

  others = freed(museum, less, more).filter(entry => entry.id != topic(subject, question))

  Impact { question, exhibits: ranking.revived(museum, less, more), others }
}

// Everything but exhibits that's of use in the second chain, and not in the first.
fn freed(museum: Museum, less: Chain, more: Chain) -> List<Item> {
  claim every entry: Item {
    result.has(entry)
      == (museum.items.has(entry)
        and entry.role is not :exhibit(_)
        and not entry.is_lost_tool()
        and more.runs_all(entry.goals())
        and not less.runs_all(entry.goals()))
  }

  museum.items
    .filter(entry => entry.kind() != :exhibit and not entry.is_lost_tool())
    .filter(entry => more.runs_all(entry.goals()) and not less.runs_all(entry.goals()))
}

fn topic(subject: Item, question: Question) -> Id {
  match question {
    :if_found | :if_lost => subject.id
    :if_code_ran(code) | :if_code_stopped(code) => code
  }
}

fn question_for(subject: Item, today: Chain) -> Question {
  if subject.gives() is some(given) {
    if subject.is_lost { return :if_found }
    return if today.runs(given) { :if_lost } else { :if_code_ran(given) }
  }

  code = subject.written_in() else subject.id
  if today.runs(code) { :if_code_stopped(code) } else { :if_code_ran(code) }
}

fn imagined_parts(museum: Museum, subject: Item, question: Question) -> List<Part> {
  claim every part: Part {
    result.has(part) == parts_after(museum, subject, question).has(part)
  }

  match question {
    :if_found => museum.parts(found: [subject.id])
    :if_lost => museum.parts().filter(part => part.id != subject.id)
    :if_code_ran(code) => museum.parts() + [Part { id: code, gives: code, needs: [] }]
    :if_code_stopped(code) => museum.parts().filter(part => part.gives != code)
  }
}

proof fn two_chains_show_the_change(
  today: Chain,
  imagined: Chain,
  museum: Museum,
  subject: Item,
  question: Question,
) {
  require every code: Id { today.runs(code) == can_run(museum.parts(), code) }
  require every code: Id {
    imagined.runs(code) == can_run(imagined_parts(museum, subject, question), code)
  }

  spec after = parts_after(museum, subject, question)
  claim every entry in museum.items {
    today.runs_all(entry.goals()) == is_of_use(entry, museum.parts())
      and imagined.runs_all(entry.goals()) == is_of_use(entry, after)
  }

  claim every code: Id {
    if today.runs(code) != imagined.runs(code) { imagined.runs(code) == question.is_gain() }
  }

  more_parts_run_more(imagined_parts(museum, subject, question), after)
  more_parts_run_more(after, imagined_parts(museum, subject, question))
  if question.is_gain() {
    more_parts_run_more(museum.parts(), after)
  } else {
    more_parts_run_more(after, museum.parts())
  }
}

// Marking an item as lost leaves running just what was imagined, so it darkens exactly the exhibits
// that it was said to keep alive.
pub proof fn a_loss_is_as_imagined(before: Museum, after: Museum, subject: Item) {
  require is_marked(before, after, [subject.id], true)

  spec imagined = parts_after(before, subject, :if_lost)
  claim every code: Id { can_run(after.parts(), code) == can_run(imagined, code) }

  more_parts_run_more(after.parts(), imagined)
  more_parts_run_more(imagined, after.parts())
}

// What an item would bring back to life, or what it's keeping alive.
import ./chain { Chain, Id, Part, assemble }
import ./item { Item }
import ./museum { Museum }
import ./ranking

// The change that's imagined.
pub type Question = if_found | if_lost | if_code_ran(Id) | if_code_stopped(Id)

// What the change would start or stop. `others` has the languages, machines and surviving tools.
pub data Impact { question: Question, exhibits: List<Item>, others: List<Item> }

pub fn Question.is_gain(self) -> Bool { self is :if_found | :if_code_ran(_) }

pub fn of(museum: Museum, subject: Item) -> Impact {
  claim if subject.is_lost_tool() {
    result.exhibits == museum.items.filter(
      entry => ranking.is_revived(entry, museum.parts(), museum.parts(found: [subject.id]))
    )
  }

  today = assemble(museum.parts())
  question = question_for(subject, today)
  imagined = assemble(imagined_parts(museum, subject, question))
  (less, more) = if question.is_gain() { (today, imagined) } else { (imagined, today) }
  others = freed(museum, less, more).filter(entry => entry.id != topic(subject, question))

  Impact { question, exhibits: ranking.revived(museum, less, more), others }
}

// Everything but exhibits that's of use in the second chain, and not in the first.
fn freed(museum: Museum, less: Chain, more: Chain) -> List<Item> {
  museum.items
    .filter(entry => entry.kind() != :exhibit and not entry.is_lost_tool())
    .filter(entry => more.runs_all(entry.goals()) and not less.runs_all(entry.goals()))
}

fn topic(subject: Item, question: Question) -> Id {
  match question {
    :if_found | :if_lost => subject.id
    :if_code_ran(code) | :if_code_stopped(code) => code
  }
}

fn question_for(subject: Item, today: Chain) -> Question {
  if subject.gives() is some(given) {
    if subject.is_lost { return :if_found }
    return if today.runs(given) { :if_lost } else { :if_code_ran(given) }
  }

  code = subject.written_in() else subject.id
  if today.runs(code) { :if_code_stopped(code) } else { :if_code_ran(code) }
}

fn imagined_parts(museum: Museum, subject: Item, question: Question) -> List<Part> {
  match question {
    :if_found => museum.parts(found: [subject.id])
    :if_lost => museum.parts().filter(part => part.id != subject.id)
    :if_code_ran(code) => museum.parts() + [Part { id: code, gives: code, needs: [] }]
    :if_code_stopped(code) => museum.parts().filter(part => part.gives != code)
  }
}

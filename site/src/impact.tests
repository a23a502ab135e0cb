import ./by_hand { at_hand, needs_to_run, running_codes }
import ./helpers { Blueprint }

// The code that an item is, that it's a tool for, or for an exhibit, that it's written in.
fn code_of(entry: Item) -> Id {
  match entry.role {
    :exhibit(exhibit) => exhibit.written_in
    :translator(translator) => translator.from
    :emulator(emulator) => emulator.imitates
    :language | :machine => entry.id
  }
}

fn works(entry: Item, running: [Id]) -> Bool {
  (needs_to_run(entry, code_of(entry)) else [code_of(entry)]).all(code => running.has(code))
}

fn change_by_hand(museum: Museum, subject: Item, question: Question) -> List<Item> {
  survivors = at_hand(museum.items)
  match question {
    :if_found => survivors + [subject]
    :if_lost => survivors.filter(entry => entry != subject)
    :if_code_ran(code) => survivors + [Item { id: code, name: "Replica", role: :machine }]
    :if_code_stopped(code) =>
      survivors.filter(entry => entry.role is :exhibit(_) or code_of(entry) != code)
  }
}

test "what any item would bring back or keeps alive is what a curator would see" (
  blueprint: Blueprint,
) {
  museum = blueprint.museum()
  before = running_codes(at_hand(museum.items))
  for subject in museum.items {
    effect = of(museum, subject)
    expect effect.question.is_gain() == (subject.is_lost or not before.has(code_of(subject)))

    after = running_codes(change_by_hand(museum, subject, effect.question))
    changed = museum.items.filter(entry => works(entry, before) != works(entry, after))
    expect effect.exhibits == changed.filter(entry => entry.role is :exhibit(_))

    asked_about = if effect.question is :if_found | :if_lost {
      subject.id
    } else {
      code_of(subject)
    }

    expect effect.others == changed.filter(
      entry => entry.role is not :exhibit(_)
        and not by_hand.is_lost_tool(entry)
        and entry.id != asked_about
    )
  }
}

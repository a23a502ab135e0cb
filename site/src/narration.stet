// Tells a chain in words.
import ./chain { Chain, Id }
import ./item { Item }
import ./museum { Museum }
import ./tower { Gap }
import ./wording { code }

pub data Line { heading: Text, reason: Text }

pub fn steps(museum: Museum, shown: Chain, subject: Item) -> List<Line> {
  var lines = shown.steps.map(step => start(museum, shown, museum.item(step.id)))
  lines.push(
    if subject.kind().is_code() {
      run(museum, shown, "any program", subject.id)
    } else {
      start(museum, shown, subject)
    }
  )

  lines
}

fn start(museum: Museum, shown: Chain, entry: Item) -> Line {
  heading = if entry.is_lost { "Find and start {entry.name}" } else { "Start {entry.name}" }
  match entry.role {
    :machine => Line { heading: "Switch on the {entry.name}", reason: "It still works." }
    :emulator(tool) => {
      (own, imitated) = (cited(museum, shown, tool.written_in), museum.item(tool.imitates))
      Line { heading, reason: "It's written in {own}, and imitates the {imitated.name}." }
    }
    :translator(tool) => {
      (own, to) = (cited(museum, shown, tool.written_in), cited(museum, shown, tool.to))
      Line {
        heading,
        reason: "It's written in {own}, and turns {code(museum, tool.from)} into {to}.",
      }
    }
    :exhibit(exhibit) => run(museum, shown, entry.name, exhibit.written_in)
    :language => panic("a language is never started")
  }
}

// Names a code along with the step that made it run.
fn cited(museum: Museum, shown: Chain, id: Id) -> Text {
  "{code(museum, id)} (step {place_of(shown, id) + 1})"
}

fn place_of(shown: Chain, id: Id) -> Int {
  shown.places.get(id) else panic("a chain gives all that it needs")
}

// Follows a program through each translation, to whatever finally runs it.
fn run(museum: Museum, shown: Chain, name: Str, written_in: Id) -> Line {
  var reason = "It's written in {cited(museum, shown, written_in)}.", now_in = written_in
  loop {
    giver = museum.item(shown.steps[place_of(shown, now_in)].id)
    :translator(tool) = giver.role else {
      runner = if giver.role is :machine { "The {giver.name}" } else { giver.name }
      return Line { heading: "Run {name}", reason: "{reason} {runner} runs that." }
    }

    reason.add(" {giver.name} turns it into {code(museum, tool.to)}.")
    now_in = tool.to
  }
}

pub fn gap(museum: Museum, id: Id, why: Gap) -> Line {
  (entry, name) = (museum.item(id), code(museum, id))
  match why {
    :circular => Line {
      heading: "{name} can't start itself",
      reason: "This way to run {name} only works if {name} already runs.",
    }
    :unserved if entry.role is :machine => Line {
      heading: "The {entry.name} is gone",
      reason: "No surviving tool imitates it, or translates its code.",
    }
    :unserved => Line {
      heading: "Nothing reads {name}",
      reason: "No surviving tool translates it.",
    }
  }
}

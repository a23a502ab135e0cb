// How the page describes items.
import ./chain { Id }
import ./item { Item }
import ./museum { Museum }

// A machine's instructions go by the machine's name, as in "Wren code".
pub fn code(museum: Museum, id: Id) -> Text {
  entry = museum.item(id)
  if entry.role is :machine { "{entry.name} code" } else { entry.name }
}

pub fn job(museum: Museum, entry: Item) -> Text {
  match entry.role {
    :exhibit(exhibit) => "Written in {code(museum, exhibit.written_in)}"
    :language => "A language to write programs in"
    :machine => "Runs {entry.name} code"
    :translator(tool) => {
      (from, to) = (code(museum, tool.from), code(museum, tool.to))
      "Turns {from} into {to}, written in {code(museum, tool.written_in)}"
    }
    :emulator(tool) =>
      "Imitates the {museum.item(tool.imitates).name}, written in {code(museum, tool.written_in)}"
  }
}

// The words on a tower's blocks.
import ./chain { Id }
import ./item { Item }
import ./museum { Museum }
import ./tower { Block, Gap }
import ./wording { code }

pub data Caption { title: Text, detail: Text }

pub fn of_block(museum: Museum, block: Block) -> Caption {
  match block.piece {
    :item(id) => Caption { title: museum.item(id).name, detail: purpose(museum, museum.item(id)) }
    :repeat(id) => Caption { title: museum.item(id).name, detail: "← stacked as on the left" }
    :any_program => Caption { title: "Any program", detail: "whatever it does" }
    :gap(gap) => of_gap(museum, gap, block.gives else panic("a gap is for some code"))
  }
}

fn purpose(museum: Museum, entry: Item) -> Text {
  match entry.role {
    :translator(tool) => "{code(museum, tool.from)} → {code(museum, tool.to)}"
    :emulator(tool) => "imitates the {museum.item(tool.imitates).name}"
    :machine => "working machine"
    :exhibit(_) | :language => entry.kind().name
  }
}

// Each side is drawn in isolation, so that its direction can't affect the order. A name could break
// out of that with an isolate of its own, or by ending the paragraph, so those characters go.
pub fn sides_of_arrow(detail: Str) -> List<Text> {
  var contained = ""
  for letter in detail.chars {
    match letter {
      '\u{2066}'..='\u{2069}' => continue
      '\n' | '\r' | '\u{1c}'..='\u{1e}' | '\u{85}' | '\u{2029}' => contained.push(' ')
      else => contained.push_char(letter)
    }
  }

  contained.split_text("→").map(side => Text(side))
}

fn of_gap(museum: Museum, gap: Gap, id: Id) -> Caption {
  entry = museum.item(id)
  match gap {
    :circular => Caption { title: "↻ {entry.name}", detail: "can't start itself" }
    :unserved if entry.role is :machine => Caption { title: entry.name, detail: "none still works" }
    :unserved => Caption { title: entry.name, detail: "no translator survives" }
  }
}

// A block's first foot is for the code that it's written in, and a second is for what it writes.
pub fn of_foot(museum: Museum, at: Int, id: Id) -> Text {
  "{if at == 0 { "written in" } else { "writes" }} {code(museum, id)}"
}

// The words on a tower's blocks.
import ./chain { Id }
import ./item { Item }
import ./museum { Museum }
import ./shapes { fitted }
import ./tower { Block, Gap }
import ./wording { code }

pub const arrow = "→"

// How many ordinary letters fit across the narrowest block, at the sizes that drawing.css gives.
const title_room = 18
const detail_room = 28
const foot_room = 29

// The two lines at a block's top, in full.
pub type Caption { title: Text, detail: Text }

pub fn Caption.fitted_title(self) -> Text { fitted(@title, title_room) }

// The detail is shortened as one line, so that a short name leaves its room to a long one. Only
// then is it cut at its arrows, for each piece to be drawn in isolation. Otherwise two names that
// go from right to left would change places, and the arrow would point at the wrong one.
//
// A detail with no arrow is one piece, and needs no case of its own. It may be a translator's too,
// if its first name has taken all the room.
pub fn Caption.detail_pieces(self) -> List<Text> {
  contained(fitted(@detail, detail_room)).split_text(arrow).map(piece => Text(piece))
}

// A name could break out of its isolation with an isolate of its own, or by ending the paragraph,
// so those characters go.
fn contained(line: Str) -> Text {
  var kept = ""
  for letter in line.chars {
    match letter {
      '\u{2066}'..='\u{2069}' => continue
      '\n' | '\r' | '\u{1c}'..='\u{1e}' | '\u{85}' | '\u{2029}' => kept.push(' ')
      else => kept.push_char(letter)
    }
  }

  kept
}

pub fn of_block(museum: Museum, block: Block) -> Caption {
  match block.piece {
    :item(id) => Caption { title: museum.item(id).name, detail: purpose(museum, museum.item(id)) }
    :repeat(id) => Caption { title: museum.item(id).name, detail: "← stacked as on the left" }
    :any_program => Caption { title: "Any program", detail: "whatever it does" }
    :gap(gap) => of_gap(museum, gap, block.gives else panic("a gap is for some code"))
  }
}

fn purpose(museum: Museum, entry: Item) -> Text {
  match entry.role {
    :translator(tool) => "{code(museum, tool.from)} {arrow} {code(museum, tool.to)}"
    :emulator(tool) => "imitates the {museum.item(tool.imitates).name}"
    :machine => "working machine"
    :exhibit(_) | :language => entry.kind().name
  }
}

fn of_gap(museum: Museum, gap: Gap, id: Id) -> Caption {
  entry = museum.item(id)
  match gap {
    :circular => Caption { title: "↻ {entry.name}", detail: "can't start itself" }
    :unserved if entry.role is :machine => Caption { title: entry.name, detail: "none still works" }
    :unserved => Caption { title: entry.name, detail: "no translator survives" }
  }
}

// A block's first foot is for the code that it's written in, and a second is for what it writes.
pub fn of_foot(museum: Museum, at: Int, id: Id) -> Text {
  fitted("{if at == 0 { "written in" } else { "writes" }} {code(museum, id)}", foot_room)
}

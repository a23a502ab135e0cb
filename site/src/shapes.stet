// The outlines of blocks, as SVG paths. The top of the floor's row is at y = 0, and higher rows are
// above that.
import ./chain { Id }
import ./tower { Block, Foot, column_width }

pub const row_height = 78
const body_height = row_height - band_height
pub const floor_height = 62
pub const band_height = 21
pub const half_width = column_width / 2 - 9
const corner = 6

const hues = [75, 150, 300, 50, 205, 350, 250, 98, 15, 325, 125, 180]

// Each is half of a peg, from its edge down to its middle, as (distance from the middle, depth).
const pegs: List<List<(Int, Int)>> = [
  [(26, 0), (26, 5), (12, 5), (12, 11)],
  [(17, 0), (17, 11)],
  [(20, 0), (0, 13)],
  [(26, 0), (26, 10), (10, 10), (10, 0)],
  [(17, 0), (15, 5), (11, 9), (6, 12), (0, 13)],
  [(28, 0), (14, 11), (0, 0)],
  [(11, 0), (20, 11)],
]

// Each code has a color and a peg. No two of the first 84 ids have the same pair.
pub fn hue(code: Id) -> Int { hues[code.floor_mod(hues.size)] }

// The points of a peg, or of its socket, from left to right.
fn peg_points(code: Id, x: Int, y: Int) -> List<Text> {
  half = pegs[code.floor_mod(pegs.size)]
  half.map(((across, down)) => "L{x - across} {y + down}")
    + half.reversed().map(((across, down)) => "L{x + across} {y + down}")
}

pub fn top(row: Int) -> Int { -row * row_height }

pub fn sole(foot: Foot) -> Int { top(foot.row) }

// A block reaches over all its feet, or on the floor, under all its sockets.
pub fn sides(block: Block) -> (Int, Int) {
  xs = block.feet.map(foot => foot.x) + block.sockets
  ((xs.min() else 0) - half_width, (xs.max() else 0) + half_width)
}

// It goes clockwise from the top left corner.
pub fn outline(block: Block) -> Text {
  (left, right) = sides(block)
  y = top(block.row)
  var path = "M{left} {y + corner} Q{left} {y} {left + corner} {y} "
  if block.gives is some(code) {
    for x in block.sockets { path.add(peg_points(code, x, y).join(" ")) }
  }

  path.add(" H{right - corner} Q{right} {y} {right} {y + corner} ")
  if block.feet.is_empty() { return "{path}V{floor_height} H{left} Z" }

  for at, foot in reverse block.feet {
    path.add(underside(foot))
    if at > 0 {
      path.add(" V{y + body_height} H{block.feet[at - 1].x + half_width} ")
    }
  }

  "{path} Z"
}

// The strip along the bottom of a foot, with its peg.
pub fn band(foot: Foot) -> Text {
  "M{foot.x - half_width} {sole(foot) - band_height} H{foot.x + half_width} {underside(foot)} Z"
}

fn underside(foot: Foot) -> Text {
  peg = peg_points(foot.code, foot.x, sole(foot)).reversed().join(" ")
  "V{sole(foot)} {peg} H{foot.x - half_width}"
}

// SVG text can't wrap or clip itself. `room` is how many ordinary letters fit.
pub fn fitted(text: Str, room: Int) -> Text {
  var kept = "", tenths = 0
  for letter in text.chars {
    tenths += width_in_tenths(letter)
    if tenths > room * 10 { return "{kept.trim()}…" }
    kept.push_char(letter)
  }

  kept
}

fn width_in_tenths(letter: Char) -> Int {
  match letter {
    ' ' | 'i' | 'j' | 'l' | 'f' | 'r' | 't' | 'I' => 6
    'm' | 'w' | 'M' | 'W' | '@' => 17
    'A'..='Z' => 13
    '!'..='ž' => 10
    else => 18
  }
}

expect fitted("Paper Heron", 17) == "Paper Heron"
expect fitted("a" + "o".repeat(30), 5) == "aoooo…"
expect fitted("織機の言葉", 4) == "織機…"

test "a peg and its socket fit exactly" {
  slab = Block { piece: :item(1), gives: 1, sockets: [112] }
  expect outline(slab).contains("L95 0 L95 11 L129 11 L129 0")

  standing = Block { piece: :any_program, row: 1, feet: [Foot { code: 1, x: 112, row: 0 }] }
  expect outline(standing).contains("L129 0 L129 11 L95 11 L95 0")
}

import ./by_hand { at_hand, has_stack, needs_to_run, running_codes }
import ./helpers { Blueprint, Code, Sketch, museum_of, named }
import ./item { Translator }
import ./sample

// Lists a tower's rows from the top down.
fn picture(name: Str, found: [Str] = []) -> List<Text> {
  museum = sample.collection()
  built = build(museum, named(museum, name), found.map(tool => named(museum, tool).id))
  var rows = List.filled(built.rows(), List<Text>())
  for block in built.blocks {
    rows[block.row].push(match block.piece {
      :item(id) => museum.item(id).name
      :repeat(id) => "{museum.item(id).name} again"
      :any_program => "any program"
      :gap(gap) => gap.name
    })
  }

  rows.reversed().map(row => row.join(", "))
}

expect picture("Moth & Candle") == [
  "Moth & Candle",
  "Aesop",
  "Quillpress",
  "Paper Heron",
  "Birdcage, Slatemill, Slatemill",
  "Lantern 9",
]

expect picture("Wren") == ["any program", "Birdcage", "Lantern 9"]
expect picture("Orrery") == ["any program", "unserved"]
expect picture("Star Almanac") == ["Star Almanac", "unserved"]

expect picture("Star Almanac", found: ["Clockwork Ghost"])
  == ["Star Almanac", "Clockwork Ghost", "Paper Heron", "Slatemill", "Lantern 9"]

expect picture("Ouroboros") == ["Ouroboros", "Paper Heron", "Slatemill", "circular, Lantern 9"]

expect picture("Mirror Chess")
  == ["Mirror Chess", "Elder Twin", "Younger Twin", "Slatemill, Slatemill", "circular, Lantern 9"]

fn stands_on(foot: Foot, block: Block) -> Bool {
  block.row == foot.row and block.sockets.has(foot.x)
}

fn check_tower(museum: Museum, subject: Item, found: [Id]) {
  built = build(museum, subject, found)
  expect built.gaps().is_empty() == (built.steps is not none)
  for step in 1..=built.step_count() {
    expect built.blocks.any(block => built.step_of(block) == step)
  }

  for block in built.blocks {
    if block.piece is :item(id) {
      expect block.feet.map(foot => foot.code) == museum.item(id).needs()
      expect id == subject.id or found.has(id) or not museum.item(id).is_lost
    }

    for foot in block.feet {
      under = built.blocks.filter(other => stands_on(foot, other))
      expect under.size == 1 and under[0].gives == foot.code and under[0].row < block.row
      expect under[0].is_ready or not block.is_ready
      if built.step_of(block) is some(step) {
        expect built.step_of(under[0]) is some(earlier) and earlier < step
      }
    }
  }
}

test "every foot stands on an earlier block that gives its code" (
  sketches: List<Sketch>,
  code: Code,
) {
  museum = museum_of(sketches)
  for subject in [museum.item(code), museum.items[museum.items.size - 1]] {
    check_tower(museum, subject, [])
    check_tower(museum, subject, museum.lost_tools().map(tool => tool.id))
  }
}

// How high a block would stand if every repeated stack were drawn in full.
fn full_height(built: Tower, block: Block) -> Int {
  if block.piece is :repeat(id) {
    drawn = built.blocks.first_where(other => other.piece == :item(id)) else panic("it's not drawn")
    return full_height(built, drawn)
  }

  under = built.blocks.filter(other => block.feet.any(foot => stands_on(foot, other)))
  1 + (under.map(other => full_height(built, other)).max() else 0)
}

test "no stack is lower than the one that's drawn" (blueprint: Blueprint, finds_all: Bool) {
  museum = blueprint.museum()
  found = museum.lost_tools().filter(_ => finds_all).map(tool => tool.id)
  usable = at_hand(museum.items, found: found)
  for subject in museum.items.filter(entry => entry.role is :machine | :language) {
    built = build(museum, subject, found)
    for block in built.blocks.filter(it => it.is_ready) {
      (code, height) = (block.gives else continue, full_height(built, block))
      expect has_stack(usable, code, height) and not has_stack(usable, code, height - 1)
    }
  }
}

// Whether a tool for the code is drawn somewhere above this block, resting on it.
fn holds_up_tool_for(museum: Museum, built: Tower, block: Block, code: Id) -> Bool {
  built.blocks
    .filter(above => above.feet.any(foot => stands_on(foot, block)))
    .any(
      above => (above.piece is :item(id) and needs_to_run(museum.item(id), code) is not none)
        or holds_up_tool_for(museum, built, above, code)
    )
}

test "whatever is centered, each block and each gap tells the truth" (blueprint: Blueprint) {
  museum = blueprint.museum()
  survivors = at_hand(museum.items)
  running = running_codes(survivors)
  for subject in museum.items {
    check_tower(museum, subject, [])
    built = build(museum, subject, [])
    for block in built.blocks {
      code = block.gives else continue
      expect block.is_ready == running.has(code)
      match block.piece {
        :gap(:unserved) =>
          expect not block.is_ready and survivors.all(tool => needs_to_run(tool, code) is none)
        :gap(:circular) =>
          expect not block.is_ready and holds_up_tool_for(museum, built, block, code)
        :item(id) | :repeat(id) => {
          expect id == code or needs_to_run(museum.item(id), code) is not none
          if built.steps is some(shown) { expect shown.steps.any(step => step.id == id) }
        }
        :any_program => panic("only the subject is any program")
      }
    }
  }
}

test "a tower stays small when each translator needs the two before it" {
  var museum = Museum()
  for _ in 1..=2 { helpers.add(edit museum, :machine) }
  for _ in 3..=40 { helpers.add(edit museum, :language) }
  for from in 3..=40 {
    helpers.add(edit museum, :translator(Translator { from, to: from - 1, written_in: from - 2 }))
  }

  check_tower(museum, museum.item(40), [])
  expect build(museum, museum.item(40), []).columns == 39
}

test "of two stuck translators, the one that could ever help is drawn" {
  museum = museum_of([:translator(4, 1, 4, false), :translator(4, 1, 5, false)])
  expect build(museum, museum.item(4), []).gaps() == [(5, :unserved)]
}

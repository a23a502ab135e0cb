// Stacks a chain up as blocks. Each block has a foot for each code that it needs, and that foot
// stands on the block that gives the code. So machines are on the floor, and the subject is on top.
import ./chain { Chain, Id, assemble }
import ./item { Item }
import ./museum { Museum }

part proofs/tower

pub const column_width = 224

// Why nothing can be put under a foot.
pub type Gap =
  | circular  // The code is needed in order to run that same code.
  | unserved  // No surviving tool or working machine is a way to run it.

// What makes each reason true. The subject counts as a tool even if it's lost, since it's drawn.
spec fn Gap.is_true(self, code: Id, museum: Museum, subject: Item) -> Bool {
  match self {
    :circular => hangs_on(museum, subject, code, code)
    :unserved => every entry in museum.items { entry.is_lost or not entry.makes_run(code) }
  }
}

// Whether a tool for the upper code waits for the lower one, itself or through other tools.
spec fn hangs_on(museum: Museum, subject: Item, upper: Id, lower: Id) -> Bool {
  any links: Links { hangs_by(museum, subject, upper, lower, links.count) }
}

spec data Links { count: Int }

spec fn hangs_by(museum: Museum, subject: Item, upper: Id, lower: Id, links: Int) -> Bool {
  if links <= 1 { return is_link(museum, subject, upper, lower) }
  any middle: Id {
    hangs_by(museum, subject, upper, middle, links - 1) and is_link(museum, subject, middle, lower)
  }
}

spec fn is_link(museum: Museum, subject: Item, upper: Id, lower: Id) -> Bool {
  any tool in museum.items {
    (not tool.is_lost or tool == subject) and tool.makes_run(upper) and tool.waits_for(lower)
  }
}

pub type Piece =
  | item(Id)
  | any_program  // It stands on top when the subject is a language or a machine.
  | repeat(Id)   // It stands for a large stack that's already drawn further left.
  | gap(Gap)

// `row` is that of the block which the foot stands on.
pub data Foot { code: Id, x: Int, row: Int }

pub data Block {
  piece: Piece,
  gives: Id? = none,
  row: Int = 0,  // Rows count up from the floor.
  feet: List<Foot> = [],
  sockets: List<Int> = [],  // The x of each foot that stands on this block.
  is_ready: Bool = false,   // Whether all that it needs can be run.
}

// `steps` has the parts in the order in which they're started, and is none if there's a gap.
pub data Tower { blocks: List<Block>, columns: Int, steps: Chain? }

// `found` has the lost tools to use as though they had turned up.
pub fn build(museum: Museum, subject: Item, found: [Id]) -> Tower {
  claim (result.steps is not none)
    == every goal in subject.goals() { chain.can_run(museum.parts(found: found), goal) }
  claim if result.steps is some(shown) {
    shown.runs_all(subject.goals())
      and every step in shown.steps { museum.parts(found: found).has(step) }
  }

  // Of several chains, the one with the lowest stack is shown.
  claim if result.steps is some(shown) { chain.is_lowest(shown, museum.parts(found: found)) }
  claim if result.steps is some(shown) { chain.has_no_spare_step(shown, subject.goals()) }

  // There's only a gap where a code can't be run, and the reason that's given for it is true.
  claim every block in result.blocks {
    if block.piece is :gap(why) and museum.items.has(subject) {
      block.gives is some(code)
        and not chain.can_run(museum.parts(found: found), code)
        and why.is_true(code, museum, subject)
    }
  }

  started = assemble(museum.parts(found: found))

  // A working machine is a way to run its code all by itself.
  prove every entry in museum.items {
    if entry.role is :machine and not entry.is_lost { started.runs(entry.id) }
  } by {
    if entry.part() is some(part) {
      prove chain.is_way([part], museum.parts(found: found), entry.id)
    }
  }

  goals = subject.goals()
  var builder = Builder { museum, subject, started }
  builder.add_subject()

  steps = if started.runs_all(goals) { started.only_for(goals) } else { none }
  proof if steps is some(shown) {
    chain.lowest_steps_make_a_lowest_chain(shown, museum.parts(found: found))
  }

  Tower { blocks: builder.blocks, columns: builder.columns, steps }
}

pub fn Tower.rows(self) -> Int { (@blocks.map(block => block.row).max() else 0) + 1 }

// The subject has the last step. A tower with a gap has none.
pub fn Tower.step_count(self) -> Int {
  if @steps is some(shown) { shown.steps.size + 1 } else { 0 }
}

// Steps count from 1.
pub fn Tower.step_of(self, block: Block) -> Int? {
  shown = try @steps
  code = block.gives else return @step_count()
  (try shown.places.get(code)) + 1
}

// Each code that has a gap under it, once.
pub fn Tower.gaps(self) -> List<(Id, Gap)> {
  claim every code: Id {
    every why: Gap {
      result.has((code, why))
        == any block in @blocks { block.piece == :gap(why) and block.gives == code }
    }
  }

  var found = List<(Id, Gap)>()
  for block in @blocks {
    if block.piece is :gap(gap) and block.gives is some(code) and not found.has((code, gap)) {
      found.push((code, gap))
    }
  }

  found
}

type Builder {
  museum: Museum,
  subject: Item,
  started: Chain,
  blocks: List<Block> = [],
  columns: Int = 0,

  // The codes whose stacks are too large to draw twice. Without this, a tower could double in
  // width with each translator.
  large: Set<Id> = Set(),
}
  claim every step in @started.steps {
    any entry in @museum.items { entry.part() == step }
  }
  claim every entry in @museum.items {
    if entry.role is :machine and not entry.is_lost { @started.runs(entry.id) }
  }
  claim every block in @blocks {
    if block.piece is :gap(why) {
      block.gives is some(code) and may_show(why, code, @museum, @subject, @started)
    }
  }

fn Builder.add_subject(edit self) {
  claim @has_task_of(old self)

  goals = @subject.goals()
  prove every code in goals { is_under(code, [], @museum, @subject, @started) }

  feet = @add_stacks(goals, [])
  piece: Piece = if @subject.kind().is_code() { :any_program } else { :item(@subject.id) }
  @blocks.push(Block { piece, row: row_above(feet), feet, is_ready: @started.runs_all(goals) })
}

fn Builder.add_stacks(edit self, codes: [Id], waiting: [Id]) -> List<Foot> {
  proved require every code in codes { is_under(code, waiting, @museum, @subject, @started) }
  claim @has_task_of(old self)

  var feet = List<Foot>()
  for code in codes { feet.push(@add_stack(code, waiting)) }

  feet
}

// Adds the blocks that run a code, and returns the foot that fits on top. `waiting` has the codes
// of the blocks above.
fn Builder.add_stack(edit self, code: Id, waiting: [Id]) -> Foot {
  proved require is_under(code, waiting, @museum, @subject, @started)
  claim @has_task_of(old self)

  if waiting.has(code) { return @add_to_floor(:gap(:circular), code) }

  giver = @giver_of(code) else {
    is_circular = @subject.kind().is_tool() and @subject.gives() == code
    return @add_to_floor(:gap(if is_circular { :circular } else { :unserved }), code)
  }

  if giver.role is :machine { return @add_to_floor(:item(giver.id), code) }
  if @large.has(code) { return @add_to_floor(:repeat(giver.id), code) }

  prove every need in giver.needs() {
    is_under(need, waiting + [code], @museum, @subject, @started)
  } by {
    a_need_is_under_too(self, giver, need, code, waiting)
  }

  first_column = @columns
  feet = @add_stacks(giver.needs(), waiting + [code])
  (x, row) = (feet.sum(foot => foot.x) / feet.size, row_above(feet))
  if @columns - first_column > 1 or row > 3 { @large.add(code) }

  is_ready = @started.runs(code)
  @blocks.push(Block { piece: :item(giver.id), gives: code, row, feet, sockets: [x], is_ready })
  Foot { code, x, row }
}

// For a code that doesn't run, this is a surviving tool that's stuck, to show how far things get.
fn Builder.giver_of(self, code: Id) -> Item? {
  claim if result is some(giver) { @may_draw(giver, code) }
  claim if result is none {
    not @started.runs(code) and every entry in @museum.items {
      entry.is_lost or entry.id == @subject.id or not entry.makes_run(code)
    }
  }

  if @started.places.get(code) is some(at) { return @museum.item(@started.steps[at].id) }

  @museum.items
    .filter(entry => entry.gives() == code and not entry.is_lost and entry.id != @subject.id)
    .min_by(entry => entry.is_self_hosted())
}

// Neighboring feet that stand on the same thing share one long block.
fn Builder.add_to_floor(edit self, piece: Piece, code: Id) -> Foot {
  proved require if piece is :gap(why) { may_show(why, code, @museum, @subject, @started) }
  claim @has_task_of(old self)

  x = @columns * column_width + column_width / 2
  @columns += 1

  neighbor = @blocks.find_last_where(block => block.row == 0)
  if neighbor is some(at) and @blocks[at].piece == piece and @blocks[at].gives == code {
    @blocks[at].sockets.push(x)
  } else {
    @blocks.push(Block { piece, gives: code, sockets: [x], is_ready: @started.runs(code) })
  }

  Foot { code, x, row: 0 }
}

fn row_above(feet: [Foot]) -> Int { (feet.map(foot => foot.row).max() else 0) + 1 }

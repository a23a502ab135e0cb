// One entry in the curator's catalogue.
import json { Json }
import ./chain { Id, Part }

pub table Kind | label: Str   | with_article: Str {
  exhibit      | "Exhibit"    | "an exhibit"
  language     | "Language"   | "a language"
  machine      | "Machine"    | "a machine"
  translator   | "Translator" | "a translator"
  emulator     | "Emulator"   | "an emulator"
}

// The picture on an exhibit's screen.
pub type Emblem =
  | prompt
  | flame
  | waves
  | fish
  | book
  | planet
  | weave
  | heart
  | music
  | eye
  | flower
  | anchor
  | crown

// Every id in these three is a code's: a language's, or a machine's for its own instructions.
pub data Exhibit { written_in: Id, emblem: Emblem = :prompt }
pub data Translator { from: Id, to: Id, written_in: Id }
pub data Emulator { imitates: Id, written_in: Id }

pub type Role = exhibit(Exhibit) | language | machine | translator(Translator) | emulator(Emulator)
pub Role is Json { tag = :member("kind") }

// A machine that `is_lost` is one of which no working example is left. A lost tool that
// `is_given_up` is left out of every search plan.
pub data Item {
  key id: Id,
  name: Text,
  role: Role,
  is_lost: Bool = false,
  note: Text = "",
  is_given_up: Bool = false,
}

pub Item is Json

// A machine runs its own code, an emulator that of the machine it imitates, and a translator the
// code that it reads.
pub spec fn Item.makes_run(self, code: Id) -> Bool {
  (@role is :machine and @id == code)
    or (@role is :emulator(emulator) and emulator.imitates == code)
    or (@role is :translator(translator) and translator.from == code)
}

// A program waits for the code that it's written in, and a translator also for the code it writes.
pub spec fn Item.waits_for(self, code: Id) -> Bool {
  (@role is :exhibit(exhibit) and exhibit.written_in == code)
    or (@role is :emulator(emulator) and emulator.written_in == code)
    or (@role is :translator(tool) and (tool.written_in == code or tool.to == code))
}

pub fn Kind.is_code(self) -> Bool { self is :language | :machine }

pub fn Kind.is_tool(self) -> Bool { self is :translator | :emulator }

pub fn Kind.can_be_lost(self) -> Bool { self is :machine | :translator | :emulator }

// Other files' claims are worded with the methods below. So each says what it means in an item's
// own fields, and a slip in one of them can't change those claims along with the code.
pub fn Item.kind(self) -> Kind {
  claim result.is_code() == (@role is :language | :machine)
  claim result.can_be_lost() == (@role is :machine | :translator(_) | :emulator(_))
  claim (result == :machine) == (@role is :machine)

  match @role {
    :exhibit(_) => :exhibit
    :language => :language
    :machine => :machine
    :translator(_) => :translator
    :emulator(_) => :emulator
  }
}

pub fn Item.is_lost_tool(self) -> Bool {
  claim result == (@is_lost and @role is :translator(_) | :emulator(_))

  @is_lost and @kind().is_tool()
}

pub fn Item.is_given_up_tool(self) -> Bool {
  claim result == (@is_given_up and @is_lost and @role is :translator(_) | :emulator(_))

  @is_given_up and @is_lost_tool()
}

pub fn Item.written_in(self) -> Id? {
  match @role {
    :exhibit(exhibit) => exhibit.written_in
    :translator(translator) => translator.written_in
    :emulator(emulator) => emulator.written_in
    :language | :machine => none
  }
}

// The code that this item is a way to run.
pub fn Item.gives(self) -> Id? {
  claim every code: Id { (result == code) == @makes_run(code) }

  match @role {
    :machine => @id
    :translator(translator) => translator.from
    :emulator(emulator) => emulator.imitates
    :exhibit(_) | :language => none
  }
}

// The codes that must run before this item is of any use. A translator has to run, and so does
// whatever it writes.
pub fn Item.needs(self) -> List<Id> {
  claim every code: Id { result.has(code) == @waits_for(code) }

  written_in = @written_in() else return []
  if @role is :translator(translator) and translator.to != written_in {
    return [written_in, translator.to]
  }

  [written_in]
}

// The codes that a chain for this item has to reach.
pub fn Item.goals(self) -> List<Id> {
  claim every code: Id {
    result.has(code) == if @role is :language | :machine { code == @id } else { @waits_for(code) }
  }

  if @kind().is_code() { [@id] } else { @needs() }
}

pub fn Item.part(self) -> Part? {
  claim (result is none) == (@role is :exhibit(_) | :language)
  claim if result is some(part) {
    part.id == @id
      and @makes_run(part.gives)
      and every code: Id { part.needs.has(code) == @waits_for(code) }
  }

  Part { id: @id, gives: try @gives(), needs: @needs() }
}

// Whether this is a tool that's written in the very code that it's meant to run.
pub fn Item.is_self_hosted(self) -> Bool {
  claim result == match @role {
    :translator(tool) => tool.written_in == tool.from
    :emulator(tool) => tool.written_in == tool.imitates
    else => false
  }

  @kind().is_tool() and @written_in() == @gives()
}

// Whether this item's entry refers to a code.
pub fn Item.mentions(self, code: Id) -> Bool {
  claim result == (@waits_for(code) or (@makes_run(code) and @role is not :machine))

  match @role {
    :exhibit(exhibit) => exhibit.written_in == code
    :translator(tool) => tool.from == code or tool.to == code or tool.written_in == code
    :emulator(tool) => tool.imitates == code or tool.written_in == code
    :language | :machine => false
  }
}

// The same role, with the code `chosen` in every field that had the code `merged`.
pub fn Role.redirected(self, merged: Id, chosen: Id) -> Role {
  match self {
    :exhibit(exhibit) =>
      :exhibit(Exhibit { ..exhibit, written_in: redirect(exhibit.written_in, merged, chosen) })
    :translator(tool) => :translator(Translator {
      from: redirect(tool.from, merged, chosen),
      to: redirect(tool.to, merged, chosen),
      written_in: redirect(tool.written_in, merged, chosen),
    })
    :emulator(tool) => :emulator(Emulator {
      imitates: redirect(tool.imitates, merged, chosen),
      written_in: redirect(tool.written_in, merged, chosen),
    })
    :language | :machine => self
  }
}

fn redirect(code: Id, merged: Id, chosen: Id) -> Id {
  if code == merged { chosen } else { code }
}

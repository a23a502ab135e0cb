// One entry in the curator's catalogue.
import json { Json }
import ./chain { Id, Part }

pub table Kind | label: Str   | with_article: Str {
  exhibit      | "Exhibit"    | "an exhibit"
  language     | "Language"   | "a language"
  machine      | "Machine"    | "a machine"
  translator   | "Translator" | "a translator"
  emulator     | "Emulator"   | "an emulator"
}

// The picture on an exhibit's screen.
pub type Emblem =
  | prompt
  | flame
  | waves
  | fish
  | book
  | planet
  | weave
  | heart
  | music
  | eye
  | flower
  | anchor
  | crown

// Every id in these three is a code's: a language's, or a machine's for its own instructions.
pub data Exhibit { written_in: Id, emblem: Emblem = :prompt }
pub data Translator { from: Id, to: Id, written_in: Id }
pub data Emulator { imitates: Id, written_in: Id }

pub type Role = exhibit(Exhibit) | language | machine | translator(Translator) | emulator(Emulator)
pub Role is Json { tag = :member("kind") }

// A machine that `is_lost` is one of which no working example is left.
pub data Item { key id: Id, name: Text, role: Role, is_lost: Bool = false, note: Text = "" }
pub Item is Json

pub fn Kind.is_code(self) -> Bool { self is :language | :machine }

pub fn Kind.is_tool(self) -> Bool { self is :translator | :emulator }

pub fn Kind.can_be_lost(self) -> Bool { self is :machine | :translator | :emulator }

pub fn Item.kind(self) -> Kind {
  match @role {
    :exhibit(_) => :exhibit
    :language => :language
    :machine => :machine
    :translator(_) => :translator
    :emulator(_) => :emulator
  }
}

pub fn Item.is_lost_tool(self) -> Bool { @is_lost and @kind().is_tool() }

pub fn Item.written_in(self) -> Id? {
  match @role {
    :exhibit(exhibit) => exhibit.written_in
    :translator(translator) => translator.written_in
    :emulator(emulator) => emulator.written_in
    :language | :machine => none
  }
}

// The code that this item is a way to run.
pub fn Item.gives(self) -> Id? {
  match @role {
    :machine => @id
    :translator(translator) => translator.from
    :emulator(emulator) => emulator.imitates
    :exhibit(_) | :language => none
  }
}

// The codes that must run before this item is of any use. A translator has to run, and so does
// whatever it writes.
pub fn Item.needs(self) -> List<Id> {
  claim every code: Id {
    result.has(code) == (@written_in() == code or (@role is :translator(it) and it.to == code))
  }

  written_in = @written_in() else return []
  if @role is :translator(translator) and translator.to != written_in {
    return [written_in, translator.to]
  }

  [written_in]
}

// The codes that a chain for this item has to reach.
pub fn Item.goals(self) -> List<Id> {
  if @kind().is_code() { [@id] } else { @needs() }
}

pub fn Item.part(self) -> Part? { Part { id: @id, gives: try @gives(), needs: @needs() } }

// Whether this is a tool that's written in the very code that it's meant to run.
pub fn Item.is_self_hosted(self) -> Bool { @kind().is_tool() and @written_in() == @gives() }

// Whether this item's entry refers to a code.
pub fn Item.mentions(self, code: Id) -> Bool {
  match @role {
    :exhibit(exhibit) => exhibit.written_in == code
    :translator(tool) => tool.from == code or tool.to == code or tool.written_in == code
    :emulator(tool) => tool.imitates == code or tool.written_in == code
    :language | :machine => false
  }
}

// When a language that was listed twice may be merged into the code that the curator names.
import unicode
import ./chain { Id, Part, can_run }
import ./draft
import ./intake { Problem, makes_sense }
import ./item { Item }
import ./museum { Museum, is_carried_over, is_merged, stand_in }
import ./naming
import ./ranking { is_lit }
import ./reach
import ./wording

part proofs/merging

// Whether this is a translator from one of the two codes into the other.
spec fn turns_one_into_other(entry: Item, one: Id, other: Id) -> Bool {
  entry.role is :translator(tool)
    and ((tool.from == one and tool.to == other) or (tool.from == other and tool.to == one))
}

spec fn may_merge(museum: Museum, language: Item, chosen: Item) -> Bool {
  museum.items.has(language)
    and language.role is :language
    and chosen.role is :language | :machine
    and chosen.id != language.id
    and every entry in museum.items { not turns_one_into_other(entry, language.id, chosen.id) }
}

// Returns the chosen code's id. It takes the language's whole entry, since another tab may have
// changed it, or passed its id to another item.
pub fn merge(edit museum: Museum, language: Item, typed: Str) -> Id {
  spec named = naming.find(old museum, unicode.trim(typed))
  claim succeeds
    == (not naming.is_blank(unicode.trim(typed))
      and named is some(it)
      and may_merge(old museum, language, it))
  claim if fails { identical(museum, old museum) }
  claim if succeeds {
    named?.id == result and is_merged(old museum, museum, language, result)
  }

  // No exhibit goes dark.
  claim every entry in (old museum).items {
    if is_lit(entry, old museum) { museum.get(entry.id) is some(it) and is_lit(it, museum) }
  }

  // A collection that met a file's rules still does.
  claim if naming.are_sound((old museum).items) { naming.are_sound(museum.items) }
  claim if (old museum).items.all(it => makes_sense(it)) { museum.items.all(it => makes_sense(it)) }

  if not museum.items.has(language) { fail Problem { message: draft.out_of_date } }
  if language.role is not :language { fail Problem { message: "Only a language can be merged." } }

  chosen = code_named(museum, unicode.trim(typed))
  if chosen.id == language.id {
    fail Problem { message: "{language.name} can't be merged into itself." }
  }

  check_translators(museum, language, chosen.id)
  museum.merge(language, chosen)
  proof merging_darkens_nothing(old museum, museum, language, chosen.id)
  proof merging_spoils_nothing(old museum, museum, language, chosen)
  chosen.id
}

fn code_named(museum: Museum, name: Str) -> Item {
  if naming.is_blank(name) {
    fail Problem { message: "Name a language or a machine's code." }
  }

  entry = naming.find(museum, name) else fail Problem { message: "“{name}” isn't listed." }
  if not entry.kind().is_code() {
    fail Problem {
      message: "{entry.name} is {entry.kind().with_article}, not a language or a machine's code.",
    }
  }

  entry
}

// Neither the form nor a file takes a translator from a code into itself, so a merge can't make
// one.
fn check_translators(museum: Museum, language: Item, chosen: Id) {
  claim fails == any entry in museum.items { turns_one_into_other(entry, language.id, chosen) }

  between = museum.items.filter(entry => {
    entry.role is :translator(tool)
      and ((tool.from, tool.to) == (language.id, chosen)
        or (tool.to, tool.from) == (language.id, chosen))
  })

  if between.is_empty() { return }

  tools = wording.names(museum, between.map(tool => tool.id), "and")
  them = if between.size == 1 { "it" } else { "them" }
  fail Problem {
    message: "{tools} would then turn {wording.code(museum, chosen)} into itself. Edit or remove {them} first.",
  }
}

// Which exhibits run, and which lost tools are most worth looking for.
import ./chain { Chain, Id, Part, assemble, can_run }
import ./item { Item }
import ./museum { Museum, is_marked, marking_is_as_supposed }

// A lost tool's score is the number of exhibits in `revives`.
pub data Wanted { tool: Item, revives: List<Item> }

// Whether this is an exhibit that can't be run with the first parts, and can with the second.
pub spec fn is_revived(entry: Item, before: [Part], after: [Part]) -> Bool {
  entry.role is :exhibit(exhibit)
    and not can_run(before, exhibit.written_in)
    and can_run(after, exhibit.written_in)
}

pub fn is_running_exhibit(entry: Item, started: Chain) -> Bool {
  claim result == (entry.role is :exhibit(_) and started.runs_all(entry.goals()))

  entry.role is :exhibit(exhibit) and started.runs(exhibit.written_in)
}

// The exhibits that the second chain runs, and the first doesn't. It takes chains because its
// callers have them already, and impact.stet's may differ by a loss or by a code that's imagined to
// run. For a set of finds alone, `shortlist.revived_by` is quicker.
pub fn revived(museum: Museum, before: Chain, after: Chain) -> List<Item> {
  museum.items.filter(
    entry => is_running_exhibit(entry, after) and not is_running_exhibit(entry, before)
  )
}

spec fn is_exact(row: Wanted, museum: Museum) -> Bool {
  row.revives == museum.items.filter(
    entry => is_revived(entry, museum.parts(), museum.parts(found: [row.tool.id]))
  )
}

spec fn is_in_its_own_language(tool: Item) -> Bool {
  tool.role is :translator(translator) and translator.written_in == translator.from
}

fn score(museum: Museum, today: Chain, tool: Item) -> Wanted {
  proved require museum.items.has(tool)
  proved require every code: Id { today.runs(code) == can_run(museum.parts(), code) }
  claim result.tool == tool and is_exact(result, museum)
  claim if is_in_its_own_language(tool) { result.revives.is_empty() }

  once_found = assemble(museum.parts(found: [tool.id]))
  prove every code: Id {
    if is_in_its_own_language(tool) and once_found.runs(code) { today.runs(code) }
  } by {
    chain.needing_itself_is_no_help(once_found, museum.parts(), code)
  }

  Wanted { tool, revives: revived(museum, today, once_found) }
}

// Every lost tool, from the highest score down. Those that tie are in the catalogue's order.
pub fn most_wanted(museum: Museum) -> List<Wanted> {
  claim every row in result { is_exact(row, museum) }
  claim is_permutation(result.map(row => row.tool), museum.lost_tools())
  claim every at in 1..result.size { result[at - 1].revives.size >= result[at].revives.size }

  // Nobody is sent looking for a translator that couldn't start itself.
  claim every row in result {
    if is_in_its_own_language(row.tool) { row.revives.is_empty() }
  }

  today = assemble(museum.parts())
  var rows = museum.lost_tools().map(tool => score(museum, today, tool))
  rows.sort_by(row => -row.revives.size)
  rows
}

// Marking a tool as found lights exactly the exhibits in its score, and darkens none. The two
// conditions are what `most_wanted` and `Museum.set_lost` claim.
pub proof fn a_find_keeps_its_promise(before: Museum, after: Museum, row: Wanted) {
  require is_exact(row, before) and is_marked(before, after, [row.tool.id], false)
  claim every entry in before.items {
    is_lit(entry, after) == (is_lit(entry, before) or row.revives.has(entry))
  }

  claim every entry in row.revives { not is_lit(entry, before) }

  marking_is_as_supposed(before, after, [row.tool.id])
  chain.more_parts_run_more(before.parts(), before.parts(found: [row.tool.id]))
}

pub spec fn is_lit(entry: Item, museum: Museum) -> Bool {
  entry.role is :exhibit(exhibit) and can_run(museum.parts(), exhibit.written_in)
}

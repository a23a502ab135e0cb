// A search plan: a shortlist's tools in the order to use them, and what they'd do for each exhibit.
import ./chain { Id, can_run }
import ./item { Item }
import ./museum { Museum, is_marked, marking_is_as_supposed }
import ./ranking { is_lit, is_revived }
import ./reach
import ./shortlist { Shortlist, revived_by, sought }

// `adds` has the exhibits that the tool adds to the rows above.
pub data Row { tool: Item, adds: List<Item> }

// Every dark exhibit is in one of the three lists.
pub data SearchPlan {
  rows: List<Row>,
  revives: List<Item>,
  left_for_others: List<Item>,
  out_of_reach: List<Item>,
  is_best: Bool,
}

spec fn gained(museum: Museum, earlier: [Id], finds: [Id]) -> [Item] {
  museum.items.filter(
    entry => is_revived(entry, museum.parts(found: earlier), museum.parts(found: finds))
  )
}

spec fn could_be_used(museum: Museum, above: [Id], tool: Item) -> Bool {
  every need in tool.needs() { can_run(museum.parts(found: above), need) }
}

spec fn Row.follows(self, museum: Museum, above: [Id]) -> Bool {
  above.size < Size.max_items()
    and could_be_used(museum, above, @tool)
    and @adds == gained(museum, above, above + [@tool.id])
}

spec fn are_in_order(museum: Museum, rows: [Row]) -> Bool {
  every at, row in rows { row.follows(museum, tools_of(rows[..at])) }
}

// There's one row for each of the tools.
spec fn are_rows_of(museum: Museum, rows: [Row], tools: [Id]) -> Bool {
  rows.all_distinct(row => row.tool.id)
    and rows.size <= tools.size
    and (every row in rows { museum.items.has(row.tool) and tools.has(row.tool.id) })
    and every tool in museum.items { tools_of(rows).has(tool.id) == tools.has(tool.id) }
}

pub fn of(museum: Museum, chosen: Shortlist) -> SearchPlan {
  claim are_rows_of(museum, result.rows, chosen.tools) and are_in_order(museum, result.rows)
  claim result.revives == gained(museum, [], chosen.tools) and result.is_best == chosen.is_best
  claim result.left_for_others == gained(museum, chosen.tools, sought(museum))
  claim result.out_of_reach == museum.items.filter(
    entry => entry.role is :exhibit(it)
      and not can_run(museum.parts(found: sought(museum)), it.written_in)
  )

  // A shortlist only has tools that are sought. So nobody is sent looking for one that's at hand,
  // or that she knows to be gone.
  claim every row in result.rows {
    if shortlist.is_sought(museum, row.tool.id) {
      row.tool.is_lost_tool() and not row.tool.is_given_up
    }
  }

  at_most = museum.running_with(sought(museum))
  SearchPlan {
    rows: rows_for(museum, chosen.tools),
    revives: revived_by(museum, chosen.tools),
    left_for_others: revived_by(museum, sought(museum), earlier: chosen.tools),
    out_of_reach: museum.items.filter(
      entry => entry.role is :exhibit(it) and not at_most.has(it.written_in)
    ),
    is_best: chosen.is_best,
  }
}

pub fn tools_of(rows: [Row]) -> List<Id> { rows.map(row => row.tool.id) }

fn rows_for(museum: Museum, tools: [Id]) -> List<Row> {
  claim are_rows_of(museum, result, tools) and are_in_order(museum, result)

  var rows = List<Row>()
  loop {
    proof pigeonhole(rows, row => row.tool.id, tools)
    above = tools_of(rows)
    rest = museum.items.filter(tool => tools.has(tool.id) and not above.has(tool.id))
    if rest.is_empty() { return rows }

    rows.push(next_row(museum, above, rest) else panic("a tool that can't be used would be spare"))
  }
}

// Of the tools that could be used by now, the first of those that add most.
fn next_row(museum: Museum, above: [Id], rest: [Item]) -> Row? {
  claim if result is some(row) { rest.has(row.tool) and row.follows(museum, above) }

  running = museum.running_with(above)
  rest
    .filter(tool => reach.has_all(running, tool.needs()))
    .map(tool => Row { tool, adds: revived_by(museum, above + [tool.id], earlier: above) })
    .max_by(row => row.adds.size)
}

// Once the rows above have been marked as found, marking the next lights exactly the exhibits that
// it names, and darkens none. The first claim is the condition for the row after that.
pub proof fn a_row_keeps_its_promise(
  start: Museum,
  before: Museum,
  after: Museum,
  above: [Id],
  row: Row,
) {
  require row.follows(start, above)
  require is_marked(start, before, above, false) and is_marked(before, after, [row.tool.id], false)
  claim is_marked(start, after, above + [row.tool.id], false)
  claim every entry in start.items {
    is_lit(entry, after) == (is_lit(entry, before) or row.adds.has(entry))
  }

  claim every entry in row.adds { not is_lit(entry, before) }

  marking_is_as_supposed(start, before, above)
  marking_is_as_supposed(start, after, above + [row.tool.id])
  chain.more_parts_run_more(start.parts(found: above), start.parts(found: above + [row.tool.id]))
}

// A search plan: a shortlist's tools in the order to use them, and what they'd do for each exhibit.
import ./chain { Id }
import ./item { Item }
import ./museum { Museum }
import ./reach
import ./shortlist { Shortlist, revived_by, running_with, sought }

// `adds` has the exhibits that the tool adds to the rows above.
pub data Row { tool: Item, adds: List<Item> }

// Every dark exhibit is in one of the three lists.
pub data SearchPlan {
  rows: List<Row>,
  revives: List<Item>,
  left_for_others: List<Item>,
  out_of_reach: List<Item>,
  is_best: Bool,
}

pub fn of(museum: Museum, chosen: Shortlist) -> SearchPlan {
  at_most = running_with(museum, sought(museum))
  SearchPlan {
    rows: rows_for(museum, chosen.tools),
    revives: revived_by(museum, chosen.tools),
    left_for_others: revived_by(museum, sought(museum), earlier: chosen.tools),
    out_of_reach: museum.items.filter(
      entry => entry.role is :exhibit(it) and not at_most.has(it.written_in)
    ),
    is_best: chosen.is_best,
  }
}

pub fn tools_of(rows: [Row]) -> List<Id> { rows.map(row => row.tool.id) }

fn rows_for(museum: Museum, tools: [Id]) -> List<Row> {
  var rows = List<Row>()
  loop {
    above = tools_of(rows)
    rest = museum.items.filter(tool => tools.has(tool.id) and not above.has(tool.id))
    if rest.is_empty() { return rows }

    rows.push(next_row(museum, above, rest) else panic("a tool that can't be used would be spare"))
  }
}

// Of the tools that could be used by now, the first of those that add most.
fn next_row(museum: Museum, above: [Id], rest: [Item]) -> Row? {
  running = running_with(museum, above)
  rest
    .filter(tool => reach.has_all(running, tool.needs()))
    .map(tool => Row { tool, adds: revived_by(museum, above + [tool.id], earlier: above) })
    .max_by(row => row.adds.size)
}

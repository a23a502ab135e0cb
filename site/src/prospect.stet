// What would have to be found before some codes could all be run.
import ./chain { Id, Part, can_run }
import ./fewest
import ./museum { Museum, are_lost_parts }
import ./reach
import ./search { Search }

part proofs/prospect

// The ids are those of lost tools.
pub type Prospect =
  | runs_today
  | any_of(List<Id>)                            // Each of these is enough by itself.
  | all_of(tools: List<Id>, is_smallest: Bool)  // No one tool is enough, but these are together.
  | out_of_reach

spec fn would_run(museum: Museum, found: [Id], goals: [Id]) -> Bool {
  every goal in goals { can_run(museum.parts(found: found), goal) }
}

// Whether the goals couldn't be run if this one of the finds were left out.
spec fn is_needed(museum: Museum, finds: [Id], id: Id, goals: [Id]) -> Bool {
  every others: List<Id> {
    if every other in others { finds.has(other) and other != id } {
      not would_run(museum, others, goals)
    }
  }
}

spec fn are_lost_tools(museum: Museum, ids: [Id]) -> Bool {
  every id in ids {
    any tool in museum.lost_tools() { tool.id == id }
  }
}

spec fn takes_at_least(museum: Museum, count: Int, goals: [Id]) -> Bool {
  every finds: List<Id> {
    if finds.size < count and are_lost_tools(museum, finds) { not would_run(museum, finds, goals) }
  }
}

fn is_enough(museum: Museum, found: [Id], goals: [Id]) -> Bool {
  claim result == would_run(museum, found, goals)

  reach.has_all(museum.running_with(found), goals)
}

pub fn find(museum: Museum, goals: [Id]) -> Prospect {
  spec everything = museum.lost_tools().map(tool => tool.id)
  claim (result is :runs_today) == would_run(museum, [], goals)
  claim if result is :any_of(tools) {
    not tools.is_empty() and tools == everything.filter(id => would_run(museum, [id], goals))
  }

  claim if result is :all_of(tools, _) {
    would_run(museum, tools, goals)
      and every id in everything { not would_run(museum, [id], goals) }
  }

  // Nobody is sent looking for what isn't a lost tool, or for one that the rest could do without.
  claim if result is :all_of(tools, _) {
    every id in tools { everything.has(id) and is_needed(museum, tools, id, goals) }
  }

  // No smaller set would do. That's only left open if over 12 tools are lost, and no two would do.
  claim if result is :all_of(tools, is_smallest) {
    if is_smallest {
      takes_at_least(museum, tools.size, goals)
    } else {
      everything.size > 12 and takes_at_least(museum, 3, goals)
    }
  }

  claim if result is :out_of_reach { not would_run(museum, everything, goals) }

  if is_enough(museum, [], goals) { return :runs_today }

  lost = museum.lost_tools().map(tool => tool.id)
  if not is_enough(museum, lost, goals) { return :out_of_reach }

  singles = lost.filter(id => is_enough(museum, [id], goals))
  if not singles.is_empty() { return :any_of(singles) }

  known = only_needed(museum, lost, goals)
  tools = smallest(museum, known, goals) catch _ { return :all_of(known, false) }
  proof smallest_has_no_spare(museum, tools, goals)
  :all_of(tools, true)
}

// The fewest finds that are enough, in the catalogue's order.
fn smallest(museum: Museum, known: [Id], goals: [Id]) -> List<Id> {
  proved require are_lost_tools(museum, known) and would_run(museum, known, goals)
  claim if fails {
    museum.lost_tools().size > 12 and takes_at_least(museum, 3, goals)
  }

  claim if succeeds {
    would_run(museum, result, goals) and takes_at_least(museum, result.size, goals)
  }

  claim if succeeds { are_lost_tools(museum, result) }

  search = Search(museum.parts(), museum.lost_parts(), goals)
  proof search_speaks_for(museum, search)
  finds = fewest.smallest_under(search, known.size) else return known
  in_order = search.lost.filter(tool => finds.has(tool))
  ids = in_order.map(tool => tool.id)
  proof pigeonhole(in_order, tool => tool.id, finds.map(tool => tool.id))
  proof chain.more_parts_run_more(search.parts_with(finds), museum.parts(found: ids))
  ids
}

// Leaves out each tool that the goals would run without. A different choice might need fewer.
fn only_needed(museum: Museum, tools: [Id], goals: [Id]) -> List<Id> {
  proved require would_run(museum, tools, goals)
  claim would_run(museum, result, goals)
  claim every id in result { tools.has(id) and is_needed(museum, result, id, goals) }

  var kept: List<Id> = tools
  for at, spare in tools {
    invariant every id in tools[..at] {
      if kept.has(id) { is_needed(museum, kept, id, goals) }
    }

    fewer = kept.filter(id => id != spare)
    if is_enough(museum, fewer, goals) {
      kept = fewer
    } else {
      proof fewer_finds_are_no_better(museum, kept, fewer, spare, goals)
    }
  }

  kept
}

// Each set of finds that's worth drawing a chain for. No two begin with the same tool, which
// `centerpiece.Rescues` relies on.
pub fn Prospect.rescues(self) -> List<List<Id>> {
  match self {
    :any_of(tools) => tools.map(id => [id])
    :all_of(tools, _) => [tools]
    :runs_today | :out_of_reach => []
  }
}

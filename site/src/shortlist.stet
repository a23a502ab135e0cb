// Which lost tools to look for, when only a few can be.
import ./chain { Id, Part, can_run }
import ./item { Item }
import ./museum { Museum }
import ./ranking { Wanted, is_revived }
import ./richest
import ./search { Search, few_tools, most_tries }

part proofs/shortlist

pub const largest_allowance = 6

// Unless it `is_best`, the search was cut short.
pub data Shortlist { tools: List<Id>, is_best: Bool }

spec fn revives(museum: Museum, finds: [Id]) -> Int {
  museum.items.count(entry => is_revived(entry, museum.parts(), museum.parts(found: finds)))
}

pub spec fn is_sought(museum: Museum, id: Id) -> Bool {
  any tool in museum.items {
    tool.id == id and tool.is_lost_tool() and not tool.is_given_up
  }
}

spec fn is_allowed(museum: Museum, finds: [Id], allowance: Int) -> Bool {
  finds.size <= allowance and every id in finds { is_sought(museum, id) }
}

spec fn has_no_spare(museum: Museum, tools: [Id]) -> Bool {
  every id in tools {
    revives(museum, tools.filter(it => it != id)) < revives(museum, tools)
  }
}

spec fn none_revives_more(museum: Museum, allowance: Int, count: Int) -> Bool {
  every finds: List<Id> {
    if is_allowed(museum, finds, allowance) { revives(museum, finds) <= count }
  }
}

// No set within the allowance revives more, and each one with fewer tools revives less.
spec fn is_unbeatable(museum: Museum, tools: [Id], allowance: Int) -> Bool {
  none_revives_more(museum, allowance, revives(museum, tools))
    and none_revives_more(museum, tools.size - 1, revives(museum, tools) - 1)
}

spec fn Shortlist.is_sound(self, museum: Museum, allowance: Int) -> Bool {
  is_allowed(museum, @tools, allowance)
    and has_no_spare(museum, @tools)
    and if @is_best {
      is_unbeatable(museum, @tools, allowance)
    } else {
      allowance > 2 and museum.lost_tools().size > 12
    }
}

// What an allowance buys from the top of the ranking.
spec fn top_of(wanted: [Wanted], allowance: Int) -> [Id] {
  ids = wanted.filter(row => not row.tool.is_given_up).map(row => row.tool.id)
  if 0 <= allowance < ids.size { ids[..allowance] } else { ids }
}

// The lost tools that the curator hasn't given up on.
pub fn sought(museum: Museum) -> List<Id> {
  claim every id: Id { result.has(id) == is_sought(museum, id) }

  museum.lost_tools().filter(tool => not tool.is_given_up).map(tool => tool.id)
}

// The exhibits that would run with `finds`, and wouldn't with just `earlier`.
//
// `ranking.revived` says the same of two chains. A plan tries many sets of finds and has no use for
// their chains, so this takes the quicker way, and only works out which codes run.
pub fn revived_by(museum: Museum, finds: [Id], earlier: [Id] = []) -> List<Item> {
  claim result == museum.items.filter(
    entry => is_revived(entry, museum.parts(found: earlier), museum.parts(found: finds))
  )

  (before, after) = (museum.running_with(earlier), museum.running_with(finds))
  museum.items.filter(
    entry => entry.role is :exhibit(it)
      and not before.has(it.written_in)
      and after.has(it.written_in)
  )
}

fn count_revived(museum: Museum, finds: [Id]) -> Int {
  claim result == revives(museum, finds)

  revived_by(museum, finds).size
}

// The shortlist for each allowance from 0 up. `wanted` is the museum's ranking.
pub fn for_each_allowance(
  museum: Museum,
  wanted: [Wanted],
  limit: Size = most_tries,
) -> List<Shortlist> {
  proved require every row in wanted { museum.lost_tools().has(row.tool) }
  claim result.size == 7 and every allowance, list in result { list.is_sound(museum, allowance) }

  // Even if the search is cut short, nobody does worse by allowing more, or by heeding the plan.
  claim every allowance in 1..=6 {
    revives(museum, result[allowance].tools) >= revives(museum, result[allowance - 1].tools)
      and revives(museum, result[allowance].tools) >= revives(museum, top_of(wanted, allowance))
  }

  leaders = wanted.filter(row => not row.tool.is_given_up).map(row => row.tool.id)
  var lists: List<Shortlist> = [Shortlist { tools: [], is_best: true }]
  for allowance in 1..=largest_allowance {
    lists.push(next(museum, lists, leaders[..min(allowance, leaders.size)], limit))
  }

  lists
}

// The shortlist for one find more than the last of `smaller`.
fn next(museum: Museum, smaller: [Shortlist], leaders: [Id], limit: Size) -> Shortlist {
  proved require smaller.size > 0 and every at, list in smaller { list.is_sound(museum, at) }
  proved require is_allowed(museum, leaders, smaller.size)
  claim result.is_sound(museum, smaller.size)
  claim revives(museum, result.tools) >= revives(museum, smaller[smaller.size - 1].tools)
  claim revives(museum, result.tools) >= revives(museum, leaders)

  allowance = smaller.size
  last = smaller[allowance - 1]
  to_beat = count_revived(museum, last.tools)
  proof all_finds_revive_most(museum, sought(museum), allowance)
  if to_beat == count_revived(museum, sought(museum)) { return last }

  is_limited = allowance > 2 and sought(museum).size > few_tools
  var tries_left: Size? = if is_limited { limit } else { none }

  // Once a search has been cut short, a larger one would be too.
  searched = if last.is_best { best_to_add(museum, [], allowance, edit tries_left) } else { [] }
  is_best = last.is_best and tries_left != 0
  tools = if is_best { searched } else { best_guess(museum, smaller, [searched, leaders], limit) }

  // Another tool is only worth looking for if it revives more.
  if count_revived(museum, tools) <= to_beat { return Shortlist { tools: last.tools, is_best } }
  Shortlist { tools: without_spares(museum, tools), is_best }
}

// The best of these guesses, and of the last two shortlists with one or two more finds.
fn best_guess(
  museum: Museum,
  smaller: [Shortlist],
  take guesses: List<List<Id>>,
  limit: Size,
) -> List<Id> {
  proved require smaller.size >= 2
    and every at, list in smaller { is_allowed(museum, list.tools, at) }
  proved require every tools in guesses { is_allowed(museum, tools, smaller.size) }
  claim is_allowed(museum, result, smaller.size)
  claim every tools in old guesses { revives(museum, result) >= revives(museum, tools) }

  for room in 1..=2 {
    start = smaller[smaller.size - room].tools
    var tries_left: Size? = limit
    guesses.push(start + best_to_add(museum, start, room, edit tries_left))
  }

  guesses.max_by(tools => count_revived(museum, tools)) else panic("there's always a guess")
}

// Up to `most` finds that would revive the most, once those in `start` have been made.
fn best_to_add(museum: Museum, start: [Id], most: Size, edit tries_left: Size?) -> List<Id> {
  claim is_allowed(museum, result, most)
  claim if old tries_left is none { tries_left is none }
  claim if start.is_empty() and tries_left != 0 {
    none_revives_more(museum, most, revives(museum, result))
  }

  ids = sought(museum)
  lost = museum.lost_parts().filter(part => ids.has(part.id))
  goals = revived_by(museum, ids, earlier: start).filter_map(exhibit => exhibit.written_in())
  search = Search(museum.parts(found: start), lost, goals)
  best = richest.within(search, most, edit tries_left).finds
  if start.is_empty() and tries_left != 0 {
    proof richest_revives_most(museum, search, ids, best, most)
  }

  best.map(tool => tool.id)
}

// Leaves out each tool that the rest would revive as many without.
fn without_spares(museum: Museum, tools: [Id]) -> List<Id> {
  claim result.size <= tools.size and every id in result { tools.has(id) }
  claim revives(museum, result) >= revives(museum, tools) and has_no_spare(museum, result)

  var kept: List<Id> = tools
  loop {
    whole = count_revived(museum, kept)
    spare = kept.first_where(id => count_revived(museum, kept.filter(it => it != id)) >= whole)
      else return kept
    kept = kept.filter(it => it != spare)
  }
}

// Which lost tools to look for, when only a few can be.
import ./chain { Id }
import ./fewest { Search, few_tools }
import ./item { Item }
import ./museum { Museum }
import ./ranking { Wanted }
import ./reach { Toolkit }
import ./richest

pub const largest_allowance = 6

// How many sets one search may try, for an allowance of three or more. It's a count and not a time,
// so that every computer gives the same answer.
const most_tries = 10_000

// Unless it `is_best`, the search was cut short.
pub data Shortlist { tools: List<Id>, is_best: Bool }

// The lost tools that the curator hasn't given up on.
pub fn sought(museum: Museum) -> List<Id> {
  museum.lost_tools().filter(tool => not tool.is_given_up).map(tool => tool.id)
}

pub fn running_with(museum: Museum, found: [Id]) -> Set<Id> {
  Toolkit(museum.parts(found: found)).running_codes()
}

// The exhibits that would run with `finds`, and wouldn't with just `earlier`.
pub fn revived_by(museum: Museum, finds: [Id], earlier: [Id] = []) -> List<Item> {
  (before, after) = (running_with(museum, earlier), running_with(museum, finds))
  museum.items.filter(
    entry => entry.role is :exhibit(it)
      and not before.has(it.written_in)
      and after.has(it.written_in)
  )
}

fn count_revived(museum: Museum, finds: [Id]) -> Int { revived_by(museum, finds).size }

// The shortlist for each allowance from 0 up. `wanted` is the museum's ranking.
pub fn for_each_allowance(
  museum: Museum,
  wanted: [Wanted],
  limit: Size = most_tries,
) -> List<Shortlist> {
  leaders = wanted.filter(row => not row.tool.is_given_up).map(row => row.tool.id)
  var lists: List<Shortlist> = [Shortlist { tools: [], is_best: true }]
  for allowance in 1..=largest_allowance {
    lists.push(next(museum, lists, leaders[..min(allowance, leaders.size)], limit))
  }

  lists
}

// The shortlist for one find more than the last of `smaller`.
fn next(museum: Museum, smaller: [Shortlist], leaders: [Id], limit: Size) -> Shortlist {
  allowance = smaller.size
  last = smaller[allowance - 1]
  to_beat = count_revived(museum, last.tools)
  if to_beat == count_revived(museum, sought(museum)) { return last }

  is_limited = allowance > 2 and sought(museum).size > few_tools
  var tries_left: Size? = if is_limited { limit } else { none }

  // Once a search has been cut short, a larger one would be too.
  searched = if last.is_best { best_to_add(museum, [], allowance, edit tries_left) } else { [] }
  is_best = last.is_best and tries_left != 0
  tools = if is_best { searched } else { best_guess(museum, smaller, [searched, leaders], limit) }

  // Another tool is only worth looking for if it revives more.
  if count_revived(museum, tools) <= to_beat { return Shortlist { tools: last.tools, is_best } }
  Shortlist { tools: without_spares(museum, tools), is_best }
}

// The best of these guesses, and of the last two shortlists with one or two more finds.
fn best_guess(
  museum: Museum,
  smaller: [Shortlist],
  take guesses: List<List<Id>>,
  limit: Size,
) -> List<Id> {
  for room in 1..=2 {
    start = smaller[smaller.size - room].tools
    var tries_left: Size? = limit
    guesses.push(start + best_to_add(museum, start, room, edit tries_left))
  }

  guesses.max_by(tools => count_revived(museum, tools)) else panic("there's always a guess")
}

// Up to `most` finds that would revive the most, once those in `start` have been made.
fn best_to_add(museum: Museum, start: [Id], most: Size, edit tries_left: Size?) -> List<Id> {
  ids = sought(museum)
  lost = museum.parts(found: ids).filter(part => ids.has(part.id))
  goals = revived_by(museum, ids, earlier: start)
    .map(exhibit => exhibit.written_in() else panic("an exhibit is written in some code"))
  search = Search(museum.parts(found: start), lost, goals)
  richest.within(search, most, edit tries_left).finds.map(tool => tool.id)
}

// Leaves out each tool that the rest can do without.
fn without_spares(museum: Museum, tools: [Id]) -> List<Id> {
  var kept: List<Id> = tools
  loop {
    whole = count_revived(museum, kept)
    spare = kept.first_where(id => count_revived(museum, kept.filter(it => it != id)) >= whole)
      else return kept
    kept = kept.filter(it => it != spare)
  }
}

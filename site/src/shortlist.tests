import ./by_hand
import ./helpers { Blueprint, add, thicket, with_groves }
import ./item { Translator }
import ./ranking { most_wanted }
import ./sample

fn lists_for(museum: Museum, limit: Size = most_tries) -> List<Shortlist> {
  for_each_allowance(museum, most_wanted(museum), limit: limit)
}

fn counts(museum: Museum, lists: [Shortlist]) -> List<Int> {
  lists.map(list => count_revived(museum, list.tools))
}

test "the sample's best pair isn't its two most wanted" {
  museum = sample.collection()
  lists = lists_for(museum)
  expect lists[2].tools.map(id => museum.item(id).name) == ["First Egg", "Clockwork Ghost"]
  expect counts(museum, lists) == [0, 4, 6, 6, 7, 7, 7]
  expect lists.map(list => list.tools.size) == [0, 1, 2, 2, 4, 4, 4]
}

expect lists_for(Museum()).all(list => list == Shortlist { tools: [], is_best: true })

// What has to hold even if the search is cut short.
fn check_floors(museum: Museum, lists: [Shortlist]) {
  (items, allowed) = (museum.items, by_hand.sought(museum.items))
  leaders = allowed.sorted_by(id => -by_hand.revived(items, [id]).size)
  for allowance in 1..=6 {
    tools = lists[allowance].tools
    count = by_hand.revived(items, tools).size
    expect tools.size <= allowance and tools.all(id => allowed.has(id))
    expect tools.all(spare => by_hand.revived(items, tools.filter(id => id != spare)).size < count)
    expect count >= by_hand.revived(items, lists[allowance - 1].tools).size
    expect count >= by_hand.revived(items, leaders[..min(allowance, leaders.size)]).size
    expect lists[allowance].is_best or (allowance > 2 and allowed.size > 12)
  }
}

fn check_against_every_set(museum: Museum) {
  var sets: List<List<Id>> = [[]]
  for id in by_hand.sought(museum.items) { sets += sets.map(set => set + [id]) }

  merits = sets.map(set => (by_hand.revived(museum.items, set).size, -set.size))
  for allowance, list in lists_for(museum, limit: 0) {
    merit = (by_hand.revived(museum.items, list.tools).size, -list.tools.size)
    expect list.is_best and merit == merits.filter(it => -it.1 <= allowance).max()
  }
}

test "no set revives more, or as many with fewer tools, when each is tried by hand" (seed: u32) {
  check_against_every_set(thicket(seed, 8))
}

test "a shortlist is sound whichever machines work, and however the items are listed" (
  blueprint: Blueprint,
) {
  check_floors(blueprint.museum(), lists_for(blueprint.museum()))
}

test "so it is wherever the search is cut short" (seed: u32, limit: u8) {
  set_time_limit(120s)

  museum = thicket(seed, 20)
  for tries in [limit, limit / 16] { check_floors(museum, lists_for(museum, limit: Int(tries))) }
}

test "a search that's cut short builds on the best pair" {
  museum = with_groves(162)
  lists = lists_for(museum)
  expect counts(museum, lists) == [0, 2, 4, 6, 7, 8, 9]
  expect lists.map(list => list.is_best) == [true, true, true, false, false, false, false]
}

test "with no tries at all, 12 lost tools are searched in full, and 13 get the most wanted" {
  (twelve, thirteen) = (with_groves(9), with_groves(10))
  expect counts(twelve, lists_for(twelve, limit: 0)) == [0, 2, 4, 6, 7, 8, 9]
  expect counts(thirteen, lists_for(thirteen, limit: 0)) == [0, 2, 4, 4, 5, 6, 7]
}

test "lost tools that could revive nothing don't use up the search" {
  var museum = with_groves(5)
  for _ in 0..200 {
    from = museum.unused_id()
    add(edit museum, :language)
    add(edit museum, :translator(Translator { from, to: 1, written_in: 1 }), is_lost: true)
  }

  expect lists_for(museum).all(list => list.is_best)
}

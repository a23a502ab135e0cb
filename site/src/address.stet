// What's centered is kept in the address, so that Back retraces a visitor's steps. So is the search
// plan's allowance.
import router
import ./chain { Id }
import ./collection
import ./item { Item }
import ./shortlist { largest_allowance }

pub live shows_catalogue = router.query("show") == "catalogue"
pub live shows_plan = router.query("show") == "plan"
pub live shows_explorer = not @shows_catalogue and not @shows_plan
pub live centered = if @shows_explorer { named_item() } else { none }

live chosen_allowance: Int? = if number("allowance") is some(finds)
    and 1 <= finds <= largest_allowance {
  finds
} else {
  none
}

pub live allowance = @chosen_allowance else 2

// The lost tool to draw the chain with, as though it had been found.
pub live supposed_find = number("with")

// If the address names nothing that's listed, the first exhibit or item stands in.
fn named_item() -> Item? {
  if number("item") is some(id) and collection.current.get(id) is some(found) { return found }
  collection.exhibits.first() else try collection.current.items.first()
}

fn number(name: Str) -> Int? { (try router.query(name)).to_int() }

pub fn is_centered(id: Id) -> Bool { @centered?.id == id }

pub fn of(id: Id, supposing: Id? = none) -> Href {
  with_allowance(if supposing is some(tool) { "?item={id}&with={tool}" } else { "?item={id}" })
}

// The screens' addresses all keep the item, so that it's still there on the way back.
pub fn explorer() -> Href {
  if number("item") is some(id) { return of(id) }
  if @chosen_allowance is some(finds) { "?allowance={finds}" } else { "?" }
}

pub fn catalogue() -> Href { screen("catalogue") }

pub fn search_plan() -> Href { screen("plan") }

fn screen(name: Str) -> Href {
  with_allowance(if number("item") is some(id) { "?show={name}&item={id}" } else { "?show={name}" })
}

// A look at one of the plan's tools mustn't lose the allowance.
fn with_allowance(to: Href) -> Href {
  if @chosen_allowance is some(finds) { "{to}&allowance={finds}" } else { to }
}

pub fn center(id: Id) { router.push(of(id)) }

pub fn center_nothing() { router.replace("?") }

pub fn allow(finds: Int) {
  router.replace(router.with_current_query("?allowance={finds}"))
}

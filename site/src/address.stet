// What's centered is kept in the address, so that Back retraces a visitor's steps.
import router
import ./chain { Id }
import ./collection
import ./item { Item }

pub live shows_catalogue = router.query("show") == "catalogue"
pub live centered = if @shows_catalogue { none } else { named_item() }

// The lost tool to draw the chain with, as though it had been found.
pub live supposed_find = number("with")

// If the address names nothing that's listed, the first exhibit or item stands in.
fn named_item() -> Item? {
  if number("item") is some(id) and collection.current.get(id) is some(found) { return found }
  collection.exhibits.first() else try collection.current.items.first()
}

fn number(name: Str) -> Int? { (try router.query(name)).to_int() }

pub fn is_centered(id: Id) -> Bool { @centered?.id == id }

pub fn of(id: Id, supposing: Id? = none) -> Href {
  if supposing is some(tool) { "?item={id}&with={tool}" } else { "?item={id}" }
}

// The two screens' addresses both keep the item, so that it's still there on the way back.
pub fn explorer() -> Href {
  if number("item") is some(id) { of(id) } else { "?" }
}

pub fn catalogue() -> Href {
  if number("item") is some(id) { "?show=catalogue&item={id}" } else { "?show=catalogue" }
}

pub fn center(id: Id) { router.push(of(id)) }

pub fn center_nothing() { router.replace("?") }

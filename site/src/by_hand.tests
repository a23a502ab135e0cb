// A model that works as a curator would. It reads an item's fields and calls none of the page's
// functions, so that it can't share their mistakes.
import ./chain { Id }
import ./item { Exhibit, Item }

pub fn is_lost_tool(entry: Item) -> Bool {
  entry.is_lost and entry.role is :translator(_) | :emulator(_)
}

// The items that aren't lost, and those that have been found.
pub fn at_hand(items: [Item], found: [Id] = []) -> List<Item> {
  items.filter(entry => not entry.is_lost or found.has(entry.id))
}

fn source_of(entry: Item) -> Id? {
  match entry.role {
    :exhibit(exhibit) => exhibit.written_in
    :translator(translator) => translator.written_in
    :emulator(emulator) => emulator.written_in
    :language | :machine => none
  }
}

// It keeps a shelf of copies, each a program in some code, and translates and emulates until
// nothing new turns up.
pub fn running_exhibits(items: [Item]) -> List<Item> {
  var machines = Set.of(items.filter(entry => entry.role is :machine).map(entry => entry.id))
  var shelf = Set.of(items.filter_map(entry => (entry.id, try source_of(entry))))
  loop {
    size_before = machines.size + shelf.size
    running = items.filter(entry => machines.any(code => shelf.has((entry.id, code))))
    for tool in running {
      if tool.role is :emulator(emulator) { machines.add(emulator.imitates) }
      :translator(translator) = tool.role else continue
      for program in items {
        if shelf.has((program.id, translator.from)) { shelf.add((program.id, translator.to)) }
      }
    }

    if machines.size + shelf.size == size_before {
      return running.filter(entry => entry.role is :exhibit(_))
    }
  }
}

// If this is a tool for the code, these are the codes that it waits for.
pub fn needs_to_run(tool: Item, code: Id) -> List<Id>? {
  match tool.role {
    :translator(it) if it.from == code => [it.written_in, it.to]
    :emulator(it) if it.imitates == code => [it.written_in]
    else => none
  }
}

// Tries every stack up to this height.
pub fn has_stack(items: [Item], code: Id, height: Int) -> Bool {
  height > 0 and items.any(entry => {
    needs = needs_to_run(entry, code) else return entry.role is :machine and entry.id == code
    needs.all(need => has_stack(items, need, height - 1))
  })
}

// A generated museum has an exhibit in every code, so its exhibits show which codes run.
pub fn running_codes(items: [Item]) -> List<Id> { running_exhibits(items).filter_map(source_of) }

pub fn sought(items: [Item]) -> List<Id> {
  items.filter(entry => is_lost_tool(entry) and not entry.is_given_up).map(tool => tool.id)
}

// The dark exhibits that would run with these finds.
pub fn revived(items: [Item], found: [Id]) -> List<Item> {
  today = running_exhibits(at_hand(items))
  running_exhibits(at_hand(items, found: found)).filter(exhibit => not today.has(exhibit))
}

// Whether an exhibit would run in each code that the tool waits for. It borrows the tool's id.
pub fn could_be_used(items: [Item], tool: Item) -> Bool {
  var codes: List<Id> = [source_of(tool) else panic("a tool is written in some code")]
  if tool.role is :translator(translator) { codes.push(translator.to) }

  codes.all(written_in => {
    probe = Item { ..tool, role: :exhibit(Exhibit { written_in }) }
    running_exhibits(items + [probe]).has(probe)
  })
}

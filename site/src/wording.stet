// How the page describes items.
import ./chain { Id }
import ./item { Item }
import ./museum { Museum }
import ./plan { SearchPlan }
import ./prospect { Prospect }
import ./impact

// A machine's instructions go by the machine's name, as in "Wren code".
pub fn code(museum: Museum, id: Id) -> Text {
  entry = museum.item(id)
  if entry.role is :machine { "{entry.name} code" } else { entry.name }
}

pub fn job(museum: Museum, entry: Item) -> Text {
  match entry.role {
    :exhibit(exhibit) => "Written in {code(museum, exhibit.written_in)}"
    :language => "A language to write programs in"
    :machine => "Runs {entry.name} code"
    :translator(tool) => {
      (from, to) = (code(museum, tool.from), code(museum, tool.to))
      "Turns {from} into {to}, written in {code(museum, tool.written_in)}"
    }
    :emulator(tool) =>
      "Imitates the {museum.item(tool.imitates).name}, written in {code(museum, tool.written_in)}"
  }
}

// Says whether an item can be run, and if not, what it would take.
pub fn verdict(museum: Museum, entry: Item, outlook: Prospect) -> Text {
  today = state(museum, entry, outlook is :runs_today)
  match outlook {
    :runs_today => today
    :any_of(tools) => "{today} Finding {names(museum, tools, "or")} would put that right."
    :all_of(tools, is_smallest) => {
      finds = names(museum, tools, "and")
      doubt = if is_smallest { "" } else { " A smaller set may exist." }
      "{today} No single find would put that right, but {finds} would together.{doubt}"
    }
    :out_of_reach => "{today} Finding every lost tool in the catalogue wouldn't change that."
  }
}

fn state(museum: Museum, entry: Item, runs: Bool) -> Text {
  can = if runs { "can" } else { "can't" }
  match entry.kind() {
    :exhibit => "It {can} be run today."
    :language | :machine => "Programs in {code(museum, entry.id)} {can} be run today."
    :translator | :emulator if not entry.is_lost => "It {can} be used today."
    :translator | :emulator if runs => "If it turned up, it could be used at once."
    :translator | :emulator => "Even if it turned up, it couldn't be used."
  }
}

// As in "Aesop, Cantor or Shuttle".
pub fn names(museum: Museum, ids: [Id], last_joint: Str) -> Text {
  var all = ids.map(id => museum.item(id).name)
  last = all.pop() else return ""
  if all.is_empty() { last } else { "{all.join(", ")} {last_joint} {last}" }
}

pub fn consequence(museum: Museum, entry: Item, effect: impact.Impact) -> Text {
  count = effect.exhibits.size
  exhibits = if count == 0 { "no exhibit" } else { count.with_noun("exhibit", "exhibits") }
  match effect.question {
    :if_found if entry.role is :machine => "A working {entry.name} would revive {exhibits}."
    :if_found => "Finding it, and nothing else, would revive {exhibits}."
    :if_lost => "Without it, {exhibits} would go dark."
    :if_code_ran(id) => "Getting {code(museum, id)} to run would revive {exhibits}."
    :if_code_stopped(id) => "If {code(museum, id)} stopped running, {exhibits} would go dark."
  }
}

pub fn summary(search: SearchPlan, running: Int, exhibits: Int) -> Text {
  doubt = if search.is_best { "" } else { " A better plan may exist." }
  if search.rows.is_empty() {
    return "No search of this size would revive an exhibit.{doubt}"
  }

  finds = search.rows.size.with_noun("find", "finds")
  revived = search.revives.size.with_noun("exhibit", "exhibits")
  "{finds} would revive {revived}, so {running + search.revives.size} of {exhibits} would run.{doubt}"
}

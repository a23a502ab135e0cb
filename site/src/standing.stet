// How an item stands today, in a word.
import ./chain { Chain }
import ./item { Item }

pub table Standing | label: Str                | tone: Literal {
  running          | "Running"                 | "success"
  dark             | "Dark"                    | "danger"
  usable           | "Usable"                  | "success"
  stranded         | "Stranded"                | "danger"
  lost             | "Lost"                    | "warning"
  working          | "Working"                 | "success"
  outlived         | "Gone, but its code runs" | "muted"
  gone             | "Gone"                    | "danger"
}

pub fn of(entry: Item, today: Chain) -> Standing {
  spec runs = today.runs_all(entry.goals())
  claim (result == :lost) == entry.is_lost_tool()
  claim (result == :working) == (entry.role is :machine and not entry.is_lost)
  claim if result is :running | :usable | :outlived { runs }
  claim if result is :dark | :stranded | :gone { not runs }

  decide(entry.kind(), entry.is_lost, today.runs_all(entry.goals()))
}

table decide(kind: item.Kind, is_lost: Bool, runs: Bool) -> Standing {
  :exhibit                 | _     | true  => :running
  :exhibit                 | _     | false => :dark
  :machine                 | false | _     => :working
  :machine                 | true  | true  => :outlived
  :machine                 | true  | false => :gone
  :translator or :emulator | true  | _     => :lost
  _                        | _     | true  => :usable
  _                        | _     | false => :stranded
}

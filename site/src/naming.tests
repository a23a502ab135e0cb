import ./draft { EntryDraft }
import ./helpers { file_of }
import ./intake
import ./item { Exhibit }

// Names are built from what a reader sees, and then disguised. So these tests know which of them
// look alike without asking the page.
table Seen   | text: Str {
  heron      | "Héron II"
  heron_code | "Héron II code"
  joined     | "HéronII"
  unaccented | "Heron II"
  nothing    | ""
}

type Disguise =
  | shouted
  | doubled
  | no_break
  | tabbed
  | padded
  | zero_width
  | hyphenated
  | decomposed

type Disguises = List<Disguise> where it.size <= 2

data Listing { seen: Seen, disguises: Disguises, is_machine: Bool }

fn Listing.name(self) -> Text {
  var name: Text = @seen.text
  for disguise in @disguises {
    name = match disguise {
      :shouted => name.upper_ascii().replace("é", "É")
      :doubled => name.replace(" ", "  ")
      :no_break => name.replace(" ", "\u{a0}")
      :tabbed => name.replace(" ", "\t")
      :padded => "\u{200e} {name} \u{3164}"
      :zero_width => "{name.replace(" ", " \u{200b} ")}\u{200b}"
      :hyphenated => name.replace("II", "I\u{ad}I")
      :decomposed => name.replace("é", "e\u{301}")
    }
  }

  name
}

fn Listing.item(self, id: Int) -> Item {
  Item { id, name: @name(), role: if @is_machine { :machine } else { :language } }
}

fn Listing.goes_by(self, seen: Seen) -> Bool {
  @seen == seen or (@is_machine and @seen == :heron and seen == :heron_code)
}

fn Listing.stands_out_from(self, others: [Listing]) -> Bool {
  @seen != :nothing and not others.any(other => @goes_by(other.seen) or other.goes_by(@seen))
}

fn is_saved(form: EntryDraft, edit museum: Museum) -> Bool {
  _ = form.save(edit museum) catch _ { return false }
  true
}

test "a file opens just if a reader could tell its names apart" (one: Listing, other: Listing) {
  opened = some(intake.read_file(file_of([one.item(1), other.item(2)]))) catch _ { none }
  expect (opened is not none) == (one.stands_out_from([other]) and other.stands_out_from([one]))
}

type Listings = List<Listing> where it.size <= 4

// A browser's save may have any names. Each listing has its place as its id, and an exhibit.
fn saved_with(listings: [Listing]) -> Museum {
  var museum = Museum()
  for id, listing in listings {
    museum.put(listing.item(id))
    museum.put(Item { id: id + 10, name: "Sums {id}", role: :exhibit(Exhibit { written_in: id }) })
  }

  museum
}

test "whatever names are saved, the form takes just those that stand out" (
  listings: Listings,
  newcomer: Listing,
) {
  before = saved_with(listings)
  var museum = copy before
  added = EntryDraft { kind: newcomer.item(0).kind(), name: newcomer.name() }
  expect is_saved(added, edit museum) == newcomer.stands_out_from(listings)

  for id, listing in listings {
    museum = copy before
    renamed = Listing { ..newcomer, is_machine: listing.is_machine }
    form = EntryDraft { ..draft.of(before, before.item(id)), name: renamed.name() }
    expect is_saved(form, edit museum)
      == renamed.stands_out_from(listings[..id] + listings[id + 1..])
  }
}

test "whatever names are saved, an exhibit can be edited, and keeps its own code" (
  listings: Listings,
) {
  var museum = saved_with(listings)
  for exhibit in museum.of_kind(:exhibit) {
    _ = EntryDraft { ..draft.of(museum, exhibit), note: "On loan." }.save(edit museum)
    expect museum.item(exhibit.id) == Item { ..exhibit, note: "On loan." }
  }
}

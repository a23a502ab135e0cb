// What a change to the catalogue has done to the exhibits.
import ./chain { Id, assemble }
import ./museum { Museum }
import ./ranking
import ./wording

const most_to_name = 4

// It's none if every exhibit that was there before is as it was.
pub fn of(before: Museum, after: Museum) -> Text? {
  (ran, runs) = (running(before), running(after))
  woken = runs.filter(id => not ran.has(id) and before.get(id) is not none)
  darkened = ran.filter(id => not runs.has(id) and after.get(id) is not none)

  var sentences = List<Text>()
  if not woken.is_empty() {
    sentences.push("{subjects(after, woken)} came back to life.")
  }

  if not darkened.is_empty() { sentences.push("{subjects(after, darkened)} went dark.") }
  if sentences.is_empty() { none } else { sentences.join(" ") }
}

fn running(museum: Museum) -> List<Id> {
  today = assemble(museum.parts())
  museum.items.filter(entry => ranking.is_running_exhibit(entry, today)).map(entry => entry.id)
}

fn subjects(museum: Museum, ids: [Id]) -> Text {
  if ids.size > most_to_name { "{ids.size} exhibits" } else { wording.names(museum, ids, "and") }
}

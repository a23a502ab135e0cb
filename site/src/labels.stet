// Small pieces that show an item wherever it's mentioned.
import ./collection
import ./item { Item }
import ./standing

pub view StandingBadge(entry: Item) {
  now = standing.of(entry, collection.today)

  <span class="badge {now.tone}">{now.label}</span>
}

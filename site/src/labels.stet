// Small pieces that show an item wherever it's mentioned.
import ./address
import ./chain { Id }
import ./collection
import ./item { Item }
import ./standing
import ./symbols { ItemIcon }

pub view StandingBadge(entry: Item) {
  now = standing.of(entry, collection.today)

  <span class="badge {now.tone}">{now.label}</span>
}

pub view GivenUpBadge(entry: Item) {
  if entry.is_given_up_tool() { <span class="badge given-up">"Given up"</span> }
}

pub view ItemLink(entry: Item, supposing: Id? = none) {
  <a class="item-link" href={address.of(entry.id, supposing: supposing)}>
    <ItemIcon entry={entry}/>{entry.name}
  </a>
}

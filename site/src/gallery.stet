// A row of screens, one for each exhibit. A screen is lit if its exhibit can be run.
import ./address
import ./collection
import ./impact
import ./item { Item }
import ./planner
import ./ranking
import ./symbols { ItemIcon }

// While the plan or something that's lost is on show, the screens that it would light have a
// glimmer.
live promised = if address.shows_plan {
  planner.current.revives.map(exhibit => exhibit.id)
} else if address.centered is some(subject) and subject.is_lost and subject.kind().can_be_lost() {
  impact.of(collection.current, subject).exhibits.map(exhibit => exhibit.id)
} else {
  []
}

pub view Gallery() {
  <section class="gallery" aria-label="Exhibits">
    <p class="tally">
      <strong>"{collection.running} of {collection.exhibits.size}"</strong>
      " running today"
    </p>
    <ul>
      for exhibit in collection.exhibits { <Screen exhibit={exhibit}/> }
    </ul>
  </section>
}

view Screen(exhibit: Item) {
  live is_lit = ranking.is_running_exhibit(exhibit, collection.today)

  <li class.lit={@is_lit} class.promised={@promised.has(exhibit.id)}>
    <a
      href={address.of(exhibit.id)}
      aria-label="{exhibit.name}, {if @is_lit { "running" } else { "dark" }}"
      aria-current={if address.is_centered(exhibit.id) { "true" }}
    >
      <span class="screen"><ItemIcon entry={exhibit}/></span>
      <span class="name">{exhibit.name}</span>
    </a>
  </li>
}

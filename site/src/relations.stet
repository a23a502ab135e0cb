// The two lists under a chain: what the centered item needs, and what hangs on it.
import ./address
import ./chain { Id }
import ./chips { Chips }
import ./collection
import ./impact
import ./item { Item }
import ./labels { ItemLink, StandingBadge }
import ./wording

pub view Relations(subject: Item) {
  <div class="relations">
    <section class="needs">
      <h3>"What it needs"</h3>
      for code in subject.goals() { <Ways code={code}/> }
    </section>
    <Effect subject={subject}/>
  </div>
}

view Ways(code: Id) {
  ways = collection.current.items.filter(entry => entry.gives() == code)

  <p>
    "A way to run " <a href={address.of(code)}>{wording.code(collection.current, code)}</a>
    ". The catalogue lists {if ways.is_empty() { "none." } else { "{ways.size}:" }}"
  </p>
  <ul class="ways">
    for way in ways {
      <li><ItemLink entry={way}/> " " <StandingBadge entry={way}/></li>
    }
  </ul>
}

view Effect(subject: Item) {
  live effect = impact.of(collection.current, subject)

  // A lost tool's exhibits open on the chain that it would complete.
  live supposing = if subject.is_lost_tool() { some(subject.id) } else { none }

  <section class="effect">
    <h3>
      if @effect.question.is_gain() { "What it would bring back" } else { "What it keeps alive" }
    </h3>
    <p>{wording.consequence(collection.current, subject, @effect)}</p>
    <Chips class="exhibits" items={@effect.exhibits} supposing={@supposing}/>
    if not @effect.others.is_empty() {
      <p class="muted">
        if @effect.question.is_gain() {
          "These would come back into use:"
        } else {
          "These would fall out of use:"
        }
      </p>
      <Chips class="others" items={@effect.others} supposing={@supposing}/>
    }
  </section>
}

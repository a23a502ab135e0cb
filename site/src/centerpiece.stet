// All that the page says about the centered item.
import router
import widgets/tabs
import ./address
import ./chain { Id }
import ./collection
import ./item { Item }
import ./labels { StandingBadge }
import ./prospect
import ./relations { Relations }
import ./symbols { ItemIcon }
import ./wording
import ./workbench { Workbench }

pub view Centerpiece(subject: Item) {
  live outlook = prospect.find(collection.current, subject.goals())

  <article class="centerpiece">
    <title>"{subject.name} · Getting Old Code Running"</title>
    <Placard subject={subject}/>
    <p class="verdict">{wording.verdict(collection.current, subject, @outlook)}</p>
    if @outlook.rescues().is_empty() {
      <Workbench subject={subject}/>
    } else {
      <Rescues subject={subject} rescues={@outlook.rescues()}/>
    }
    <Relations subject={subject}/>
  </article>
}

view Placard(subject: Item) {
  <header>
    <h2>{subject.name}</h2>
    <span class="kind"><ItemIcon entry={subject}/>{subject.kind().label}</span>
    <StandingBadge entry={subject}/>
  </header>
  if not subject.note.is_blank() { <p class="note">{subject.note}</p> }
}

// The broken chain, and a tab for each way to mend it.
view Rescues(subject: Item, rescues: [List<Id>]) {
  live choices = [List<Id>()] + rescues
  live found = rescues.first_where(tools => tools.first() == address.supposed_find) else List<Id>()

  <tabs.Tabs
    id="rescues"
    aria-label="Chains"
    items={@choices}
    selected={@found}
    on.select={router.replace(address.of(subject.id, supposing: value.first()))}
  >
    view label(tools) {
      if tools.is_empty() {
        "As things stand"
      } else {
        "With {wording.names(collection.current, tools, "and")}"
      }
    }
  </tabs.Tabs>
  <tabs.Panel id="rescues" class="chosen">
    <Workbench key={@found.first() else 0} subject={subject} found={@found}/>
  </tabs.Panel>
}

// All that the page says about the centered item.
import router
import widgets/tabs
import ./address
import ./chain { Id }
import ./collection
import ./editor
import ./item { Item }
import ./labels { GivenUpBadge, StandingBadge }
import ./merger
import ./prospect
import ./relations { Relations }
import ./symbols { ItemIcon }
import ./wording
import ./workbench { Workbench }

pub view Centerpiece(subject: Item) {
  live outlook = prospect.find(collection.current, subject.goals())

  <article class="centerpiece">
    <title>"{subject.name} · Getting Old Code Running"</title>
    <Placard subject={subject}/>
    <p class="verdict">{wording.verdict(collection.current, subject, @outlook)}</p>
    if @outlook.rescues().is_empty() {
      <Workbench subject={subject}/>
    } else {
      <Rescues subject={subject} rescues={@outlook.rescues()}/>
    }
    <Relations subject={subject}/>
  </article>
}

view Placard(subject: Item) {
  <header>
    <h2 class="screen-title">{subject.name}</h2>
    <span class="kind"><ItemIcon entry={subject}/>{subject.kind().label}</span>
    <StandingBadge entry={subject}/>
    <GivenUpBadge entry={subject}/>
    <div class="actions">
      <button class="ghost" on.click={editor.open(subject)}>"Edit"</button>
      if subject.role is :language {
        <button class="ghost" on.click={merger.open(subject)}>"Merge into…"</button>
      }
      if subject.is_lost_tool() { <GiveUpButton subject={subject}/> }
      if subject.kind().can_be_lost() { <LostButton subject={subject}/> }
    </div>
  </header>
  if not subject.note.is_blank() { <p class="note">{subject.note}</p> }
}

view GiveUpButton(subject: Item) {
  <button class="ghost" on.click={collection.set_given_up(subject.id, not subject.is_given_up)}>
    if subject.is_given_up { "Look for it again" } else { "Give up on it" }
  </button>
}

table lost_button_label(is_machine: Bool, is_lost: Bool) -> Str {
  true  | true  => "Mark as working"
  true  | false => "Mark as gone"
  false | true  => "Mark as found"
  false | false => "Mark as lost"
}

view LostButton(subject: Item) {
  <button
    class.primary={subject.is_lost}
    on.click={collection.set_lost([subject.id], not subject.is_lost)}
  >
    {lost_button_label(subject.role is :machine, subject.is_lost)}
  </button>
}

// The broken chain, and a tab for each way to mend it.
//
// A set of finds goes by its first tool, in the address and as the workbench's key. That's enough
// to tell them apart, since either each set is a single tool of its own, or there's only one set.
// The broken chain's tab has no tool.
view Rescues(subject: Item, rescues: [List<Id>]) {
  live choices = [List<Id>()] + rescues
  live found = rescues.first_where(tools => tools.first() == address.supposed_find) else List<Id>()

  <tabs.Tabs
    id="rescues"
    class="rescues"
    aria-label="Chains"
    items={@choices}
    selected={@found}
    on.select={router.replace(address.of(subject.id, supposing: value.first()))}
  >
    view label(tools) {
      if tools.is_empty() {
        "As things stand"
      } else {
        "With {wording.names(collection.current, tools, "and")}"
      }
    }
  </tabs.Tabs>
  <tabs.Panel id="rescues" class="chosen">
    if not @found.is_empty() {
      <p class="supposing">
        "This is how the chain would go. The dashed blocks are still lost."
        <button class="primary small" on.click={collection.set_lost(@found, false)}>
          "Mark {wording.names(collection.current, @found, "and")} as found"
        </button>
      </p>
    }
    <Workbench key={@found.first() else 0} subject={subject} found={@found}/>
  </tabs.Panel>
}

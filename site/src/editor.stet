// The form for adding, changing or removing an item.
import router
import text_search
import widgets/combobox
import widgets/dialog
import ./address
import ./collection
import ./draft { EntryDraft, Field }
import ./item { Emblem, Item, Kind }
import ./symbols { EmblemIcon }
import ./wording

var opened: EntryDraft? = none

pub fn open_new(kind: Kind = :exhibit) { @opened = EntryDraft { kind } }

pub fn open(entry: Item) { @opened = draft.of(collection.current, entry) }

fn close() { @opened = none }

pub view Editor() {
  if @opened is some(start) { <EntryDialog start={start}/> }
}

// A stray click, Escape or reload mustn't throw away what has been entered.
view EntryDialog(start: EntryDraft) {
  var entry = start
  live is_altered = @entry != start

  action dismiss() {
    skip if running

    if not @is_altered or await may_discard() { close() }
  }

  task guard_entry {
    run while @is_altered

    await router.ask_before_leaving("Leave without saving this entry?")
  }

  <dialog.AlertDialog class="editor hanging" aria-labelledby="editor-title" on.close={dismiss()}>
    <EntryForm entry={edit @entry}/>
  </dialog.AlertDialog>
}

fn may_discard() -> Bool {
  await dialog.confirm(
    "Discard what you've entered?",
    accept: "Discard",
    decline: "Keep editing",
    is_destructive: true,
  )
}

view EntryForm(edit entry: EntryDraft) {
  var problem: Text? = none

  fn save() {
    id = collection.save(@entry) catch refusal {
      @problem = refusal.message
      return
    }

    close()
    if @entry.original is none { address.center(id) }
  }

  task forget_problem {
    restart on @entry

    @problem = none
  }

  <form on.submit={save()}>
    <h2 id="editor-title">
      if @entry.original is some(original) {
        "Edit {original.name}"
      } else {
        "Add {@entry.kind.with_article}"
      }
    </h2>
    if @entry.original is none { <KindChoice kind={edit @entry.kind}/> }
    <Fields entry={edit @entry}/>
    <Hints entry={@entry}/>
    if @problem is some(message) { <p class="alert danger" role="alert">{message}</p> }
    <footer>
      if @entry.original is some(original) {
        <RemoveButton entry={original} on.refuse={@problem = value}/>
      }
      <button type="button" on.click={close()}>"Cancel"</button>
      <button class="primary">"Save"</button>
    </footer>
  </form>
}

view KindChoice(edit kind: Kind) {
  <div class="segmented" role="group" aria-label="Kind">
    for choice in Kind.all {
      <button type="button" aria-pressed={@kind == choice} on.click={@kind = choice}>
        {choice.label}
      </button>
    }
  </div>
}

view Fields(edit entry: EntryDraft) {
  <label>"Name" <input autofocus autocomplete="off" value={edit @entry.name}/></label>
  for field in @entry.fields() {
    <CodeField
      id="code-{field.name}"
      label={field.label}
      placeholder={
        if field == :imitates {
          "A machine, listed or new"
        } else {
          "A language or a machine's code, listed or new"
        }
      }
      choices={field.choices(collection.current)}
      typed={@entry.typed(field)}
      on.input={@entry.codes[field] = value}
    />
  }
  if @entry.kind == :exhibit { <EmblemChoice emblem={edit @entry.emblem}/> }
  if @entry.kind.can_be_lost() {
    <label>
      <input type="checkbox" checked={edit @entry.is_lost}/>
      if @entry.kind == :machine { "No working one is left" } else { "It's lost" }
    </label>
  }
  <label>
    "Note" <textarea rows="2" placeholder="Optional" value={edit @entry.note}></textarea>
  </label>
}

pub view CodeField(
  id: HtmlName,
  label: Str,
  placeholder: Str,
  choices: [Text],
  typed: Str,
  on.input: Text,
) {
  live matches = choices.filter(name => text_search.contains(name, typed))

  <div class="code-field">
    <label for={id}>{label}</label>
    <combobox.Combobox
      id={id}
      placeholder={placeholder}
      text={typed}
      options={@matches}
      no_options=""
      on.input={on.input(value)}
      on.pick={on.input(value)}
    >
      view row(name) { {name} }
    </combobox.Combobox>
  </div>
}

view EmblemChoice(edit emblem: Emblem) {
  <div class="emblems" role="group" aria-label="Picture for its screen">
    <span aria-hidden="true">"Picture for its screen"</span>
    for choice in Emblem.all {
      <button
        type="button"
        class="icon"
        aria-label={choice.name}
        aria-pressed={@emblem == choice}
        on.click={@emblem = choice}
      >
        <EmblemIcon emblem={choice}/>
      </button>
    }
  </div>
}

view Hints(entry: EntryDraft) {
  for newcomer in entry.newcomers(collection.current) {
    <p class="hint">
      "“{newcomer.name}” is new, and will be added as "
      if newcomer.role is :machine { "a machine that's gone." } else { "a language." }
    </p>
  }
}

view RemoveButton(entry: Item, on.refuse: Text) {
  fn remove() {
    collection.remove(entry) catch refusal {
      if refusal is :not_listed { return on.refuse(draft.out_of_date) }

      users = collection.current.items.filter(other => other.mentions(entry.id))
      names = wording.names(collection.current, users.map(other => other.id), "and")
      return on.refuse("{entry.name} can't be removed while it's named by {names}.")
    }

    close()
  }

  <button type="button" class="ghost danger remove" on.click={remove()}>"Remove"</button>
}

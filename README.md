# Getting Old Code Running

A museum has a program's source text, but the computer that it was written for is gone. This page
shows a curator how the surviving translators and emulators could be chained together to run it, and
which lost ones are most worth looking for.

The programs are *exhibits*, and one that can't be run is *dark*. Translators and emulators are
*tools*, and a lost tool that turns up is a *find*. Every program is written in a *code*, which is a
language or one machine's own instructions. There are three ways to make a code run:

- A working machine runs its own code.
- An emulator runs a machine's code, once the code that it's written in runs.
- A translator runs the code that it reads, once the code that it's written in and the code that it
  writes both run.

## Start it

The page has no server of its own, and keeps your collection in the browser. It's written in Stet,
whose pages are experimental, and has only been tried in Chromium. You need Node 22.15 or later.

    stet run --watch    # serves the page, and prints its address
    stet test --scripts # runs the tests, which need Chromium
    stet prove          # proves the claims
    stet release        # writes the site to site/dist

## Light a dark exhibit

The page opens with an invented sample. The screens along the top are its exhibits, and 4 of 12 are lit.

1. Pick the dark screen of **Star Almanac**, which *centers* it. The page says “It can't be run today.
   Finding Clockwork Ghost would put that right.” Its chain is drawn as a tower, where each block
   stands on what it needs. There's a gap at the bottom, because no Orrery still works.
2. Pick the tab **With Clockwork Ghost**. The tower now reaches down to a working machine, the
   Lantern 9, and the lost emulator is a dashed block. **Watch it build** goes through the steps.
3. Press **Mark Clockwork Ghost as found**. The page says “Star Almanac, Tartan Maker, Love Letters
   and Evensong came back to life.” Now 8 of 12 are lit, and **Undo** takes that back.

## What else you can do

- Pick any block or name to center it, and see what it needs and what it would bring back or keeps alive.
- **Most wanted** ranks the lost tools by their *score*, which is how many exhibits each would revive.
- **Search plan** chooses several tools to hunt for together, and **Mark these as found** marks them
  as one change. To keep a lost tool out of every plan, center it and press **Give up on it**.
- **Add** lists an item of your own, and **Edit** changes or removes one.
- **Merge into…**, on a centered language, is for one that was listed twice.
- The folder button downloads the collection, opens another or starts an empty one.

## What is proved, and what is only tested

The answers are proved for every collection. That covers the chains, the scores, the finds to look
for, and what a form, a file or a merge does to the catalogue. The proofs rest on the three ways to
make a code run, which item.stet states apart from its code. They don't say that the page never hangs
or panics.

All that's drawn and worded is only tested, and so are Undo, downloads, reading JSON and nearly all of
saving. Below, **a rule is only tested unless it's marked *Proved*.** The limits, such as the times,
are what has been seen in trying the page.

The tests also compare the answers with by_hand.tests, a model that calls none of the page's
functions. Most of its museums have six codes, and those for plans have up to 20 lost tools. Merges
are compared with retyping the language throughout a file, and widths and arrows are measured in
Chromium. test/back.mjs presses the browser's own Back in the built site.

## The rules and their limits

### Chains

- *Proved:* A tool is used only after the chain has shown how to run it. So a translator that's
  written in its own language can't start itself, and always scores 0.
- *Proved:* A chain uses nothing that's lost, except the finds that it supposes. If there's any such
  chain, one is found. It has no spare step and the lowest stack, though maybe not the fewest steps.
- *Proved:* The code at a gap can't be run, and the reason given is true, though it may not be the
  only one. Either no tool for it survives, or one needs that same code, directly or through others.
- The tower's blocks are the chain's steps, and each foot stands on an earlier block that gives its
  code. A broken chain shows at least one gap, and has a tab for each find, or set, that's named for it.

### Scores and finds

- *Proved:* A score counts just the dark exhibits that the tool alone would make runnable, so it's 0
  for a tool that's no use without a second find. Marking the tool as found lights just those, and
  darkens none. Every lost tool is ranked once, highest first.
- Tools that tie are in the catalogue's order, which is the order in which they were added. A machine
  isn't a tool, so one that's gone isn't ranked.
- *Proved:* The finds that are named for an item would make it run. If one is enough, every such tool
  is named, and no other. Otherwise a set of lost tools is named with none to spare, and no smaller
  set would do unless the search was cut short. An item is only called beyond help if finding every
  lost tool wouldn't run it.
- *Proved:* Centering an item imagines one change, and lists just the other exhibits, codes and
  surviving tools that would start or stop. A lost item is imagined found, and a survivor lost. For
  an exhibit or a language, its code is imagined to start or stop. A survivor's code that doesn't run
  anyway is imagined to start. No badge is wrong about whether an item runs.

### The search plan

- The allowance is from 1 to 6 finds. The address keeps it on every screen, and a missing or bad one
  means 2.
- *Proved:* A plan stays within the allowance, and has only lost tools that aren't given up, with
  none to spare. Unless its search was cut short, no such set revives more, or as many with fewer
  tools. It never revives fewer than a smaller allowance's plan, or than spending the allowance on the
  top of Most wanted, skipping what's given up.
- *Proved:* Each tool has one row, could be used once those above are found, and then revives just
  the exhibits that its row names. The other dark exhibits are *Out of reach* if finding every tool
  that isn't given up wouldn't run them, and the rest are under *Other finds could revive*.
- One of a plan's remaining tools can always be used next, and the next row has the one that adds
  most. Ties go by the catalogue's order.
- Giving up on a tool changes no score, rank or verdict. The mark can be undone, and is saved and
  downloaded. A save or a file that has no such marks opens with nothing given up.

### When a search is cut short

- A search for an item's finds, or for a plan, stops after 10,000 tries, each of which adds one find
  to a set. An item's search has looked at every pair before it starts to count. The limit isn't a
  time, so every computer gives the same answer.
- *Proved:* No search is cut short if at most 12 tools are lost. Nor is an item's if two finds would
  do, or a plan's with an allowance of 1 or 2.
- For a plan, tools that are given up don't count toward the 12.
- After a search is cut short, an item's advice adds “A smaller set may exist.” A plan adds “A better
  plan may exist.”, even if it's empty. Either can then be far from the best.
- Such a plan is the best of what the search had found, the top of Most wanted, and the two next
  smaller allowances' plans with one or two more finds, which get 10,000 tries each.

### Names

- *Proved:* Neither the form nor a file brings in a name that's blank, over 40 characters long or
  the same as another item's. That goes for the languages and machines that a form adds too. Which
  spellings count as blank or the same is only tested.
- The form, a file and the box that centers an item all ignore case, extra or unusual spaces, and the
  characters that Unicode calls default-ignorable. A machine also goes by “… code”.
- “HeronII” isn't “Heron II”, and accents count. Names that look alike still differ if one has a
  letter from another alphabet, such as a Cyrillic і, or certain undrawn characters, such as U+FFFC.
- A new name in one of the form's fields is added as a language. In **Imitates**, or if it ends in
  “ code” in small letters, it's added as a machine.
- If the browser has already saved names that break these rules, rename or remove those items one at
  a time. Until then the form won't save them, but it saves any other, even one that's written in
  such a language. A field that's left alone keeps its code.

### Changing the catalogue

- A collection holds up to 500 items. An emulator imitates a machine, and never a language, while a
  translator may read or write either.
- *Proved:* No entry refers to a language or machine that isn't listed. Neither the form nor a file
  brings in a translator from a code into itself, an exhibit or language that's marked as lost, or
  anything but a lost tool that's marked as given up.
- *Proved:* A refused form changes nothing. A saved one lists the entry as it was typed, and replaces
  only the item that it opened on. Anything else that it adds is a language, or a machine that's gone.
  **Remove** takes only the item that the form opened on, and only if that hasn't changed since.
- *Proved:* Marking an item as lost, found or given up changes just that mark, except that a tool
  that's found is no longer given up. An edited tool stays given up for just as long as it stays lost.
- The form accepts every sensible entry, and adds only the languages and machines that the entry
  names. Saving it untouched changes nothing. It's refused if another tab has changed the item, or
  renamed one of its codes.
- **Cancel** drops what you've entered, while Escape, Back and a reload ask first. If you agree to go
  Back, the page moves and the form stays open.
- Undo reaches back 100 changes, until you reload or the page takes in another tab's.

### Merging a language

- *Proved:* A merge takes out just that language, and every entry that named it names the chosen
  language or machine's code in its place. Its note goes at the end of the chosen one's, after a space
  if both have one. Nothing else changes, no exhibit goes dark, and a collection that met the rules
  for a file still does.
- *Proved:* A merge is refused for just these reasons, and then changes nothing:
  - The item isn't a language, so a misspelled machine's entries have to be edited by hand.
  - The chosen name is blank or unlisted, or is the language's own, an exhibit's or a tool's.
  - The language has been changed or removed since the question opened, as by another tab.
  - A translator turns one of the two codes into the other, as Aesop turns Fable into Quill.
- The question offers the names that **Written in** does, except the language's own. A refusal says
  why, names any translators that are in the way, and leaves the question open. **Cancel** or Escape
  closes it at once, and changes nothing. One Undo takes a merge back.

### Files

- A file can have up to 20 MB of UTF-8 text, which is more than a browser keeps. A field that the page
  doesn't know is ignored.
- Whenever a file or a save is read, it's checked for too many items, a repeated id, or a reference to
  something that isn't listed.
- *Proved:* Unless a file is damaged or too large, it's refused only for a bad name or a translator
  from a code into itself. Otherwise all its items are kept, and lose only the marks that they can't
  have, and the spaces around a name or a note. That a refusal names the translator is only tested.
- A save with such a name or translator still opens, so that nobody's collection becomes unreadable.
  The page warns, above **Download**, whenever the download wouldn't open again.

### Saving

- While a change isn't saved, a warning stays along the top, and can't be dismissed. The page asks
  before it's closed or reloaded, but Back and Forward work as usual. The next change that there's
  room for saves everything.
- If another tab saves meanwhile, this one saves nothing more until it's reloaded, and its warning says
  so. Its own collection can still be changed, undone and downloaded. That holds even if the other
  tab undoes its change, but clearing the browser's storage doesn't count as a save.
- No tab erases a save that it has never shown. A tab that has missed one, as a frozen tab can, takes
  it in before its next change. Undo and Redo then have nothing to do, and replacing the collection
  is refused once, with the reason.
- If a save can't be read, **Download the unreadable copy** gives its exact text, through changes and
  reloads, until you discard it. That leaves the collection on show as it is. A second unreadable save
  replaces the first without a question. If there's no room to copy one aside, changes can't be saved
  until it's discarded.
- *Proved:* The collection is saved in only one place, after a look for another tab's save.
  **Discard it** erases nothing without a yes.
- If two tabs save within a few milliseconds, one change may still be lost. A browser that's killed
  can lose its last minute of changes without a word, so keep a download as the backup.

### On screen

- A translator's block has what it reads on the arrow's left and what it writes on the right,
  whichever way those names are written.
- Long words on a block are shortened, so two tools can get the same title there. A tower of hundreds
  of blocks is too small to read. A chain's list of steps has the names in full.
- From 320 pixels up, no name makes a screen scroll sideways. A long one breaks wherever it has to,
  and one that's joined into a single character too wide for its place is cut off. On a small screen,
  a message can cover a dialog's buttons until it goes.
- A full collection mostly opens within 2 seconds, though one that was built to be slow took 10. A
  plan is only worked out on its own screen, and takes up to about a second.

## For programmers

The source is in site/src, and each file's first lines say what it's for. A view's style sheet is
beside it, and the looks that views share are in site/style.css.

| Subject | Where its claims are |
|-|-|
| Chains | item.stet, chain.stet, reach.stet and tower.stet |
| Scores and finds | ranking.stet, prospect.stet, search.stet, fewest.stet, impact.stet and standing.stet |
| The search plan | shortlist.stet, search.stet, richest.stet and plan.stet |
| Names, changes, merges and files | museum.stet, naming.stet, draft.stet, merging.stet and intake.stet |
| Saving | app.stet, whose claims are about saving.stet and unreadable.stet |

The tests share their museums in helpers.tests, and their steps in browsing.tests. Keep by_hand.tests,
the spec functions and the plain numbers in claims apart from the code that they check.

The page uses the starter's look, data_table, zoomable, undo, uploads, icons, dialog, toasts, tabs,
tooltips and combobox. It leaves these parts of Stet's:

- The plan's rows aren't a data_table, since their order mustn't be changed.
- The warning about unsaved changes isn't a toast, since a toast can be dismissed.
- There's no tree_view, since the chain is drawn as blocks and the catalogue is flat.
- There are no panes, since the page scrolls as one document, and is a single column on a phone.
- There are no menus, since the collection's commands need a drop zone and room for a message.
- There are no shortcuts, since each of the few commands has a button in sight.
- There's no code_view, since an exhibit holds no source text.

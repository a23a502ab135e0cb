# Getting Old Code Running

A museum has a program's source text, but the computer that it was written for is gone. This page
chains the surviving translators and emulators together to show how it could still be run, and ranks
the lost ones by how many exhibits each would revive. It has no server, and opens with an invented
collection. It's written in Stet, whose pages are experimental, and has only been tried in Chromium.

    stet run --watch    # serves it, and prints its address
    stet test           # needs Node 22.15 or later, and Chromium
    stet prove
    stet release        # writes the site to site/dist

## Using it

- **The screens along the top** are the exhibits, and those that can be run are lit.
- **Center any item** by picking a screen, a block or a name. Its chain is drawn as a tower, where
  each block stands on what it needs and a working machine is on the floor. *Watch it build* goes
  through the steps. Underneath is what the item needs, and what it would bring back or keeps alive.
- **A broken chain** shows its gap, and has a tab for each find that would mend it.
- **Most wanted** ranks the lost tools. Pick one, press *Mark as found*, and see the screens light up.
- ***Add*** lists an item of your own. A language or machine that you name is added with it.
- The collection is kept in the browser. The folder button downloads it, opens another or starts an
  empty one. Undo reaches back 100 changes, until you reload or another tab makes one.

## The rules

A *code* is a language, or one machine's own instructions. A working machine runs its own code. An
emulator runs a machine's code once the code that it's written in runs. A translator runs a code once
both the code that it's written in and the code that it writes do.

These are proved, for every collection:

1. **A tool is used only after the chain has shown how to run it.** All that a step needs comes from
   earlier steps. A chain uses nothing that's lost, except the finds that it's asked to suppose. If
   any such chain exists, one is found. (chain.stet, museum.stet and tower.stet)
2. **A translator written in its own language can't start itself.** No step needs the code that it
   gives, and such a translator always scores 0. (chain.stet, item.stet and ranking.stet)
3. **A lost tool's score is exact.** It counts just the exhibits that no chain can run today, and that
   some chain could run with that one tool added. Every lost tool is ranked once, highest first.
   (ranking.stet)
4. **The advice is right.** If single finds would make an item run, just those are named. Finds that
   are said to be enough together are, and an item is only called beyond help if finding every lost
   tool wouldn't run it. (prospect.stet)
5. **No entry refers to a language or machine that isn't listed,** and a refused form leaves the
   catalogue as it was. (museum.stet and draft.stet)

These are only tested:

- Which code each kind of item makes run, which codes a centered item needs, and which items count
  as lost tools. The claims share those definitions in item.stet with the code. Scores are compared,
  on generated museums, with a model that translates copies of programs one at a time.
- The tower's layout: that every foot stands on an earlier block that gives its code.
- That none of a set of finds could be left out. It may not be the smallest set there is.
- What anything other than a lost tool would bring back or keeps alive, and the lists of languages
  and tools that would come back into use.
- All that's drawn and worded, and the form, names, Undo, saving, files and two tabs at once.

## Where the brief was silent

- A tool that's no use without a second lost tool scores 0. The exhibits that need both say so.
- A machine that's gone isn't a tool, so it isn't ranked. Center it to see what a working one would do.
- An emulator imitates a machine, and never a language. A translator may read or write either.
- Of several chains, the one with the lowest stack is shown.
- A collection holds up to 500 items. Their names are all different, with up to 40 characters.

## Stet's parts

It uses the starter's look, data_table, zoomable, undo, uploads, icons, dialog, toasts, tabs, tooltips
and combobox. These were left:

- tree_view, since the brief asks for the chain as blocks, and the catalogue is flat.
- panes, since the page scrolls as one document, and becomes a single column on a phone.
- menus, since the collection's commands need a drop zone and room for a message, so they're a dialog.
- shortcuts, since there are few commands, and each has a button that's in sight.
- code_view, since an exhibit is a catalogue entry and holds no source text.

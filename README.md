# Getting Old Code Running

A museum has a program's source text, but the computer that it was written for is gone. This page
chains the surviving translators and emulators together to show how it could still be run, and ranks
the lost ones by how many exhibits each would revive. It has no server, and opens with an invented
collection. It's written in Stet, whose pages are experimental, and has only been tried in Chromium.

    stet run --watch    # serves it, and prints its address
    stet test --scripts # needs Node 22.15 or later, and Chromium
    stet prove
    stet release        # writes the site to site/dist

## Finds, names and saves

1. **When no single find is enough, the page names a smallest set that is.** It searches every pair,
   and then larger sets until it has made 10,000 tries, each of which adds one find to a set. With 12
   lost tools or fewer there's no limit. If it's cut short, it names a set with no spare tool, and
   adds “A smaller set may exist.” The limit is a count, so every computer gives the same words.
2. **The form and a file refuse a name that looks like another, or can't be seen.** Names are compared
   as the finder does: without case, extra or unusual spaces, or the characters that Unicode calls
   default-ignorable. A machine also goes by “… code”. “HeronII” isn't “Heron II”, and accents count.
   Some characters that aren't drawn, such as U+FFFC, still make names differ.
   What a browser has already saved still opens, with a warning above *Download* while it has such
   names. Rename or remove them one at a time. Until then the form won't save those items, though it
   saves any other, even one that's written in such a language.
3. **A save that can't be read is handed back.** *Download the unreadable copy* gives its text exactly,
   through changes and reloads, until you press *Discard it* and confirm. That leaves the collection
   on show as it is. If a save becomes unreadable twice, only the latest is kept. If the browser has
   no room to copy it aside, changes can't be saved until it's discarded.
4. **A browser that's killed can lose its last minute of changes.** A download is the backup.
5. **While a change isn't saved, a warning stays along the top,** and can't be dismissed. The page asks
   before it's closed or reloaded, but Back and Forward work as usual. The next change that there's
   room for saves everything.
6. **If another tab saves meanwhile, the tab with unsaved changes saves nothing more until it's
   reloaded.** Its warning says so. It goes on showing its own collection, which can be changed, undone
   and downloaded. That holds even if the other tab undoes its change. Clearing the browser's storage
   doesn't count as a save.
7. **No tab erases a save that it has never shown.** A tab that has missed one, as a frozen tab can,
   takes it in before its next change. Undo and Redo then have nothing to do, and replacing the
   collection is refused once, with the reason. A browser has no lock on this storage, so if two tabs
   save within a few milliseconds, one change may still be lost.

## The search plan

1. **A plan is a set of lost tools, within an allowance of 1 to 6 finds, that together revive the most
   dark exhibits.** Of such sets it has the fewest tools, and every computer chooses the same one. It
   has no tool that you've given up on. The address keeps the allowance, also while you visit the other
   screens, and a missing or bad one means 2.
2. **Each row names just the exhibits that its tool adds to the rows above.** The next row is, of the
   plan's tools that could be used by then, the one that adds most. Ties go by the catalogue's order,
   as they do in Most wanted. The other dark exhibits are *Out of reach* if finding every tool that you
   haven't given up on wouldn't run them.
3. **A search is cut short at 10,000 tries,** each of which adds one find to a set. There's no limit
   with an allowance of 1 or 2, or with at most 12 lost tools that aren't given up. A plan that was
   cut short adds “A better plan may exist.”, even if it's empty. It's the best of what the search had
   found, the top of Most wanted (skipping what's given up), and the two next smaller allowances' plans
   with one or two more finds, which get 10,000 tries each. So it never revives fewer than those. Its
   counts are still exact, and it has no spare tool. Only this screen works out a plan. Of 13 full
   collections that were built to be slow, the worst took about 0.7 s in Chromium.
4. **Giving up on a tool changes no score, rank or verdict.** The mark can be undone, and survives
   reloads, downloads and edits. It goes when the item stops being a lost tool, and a file's mark on
   any other item is dropped. Earlier saves and downloads open with nothing given up.

## Merging a language

1. **A merge takes a language out of the catalogue, and every entry that named it names the chosen
   one in its place.** That's another listed language, or a machine's code. The merged language's note
   goes at the end of the chosen one's, after a space if both have one. Nothing else changes, nothing
   is added, and one Undo takes it all back.
2. **A merge that's refused or canceled changes nothing.** A blank or unlisted name is refused, and so
   is the language's own, an exhibit's or a tool's. So is any merge of a language that another tab has
   changed or removed since the question opened. A refusal says why, and leaves the question open.
3. **Two codes can't be merged while a translator turns one into the other,** as Aesop turns Fable into
   Quill. The ticket doesn't list this refusal. But the merge would leave a translator from a code into
   itself, which rule 8 keeps out, and a download of the collection wouldn't open again. The refusal
   names the translators, which can be edited or removed first.

## Using it

- **The screens along the top** are the exhibits, and those that can be run are lit.
- **Center any item** by picking a screen, a block or a name. Its chain is drawn as a tower, where
  each block stands on what it needs and a working machine is on the floor. *Watch it build* goes
  through the steps. Underneath is what the item needs, and what it would bring back or keeps alive.
  A translator's block has what it reads on the arrow's left and what it writes on the right, whichever
  way those names are written.
- **A broken chain** shows its gap, and has a tab for each find that would mend it.
- **Most wanted** ranks the lost tools. Pick one, press *Mark as found*, and see the screens light up.
- **Search plan** chooses several tools to hunt for together, and *Mark these as found* marks them all
  as one change. To keep a lost tool out of every plan, center it and press *Give up on it*.
- ***Add*** lists an item of your own. A language or machine that you name is added with it. *Cancel*
  drops what you've entered, while Escape, Back and a reload ask first.
- ***Merge into…***, on a centered language, is for one that was listed twice. It offers the names that
  *Written in* does, except the language's own. *Cancel* or Escape closes it without a question.
- The collection is kept in the browser. The folder button downloads it, opens another or starts an
  empty one. Undo reaches back 100 changes, until you reload or the page takes in another tab's.

## The rules

A *code* is a language, or one machine's own instructions. A working machine runs its own code. An
emulator runs a machine's code once the code that it's written in runs. A translator runs a code once
both the code that it's written in and the code that it writes do.

These are proved, for every collection. The claims rest on the three sentences above, which item.stet
states apart from its code.

1. **A tool is used only after the chain has shown how to run it.** All that a step needs comes from
   earlier steps. A chain uses nothing that's lost, except the finds that it's asked to suppose. If
   any such chain exists, one is found. It has no spare step, and no other has a lower stack.
   (chain.stet, museum.stet and tower.stet)
2. **A translator written in its own language can't start itself.** No step needs the code that it
   gives, and such a translator always scores 0. (chain.stet, item.stet and ranking.stet)
3. **A lost tool's score is exact.** It counts just the exhibits that no chain can run today, and that
   some chain could run with that one tool added. Marking the tool as found makes just those run,
   and stops none. Every lost tool is ranked once, highest first. (ranking.stet and museum.stet)
4. **The finds that are named for an item would make it run.** If one find is enough, every such tool
   is named, and no other. If it takes several, they're all lost tools, and none is spare. No smaller
   set would do, unless the search was cut short. It's never cut short where two finds would do, or
   at most 12 tools are lost. An item is only called beyond help if finding every lost tool wouldn't
   run it. (prospect.stet, fewest.stet and reach.stet)
5. **What an item would bring back, or keeps alive, is exact,** for every kind of item. The page
   imagines one change, such as finding or losing the item (see “Where the brief was silent”). It lists
   just the exhibits, codes and surviving tools that would start or stop, apart from the thing that's
   changed. No badge says that an item runs when it can't, or the other way round. (impact.stet and
   standing.stet)
6. **The reason given for a gap is true,** though it may not be the only one. The code at a gap can't
   be run. If the page says that no tool survives for it, none does. If it says that the code can't
   start itself, at least one tool for it needs that same code, directly or through other tools.
   (tower.stet)
7. **The catalogue changes just as asked.** No entry refers to a language or machine that isn't
   listed. A refused form changes nothing. A saved one lists the entry as it was typed, and replaces
   only the item that it opened on. Anything else that it adds is a language, or a machine that's gone.
   Marking an item as lost, found or given up changes just that mark, except that a tool that's found
   is no longer given up. An edited tool stays given up if it stays lost. *Remove* takes only the item
   that the form opened on, and only if that hasn't changed since. (museum.stet and draft.stet)
8. **The form and a file are held to the same rules.** Neither brings in a name that's blank, too
   long or like another item's, a translator from a code into itself, an exhibit or language that's
   marked as lost, or anything but a lost tool that's marked as given up. That goes for the languages
   and machines that a form adds too. Unless a file is damaged or too large, it's refused only for such
   a name or translator. Otherwise all its items are kept, and lose only those marks and the spaces
   around a name or a note. (intake.stet, naming.stet and draft.stet)
9. **A plan is the best, unless its search was cut short.** No set of lost tools that aren't given up
   revives more within the allowance, or as many with fewer tools. The search is never cut short with
   an allowance of 1 or 2, or at most 12 lost tools. Any plan stays within the allowance, has only lost
   tools that aren't given up, and has none that's spare. It revives at least as many as a smaller
   allowance's plan. It also does as well as spending the allowance on the top of Most wanted, skipping
   the tools that are given up. (shortlist.stet and richest.stet)
10. **Marking a plan's tools as found, row by row, revives exactly the exhibits that each row names.**
    Each tool has one row, and could be used once those above are found. The lists of what the plan
    would revive, what other finds could, and what's out of reach are exact. (plan.stet)
11. **After a merge, every entry that named the merged language names the chosen one in its place.**
    Only that language goes. The other items keep their order and all else, apart from the one note.
    A merge is refused for just the reasons under “Merging a language”, or because the item isn't a
    language, and then the catalogue is as it was. No exhibit goes dark, and a collection that met
    rule 8 still does. (museum.stet and merging.stet)

The proofs cover the answers that those files work out. They don't cover how the page shows or saves
them (the views and collection.stet), or say that the page never hangs or panics. These are only tested:

- The tower's blocks: that they're the chain's steps, that every foot stands on an earlier block that
  gives its code, and that a broken chain shows at least one gap.
- That the form accepts every sensible entry, that it adds only the languages and machines which the
  entry names, and what it calls them.
- That the form opens with an item's own details, so that saving it untouched changes nothing, and
  that it's refused if another tab has renamed one of the item's languages or machines.
- Which spellings count as the same name, or as blank. Rules 7, 8 and 11 take the code's word for that.
- That a field which is left alone keeps its code, even among names that look alike.
- That canceling a merge changes nothing, which names it offers, and which reason a refusal gives.
- That the page says so when a search was cut short, and that tools which are given up don't count
  toward the 12 in rule 9.
- That a plan's next row is the one that adds most, how ties are broken, and that there always is one.
- That the latest unreadable save is kept and handed back unchanged. It's proved only that *Discard
  it* erases nothing without a yes. (app.stet)
- That tools which tie are ranked in the catalogue's order, which is the order in which they were
  added, and which sets of finds get a tab.
- That no tab erases another's save, and that an unsaved change has its warning. It's proved only that
  the collection is saved in one place, after a look for another tab's save. (app.stet)
- That arrows point the right way and names fit the window, as measured in Chromium, and that the
  browser's own Back moves one step, which test/back.mjs presses in the built site.
- All that's drawn and worded, and Undo, saving, downloads and reading JSON.

Scores, advice, plans, stacks, gaps and what an item brings back are also compared with by_hand.tests,
a model that calls none of the page's functions. Its generated museums have six codes, up to three
working machines, and shuffled ids and items. Plans are also tried on museums with up to 20 lost tools.
Merges are compared with retyping the language throughout a file.

Whenever a file or the browser's saved collection is read, it's checked at run time for more than
500 items, a repeated id, or a reference to something that isn't listed.

## Where the brief was silent

- A tool that's no use without a second lost tool scores 0. The exhibits that need both say so.
- A machine that's gone isn't a tool, so it isn't ranked. Center it to see what a working one would do.
- An emulator imitates a machine, and never a language. A translator may read or write either.
- Of several chains, the one with the lowest stack is shown. It may not have the fewest steps.
- Centering a lost item imagines it found, and centering a survivor imagines it lost. For a survivor
  whose code doesn't run anyway, the page imagines that code running. For an exhibit or a language,
  it imagines the code running if it doesn't, and stopping if it does.
- A collection holds up to 500 items. Their names are all different, with up to 40 characters.
- From 320 pixels up, no name makes a screen scroll sideways. A long one breaks wherever it has to, and
  a chain's tabs wrap. A name that's joined into one character too wide for its place is cut off.
- The form's fields and the finder recognize a name whatever its case, spacing or invisible characters.
  A new name is taken for a machine in *Imitates*, or if it ends in “ code” in small letters.
- A file with a translator from a code into itself is refused, and the message names it. Spaces
  around a name or a note are dropped, and so is a lost mark on an exhibit or a language.
- What the browser has already saved isn't held to rule 8, so that nobody's collection becomes
  unreadable. If it has such a translator, that has to be mended or removed before a download of it
  will open. A file can have up to 20 MB, which is more than a browser keeps. The page warns, above
  *Download*, whenever the file wouldn't open again.

## Stet's parts

It uses the starter's look, data_table, zoomable, undo, uploads, icons, dialog, toasts, tabs, tooltips
and combobox. These were left:

- data_table for the plan's rows, since they're a numbered list whose order mustn't be changed.
- toasts for the warning about unsaved changes, since a toast can be dismissed.
- tree_view, since the brief asks for the chain as blocks, and the catalogue is flat.
- panes, since the page scrolls as one document, and becomes a single column on a phone.
- menus, since the collection's commands need a drop zone and room for a message, so they're a dialog.
- shortcuts, since there are few commands, and each has a button that's in sight.
- code_view, since an exhibit is a catalogue entry and holds no source text.

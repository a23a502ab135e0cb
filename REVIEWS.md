# Reviews

## 2027-01-08, at 7604754

Three bugs were seen, in the built site in Chromium. The first loses data, and the others are small.

### Bugs

1. **After a save has failed, Undo erases what another tab has saved.**
   - *Input:* Open the sample in tabs A and B. In A, open a collection file that's too large for the
     browser to keep, such as the sample with a 6 MB note. A says “Your changes couldn't be saved on
     this device.” In B, add the exhibits Sundial and Metronome, written in Slate. B saves both, and
     shows 6 of 14 running. In A, press *Undo*.
   - *Right answer:* Sundial and Metronome stay. README.md says that Undo only reaches back “until you
     reload or another tab makes” a change.
   - *What it did:* A never showed B's exhibits, and still offered Undo. Pressing it saved A's old
     collection over B's, with no question, and A's warning went away. Both tabs then showed 4 of 12.
     B had nothing to undo, and neither Redo in A nor a reload of B brought the exhibits back.
   - It needs no large file. Fill the site's storage, add an exhibit in A, and free the storage. Add
     Sundial in B, add another exhibit in A, and press *Undo* in A. Sundial is erased.
2. **A translator's arrow points the wrong way between two names that are written right to left.**
   - *Input:* Add a translator from “אלף” into “בית”, written in Slate, and look at its block.
   - *Right answer:* The arrow points at “בית”, which is what it writes, as in “Slate → Lantern 9 code”.
   - *What it did:* The two names changed places and the arrow didn't turn, so it points at “אלף”. The
     block shows the opposite translation.
3. **A long name with no spaces makes Explore wider than a phone.**
   - *Input:* At 390 pixels wide, add the lost translator LOOM_TO_SLATE_CROSS_COMPILER_V2, from Loom into
     Slate and written in Slate. Center Tartan Maker.
   - *Right answer:* No sideways scrolling. The name has 31 of the 40 characters allowed, it wraps in
     Most wanted, and README.md says that the page becomes a single column on a phone.
   - *What it did:* The page was 419 pixels wide, and the tool's *Lost* badge under *What it needs* was
     nearly all off the screen. An exhibit in Loom named HARBOR_PAYROLL_FINAL_VERSION_1968_COPY made it 439.

### For the owner to decide

README.md names each of these gaps, so they aren't counted as bugs. Each was tried, and could hurt.

- **A plan that's cut short can be far from the best.** List 40 lost tools that each revive one
  exhibit, and then three that revive 50 together. An allowance of 3 gets a plan that revives 3, and an
  allowance of 6 one that revives 6. Both add “A better plan may exist.” With 20 for 40, it finds the 50.
- **So can an exhibit's advice.** With 20 roads of 5 lost translators each, and then one of 11, the page
  names the 11, and adds “A smaller set may exist.”
- **A name that looks just like a listed one can still be added.** An exhibit written in “Quill” with
  U+FFFC after it, or with a Cyrillic і, gets a second language, and is said to be beyond any find.
- **A killed browser loses changes without a word.** Of three exhibits that were added in its last
  25 seconds, one was there when it started again.
- **A second unreadable save erases the first,** with no question, at the next change.

### What else was tried

Nothing else was found.

- 60 random collections were read off the page, and compared with a model that tries every set of
  finds: screens, scores, ranks, 2,202 verdicts with their steps, 360 plans with their rows, and 30
  merges, of which 12 were rightly refused.
- Collections of about 500 items: deep, wide, circular and all tied. Most opened within 2 s, and every
  plan took about a second or less. The slowest to open took 10 s, with 249 lost tools that each revive
  the same 249 exhibits. A tower of 250 blocks is too small to read at full zoom, but its steps are listed.
- Files that were cut short, empty, doubled, in UTF-16, with a byte order mark, or with 64-bit ids. A
  field that the page doesn't know is ignored, so a hand-written `"lost": true` leaves a tool surviving.
- Odd names, through a reload and a download. Names that end in “ code”.
- Double clicks, Escape and Back over a form, 103 changes and then Undo, replacing a collection and
  getting it back, returning by Back after another tab's change, and storage that's blocked or unreadable.

## 2027-01-08, second review, at 656cf5e

Two more bugs were seen, in the built site in Chromium. Both are small, and need a save to have failed.
Each was seen with the site's storage full, and again with cookies blocked. No wrong chain, score, plan
or merge was seen.

### Bugs

1. **Once the warning about a failed save is dismissed, later changes fail without one.**
   - *Input:* With storage full or blocked, add the exhibit Sundial, written in Slate. The page says
     “Your changes couldn't be saved on this device.” Press *Dismiss*. Add Metronome in the same way,
     and mark Clockwork Ghost as found.
   - *Right answer:* The page says that those two weren't saved either. README.md has “If the browser
     can't save a change, the page says so”.
   - *What it did:* It showed 10 of 14 running, and no warning, even 20 seconds later. *Your collection*
     still said “It's kept in this browser only.” A reload did ask first, and then showed 4 of 12.
2. **After a save has failed, about every other press of Back does nothing.**
   - *Input:* With storage full or blocked, add Sundial. Pick the screens of Tide Tables, Pocket Pond,
     Star Almanac and Evensong. Press Back four times, two seconds apart.
   - *Right answer:* Star Almanac, Pocket Pond, Tide Tables and Sundial, as when saving works. Centering
     another item loses nothing, and no question was asked.
   - *What it did:* Evensong, Star Almanac, Star Almanac and Pocket Pond. Opening a file with a 6 MB note
     has the same effect. Over a half-filled form, the first Back also asked nothing and did nothing.

### For the owner to decide

These aren't counted as bugs, since each could be deliberate.

- **A tab whose save has failed stops saving, once another tab has saved.** With storage full, add an
  exhibit in tab A. Free the storage, add one in B, and add another in A. There's room, but neither of
  A's is saved, and A doesn't show B's. A gives only the usual warning, which doesn't mention B.
- **A misspelled machine can't be merged.** An exhibit written in “Wern code” adds the machine Wern,
  which has no *Merge into…*. That's as the ticket asks, but its entries still have to be edited by hand.
- **Different tools can get the same title on their blocks.** “Heron Autocoder stage 1” and “… stage 2”
  both read “Heron Autocoder sta…”. Cyrillic is cut at ten letters, even on a wide block. The steps
  have the whole names.

### What else was tried

Nothing else was found.

- The ticket's cases 1 to 5 by touch, but for the download, at 390 × 760, 320 × 568 and 740 × 340, and
  case 6's refusals. At the last size, one merge's message covers the next *Merge* for a few seconds.
- 5,400 random steps with real clicks and keys, shared between two tabs. Nothing panicked, and the
  tabs' tallies and rankings agreed whenever they were compared.
- The catalogue's search, filters and pages, while another tab changed or emptied the collection.
- Zooming, dragging and swiping a tower, 15 tabs of finds, dark mode, and serving from a subfolder.
- Merging the look-alike names of an old save, and replacing a collection over an unreadable save.
- Files in Latin-1, with a repeated key, nested 200,000 deep, or with a collection inside a note. Ids
  of 0 and below, and names with markup or half a surrogate pair. A name that's just U+0000 is accepted.
- Typing in a collection of 493 items, which took about 40 ms a key in the form.
- Agreeing to “Leave without saving this entry?” after Back. The page moves, and the form stays open.

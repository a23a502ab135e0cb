{"items": [
  {"id": 1, "name": "Lantern 9", "role": {"kind": "machine"},
   "note": "The reading room's computer, and the only one in the building that still turns on."},
  {"id": 2, "name": "Wren", "role": {"kind": "machine"}, "is_lost": true,
   "note": "A pocket computer sold at railway stations. Its batteries leaked, without exception."},
  {"id": 3, "name": "Heron II", "role": {"kind": "machine"}, "is_lost": true,
   "note": "A tall gray mainframe. The last one was sold for its copper."},
  {"id": 4, "name": "Orrery", "role": {"kind": "machine"}, "is_lost": true,
   "note": "Built for an observatory, with a brass drum for a memory. The drum has cracked."},
  {"id": 5, "name": "Bellwether", "role": {"kind": "machine"}, "is_lost": true,
   "note": "An office machine that rang a bell for each sum. None was missed."},
  {"id": 6, "name": "Slate", "role": {"kind": "language"},
   "note": "A plain, sturdy language, still taught in schools."},
  {"id": 7, "name": "Quill", "role": {"kind": "language"},
   "note": "The Heron's house language, loved by surveyors."},
  {"id": 8, "name": "Fable", "role": {"kind": "language"},
   "note": "A language for games, in which every program must end with a moral."},
  {"id": 9, "name": "Loom", "role": {"kind": "language"},
   "note": "Devised by a weaver. Its programs are read both across and down."},
  {"id": 10, "name": "Canticle", "role": {"kind": "language"},
   "note": "Written on five lines, like music."},
  {"id": 11, "name": "Ouro", "role": {"kind": "language"},
   "note": "Its makers were so proud of it that they rewrote all their tools in it."},
  {"id": 12, "name": "Tally", "role": {"kind": "language"},
   "note": "A bookkeepers' language with forty words for subtraction."},
  {"id": 13, "name": "Castor", "role": {"kind": "language"},
   "note": "One of two languages by twin sisters, who each wrote the other's translator."},
  {"id": 14, "name": "Pollux", "role": {"kind": "language"},
   "note": "The other twin's language."},
  {"id": 15, "name": "Moth & Candle", "role": {"kind": "exhibit", "written_in": 8, "emblem": "flame"},
   "note": "A game in which you are the moth. The source text was found lining a drawer."},
  {"id": 16, "name": "Tide Tables", "role": {"kind": "exhibit", "written_in": 7, "emblem": "waves"},
   "note": "Predicted forty years of high water, and was wrong twice."},
  {"id": 17, "name": "Pocket Pond", "role": {"kind": "exhibit", "written_in": 2, "emblem": "fish"},
   "note": "Three fish, who had to be fed between stations."},
  {"id": 18, "name": "Visitors' Book", "role": {"kind": "exhibit", "written_in": 6, "emblem": "book"},
   "note": "The museum's own first program."},
  {"id": 19, "name": "Star Almanac", "role": {"kind": "exhibit", "written_in": 4, "emblem": "planet"},
   "note": "Nine reels of tape that say where the planets will be."},
  {"id": 20, "name": "Tartan Maker", "role": {"kind": "exhibit", "written_in": 9, "emblem": "weave"},
   "note": "Invented a tartan for any surname that it was given."},
  {"id": 21, "name": "Love Letters", "role": {"kind": "exhibit", "written_in": 9, "emblem": "heart"},
   "note": "Wrote a different one each morning, and signed them all."},
  {"id": 22, "name": "Evensong", "role": {"kind": "exhibit", "written_in": 10, "emblem": "music"},
   "note": "The first hymn that a computer composed. Nobody living has heard it."},
  {"id": 23, "name": "The Oracle", "role": {"kind": "exhibit", "written_in": 11, "emblem": "eye"},
   "note": "Answered every question with a better one."},
  {"id": 24, "name": "Endless Garden", "role": {"kind": "exhibit", "written_in": 11, "emblem": "flower"},
   "note": "Grew one new flower a day, until the power was cut."},
  {"id": 25, "name": "Harbor Payroll", "role": {"kind": "exhibit", "written_in": 12, "emblem": "anchor"},
   "note": "Paid six hundred dockers, and one cat."},
  {"id": 26, "name": "Mirror Chess", "role": {"kind": "exhibit", "written_in": 13, "emblem": "crown"},
   "note": "Played against itself for a year, and drew."},
  {"id": 27, "name": "Slatemill", "role": {"kind": "translator", "from": 6, "to": 1, "written_in": 1},
   "note": "Came with the Lantern, and has never needed mending."},
  {"id": 28, "name": "Quillpress", "role": {"kind": "translator", "from": 7, "to": 3, "written_in": 6},
   "note": "A student's rewrite of the original, which outlived it."},
  {"id": 29, "name": "Aesop", "role": {"kind": "translator", "from": 8, "to": 7, "written_in": 2},
   "note": "Read from a cartridge that turned up in a coat pocket."},
  {"id": 30, "name": "Shuttle", "role": {"kind": "translator", "from": 9, "to": 4, "written_in": 7},
   "note": "Still turns out perfect tapes for the Orrery."},
  {"id": 31, "name": "Cantor", "role": {"kind": "translator", "from": 10, "to": 2, "written_in": 9},
   "note": "Kept in an organ loft, filed under C."},
  {"id": 32, "name": "Ouroboros", "role": {"kind": "translator", "from": 11, "to": 3, "written_in": 11},
   "note": "We have every line of its source, and no copy that was ever translated."},
  {"id": 33, "name": "Elder Twin", "role": {"kind": "translator", "from": 13, "to": 6, "written_in": 14},
   "note": "A birthday present from one sister to the other."},
  {"id": 34, "name": "Younger Twin", "role": {"kind": "translator", "from": 14, "to": 6, "written_in": 13},
   "note": "The present that she got in return."},
  {"id": 35, "name": "Unraveler", "role": {"kind": "translator", "from": 9, "to": 6, "written_in": 8}, "is_lost": true,
   "note": "Advertised once, in the back of a knitting magazine."},
  {"id": 36, "name": "First Egg", "role": {"kind": "translator", "from": 11, "to": 7, "written_in": 7}, "is_lost": true,
   "note": "The rough translator that first got Ouro going. It was thrown out the next day."},
  {"id": 37, "name": "Plainsong", "role": {"kind": "translator", "from": 10, "to": 6, "written_in": 6}, "is_lost": true,
   "note": "Lent to a choirmaster, who moved abroad."},
  {"id": 38, "name": "Ouroboros II", "role": {"kind": "translator", "from": 11, "to": 1, "written_in": 11}, "is_lost": true,
   "note": "Said to be a masterpiece. Collectors have hunted it for years."},
  {"id": 39, "name": "Reckoner", "role": {"kind": "translator", "from": 12, "to": 5, "written_in": 6}, "is_lost": true,
   "note": "Last seen in an auditor's briefcase."},
  {"id": 40, "name": "Birdcage", "role": {"kind": "emulator", "imitates": 2, "written_in": 1},
   "note": "Imitates the Wren, right down to its flicker."},
  {"id": 41, "name": "Paper Heron", "role": {"kind": "emulator", "imitates": 3, "written_in": 6},
   "note": "Worked out from the service manual by a retired engineer."},
  {"id": 42, "name": "Clockwork Ghost", "role": {"kind": "emulator", "imitates": 4, "written_in": 3}, "is_lost": true,
   "note": "The observatory wrote it when it traded the Orrery for a Heron. A tape may be in its cellar."},
  {"id": 43, "name": "Sheepskin", "role": {"kind": "emulator", "imitates": 5, "written_in": 2}, "is_lost": true,
   "note": "Let traveling clerks take the office with them."}
]}

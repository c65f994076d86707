# Reviews

## 2027-01-08, at 6a670c1
No bug found.

### What I tried
- **Play.** The bot that remembers served every dish, unrejected, in 5,000 kitchens for each
  weeknight and 1,500 Saturdays. Its closest call was 73 of Friday's 90 seconds. In 200 more
  Fridays, every trace glowed on the screen for its whole time. 150,000 ticks of random keys and
  resizes gave no panic.
- **Edges.** Serving on the last tick for each number of stars, and on the one after. A Saturday of
  655 seconds with 174 washes, and a rejection whose ten touches reached back over five minutes.
  Every crowd between the island's counters: only all five people on one end tile hide a whole tool.
- **Records, in the built game.** Five games at once. A file that's empty, is cut short, or has an
  unknown or repeated night. One that's removed, damaged or bettered during a night. A linked file
  or folder, and odd values of `XDG_STATE_HOME`. The game lost no saved record, and said so whenever
  it wasn't keeping them.
- **The terminal.** A flood of keys doesn't slow the clock, and a stopped process doesn't make it
  jump. Also Ctrl-Z, a hangup, pasted text, odd keys, no terminal, and the extreme seeds.

### For the owner to decide
These look deliberate, but a player could be caught out by them.

1. **Quick taps of one key count once while you're busy.** Wash your hands at the bottom sink, and
   tap D three times, 0.1 seconds apart, as the wash ends. You take one step, where D, W, D takes
   three. That keeps a held key from running on, but NOTES.md says only that "up to three keys can
   wait their turn".
2. **A best time that can't be saved is gone for good,** as NOTES.md says. With a Monday record of
   59s, I damaged the file during the night and served in 7s. The page said "Record: 59s.  Records
   aren't being kept." An empty records.json does the same on every run, as does a link to a good
   file outside the game's folder (a link to the whole folder works). The page names neither the
   file nor the reason. Should it, and should the game try the save again?
3. **The help page says that dirty hands spoil the plate, and once in a while they don't.** Start
   dressing with dirty hands in the last second of Gus's scrubbing the tongs from the other side.
   He cleans them before they meet the food, so the plate stays clean. That's true to SPEC.md.

## 2027-01-08, a second review, at 112ddf4
No bug found. The code is the same as in the review above, so I looked where that one didn't.

### What I tried
- **Whole weeks, in the built game.** A bot that reads only the screen played in real time, with
  and without `NO_COLOR`, and kept its own count of washes. Over six weeks' weeknights and 17
  Saturdays, the result pages agreed with it on all 132 dishes. No plate was rejected that it hadn't
  seen glow, and none that it had was served. I set aside its earlier Saturdays, in which it could
  read half-drawn frames. In those it once counted one wash more than the page did.
- **That counting washes changed no try.** The game from before the ticket (f8ba4e3) and today's
  gave the same touches, washes, times, stars and takes in 1,800 tries, over 150 seeds and all six
  nights. The play was careless, so only 32 of those nights were served.
- **The clock.** With a key held down, it kept time to the end of an 11-minute Saturday, in 12 MB
  and under a tenth of a core. It also kept time in a terminal of 1,000 by 300.
- **The records' folder.** Removed, moved, swapped, created or linked in the middle of a night. A
  write that's cut short, a lock that's held through a save, and one that's left behind. Dangling
  links, a hard link, and a link within the folder. A file with a byte-order mark, an unknown or
  repeated field, a huge time, or its contents twice. The game lost no saved record, and said so
  whenever a save failed.
- **Starting and keys.** Bad arguments, three plainer values of `TERM`, arrows in application mode,
  and Shift and Alt.

### For the owner to decide
The three above still stand. These look deliberate too.

4. **Quit in the middle of a Saturday, and its served dishes never get their counts.** With
   `--seed 7`, press Enter, 6 and Enter, wash your hands, and serve the soup. The message is "Tomato
   soup, served clean in 12s  ★★★", and Q, Q then ends the game with no count shown. The ticket asks
   for one for every dish served. NOTES.md's open question says why it waits for the result page,
   but not that quitting skips that page. To see it, you have to finish, or wait for a guest to leave.
5. **If the records' folder can't be made, you only learn that by losing a best time.** With a file
   or a dangling link in the folder's place, the briefing says "No record yet." "Records aren't
   being kept" comes only once a night has been served, and by item 2 that time is gone. On
   Saturday, that's eight orders' work.

## The owner's decisions
All five items above are settled. Items 2, 4 and 5 have been fixed. Items 1 and 3 stay as they are,
and NOTES.md gives their rules.

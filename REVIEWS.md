# Reviews

## 2027-01-08, at 6a670c1
No bug found.

### What I tried
- **Play.** The bot that remembers served every dish, unrejected, in 5,000 kitchens for each
  weeknight and 1,500 Saturdays. Its closest call was 73 of Friday's 90 seconds. In 200 more
  Fridays, every trace glowed on the screen for its whole time. 150,000 ticks of random keys and
  resizes gave no panic.
- **Edges.** Serving on the last tick for each number of stars, and on the one after. A Saturday of
  655 seconds with 174 washes, and a rejection whose ten touches reached back over five minutes.
  Every crowd between the island's counters: only all five people on one end tile hide a whole tool.
- **Records, in the built game.** Five games at once. A file that's empty, is cut short, or has an
  unknown or repeated night. One that's removed, damaged or bettered during a night. A linked file
  or folder, and odd values of `XDG_STATE_HOME`. The game lost no saved record, and said so whenever
  it wasn't keeping them.
- **The terminal.** A flood of keys doesn't slow the clock, and a stopped process doesn't make it
  jump. Also Ctrl-Z, a hangup, pasted text, odd keys, no terminal, and the extreme seeds.

### For the owner to decide
These look deliberate, but a player could be caught out by them.

1. **Quick taps of one key count once while you're busy.** Wash your hands at the bottom sink, and
   tap D three times, 0.1 seconds apart, as the wash ends. You take one step, where D, W, D takes
   three. That keeps a held key from running on, but NOTES.md says only that "up to three keys can
   wait their turn".
2. **A best time that can't be saved is gone for good,** as NOTES.md says. With a Monday record of
   59s, I damaged the file during the night and served in 7s. The page said "Record: 59s.  Records
   aren't being kept." An empty records.json does the same on every run, as does a link to a good
   file outside the game's folder (a link to the whole folder works). The page names neither the
   file nor the reason. Should it, and should the game try the save again?
3. **The help page says that dirty hands spoil the plate, and once in a while they don't.** Start
   dressing with dirty hands in the last second of Gus's scrubbing the tongs from the other side.
   He cleans them before they meet the food, so the plate stays clean. That's true to SPEC.md.

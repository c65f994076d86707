# Notes

## Rules that must always hold
Those about a plate or a dish hold for each of Saturday's orders.

1. Sesame gets onto a thing only when it touches something that has sesame on it, and things touch
   only when they're in the same place.
2. A trace stays until that very thing is washed.
3. The guest is never served a plate with sesame on it, and a clean plate is never rejected.
4. Every rejected plate comes with an unbroken list of touches that really happened, in time order,
   from the sesame to the plate.
5. Every new trace glows, and once it has faded, nothing in the kitchen gives it away.
6. A player who remembers well can always serve the dish in time.
7. No cook ever waits for the jar because of where you're standing.
8. A seed keeps its tries, from one version of the game to the next. The cooks' choices and
   Saturday's sequence depend only on the seed, the night, and which try at that night it is. So you
   can delay a cook but not change where they go next, and the same keys at the same moments give
   the same touches, times and stars, whatever you did before that try.
9. A saved record is never lost, and is only replaced by a better one that was really played, even
   if the game is killed or two are open at once.
10. The game never calls a result a record before it's saved.
11. A night's best held result is kept until the saved record is at least as good, or the game ends.
12. A dish's count of washes, and of needless ones, is true to what really happened in the kitchen.

## Other rules that a player would notice
SPEC.md and README.md give the rest.

### Touches
- Every try at a night starts in a clean kitchen.
- Sesame passes both ways in a touch. A thing that's already dirty doesn't glow again.
- The "Just now" list names the five newest glows, with the newest last.
- Carrying the plate isn't touching it, so dirty hands can still be washed before they spoil it.
- A cooking step puts your hands on the station. Then the tool touches the food, or at a fridge or
  the oven, your hands do.
- A station that Gus finishes scrubbing just before its tool meets the food is clean, so he can save
  a plate at the last moment.
- Washing your hands and scrubbing touch nothing else.
- Two people who step onto one tile brush hands, and stumble for 0.3 seconds. That goes for two
  cooks as well. Others in their row are drawn aside to make room.

### Cooks
- At any fixture but the jar, cooks neither run into you nor start to use it while you're there.
  Holding up a cook that way is fair play.
- On either side of the jar, cooks treat you as they do in an aisle. Standing there isn't touching
  the jar.
- Cooks queue for one another at every fixture, the jar included.
- Each cook has usual fixtures, which are chosen afresh for every try at a night. One time in five,
  they use the other of a pair.

### Keys and the clock
- A job can't be abandoned once it has begun. Keys that are still waiting when it begins are
  dropped, and so is any that's pressed before its last 0.3 seconds.
- When Space or E is refused, a message says why for 2.5 seconds. It goes sooner if you do something
  else, or if what it told you to wait for has come.
- The clock stops during a replay, during a pause, and while the terminal is too small. A pause
  hides the kitchen. While the terminal is too small, the only key that works is Q.

### Orders and weeks
- You can show the chef the plate at any time. A clean one that isn't finished is handed back as it
  is, which isn't a rejection.
- A remade order gets a washed plate. Every other trace stays, wet hands stay wet, and the guest's
  wait carries on.
- A night's tries are counted from the start of the program, on through later weeks. A try counts
  once its kitchen has started, and a remade order is part of the same try. Without `--seed`, each
  run has a new seed.
- A week's stars are cleared only by Enter after Saturday is served. Friday's page speaks of a whole
  week only if all five nights were served in it.

### Saturday
- Friday's cooks work at Friday's pace. No dish comes twice running.
- Each later order starts at its first take, on a fresh plate, which shows no suds. Nothing else
  changes, and keys that are waiting still count.
- A served dish's time and stars are shown for 4 seconds, on a row that no other message uses.
- A rejection's list may reach back through earlier orders, so its times count from the start of
  the night.
- Won or lost, the result page lists the served orders, and totals their stars and their whole
  seconds, but not their washes.
- The lines that Q prints have no total. Ctrl-C and signals print none.

### Needless washes
- A wash counts when it finishes. So it's needed if a cook dirties the thing meanwhile, and needless
  if Gus finishes scrubbing it first. When you both finish at the same moment, he's first.

### Records
- The records are read again whenever a briefing or a result page opens, so a result is only new if
  it also beats what another open game has saved.
- A file above the records' folder is reported as "not a folder" too, with the folder's path, since
  the game doesn't look outside that folder. A folder or a pipe in the place of records.json, or a
  link there that leads out of the folder, "can't be read". "Can't be saved" always gives the path
  of records.json, even if it was the folder that couldn't be made.
- A warning is on every night's pages, until the records can be read and nothing is held. It takes
  one more row, so the record and a briefing's text move up by one.
- A result that can't be saved is held if it beats the records that were last read, or if none have
  been. That goes for a run with no home folder too.
- A held result is judged before a new one, and when it's saved it's shown as "Record", not as "New
  record".
- Ctrl-C and signals try no last save. Nothing is printed if Q's fails.

# Notes

## Open questions
None.

## Rules that must always hold
Those about a plate or a dish hold for each of Saturday's orders.

1. Sesame gets onto a thing only when it touches something that has sesame on it, and things touch
   only when they're in the same place.
2. A trace stays until that very thing is washed.
3. The guest is never served a plate with sesame on it.
4. A clean plate is never rejected.
5. Every rejected plate comes with an unbroken list of touches that really happened, in time order,
   from the sesame to the plate.
6. Every new trace glows, and once it has faded, nothing in the kitchen gives it away.
7. A player who remembers well can always serve the dish in time.
8. No cook ever waits for the jar because of where you're standing.
9. With the same seed, the same try at the same night goes the same way for the same keys at the
   same moments, whatever you did before it.
10. A saved record is never lost, and is only replaced by a better one that was really played, even
    if the game is killed or two are open at once.
11. A seed keeps its tries, with the same touches, times and stars for the same keys. Adding a night
    or counting washes doesn't change them.
12. A dish's count of washes, and of needless ones, is true to what really happened in the kitchen.
13. The game never calls a result a record before it's saved.
14. A held result is kept until the saved record is at least as good, or the game ends.

## Other rules that a player would notice
- The kitchen runs in real time, and doesn't wait for your keys.
- Carrying the plate isn't touching it, so dirty hands can still be washed before they spoil it.
- Sesame passes both ways in a touch. A thing that's already dirty doesn't glow again.
- The "Just now" list names the five newest glows, with the newest last.
- People who share a tile are drawn side by side on one row, and others in it shift to make room.
- A cooking step puts your hands on the station. Then the tool touches the food, or at a fridge or
  the oven, your hands do. A job can't be abandoned once it has begun.
- Up to three keys can wait their turn. Those that are still waiting when a job begins are dropped,
  and so is any that's pressed before the job's last 0.3 seconds.
- A tap can't be told from a held key, so a key that's the same as the last one still waiting is
  dropped.
- A station that Gus finishes scrubbing just before its tool meets the food is clean, so he can save
  a plate at the last moment. The help page doesn't mention it.
- Two people who step onto one tile brush hands, and stumble for 0.3 seconds. That goes for two
  cooks as well.
- At any fixture but the jar, cooks neither run into you nor start to use it while you're there.
  Holding up a cook that way is fair play.
- On either side of the jar, cooks treat you as they do in an aisle. Standing there isn't touching
  the jar.
- Cooks queue for one another at every fixture, the jar included.
- Each cook has usual fixtures, which are chosen afresh for every try at a night. One time in five,
  they use the other of a pair.
- Those habits and choices depend only on the seed, the night, and which try at that night it is.
  You can delay a cook, but not change where any of them goes next.
- A night's tries are counted from the start of the program, on through later weeks. A try counts
  once its kitchen has started, and a remade order is part of the same try. Without `--seed`, each
  run has a new seed.
- Washing your hands takes 2 seconds, and scrubbing takes 4. Neither touches anything else.
- Wet hands can't cook. They dry in 5 seconds, or on a towel.
- A night's first order comes in after 10 seconds. Until then you can walk and wash, but not cook.
- You can show the chef the plate at any time. A spoiled one is rejected. A clean one that isn't
  finished is handed back as it is, which isn't a rejection.
- When Space or E is refused, a message says why for 2.5 seconds. It goes sooner if you do something
  else, or if what it told you to wait for has come.
- A remade order gets a washed plate. Every other trace stays, wet hands stay wet, and the guest's
  wait carries on.
- The clock stops during a replay, during a pause, and while the terminal is too small. A pause
  hides the kitchen. While the terminal is too small, the only key that works is Q.
- A dish earns three stars within its order's par, two within 10 seconds more, and otherwise one.
  If the guest's patience runs out, the night is played again.
- Every try at a night starts in a clean kitchen.
- The keys 1 to 6 work only on a briefing or a result page.
- A week's stars are Monday's to Friday's. They're cleared only by Enter after Saturday is served.
  Friday's page speaks of a whole week only if all five were served in it.

### Saturday
- There are eight orders, with Friday's cooks at Friday's pace. Monday's to Thursday's dishes each
  come twice, never twice running, in a sequence that depends only on the seed and the try.
- Each later order comes the moment that the last is served, on a fresh plate, which shows no suds.
  Nothing else changes, and keys that are waiting still count.
- A served dish's time and stars are shown for 4 seconds, on a row that no other message uses. That
  row adds "No washing" if there was none. Any other count of washes would break rule 6, so it
  waits for the result page.
- Each order has its own clock and its own takes, and 90 seconds of patience. Par is 19 seconds for
  the salad, 24 for the soup, 30 for the salmon and 38 for the noodles.
- A rejection's list may reach back through earlier orders, so its times count from the start of
  the night. Only the order in hand is remade.
- The night is lost when any guest leaves. Won or lost, its page lists and totals the served orders.

### Needless washes
- Every served dish has a count beside its time and stars on the result page, even if Saturday was
  lost: "Needless washes: 1 of 3", or "No washing". Saturday's total has none.
- The lines that Q prints in the middle of a Saturday have no total, and leave out the order in hand.
  Ctrl-C and signals print none.
- A wash is your washing your hands, or your scrubbing a station or a towel. It counts when it
  finishes, and is needless if there was no sesame on that thing just before. So it's needed if a
  cook dirties the thing meanwhile, and needless if Gus finishes scrubbing it first. When you both
  finish at the same moment, he's first.
- A dish's washes are those since the kitchen started, or since the dish before it was served,
  through the wait for the order and every take.
- The count is only advice. It plays no part in stars or records, and isn't saved.

### Records
- A weeknight's record is its fewest seconds. Saturday's is its most stars, and then its fewest
  seconds, adding up the whole seconds of each order. A tie, a lost night and a run with `--seed`
  set none.
- The records are read again whenever a briefing or a result page opens, so a result is only new if
  it also beats what another open game has saved.
- A file above the records' folder is reported as "not a folder" too, with the folder's path, since
  the game doesn't look outside that folder. A folder or a pipe in the place of records.json, or a
  link there that leads out of the folder, "can't be read". "Can't be saved" always gives the path
  of records.json, even if it was the folder that couldn't be made.
- A warning takes one more row, so the record and a briefing's text move up by one.
- A result is held if it beats the records that were last read, or if none have been. That goes for
  a run with no home folder too.
- A held result is judged before a new one, and when it's saved it's shown as "Record", not as "New
  record". One that only ties with what's saved by then is dropped.
- The warning is on every night's pages, though "Not saved yet" is only on its own night's. It goes
  once the records can be read and nothing is held.
- Only Q tries a last save. Ctrl-C and signals don't, and nothing is printed if it fails.

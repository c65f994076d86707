# One Clean Plate

One guest can't have sesame, and everyone else has ordered it. Carry that guest's dish through a
busy kitchen, while the other cooks spread traces from hand to handle to towel. A new trace glows for
a moment, and after that you have to remember it. The head chef stops a spoiled plate at the door,
replays the touches that reached it, and has you start again. There are five weeknights, each
busier than the last, and then a long Saturday. Quick service earns stars, and sets records.

    stet build
    tmp/main             # needs a UTF-8 terminal of at least 80 by 24
    tmp/main --seed 7    # the same habits for the same try at the same night, and no new records

| Key | What it does |
|-|-|
| Arrows or WASD | Walk. In a replay, step through the touches |
| Space | Use what's just above or below you: cook, wash your hands, dry them, or show the chef |
| E | Scrub a station or a towel |
| Enter | Go on to the next page |
| P, Esc or ? | Pause the kitchen or a replay, and show how to play |
| R | Play a night again, once it's over |
| 1 to 6 | On a briefing or a result page, go to that night |
| Q | Quit. In the middle of a night, press it twice |

A few keys can wait their turn while you're busy. A tap can't be told from a held key, so a key
that's the same as the last one still waiting is dropped.

People who share a tile are drawn on one row, so a crowd can hide a fixture for a moment. The
"Just now" list then tells of its glow.

## Saturday
The guest brings the family, and none of them can have sesame. They order Monday's to Thursday's
dishes twice each, one at a time, from Friday's kitchen. Each order comes the moment that the last
is served, and nothing is cleaned in between, so a trace from the first can spoil the eighth.

Each order has 90 seconds of its own. Three stars take 19 seconds for the salad, 24 for the soup, 30
for the salmon and 38 for the noodles. A rejection remakes only the order in hand, but if any guest
leaves, the night is lost.

## Needless washes
On a result page, every dish that you served has a count beside its time and stars. "Needless
washes: 1 of 3" means that you washed three times for that dish, and that once there was no sesame
on the thing just before you finished. If you didn't wash at all, it says "No washing".

A wash is washing your hands, or scrubbing a station or a towel. Drying your hands isn't one, and
nor is a remade order's plate, or anything that Gus or a cook washes. A dish has all your washes
since the kitchen started, or since the dish before it was served, through every take.

On Saturday the counts wait until the night is won or lost, since they could give away what's still
dirty. Between orders, you're only told of "No washing". If you quit with Q in the middle of a
Saturday, the dishes that you served are printed once the terminal is restored, a line each, as the
result page would list them. That sets no record.

It's only advice. It costs no stars and no time, plays no part in the records, and isn't saved. A
run with `--seed` gets it too.

## Choosing a night
All six nights are open from the start, by the keys 1 to 6. Looking at a briefing uses up no try,
and keeps the week's stars, which are Monday's to Friday's. Enter leads from Friday to Saturday, and
from Saturday to a new week.

## Records
A weeknight's record is its fewest seconds. Saturday's is its most stars, and among equals the
fewest total seconds. A night's briefing and result page show it. A tie, a lost night and a run with
`--seed` set none.

Each record is saved as it's set, in `$XDG_STATE_HOME/one-clean-plate/records.json`, or else
`~/.local/state/one-clean-plate/records.json`. To start afresh, remove it.

If something is wrong there, the game leaves it alone, says that records aren't being kept, and
plays on. The page gives the path at fault, shortened from the left if it's long, and says which it
is: not understood, can't be read, can't be saved, or not a folder. If there's no home folder and no
`XDG_STATE_HOME`, it says that instead.

The first briefing warns you of what a look can find, such as a plain file or a link to nothing in
the folder's place. With nothing held, looking writes nothing, so a failure that only shows on
saving, such as a full disk or a link to nothing above the folder, may come later.

A result that would be a record but can't be saved is held, and its night's pages say "Not saved
yet: 12s." The game holds the best for each night, and tries again whenever a briefing or a result
page opens, and once more when you quit with Q. A held result is saved if it beats what's saved by
then, and is otherwise dropped. A run with `--seed` holds nothing. **What's still held when the game
ends is lost,** so mend the records before you quit.

## What's proved
The game keeps a log of every touch and wash, and the proofs work outward from it.

**The log** (src/traces.stet, src/chef.stet)
- A thing has sesame on it exactly when it has touched something that had some, and hasn't been
  washed since. The jar always has some.
- The chef rejects every plate that has sesame on it, and never a clean one. A clean plate that's
  fully cooked is accepted.
- Every rejection comes with an unbroken list of touches from the jar to the plate. They're all in
  the log, they're in time order, and nothing was washed between getting the trace and passing it
  on. No such list exists for a plate that's served.

**What goes into the log** (src/room.stet)
- A step, the start of a chore and the end of one each log just the touches and washes that they
  should, with none left out. So anyone's hands touch the towel that dries them, anyone who steps
  onto another's tile brushes hands with them, and washing your hands washes nothing else.
- Nothing that anyone does puts sesame on a thing, unless a dirty thing is on the same tile, or one
  is a fixture and the other is right in front of it.
- Nothing that anyone does takes a trace away, except finishing the washing of that very thing. The
  one exception is the plate, which is washed when an order is remade.

**The jar** (src/cooks.stet)
- Wherever you stand, a cook who wants the jar doesn't wait for you. Unless they're busy or another
  cook is at the jar, they try a step or start a chore. That it's the right one is only tested.

**The end of a try** (src/kitchen.stet, src/app.stet)
- A spoiled plate stays spoiled until the dish is started again from its first step. Only a spoiled
  plate is remade, and that leaves every other trace where it is.
- Whatever is pressed, the game shows a dish as served only if it's clean and every step on the
  ticket is ticked off. It starts a replay only for a spoiled plate, with an unbroken list of
  touches for it. The guest leaves only when their patience has run out.
- Saturday moves on from an order only if it's clean and fully cooked. Until then its clock isn't
  reset, and afterward its time and stars don't change. The next one begins at its first step and
  first take, with its own clock, and with the traces, the people and your wet hands as they were.
- Asking to quit can end the game only from a pause or between tries. That nothing else in play ends
  it, apart from Ctrl-C, is only tested.

**What you can see** (src/glow.stet, src/cooking_page.stet)
- Every thing, the plate included, counts as glowing for a fixed time from the touch that dirtied
  it, unless it's washed sooner. The only other glow is the suds after a wash, needed or not.
- The cooking page doesn't show a faded trace. Two kitchens with the same glows are drawn exactly
  alike, if all that differs is their logs and how many washes were needless.

**Needless washes** (src/room.stet, src/kitchen.stet)
- The night's count goes up by one when you finish washing your hands or scrubbing, and for nothing
  else. That wash is needless exactly if the thing had no sesame on it just before.
- The counts of the dishes served and the one in hand add up to the night's. On Saturday, each later
  dish starts from none, and an earlier one's count never changes. That the result page shows those
  counts is only tested.

**Records** (src/records.stet, src/record_book.stet, src/app.stet)
- A score replaces a night's record exactly when it's better, and leaves the other nights' alone.
  That's about the records once they've been read. Reading and saving them is only tested.
- No key puts up a new result, and the end of an order can put one up only if it was served and was
  the night's last. That a better night does put one up, with the score on its page, is only tested.
- A result that's put up is saved or held, unless a record or a held result is as good already, or
  the run may only read the records. It's called a new record only after a save has succeeded.
- A held result is only let go for a better held one, or once records that are as good have been
  read or saved. Looking up the records never adds a held result or changes one, and the book always
  has a warning while anything is held. That each page and Q do try again is only tested.
- With nothing held, looking up the records writes nothing. A run that may only read them holds
  nothing and writes nothing. That `--seed` makes such a run is only tested.

The proofs about traces, clocks and washes are about one kitchen. It's only tested that a try starts
in a clean one with no washes counted, and keeps that kitchen through every pause, remake and order.

The proofs take the floor plan, the recipes, the times and what counts as "in front of" as the code
gives them. They don't say that the clock runs, and they don't rule out a panic.

## What's only tested
- That each key leads to the right action, and each fixture to the right chore, so that hands are
  washed only at a sink and Space at the door reaches the chef. Over random nights, an onlooker with
  its own rules of contact and its own times has to arrive at the same log (src/audit.tests).
- That a step is ticked off only by cooking at the right station, and that the chef's verdict does
  bring up its page.
- That a cook who wants the jar makes the very move that they'd make without you, that cooks queue
  for one another, and that you have right of way at every other fixture.
- That the glows reach the screen, for 2.5 seconds and with the newest last in the list. Over random
  nights, someone who reads only the screen has to know just what's dirty.
- That the cooks, the chores and the refusals are the same in a clean kitchen as in a dirty one.
- That a message about why Space or E was refused is true for as long as it's shown.
- That the replay draws every touch in the chef's list, with everyone where they stood at the time,
  and with no other trace showing.
- That with one seed, a try at a night goes the same way whatever came before it, and that nothing
  you do changes which fixtures a cook chooses.
- That a saved record survives a kill, a power cut, a failing disk and other games that save at the
  same moment, and that a file that isn't understood is left as it is.
- That over random runs of nights, damaged files and failing disks, the best that was played ends up
  saved, and that the first look finds whatever is in the way of a save on a sound disk, apart from
  a link to nothing above the folder.
- That each warning gives the right path and reason, and fits 80 by 24 beside everything else.
- That quitting a Saturday prints its result page's rows, and that no other ending prints any.
- Saturday's sequence of dishes and its totals, choosing a night, and that a seed's weeknights are
  what they were before there was a Saturday.
- That each served dish's count of washes is on the result page, and that counting changes no
  touch, time, star or record. The onlooker also keeps a count of its own, which has to agree.
- That the game is fair. A bot that remembers everything serves every dish in time, a careless one
  is often caught, and one that scrubs everything never gets three stars.
- The clock, the cooks' routines, the stars, keys that are pressed early, the pause, a terminal
  that's too small and the other pages.

## What's checked in other ways
- The limits in package.stet let only the room log a touch or a wash, and only the chef and the
  glows ask for a thing's trail. In the game, only the record book uses files, and only in its own
  folder. The compiler and the runtime enforce them.
- As the game runs, it checks that someone who starts a step or a chore isn't busy, that chores are
  done at a fixture, that the jar isn't washed, and that a replay has a touch to show. It panics if
  one of those fails.

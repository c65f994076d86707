# One Clean Plate

One Clean Plate is a terminal game of memory, about how an allergen gets around a kitchen. One guest
can't have sesame, and everyone else has ordered it. You cook that guest's dish while the other
cooks spread traces from hand to handle to towel. A new trace glows for a moment, and after that you
have to remember it, because washing everything takes too long. There are five weeknights, each
busier than the last, and then a long Saturday. Quick service earns stars, and sets records.

## Your first night
You need the Stet toolchain, and a UTF-8 terminal of at least 80 by 24.

    stet build
    tmp/main --seed 1

A seed gives the cooks the same habits for the same try at the same night, so a run with one sets no
records. Leave it out once you know your way around.

Press Enter to see Monday's briefing, and again to start. After four seconds, you'll see this:

```text
 ONE CLEAN PLATE  Monday
░░░[▌ ·  ]░∴∴∴∴∴∴∴░ ╰──╯━━░[░░░░░]░ ▒▒▒▒▒ ░╰~~~~~╯░░░░   NO SESAME!
░░░fridge ░ board ░  pan  ░ oven  ░ towel ░ sink  ░░░░   Garden salad
░            Ana                                     ░   ▸ Fetch from a fridge
░            ╭ ╮                                     ░     Chop on a board
░                                                    ░     Dress with the tongs
░                                                    ░     Show the chef
░                                                    ░
░                                                    ░
░    ░░ ╰╯──╮ ░░░    ░░ (∴∴∴) ░░░    ░░ >═══o ░░░    ░
░    ░░ ladle ░░░    ░░SESAME ░░░    ░░ tongs ░░░    ░
░                                                    ░
░                                                    ░
░                                                    ░  Just now
░                                                    ░  ∴ top board
░                    You                             ░
░                    ╰●╯                             ░
░░░╰~~~~~╯░ ▒▒▒▒▒ ░║(o_o)║░ ╰──╯━━░ ▄▄▄▄o ░[▌ ·  ]░░░░
░░░ sink  ░ towel ░ chef  ░  pan  ░ board ░fridge ░░░░

 The order comes in 6s. Watch the cooks!
 Space: show the chef

 Arrows/WASD walk   Space use   E scrub   P pause and help
```

| Mark | What it means |
|-|-|
| `╰●╯` | These are your hands, with the guest's plate between them. |
| `╰ ╯` or `╭ ╮` | These are a cook's hands. |
| `(∴∴∴)` | This is the sesame jar, where every trace begins. |
| `∴` | Sesame has just got onto this thing. The glow fades in 2.5 seconds, but the sesame stays. |
| `°` | This thing has just been washed. |
| `▸` | This is the next step on the ticket. Once the order is in, it marks where to go, too. |
| `✓` | This step is done. |
| `░` | This is a wall or a counter. |

Ana has been in the jar, and has just left sesame on the top board, so you'll use the bottom one.

1. Tap D six times to reach the bottom fridge. When the order comes in, press Space.
2. When that step is ticked off, tap A twice to reach the bottom board, and press Space.
3. When that's done, tap D once and W twice to stand below the tongs, and press Space.
4. When that's done, tap S twice and A five times to get back to the chef, and press Space.

The salad is served clean, and earns three stars if the guest waited no more than 15 seconds.

## How to play
| Key | What it does |
|-|-|
| Arrows or WASD | Walk. In a replay, step through the touches. |
| Space | Use what's just above or below you: cook, wash your hands, dry them, or show the chef. |
| E | Scrub a station or a towel. |
| Enter | Go on to the next page. |
| P, Esc or ? | Pause the kitchen or a replay, and show how to play. |
| R | Play a night again, once it's over. |
| 1 to 6 | On a briefing or a result page, go to that night. |
| Q | Quit. In the middle of a night, press it twice. |

**Cooking.** The kitchen runs in real time. The first order comes in after 10 seconds, and until
then you can walk and wash, but not cook. Follow the ticket from the top, at 1.5 seconds a step. If
the station or your hands have sesame on them, the plate is spoiled. The chef stops it at the door,
replays the touches that reached it, and has you start the dish again for the waiting guest.

**Washing.** Washing your hands at a sink takes 2 seconds, and scrubbing takes 4. Wet hands can't
cook. They dry by themselves in 5 seconds, or in half a second on a towel, which may have sesame on
it. It's often quicker to walk to the other fridge, board or pan.

**Stars.** The briefing gives the time for three stars. Up to 10 seconds more earns two, and
anything slower earns one. If the guest's patience runs out, you play the night again.

**Nights.** All six are open from the start. Looking at a briefing uses up no try, and keeps the
week's stars, which are Monday's to Friday's. Enter leads from Friday to Saturday, and from Saturday
to a new week.

Up to three keys can wait their turn while you're busy. A tap can't be told from a held key, so a
key that's the same as the last one still waiting is dropped. People who share a tile are drawn on
one row, so a crowd can hide a station for a moment. The "Just now" list still tells of its glow.

## Saturday
The guest brings the family, and none of them can have sesame. They order Monday's to Thursday's
dishes twice each, one at a time, from Friday's kitchen. Each order comes the moment that the last
is served, and nothing is cleaned in between, so a trace from the first can spoil the eighth.

Each order has 90 seconds of its own. Three stars take 19 seconds for the salad, 24 for the soup, 30
for the salmon and 38 for the noodles. A rejection remakes only the order in hand, but if any guest
leaves, the night is lost.

## Needless washes
On a result page, every dish that you served has a count beside its time and stars. "Needless
washes: 1 of 3" means that you washed three times for that dish, and that once there was no sesame
on the thing just before you finished. If you didn't wash at all, it says "No washing".

A wash is washing your hands, or scrubbing a station or a towel. Drying your hands isn't one, and
nor is a remade order's plate, or anything that Gus or a cook washes. A dish has all your washes
since the kitchen started, or since the dish before it was served, through every take.

On Saturday the counts wait until the night is won or lost, since they could give away what's still
dirty. Between orders, you're only told of "No washing". If you quit with Q in the middle of a
Saturday, the dishes that you served are printed once the terminal is restored, a line each, as the
result page would list them. That sets no record.

It's only advice. It costs no stars and no time, plays no part in the records, and isn't saved. A
run with `--seed` gets it too.

## Records
A weeknight's record is its fewest seconds. Saturday's is its most stars, and among equals the
fewest total seconds. A night's briefing and result page show it. A tie, a lost night and a run with
`--seed` set none.

Each record is saved as it's set, in `$XDG_STATE_HOME/one-clean-plate/records.json`, or else
`~/.local/state/one-clean-plate/records.json`. To start afresh, remove it.

If something is wrong there, the game leaves it alone, says that records aren't being kept, and
plays on. The page gives the path at fault, shortened from the left if it's long, and says which it
is: not understood, can't be read, can't be saved, or not a folder. If there's no home folder and no
`XDG_STATE_HOME`, it says that instead.

The first briefing warns you of what a look can find, such as a plain file or a link to nothing in
the folder's place. With nothing held, looking writes nothing, so a failure that only shows on
saving, such as a full disk or a link to nothing above the folder, may come later.

A result that would be a record but can't be saved is held, and its night's pages say "Not saved
yet: 12s." The game holds the best for each night, and tries again whenever a briefing or a result
page opens, and once more when you quit with Q. A held result is saved if it beats what's saved by
then, and is otherwise dropped. A run with `--seed` holds nothing. **What's still held when the game
ends is lost,** so mend the records before you quit.

## What's proved
`stet prove` proves these for every way that a night can go.

- **Sesame only spreads by touch,** between things that are in the same place, and it stays until
  that very thing is washed. Each step and chore makes just the touches and washes that it should.
- **A dish is only served if it's clean and fully cooked.** The chef rejects every spoiled plate,
  and never a clean one. The guest only leaves once their patience has run out.
- **Every rejection has a true explanation:** an unbroken list of touches, in time order, from the
  jar to the plate. The plate stays spoiled until you start again, which cleans nothing else.
- **A faded trace doesn't show while you cook.** A new one counts as glowing for a fixed time,
  unless it's washed sooner. That the glow is drawn is only tested.
- **You can't keep a cook waiting for the jar.** That they make the right move is only tested.
- **Each of Saturday's orders gets its own clock,** in the kitchen as the last one left it, and a
  served dish keeps its time and stars.
- **Each wash of yours counts once, for one dish,** and is needless exactly if the thing was clean.
- **A score replaces a record exactly when it's better,** going by the records that were read. When
  an order ends, the night's score is considered only if that order was the last, and was served.
  It's only called a new record after a save has succeeded.
- **A score that's considered isn't thrown away.** Unless the run sets no records, the score is
  saved or held, or there's one as good already. A held one is only dropped for one that's as good.
- **Looking at the records writes nothing,** unless a result is held. A run that sets no records
  holds nothing and writes nothing.
- **Asking to quit only ends the game from a pause or outside a night.** That nothing else in play
  ends it, apart from Ctrl-C, is only tested.

The proofs take the floor plan, the recipes, the times and what's within reach as the code gives
them. They don't say that the clock runs, and they don't rule out a crash.

## What's only tested
`stet test --scripts` tries these on examples, and many of them on random play too.

- Each key does the right thing, a step is only ticked off by cooking at its station, and the chef's
  verdict brings up its page.
- The screen shows the right glows, replays, messages, counts and warnings, and quitting a Saturday
  prints the right lines. Apart from the chef, nobody acts differently in a dirty kitchen.
- A try starts in a clean kitchen with no washes counted, and keeps that kitchen through every
  pause, remake and order. The proofs about traces, clocks and washes are about that one kitchen.
- The clock, the cooks' routines, the stars and Saturday's menu follow their rules, and a seed
  repeats its tries.
- A night that you win is considered for a record with the score on its page, unless you gave
  `--seed`. Each briefing, each result page and Q try again to save what's held.
- Records are read and saved correctly, and survive a kill, a power cut, a failing disk and other
  games that save at the same moment. A file that isn't understood is left alone.
- The game is fair. A bot that remembers everything serves every dish in time, a careless one is
  often caught, and one that scrubs everything never gets three stars.

The compiler and the runtime also keep the game from using any file outside its records' folder. A
few rules, such as that nobody washes the jar, are checked as it runs, and it panics if one fails.

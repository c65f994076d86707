# One Clean Plate

One guest can't have sesame, and everyone else has ordered it. Carry that guest's dish through a
busy kitchen, while the other cooks spread traces from hand to handle to towel. A new trace glows for
a moment, and after that you have to remember it. The head chef stops a spoiled plate at the door,
replays the touches that reached it, and has you start again. There are five nights, each busier
than the last, and quick service earns stars.

    stet build
    tmp/main             # needs a UTF-8 terminal of at least 80 by 24
    tmp/main --seed 7    # the cooks have the same habits each time

| Key | What it does |
|-|-|
| Arrows or WASD | Walk. In a replay, step through the touches |
| Space | Use what's just above or below you: cook, wash your hands, dry them, or show the chef |
| E | Scrub a station or a towel |
| Enter | Go on to the next page |
| P, Esc or ? | Pause, and show how to play |
| R | Play a night again, once it's over |
| Q | Quit. In the middle of a night, press it twice |

## What's proved
The game keeps a log of every touch and wash. For any such log:
- A thing has sesame on it exactly when it has touched something that had some, and hasn't been
  washed since. The jar always has some (src/traces.stet).
- The chef rejects every plate that has sesame on it, and never a clean one. A clean plate that's
  fully cooked is accepted (src/chef.stet).
- Every rejection comes with an unbroken list of touches from the jar to the plate. They're all in
  the log, they're in time order, and nothing was washed between getting the trace and passing it
  on. No such list exists for a plate that's served.
- Two things are made to touch only if they're on one tile, or one is a fixture and the other is
  right in front of it (`Room.touch` in src/room.stet).

## What's only tested
- That each action logs the touches and washes that it should, that the plate reaches the chef, and
  that the replay shows the chef's list. Random nights are also checked against a separate model of
  contact (src/audit.tests).
- That every new trace glows, and doesn't show once it has faded.
- That the game is fair. A bot that remembers everything serves every dish in time, a careless one
  is often caught, and one that scrubs everything never gets three stars.
- The cooks' routines, the keys and the screen.

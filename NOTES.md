# Notes

## Open questions
- The brief doesn't say whether the kitchen waits for the player. It's "hectic", so it runs in real
  time.
- The brief doesn't say whether carrying the plate counts as touching it. Here it doesn't: the plate
  travels under a cover, so dirty hands can still be washed before they spoil it.

## Rules that must always hold
1. Sesame gets onto a thing only when it touches something that has sesame on it, and things touch
   only when they're in the same place.
2. A trace stays until that very thing is washed.
3. The guest is never served a plate with sesame on it.
4. A clean plate is never rejected.
5. Every rejected plate comes with an unbroken list of touches that really happened, in time order,
   from the sesame to the plate.
6. Every new trace glows, and once it has faded, nothing in the kitchen gives it away.
7. A player who remembers well can always serve the dish in time.

// What the player is allowed to see of the sesame: only what has just happened.
import ./things { Thing }
import ./traces { Traces }

pub const glow_ticks = 25
const suds_ticks = 12

// A trace holds its age in ticks. Suds show that a thing was washed, and not whether it needed it.
pub type Glow = trace(Int) | suds

// Returns the things that glow now, oldest first.
pub fn glows(traces: Traces) -> Map<Thing, Glow> {
  var found = Map<Thing, Glow>()
  first_recent = traces.log.partition_point(event => traces.now - event.time >= glow_ticks)
  for position in first_recent..traces.log.size {
    event = traces.log[position]
    age = traces.now - event.time
    match event.action {
      :wash(thing) => if age < suds_ticks { found[thing] = :suds }
      :touch(a, b) => for thing in [a, b] {
        if arrival(traces, thing) == position { found[thing] = :trace(age) }
      }
    }
  }

  found
}

// Returns the position in the log of the touch that left the trace that's on this thing.
fn arrival(traces: Traces, thing: Thing) -> Int? {
  trail = try traces.trail(thing)
  last = try trail.last()
  last.event
}

// What the player is allowed to see of the sesame: only what has just happened.
import ./things { Thing }
import ./traces { Traces, dirtied_at, is_unwashed }

pub const glow_ticks = 25
const suds_ticks = 12

// A trace holds its age in ticks. Suds show that a thing was washed, and not whether it needed it.
pub type Glow = trace(Int) | suds

// Returns the things that glow now, oldest first.
pub fn glows(traces: Traces) -> Map<Thing, Glow> {
  claim every thing: Thing { result.get(thing) == glow_of(traces, thing, traces.log.size) }

  var found = Map<Thing, Glow>()
  first_recent = traces.log.partition_point(event => traces.now - event.time >= glow_ticks)
  for position in first_recent..traces.log.size {
    invariant every thing: Thing { found.get(thing) == glow_of(traces, thing, position) }

    event = traces.log[position]
    age = traces.now - event.time
    match event.action {
      :wash(thing) => if age < suds_ticks { put_last(edit found, thing, :suds) }
      :touch(a, b) => for thing in [a, b] {
        if arrival(traces, thing) == position { put_last(edit found, thing, :trace(age)) }
      }
    }
  }

  found
}

// A Map would leave a thing that's already glowing where it was in the order.
fn put_last(edit found: Map<Thing, Glow>, thing: Thing, glow: Glow) {
  claim every other: Thing {
    found.get(other) == if other == thing { glow } else { (old found).get(other) }
  }

  found.retain((other, _) => other != thing)
  found[thing] = glow
}

// Returns the position in the log of the touch that left the trace that's on this thing.
fn arrival(traces: Traces, thing: Thing) -> Int? {
  claim result == dirtied_at(traces.log, thing)
  claim if result is some(at) {
    is_unwashed(traces.log, thing, at, traces.log.size)
      and traces.log[at].action is :touch(a, b)
      and (thing == a or thing == b)
  }

  trail = try traces.trail(thing)
  last = try trail.last()
  last.event
}

// How a thing should look, going by the first `seen` events. A trace glows while it's new, and
// otherwise only a recent wash shows, whether or not the thing is dirty.
spec fn glow_of(traces: Traces, thing: Thing, seen: Int) -> Glow? {
  log = traces.log
  if dirtied_at(log, thing) is some(at) and at < seen and traces.now - log[at].time < glow_ticks {
    return :trace(traces.now - log[at].time)
  }

  was_just_washed = any at in 0..log.size {
    at < seen and log[at].action == :wash(thing) and traces.now - log[at].time < suds_ticks
  }

  if was_just_washed { :suds } else { none }
}

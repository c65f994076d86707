// Where the sesame is, and how it got there.
import ./things { Thing, sesame }

pub type Action = touch(Thing, Thing) | wash(Thing)
pub data Event { time: Size, action: Action }

// A touch that passed sesame on. `event` is its position in the log.
pub data Link { event: Size, time: Size, from: Thing, to: Thing }

// `trails` has each thing that has sesame on it, with the touches that brought it there. Each has
// a copy of its own, because the things along the way may since have been washed.
pub type Traces {
  pub readonly now: Size = 0,
  pub readonly log: List<Event> = [],
  trails: Map<Thing, List<Link>>,
}
  claim every event in @log { event.time <= @now }
  claim every i in 0..@log.size {
    every j in i..@log.size { @log[i].time <= @log[j].time }
  }
  claim every thing: Thing { @trails.has(thing) == carries(@log, thing) }
  claim every thing, trail in @trails { leads_to(@log, trail, thing) }
  claim every thing, trail in @trails { trail.last()?.event == dirtied_at(@log, thing) }

// The rule of the game: whether a thing has sesame on it after these events.
pub spec fn carries(log: [Event], thing: Thing) -> Bool {
  if thing == sesame { return true }
  last = log.last() else return false
  before = log[..log.size - 1]
  match last.action {
    :wash(washed) => thing != washed and carries(before, thing)
    :touch(a, b) => carries(before, thing)
      or (thing == a and carries(before, b))
      or (thing == b and carries(before, a))
  }
}

// The position of the event since which a thing has had sesame on it. The jar has none, and nor
// has a thing that's clean.
pub spec fn dirtied_at(log: [Event], thing: Thing) -> Int? {
  claim if thing == sesame { result is none }
  claim if result is some(at) { 0 <= at < log.size }

  if log.is_empty() or not carries(log, thing) { return none }
  before = log[..log.size - 1]
  if carries(before, thing) { dirtied_at(before, thing) } else { before.size }
}

// Whether these touches form an unbroken chain, in time order, from the sesame to this thing.
pub spec fn leads_to(log: [Event], trail: [Link], thing: Thing) -> Bool {
  if trail.is_empty() { return thing == sesame }
  last = trail[trail.size - 1]
  trail[0].from == sesame
    and (every link in trail { happened(log, link) })
    and (every i in 1..trail.size { follows(log, trail[i - 1], trail[i]) })
    and last.to == thing
    and is_unwashed(log, thing, last.event, log.size)
}

spec fn happened(log: [Event], link: Link) -> Bool {
  link.event < log.size
    and log[link.event].time == link.time
    and log[link.event].action is :touch(a, b)
    and ((a == link.from and b == link.to) or (a == link.to and b == link.from))
}

spec fn follows(log: [Event], earlier: Link, later: Link) -> Bool {
  earlier.to == later.from
    and earlier.event < later.event
    and earlier.time <= later.time
    and is_unwashed(log, earlier.to, earlier.event, later.event)
}

pub spec fn is_unwashed(log: [Event], thing: Thing, start: Int, end: Int) -> Bool {
  every i in 0..log.size {
    if start < i < end { log[i].action != :wash(thing) }
  }
}

// No unbroken chain is ever missed. Either the last event is the chain's last touch, or the whole
// chain was already there before it.
pub proof fn every_trail_brings_sesame(log: [Event], trail: [Link], thing: Thing) {
  claim if leads_to(log, trail, thing) { carries(log, thing) }

  if not leads_to(log, trail, thing) or trail.is_empty() { return }
  last = trail[trail.size - 1]
  before = log[..log.size - 1]
  if last.event == before.size {
    every_trail_brings_sesame(before, trail[..trail.size - 1], last.from)
  } else {
    every_trail_brings_sesame(before, trail, thing)
  }
}

// At first there's sesame only in its jar.
pub fn Traces.new() -> Traces {
  claim result.log.is_empty()

  var trails = Map<Thing, List<Link>>()
  trails[sesame] = []
  Traces { trails }
}

pub fn Traces.tick(edit self) {
  claim @log == old @log

  @now += 1
}

// Returns the touches that brought sesame to this thing, or none if it's clean.
pub fn Traces.trail(self, thing: Thing) -> List<Link>? {
  claim (result is not none) == carries(@log, thing)
  claim if result is some(trail) { leads_to(@log, trail, thing) }
  claim result?.last()?.event == dirtied_at(@log, thing)

  trail = try @trails.get(thing)
  trail
}

// Sesame passes either way. A thing that already has some keeps the trail that it had.
pub fn Traces.touch(edit self, a: Thing, b: Thing) {
  claim @log == old @log + [Event { time: @now, action: :touch(a, b) }]

  (from, to) = if @trails.has(a) { (a, b) } else { (b, a) }
  if @trails.has(from) and not @trails.has(to) {
    @trails[to] = @trails[from] + [Link { event: @log.size, time: @now, from, to }]
  }

  @log.push(Event { time: @now, action: :touch(a, b) })
}

// Returns whether there was sesame to wash off.
pub fn Traces.wash(edit self, thing: Thing) -> Bool {
  require thing != sesame
  claim @log == old @log + [Event { time: @now, action: :wash(thing) }]
  claim result == carries(old @log, thing)

  had_sesame = @trails.swap_remove(thing) is not none
  @log.push(Event { time: @now, action: :wash(thing) })
  had_sesame
}

// The people in the kitchen, and what their bodies do. Every touch and every wash happens here.
import ./floor { Direction, Fixture, Tile }
import ./things { Person, Thing }
import ./traces { Action, Event, Traces, carries }
import ./washes { Washes }

// All times are in ticks.
pub const ticks_per_second = 10
const stumble_ticks = 3

// `handle` is any use of a fixture that has nothing to do with the guest's plate.
pub table Chore | ticks: Size {
  handle        | 12
  cook          | 15
  wash_hands    | 20
  dry_hands     | 5
  scrub         | 40
}

pub data Job { chore: Chore, end: Size }
pub data Body { tile: Tile, job: Job? = none, free_at: Size = 0 }
pub type Bodies = Map<Person, Body>

// `film` has the bodies as they were at the end of each earlier tick, for the chef's replay.
pub type Room {
  pub readonly traces: Traces,
  pub readonly bodies: Bodies,
  pub readonly your_washes: Washes = Washes {},
  film: List<Bodies> = [],
}
  // Whatever anyone does, sesame only gets onto a thing that's in the same place as a dirty one.
  claim every method {
    every thing: Thing {
      if not (old self).is_dirty(thing) and @is_dirty(thing) {
        any source: Thing {
          (old self).is_dirty(source) and are_together(@bodies, source, thing)
        }
      }
    }
  }
  // Whatever anyone does, a trace stays until someone has finished washing that very thing.
  claim every method except [wash_plate] {
    every thing: Thing {
      if (old self).is_dirty(thing) and not @is_dirty(thing) { (old self).has_been_washed(thing) }
    }
  }
  // A wash is only counted as it finishes.
  claim every method except [finish_job] { @your_washes == old @your_washes }

pub fn Room.new(people: [(Person, Tile)]) -> Room {
  bodies = Map.of(people, ((person, tile)) => (person, Body { tile }))
  Room { traces: Traces.new(), bodies }
}

pub fn Room.now(self) -> Size { @traces.now }

pub fn Room.tick(edit self) {
  claim @has_logged(old self, [])

  @film.push(@bodies)
  @traces.tick()
}

pub fn Room.bodies_at(self, time: Size) -> Bodies {
  if time == @now() { @bodies } else { @film[time] }
}

pub fn Room.is_free(self, person: Person) -> Bool {
  @bodies[person].job is none and @bodies[person].free_at <= @now()
}

pub fn Room.is_taken(self, fixture: Fixture) -> Bool {
  @bodies.any((person, _) => @is_taken_by(fixture, person))
}

// You have no work at the jar, so standing there gives you no right of way.
pub fn Room.is_taken_by(self, fixture: Fixture, person: Person) -> Bool {
  @bodies[person].tile.is_at(fixture) and not (person is :you and fixture is :jar)
}

// Takes a step, unless a counter is in the way. People can squeeze onto one tile, but their hands
// brush and they both stumble.
pub fn Room.walk(edit self, person: Person, direction: Direction, ticks: Size) {
  require @is_free(person)
  spec target = (old @bodies)[person].tile.neighbor(direction)
  claim @bodies[person].tile == if target.is_floor() { target } else { (old @bodies)[person].tile }
  claim @has_logged(
    old self,
    if target.is_floor() { brushes(old @bodies, person, target, Person.all) } else { [] },
  )

  tile = @bodies[person].tile.neighbor(direction)
  if not tile.is_floor() { return }
  @bodies[person] = Body { tile, free_at: @now() + ticks }
  for at, other in Person.all {
    invariant @traces.now == old @traces.now
    invariant every thing: Thing {
      if (old self).is_dirty(thing) { @is_dirty(thing) }
    }

    invariant every thing: Thing {
      if not (old self).is_dirty(thing) and @is_dirty(thing) {
        carried_at(@bodies, thing) == tile and any source: Person {
          (old self).is_dirty(:hands(source)) and @bodies.get(source)?.tile == tile
        }
      }
    }

    invariant every someone: Person {
      @bodies.get(someone)?.tile
        == if someone == person { tile } else { (old @bodies).get(someone)?.tile }
    }

    invariant @has_logged(old self, brushes(old @bodies, person, tile, Person.all[..at]))

    if other != person and @bodies.get(other)?.tile == tile {
      @touch(:hands(person), :hands(other))
      @stumble(person)
      @stumble(other)
    }
  }
}

fn Room.stumble(edit self, person: Person) {
  @bodies[person].free_at = max(@bodies[person].free_at, @now() + stumble_ticks)
}

// Washing is the only work that doesn't put a hand on the fixture. A sink has a foot pedal, and
// scrubbing is done with a long brush.
pub fn Room.start_job(edit self, person: Person, chore: Chore) {
  require @is_free(person)
  claim @bodies[person].job is some(job)
    and job.chore == chore
    and job.end == @traces.now + chore.ticks
  claim @bodies[person].tile.fixture() is some(fixture)
    and @has_logged(old self, beginning_of(chore, person, fixture))

  fixture = @fixture_for(person)
  if chore is :handle | :cook | :dry_hands { @touch(:hands(person), :fixture(fixture)) }
  @bodies[person].job = Job { chore, end: @now() + chore.ticks }
}

// Finishes this person's job if its time is up, and returns what it was.
pub fn Room.finish_job(edit self, person: Person) -> Chore? {
  claim result == (old self).finished_chore(person)
  claim if (old self).is_dirty(:plate) { @is_dirty(:plate) }
  claim if result is none { @has_logged(old self, []) }
  claim if result is some(chore) and @bodies[person].tile.fixture() is some(fixture) {
    @has_logged(old self, ending_of(chore, person, fixture))
  }

  // Each wash of yours counts once, and is needless exactly if the thing was clean just before.
  claim if person is :you and (old self).just_washed_by_you() is some(thing) {
    @your_washes.total == old @your_washes.total + 1
      and @your_washes.needless
        == old @your_washes.needless + if (old self).is_dirty(thing) { 0 } else { 1 }
  } else {
    @your_washes == old @your_washes
  }

  job = try @bodies[person].job
  if @now() < job.end { return none }

  fixture = @fixture_for(person)
  match job.chore {
    :handle | :dry_hands => {}
    :cook => if person is :you { @touch(what_meets_the_food(fixture), :plate) }
    :wash_hands | :scrub => {
      had_sesame =
        @traces.wash(if job.chore is :scrub { :fixture(fixture) } else { :hands(person) })
      if person is :you { @your_washes.add(had_sesame) }
    }
  }

  @bodies[person].job = none
  job.chore
}

pub fn Room.wash_plate(edit self) {
  claim @has_logged(old self, [:wash(:plate)])

  _ = @traces.wash(:plate)
}

// Where there's only a handle, the food goes onto the plate by hand.
fn what_meets_the_food(fixture: Fixture) -> Thing {
  if fixture.kind is :fridge | :oven { :hands(:you) } else { :fixture(fixture) }
}

fn Room.fixture_for(self, person: Person) -> Fixture {
  @bodies[person].tile.fixture() else panic("work is only done at a fixture")
}

fn Room.touch(edit self, a: Thing, b: Thing) {
  proved require are_together(@bodies, a, b)

  @traces.touch(a, b)
}

pub spec fn Room.is_dirty(self, thing: Thing) -> Bool { carries(@traces.log, thing) }

// Whether the log has gained just these actions since `before`.
spec fn Room.has_logged(self, before: Room, actions: [Action]) -> Bool {
  @traces.log
    == before.traces.log + actions.map(action => Event { time: before.traces.now, action })
}

// The touches when this person steps onto a tile.
spec fn brushes(bodies: Bodies, person: Person, tile: Tile, people: [Person]) -> [Action] {
  people
    .filter(other => other != person and bodies.get(other)?.tile == tile)
    .map(other => Action.touch(:hands(person), :hands(other)))
}

// What happens as a chore begins.
spec fn beginning_of(chore: Chore, person: Person, fixture: Fixture) -> [Action] {
  if chore is :wash_hands | :scrub { [] } else { [:touch(:hands(person), :fixture(fixture))] }
}

// What happens as a chore ends.
spec fn ending_of(chore: Chore, person: Person, fixture: Fixture) -> [Action] {
  match (chore, person, fixture.kind) {
    (:wash_hands, _, _) => [:wash(:hands(person))]
    (:scrub, _, _) => [:wash(:fixture(fixture))]
    (:cook, :you, :fridge | :oven) => [:touch(:hands(:you), :plate)]
    (:cook, :you, _) => [:touch(:fixture(fixture), :plate)]
    else => []
  }
}

// This person's chore, if they've spent its whole time on it.
spec fn Room.finished_chore(self, person: Person) -> Chore? {
  body = try @bodies.get(person)
  job = try body.job
  if job.end <= @traces.now { job.chore } else { none }
}

// The thing that you've spent the whole time washing, if there is one.
spec fn Room.just_washed_by_you(self) -> Thing? {
  match try @finished_chore(:you) {
    :wash_hands => :hands(:you)
    :scrub => :fixture(try @bodies[:you].tile.fixture())
    else => none
  }
}

// Whether someone has spent the whole time that it takes to wash this thing. No chore washes a
// plate.
spec fn Room.has_been_washed(self, thing: Thing) -> Bool {
  match thing {
    :hands(person) => @finished_chore(person) == :wash_hands
    :fixture(fixture) => any person, body in @bodies {
      @finished_chore(person) == :scrub and body.tile.is_at(fixture)
    }
    :plate => false
  }
}

// Whether `a` and `b` are on one tile, or one is a fixture and the other is right in front of it.
spec fn are_together(bodies: Bodies, a: Thing, b: Thing) -> Bool {
  match (a, b) {
    (:fixture(fixture), other) | (other, :fixture(fixture)) =>
      carried_at(bodies, other) is some(tile) and tile.is_at(fixture)
    else => carried_at(bodies, a) is some(tile) and carried_at(bodies, b) == tile
  }
}

spec fn carried_at(bodies: Bodies, thing: Thing) -> Tile? {
  match thing {
    :hands(person) => bodies.get(person)?.tile
    :plate => bodies.get(:you)?.tile
    :fixture(_) => none
  }
}

// The people in the kitchen, and what their bodies do. Every touch and every wash happens here.
import ./floor { Direction, Fixture, Tile }
import ./things { Person, Thing }
import ./traces { Traces }

// All times are in ticks.
pub const ticks_per_second = 10
const stumble_ticks = 3

// `handle` is any use of a fixture that has nothing to do with the guest's plate.
pub table Chore | ticks: Size {
  handle        | 12
  cook          | 15
  wash_hands    | 20
  dry_hands     | 5
  scrub         | 40
}

pub data Job { chore: Chore, end: Size }
pub data Body { tile: Tile, job: Job? = none, free_at: Size = 0 }
pub type Bodies = Map<Person, Body>

// `film` has the bodies as they were at the end of each earlier tick, for the chef's replay.
pub type Room { pub readonly traces: Traces, pub readonly bodies: Bodies, film: List<Bodies> = [] }

pub fn Room.new(people: [(Person, Tile)]) -> Room {
  bodies = Map.of(people, ((person, tile)) => (person, Body { tile }))
  Room { traces: Traces.new(), bodies }
}

pub fn Room.now(self) -> Size { @traces.now }

pub fn Room.tick(edit self) {
  @film.push(@bodies)
  @traces.tick()
}

pub fn Room.bodies_at(self, time: Size) -> Bodies {
  if time == @now() { @bodies } else { @film[time] }
}

pub fn Room.is_free(self, person: Person) -> Bool {
  @bodies[person].job is none and @bodies[person].free_at <= @now()
}

pub fn Room.is_taken(self, fixture: Fixture) -> Bool {
  @bodies.any((_, body) => body.tile.is_at(fixture))
}

// Takes a step, unless a counter is in the way. People can squeeze onto one tile, but their hands
// brush and they both stumble.
pub fn Room.walk(edit self, person: Person, direction: Direction, ticks: Size) {
  require @is_free(person)

  tile = @bodies[person].tile.neighbor(direction)
  if not tile.is_floor() { return }
  @bodies[person] = Body { tile, free_at: @now() + ticks }
  for other in Person.all {
    if other != person and @bodies.get(other)?.tile == tile {
      @touch(:hands(person), :hands(other))
      @stumble(person)
      @stumble(other)
    }
  }
}

fn Room.stumble(edit self, person: Person) {
  @bodies[person].free_at = max(@bodies[person].free_at, @now() + stumble_ticks)
}

// Washing is the only work that doesn't put a hand on the fixture. A sink has a foot pedal, and
// scrubbing is done with a long brush.
pub fn Room.start_job(edit self, person: Person, chore: Chore) {
  require @is_free(person)

  fixture = @fixture_for(person)
  if chore is :handle | :cook | :dry_hands { @touch(:hands(person), :fixture(fixture)) }
  @bodies[person].job = Job { chore, end: @now() + chore.ticks }
}

// Finishes this person's job if its time is up, and returns what it was.
pub fn Room.finish_job(edit self, person: Person) -> Chore? {
  job = try @bodies[person].job
  if @now() < job.end { return none }

  fixture = @fixture_for(person)
  match job.chore {
    :handle | :dry_hands => {}
    :cook => if person is :you { @touch(what_meets_the_food(fixture), :plate) }
    :wash_hands => @traces.wash(:hands(person))
    :scrub => @traces.wash(:fixture(fixture))
  }

  @bodies[person].job = none
  job.chore
}

pub fn Room.wash_plate(edit self) { @traces.wash(:plate) }

// Where there's only a handle, the food goes onto the plate by hand.
fn what_meets_the_food(fixture: Fixture) -> Thing {
  if fixture.kind is :fridge | :oven { :hands(:you) } else { :fixture(fixture) }
}

fn Room.fixture_for(self, person: Person) -> Fixture {
  @bodies[person].tile.fixture() else panic("work is only done at a fixture")
}

fn Room.touch(edit self, a: Thing, b: Thing) {
  proved require are_together(@bodies, a, b)

  @traces.touch(a, b)
}

// Whether `a` and `b` are on one tile, or one is a fixture and the other is right in front of it.
spec fn are_together(bodies: Bodies, a: Thing, b: Thing) -> Bool {
  match (a, b) {
    (:fixture(fixture), other) | (other, :fixture(fixture)) =>
      carried_at(bodies, other) is some(tile) and tile.is_at(fixture)
    else => carried_at(bodies, a) is some(tile) and carried_at(bodies, b) == tile
  }
}

spec fn carried_at(bodies: Bodies, thing: Thing) -> Tile? {
  match thing {
    :hands(person) => bodies.get(person)?.tile
    :plate => bodies.get(:you)?.tile
    :fixture(_) => none
  }
}

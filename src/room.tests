import ./floor

const at_jar = Tile { x: 6, y: 3 }

fn Room.has_sesame(self, thing: Thing) -> Bool { @traces.trail(thing) is not none }

fn Room.go(edit self, person: Person, goal: Fixture) {
  while floor.step_toward(@bodies[person].tile, goal) is some(direction) {
    while not @is_free(person) { @tick() }
    @walk(person, direction, 1)
  }

  while not @is_free(person) { @tick() }
}

fn Room.work(edit self, person: Person, chore: Chore, fixture: Fixture) {
  @go(person, fixture)
  @start_job(person, chore)
  while @finish_job(person) is none { @tick() }
}

// Ana has just had her hands in the jar, and you're a tile below the top pan.
fn after_the_jar() -> Room {
  var room = Room.new([(:you, Tile { x: 5, y: 2 }), (:ana, at_jar)])
  room.work(:ana, :handle, :jar)
  room
}

test "counters stop a step" {
  var room = Room.new([(:you, at_jar)])
  room.walk(:you, :down, 1)
  expect room.bodies[:you].tile == at_jar
}

test "passing close by isn't a touch, but running into someone is" {
  var room = after_the_jar()
  room.walk(:you, :right, 0)
  expect not room.has_sesame(:hands(:you))
  room.walk(:you, :down, 0)
  expect room.has_sesame(:hands(:you)) and not room.has_sesame(:plate)
  expect not room.is_free(:you) and not room.is_free(:ana)
}

test "a stumble holds both people up for three ticks" {
  var room = after_the_jar()
  for direction in [Direction.right, :down] { room.walk(:you, direction, 0) }
  for _ in 0..3 {
    expect not room.is_free(:you) and not room.is_free(:ana)
    room.tick()
  }

  expect room.is_free(:you) and room.is_free(:ana)
}

test "a dirty tool or handle spoils the plate, and its clean twin doesn't" {
  (dirty, clean) = each((Fixture.top_fridge, Fixture.bottom_fridge), (:bottom_pan, :top_pan))
  var room = Room.new([(:you, Tile { x: 12, y: 7 }), (:ana, at_jar)])
  for fixture in [Fixture.jar, dirty, :ladle] { room.work(:ana, :handle, fixture) }
  room.work(:you, :cook, clean)
  expect not room.has_sesame(:plate)
  room.work(:you, :cook, dirty)
  expect room.has_sesame(:plate)
}

test "dirty hands spoil the plate at a clean station" {
  var room = Room.new([(:you, at_jar)])
  room.work(:you, :handle, :jar)
  room.work(:you, :cook, each(Fixture.oven, Fixture.tongs))
  expect room.has_sesame(:plate)
}

test "washing takes its whole time, and a dirty towel undoes it" {
  var room = after_the_jar()
  room.work(:ana, :dry_hands, :top_towel)
  room.go(:ana, :top_sink)
  room.start_job(:ana, :wash_hands)
  for _ in 0..20 {
    expect room.finish_job(:ana) is none and room.has_sesame(:hands(:ana))
    room.tick()
  }

  expect room.finish_job(:ana) == :wash_hands and not room.has_sesame(:hands(:ana))
  room.work(:ana, :dry_hands, :top_towel)
  expect room.has_sesame(:hands(:ana))
}

test "a towel takes sesame from anyone's hands, and gives it to anyone's" {
  (first, second) = each((Person.you, Person.ana), (:ana, :you))
  var room = Room.new([(first, at_jar), (second, Tile { x: 0, y: 7 })])
  room.work(first, :handle, :jar)
  room.work(first, :dry_hands, :top_towel)
  room.go(first, :top_sink)
  expect not room.has_sesame(:hands(second))
  room.work(second, :dry_hands, :top_towel)
  expect room.traces.trail(:hands(second))?.size == 3
}

test "two cooks who collide brush hands, whichever of them was walking" {
  var room = Room.new([(:ben, Tile { x: 6, y: 2 }), (:ana, at_jar)])
  room.work(:ana, :handle, :jar)
  (walker, direction) = each((Person.ben, Direction.down), (:ana, :up))
  room.walk(walker, direction, 0)
  expect room.has_sesame(:hands(:ben)) and not room.is_free(:ben) and not room.is_free(:ana)
}

test "scrubbing cleans the fixture, and leaves the hands as they were" {
  var room = after_the_jar()
  room.work(:ana, :handle, :tongs)
  room.work(:ana, :scrub, :tongs)
  expect not room.has_sesame(:fixture(:tongs)) and room.has_sesame(:hands(:ana))
}

test "the film shows where everyone was" {
  var room = Room.new([(:you, at_jar)])
  room.tick()
  room.walk(:you, :up, 1)
  expect room.bodies_at(0)[:you].tile == at_jar
  expect room.bodies_at(1)[:you].tile == Tile { x: 6, y: 2 }
}

import ./floor
import ./play { has_sesame }

const at_jar = Tile { x: 6, y: 3 }

fn Room.go(edit self, person: Person, goal: Fixture) {
  while floor.step_toward(@bodies[person].tile, goal) is some(direction) {
    while not @is_free(person) { @tick() }
    @walk(person, direction, 1)
  }

  while not @is_free(person) { @tick() }
}

fn Room.work(edit self, person: Person, chore: Chore, fixture: Fixture) {
  @go(person, fixture)
  @start_job(person, chore)
  @finish(person)
}

fn Room.finish(edit self, person: Person) {
  while @finish_job(person) is none { @tick() }
}

// Ana has just had her hands in the jar, and you're a tile below the top pan.
fn after_the_jar() -> Room {
  var room = Room.new([(:you, Tile { x: 5, y: 2 }), (:ana, at_jar)])
  room.work(:ana, :handle, :jar)
  room
}

test "counters stop a step" {
  var room = Room.new([(:you, at_jar)])
  room.walk(:you, :down, 1)
  expect room.bodies[:you].tile == at_jar
}

test "passing close by isn't a touch, but running into someone is" {
  var room = after_the_jar()
  room.walk(:you, :right, 0)
  expect not has_sesame(room, :hands(:you))
  room.walk(:you, :down, 0)
  expect has_sesame(room, :hands(:you)) and not has_sesame(room, :plate)
  expect not room.is_free(:you) and not room.is_free(:ana)
}

test "a stumble holds both people up for three ticks" {
  var room = after_the_jar()
  for direction in [Direction.right, :down] { room.walk(:you, direction, 0) }
  for _ in 0..3 {
    expect not room.is_free(:you) and not room.is_free(:ana)
    room.tick()
  }

  expect room.is_free(:you) and room.is_free(:ana)
}

test "a dirty tool or handle spoils the plate, and its clean twin doesn't" {
  (dirty, clean) = each((Fixture.top_fridge, Fixture.bottom_fridge), (:bottom_pan, :top_pan))
  var room = Room.new([(:you, Tile { x: 12, y: 7 }), (:ana, at_jar)])
  for fixture in [Fixture.jar, dirty, :ladle] { room.work(:ana, :handle, fixture) }
  room.work(:you, :cook, clean)
  expect not has_sesame(room, :plate)
  room.work(:you, :cook, dirty)
  expect has_sesame(room, :plate)
}

test "dirty hands spoil the plate at a clean station" {
  var room = Room.new([(:you, at_jar)])
  room.work(:you, :handle, :jar)
  room.work(:you, :cook, each(Fixture.oven, Fixture.tongs))
  expect has_sesame(room, :plate)
}

test "washing takes its whole time, and a dirty towel undoes it" {
  var room = after_the_jar()
  room.work(:ana, :dry_hands, :top_towel)
  room.go(:ana, :top_sink)
  room.start_job(:ana, :wash_hands)
  for _ in 0..20 {
    expect room.finish_job(:ana) is none and has_sesame(room, :hands(:ana))
    room.tick()
  }

  expect room.finish_job(:ana) == :wash_hands and not has_sesame(room, :hands(:ana))
  room.work(:ana, :dry_hands, :top_towel)
  expect has_sesame(room, :hands(:ana))
}

test "a towel takes sesame from anyone's hands, and gives it to anyone's" {
  (first, second) = each((Person.you, Person.ana), (:ana, :you))
  var room = Room.new([(first, at_jar), (second, Tile { x: 0, y: 7 })])
  room.work(first, :handle, :jar)
  room.work(first, :dry_hands, :top_towel)
  room.go(first, :top_sink)
  expect not has_sesame(room, :hands(second))
  room.work(second, :dry_hands, :top_towel)
  expect room.traces.trail(:hands(second))?.size == 3
}

test "two cooks who collide brush hands, whichever of them was walking" {
  var room = Room.new([(:ben, Tile { x: 6, y: 2 }), (:ana, at_jar)])
  room.work(:ana, :handle, :jar)
  (walker, direction) = each((Person.ben, Direction.down), (:ana, :up))
  room.walk(walker, direction, 0)
  expect has_sesame(room, :hands(:ben)) and not room.is_free(:ben) and not room.is_free(:ana)
}

test "scrubbing cleans the fixture, and leaves the hands as they were" {
  var room = after_the_jar()
  room.work(:ana, :handle, :tongs)
  room.work(:ana, :scrub, :tongs)
  expect not has_sesame(room, :fixture(:tongs)) and has_sesame(room, :hands(:ana))
}

test "the film shows where everyone was" {
  var room = Room.new([(:you, at_jar)])
  room.tick()
  room.walk(:you, :up, 1)
  expect room.bodies_at(0)[:you].tile == at_jar
  expect room.bodies_at(1)[:you].tile == Tile { x: 6, y: 2 }
}

test "your wash is needless exactly if there was no sesame on the thing" {
  (chore, fixture, thing) = each(
    (Chore.wash_hands, Fixture.top_sink, Thing.hands(:you)),
    (:scrub, :top_board, :fixture(:top_board)),
    (:scrub, :top_towel, :fixture(:top_towel)),
  )
  var room = Room.new([(:you, at_jar)])
  for handled in [Fixture.jar, :top_board, :top_towel] { room.work(:you, :handle, handled) }
  expect has_sesame(room, thing)
  room.work(:you, chore, fixture)
  expect room.your_washes == Washes { total: 1, needless: 0 }
  room.work(:you, chore, fixture)
  expect room.your_washes == Washes { total: 2, needless: 1 }
}

test "drying your hands, the washed plate and other people's washes aren't counted" {
  var room = after_the_jar()
  room.work(:you, :dry_hands, :bottom_towel)
  room.wash_plate()
  room.work(:ana, :scrub, :tongs)
  room.work(:ana, :wash_hands, :top_sink)
  expect room.your_washes == Washes {}
}

test "a wash is needed if sesame arrives while it's under way" {
  var room = after_the_jar()
  room.go(:you, :top_sink)
  room.start_job(:you, :wash_hands)
  room.go(:ana, :top_sink)
  expect has_sesame(room, :hands(:you)) and room.your_washes == Washes {}
  room.finish(:you)
  expect room.your_washes == Washes { total: 1, needless: 0 }
}

test "a scrub is needless if Gus finishes the same one first" {
  var room = Room.new([(:you, at_jar), (:gus, Tile { x: 10, y: 5 })])
  for fixture in [Fixture.jar, :tongs] { room.work(:you, :handle, fixture) }
  (first, second, needless) = each((Person.gus, Person.you, 1), (:you, :gus, 0))
  for person in [first, second] { room.start_job(person, :scrub) }
  for person in [first, second] { room.finish(person) }
  expect room.your_washes == Washes { total: 1, needless }
}

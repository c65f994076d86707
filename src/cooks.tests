import random
import ./floor
import ./floor { Direction }
import ./play { has_sesame }

type Shift { room: Room, cooks: List<Cook> }

fn Shift.new(roles: [Role], you: Tile, seed: Int) -> Shift {
  cooks = roles.map(role => Cook.new(role, 3, seed))
  people = roles.map(role => (role.person, role.start)) + [(Person.you, you)]
  Shift { room: Room.new(people), cooks }
}

fn Shift.run(edit self, ticks: Int) {
  for _ in 0..ticks {
    @room.tick()
    for edit cook in @cooks { cook.act(edit @room) }
  }
}

const at_door = Tile { x: 5, y: 7 }

test "Ana takes sesame from the jar to a board, a fridge and a towel, and then washes" (seed: Int) {
  var shift = Shift.new([:salads], at_door, seed)
  while shift.cooks[0].goal.kind is not :sink { shift.run(1) }
  dirty = Fixture.all.filter(fixture => has_sesame(shift.room, :fixture(fixture)))
  expect dirty.map(fixture => fixture.kind.name).sorted() == ["board", "fridge", "sesame", "towel"]
  while shift.cooks[0].goal.kind is :sink { shift.run(1) }
  expect not has_sesame(shift.room, :hands(:ana))
}

test "a cook uses the other of a pair about one time in five" {
  var cook = Cook.new(:porter, 3, 1), strayed = 0
  for _ in 0..7000 {
    cook.choose_next_goal()
    expect cook.goal.kind == cook.role.routine[cook.part]
    if cook.goal != cook.habits[cook.part] { strayed += 1 }
  }

  // Four of the porter's seven stops are at a pair.
  expect 720 <= strayed <= 880
}

test "cooks queue for a fixture, and never share one" {
  var shift = Shift.new(Role.all, at_door, each(0..5))
  for _ in 0..900 {
    shift.run(1)
    for fixture in Fixture.all {
      expect shift.room.bodies.count((_, body) => body.tile.is_at(fixture)) <= 1
    }
  }
}

test "the porter only washes" {
  var shift = Shift.new([:porter], at_door, 1)
  shift.run(600)
  expect shift.room.traces.log.size >= 7
  expect shift.room.traces.log.all(event => event.action is :wash(:fixture(_)))
}

test "nobody runs into you while you stand at any fixture but the jar" {
  fixture = each(Fixture.all.filter(other => other != :jar))
  you = Tile { x: fixture.x, y: fixture.y + each(-1, 1) }
  if not you.is_floor() { return }
  var shift = Shift.new(Role.all, you, each(0..5))
  shift.run(900)
  expect not shift.room.traces.log.any(event => {
    event.action is :touch(:hands(:you), _) | :touch(_, :hands(:you))
  })
}

test "a cook leaves a tool alone while you're at its other side" {
  tool = each(Fixture.ladle, Fixture.tongs)
  var shift = Shift.new([:salads], Tile { x: tool.x, y: 6 }, 0)
  shift.cooks[0].goal = tool
  while not shift.room.bodies[:ana].tile.is_at(tool) { shift.run(1) }
  shift.room.walk(:you, :up, 1)
  shift.run(100)
  expect shift.room.traces.log.is_empty()
  shift.room.walk(:you, :down, 1)
  shift.run(1)
  expect shift.room.traces.log.map(event => event.action) == [:touch(:hands(:ana), :fixture(tool))]
}

test "Ana waits for the board that you're at, until you leave" {
  (board, y) = each((Fixture.top_board, 1), (:bottom_board, 7))
  var shift = Shift.new([:salads], Tile { x: board.x, y }, 0)
  shift.cooks[0].goal = board
  shift.run(200)
  expect shift.room.traces.log.is_empty()
  shift.room.walk(:you, :left, 1)
  shift.run(4)
  expect shift.room.traces.log.map(event => event.action) == [:touch(:hands(:ana), :fixture(board))]
}

test "Kit waits for the jar until Ana has left it" {
  var shift = Shift.new([:salads, :noodles], each(at_door, Tile { x: 6, y: each(3, 5) }), 0)
  shift.run(1)
  expect shift.room.bodies[:ana].tile.is_at(:jar)
  while shift.room.bodies[:ana].tile.is_at(:jar) {
    expect not shift.room.bodies[:kit].tile.is_at(:jar)
    shift.run(1)
  }

  expect shift.room.bodies[:kit].tile.is_at(:jar)
}

test "cooks do run into you in an aisle" {
  var shift = Shift.new(Role.all, Tile { x: 4, y: 4 }, 0)
  shift.run(900)
  expect has_sesame(shift.room, :hands(:you))
}

test "wherever you stand, Ana has her hands in the jar within a second" {
  you = Tile { x: each(0..floor.width), y: each(0..floor.height) }
  if not you.is_floor() { return }
  var shift = Shift.new(Role.all, you, 0)
  shift.run(10)
  expect has_sesame(shift.room, :hands(:ana))
}

// Where this cook would be after acting, and at what chore, if you were out of the way.
fn Cook.move_without_you(self, room: Room) -> (Tile, Chore?) {
  people =
    room.bodies.map((person, body) => (person, if person is :you { at_door } else { body.tile }))
  var shift = Shift { room: Room.new(people), cooks: [self] }
  shift.run(1)
  body = shift.room.bodies[@role.person]
  (body.tile, body.job?.chore)
}

test "however you hover around the jar, cooks go to it as if you weren't there" (seed: Int) {
  var shift = Shift.new(Role.all, Tile { x: 6, y: each(3, 5) }, seed), rng = random.new(seed)
  edit room = shift.room
  for _ in 0..900 {
    room.tick()
    for edit cook in shift.cooks {
      person = cook.role.person
      expected = if cook.goal is :jar and room.is_free(person) {
        cook.move_without_you(room)
      } else {
        none
      }

      cook.act(edit room)
      body = room.bodies[person]
      if expected is some(move) { expect (body.tile, body.job?.chore) == move }
    }

    if room.is_free(:you) and rng.chance(0.2) {
      way_back = step_toward(room.bodies[:you].tile, :jar)
      room.walk(:you, way_back else Direction.all[rng.below(4)], 1)
    }
  }
}

test "with everyone at work at once, no cook gets stuck" {
  var shift = Shift.new(Role.all, at_door, each(0..20))
  for _ in 0..8 {
    parts = shift.cooks.map(cook => cook.part)
    var moved_on = Set<Int>()
    for _ in 0..200 {
      shift.run(1)
      for i, cook in shift.cooks {
        if cook.part != parts[i] { moved_on.add(i) }
      }
    }

    expect moved_on.size == 4
  }
}

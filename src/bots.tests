// Three ways to play a night, each at a person's speed.
import ./floor { Direction, Fixture, Kind, Tile }
import ./kitchen { Command, Kitchen, Outcome }
import ./play { has_sesame, perform }

// `careless` never washes. `anxious` remembers only its own hands, and scrubs every station before
// it cooks there. `attentive` remembers every glow and every wash.
pub type Bot = careless | anxious | attentive

// Plays until the plate is served or rejected, or the guest leaves.
pub fn Bot.play(self, edit kitchen: Kitchen) -> Outcome {
  var just_scrubbed = false
  loop {
    command = @choose(kitchen, just_scrubbed)
    outcome = if command is some(chosen) { perform(edit kitchen, chosen) } else { kitchen.tick() }
    if outcome is some(ending) { return ending }
    if command is not none { just_scrubbed = command == :scrub }
  }
}

// Returns none to stand still for a tick.
pub fn Bot.choose(self, kitchen: Kitchen, just_scrubbed: Bool = false) -> Command? {
  kind = kitchen.next_step() else return go_and_use(kitchen, :door)
  if self is not :careless and has_sesame(kitchen.room, :hands(:you)) {
    return go_and_use(kitchen, @pick(kitchen, :sink))
  }

  if self is :attentive and kitchen.wet_ticks_left() > 30 {
    towel = @pick(kitchen, :towel)
    if distance(kitchen, towel) <= 2 and not has_sesame(kitchen.room, :fixture(towel)) {
      return go_and_use(kitchen, towel)
    }
  }

  station = @pick(kitchen, kind)
  if not kitchen.room.bodies[:you].tile.is_at(station) { return go_and_use(kitchen, station) }
  if kitchen.ticks_until_order() > 0 { return none }
  should_scrub = match self {
    :careless => false
    :anxious => not just_scrubbed
    :attentive => has_sesame(kitchen.room, :fixture(station))
  }

  if should_scrub { :scrub } else if kitchen.wet_ticks_left() > 0 { none } else { :use }
}

fn Bot.pick(self, kitchen: Kitchen, kind: Kind) -> Fixture {
  fixtures = kind.fixtures()
  best = fixtures.min_by(fixture => {
    avoids = self is :attentive and has_sesame(kitchen.room, :fixture(fixture))
    distance(kitchen, fixture) + if avoids { 14 } else { 0 }
  })

  best else panic("the kitchen has every kind of fixture")
}

fn distance(kitchen: Kitchen, fixture: Fixture) -> Int {
  tile = kitchen.room.bodies[:you].tile
  (tile.x - fixture.x).abs() + (tile.y - fixture.y).abs() - 1
}

// Heads for the fixture, and keeps a tile away from anyone who is walking.
pub fn go_and_use(kitchen: Kitchen, goal: Fixture) -> Command? {
  start = kitchen.room.bodies[:you].tile
  if start.is_at(goal) { return :use }

  var seen = Set.of([start]), frontier = Deque<(Tile, Direction?)>()
  frontier.push_back((start, none))
  while frontier.pop_front() is some((tile, first_step)) {
    for direction in Direction.all {
      next = tile.neighbor(direction)
      if not next.is_floor() or seen.has(next) or (tile == start and is_risky(kitchen, next)) {
        continue
      }

      if next.is_at(goal) { return :walk(first_step else direction) }
      seen.add(next)
      frontier.push_back((next, first_step else direction))
    }
  }

  none
}

fn is_risky(kitchen: Kitchen, tile: Tile) -> Bool {
  has_right_of_way = tile.fixture() is some(fixture) and fixture != :jar
  kitchen.room.bodies.any((person, body) => {
    gap = (body.tile.x - tile.x).abs() + (body.tile.y - tile.y).abs()
    is_walking = body.job is none and body.free_at > kitchen.room.now()
    person != :you and (gap == 0 or (gap == 1 and is_walking and not has_right_of_way))
  })
}

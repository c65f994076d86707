// Plays whole nights at random, and holds what happened against the brief's own words. Nothing
// here relies on the game's idea of what's dirty, or of what's within reach.
import random
import ./floor { Direction, Fixture, Tile, step_toward }
import ./kitchen { Command, Kitchen }
import ./nights { Night }
import ./room { Bodies }
import ./things { Person, Thing }
import ./traces { Event, Link }

const jar: Thing = :fixture(:jar)

fn all_things() -> List<Thing> {
  hands = Person.all.map(person => Thing.hands(person))
  hands + Fixture.all.map(fixture => Thing.fixture(fixture)) + [Thing.plate]
}

fn tile_of(thing: Thing, bodies: Bodies) -> Tile {
  match thing {
    :hands(person) => bodies[person].tile
    :plate => bodies[:you].tile
    :fixture(fixture) => Tile { x: fixture.x, y: fixture.y }
  }
}

fn expect_contact(a: Thing, b: Thing, bodies: Bodies) {
  (here, there) = (tile_of(a, bodies), tile_of(b, bodies))
  reach = if a is :fixture(_) or b is :fixture(_) { 1 } else { 0 }
  expect here.x == there.x and (here.y - there.y).abs() == reach
}

// Follows a speck of sesame through the whole log, and expects it to arrive by just these touches.
fn expect_unbroken(trail: [Link], log: [Event]) {
  var holder = jar, next = 0
  for position, event in log {
    expect event.action != :wash(holder)
    if trail.get(next) is some(link) and link.event == position {
      expect link.from == holder and link.time == event.time
      expect event.action == :touch(holder, link.to) or event.action == :touch(link.to, holder)
      holder = link.to
      next += 1
    }
  }

  expect next == trail.size and holder == :plate
}

type Audit { dirty: Set<Thing> = Set.of([jar]), events_seen: Size = 0 }

fn Audit.catch_up(edit self, kitchen: Kitchen) {
  room = kitchen.room
  for event in room.traces.log[@events_seen..] {
    expect event.time == room.now()
    match event.action {
      :touch(a, b) => {
        expect_contact(a, b, room.bodies)
        if @dirty.has(a) or @dirty.has(b) { @dirty.extend([a, b]) }
      }
      :wash(thing) => {
        if thing is not :plate { expect_washer(thing, room.bodies) }
        _ = @dirty.swap_remove(thing)
      }
    }
  }

  @events_seen = room.traces.log.size
  for thing in all_things() {
    expect (room.traces.trail(thing) is not none) == @dirty.has(thing)
  }
}

// Hands are washed at a sink, and a fixture by someone who is in front of it.
fn expect_washer(thing: Thing, bodies: Bodies) {
  tile = tile_of(thing, bodies)
  if thing is :hands(_) {
    expect tile == Tile { x: 11, y: 1 } or tile == Tile { x: 1, y: 7 }
  } else {
    expect bodies.any((_, body) => body.tile.x == tile.x and (body.tile.y - tile.y).abs() == 1)
  }
}

// Usually follows the recipe, but wanders off to other fixtures and presses stray keys. Returns the
// length of each rejected plate's trail.
fn play_and_audit(night: Night, seed: Int) -> List<Int> {
  var kitchen = Kitchen.new(night, seed), audit = Audit {}, rng = random.new(seed)
  var goal = Fixture.door, rejections = List<Int>()
  loop {
    if kitchen.room.is_free(:you) {
      direction = step_toward(kitchen.room.bodies[:you].tile, goal)
      if direction is some(step) {
        kitchen.press(:walk(if rng.chance(0.1) { Direction.all[rng.below(4)] } else { step }))
      } else {
        kitchen.press(if rng.chance(0.1) { Command.scrub } else { :use })
        goals: List<Fixture> = if rng.chance(0.3) {
          Fixture.all
        } else {
          (kitchen.next_step() else :door).fixtures()
        }

        goal = goals[rng.below(goals.size)]
      }
    }

    outcome = kitchen.tick()
    audit.catch_up(kitchen)
    match outcome else continue {
      :rejected(trail) => {
        expect audit.dirty.has(:plate)
        expect_unbroken(trail, kitchen.room.traces.log)
        for link in trail {
          expect_contact(link.from, link.to, kitchen.room.bodies_at(link.time))
        }

        rejections.push(trail.size)
        kitchen.remake()
        audit.catch_up(kitchen)
      }
      :served => {
        expect not audit.dirty.has(:plate) and kitchen.steps_done == night.recipe().size
        return rejections
      }
      :guest_left => return rejections
    }
  }
}

test "any night keeps to the rules of contact" (night: Night, seed: Int) {
  expect play_and_audit(night, seed).all(length => length >= 3)
}

test "the audit meets many rejections, and long trails" {
  lengths = List.filled_by(200, seed => play_and_audit(:friday, seed)).flat_map(found => found)
  expect lengths.size >= 200 and lengths.any(length => length >= 7)
}

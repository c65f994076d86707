// Plays whole nights at random, and holds what happened against the brief's own words. Nothing
// here relies on the game's idea of what's dirty, of what's within reach, or of what touches what.
import ./floor { Fixture, Kind, Tile }
import ./kitchen { Kitchen }
import ./nights { Night }
import ./play { Wanderer, has_sesame }
import ./room { Bodies, Chore, Room }
import ./things { Person, Thing }
import ./traces { Action, Event, Link }
import ./washes { Washes }

const jar: Thing = :fixture(:jar)

fn all_things() -> List<Thing> {
  hands = Person.all.map(person => Thing.hands(person))
  hands + Fixture.all.map(fixture => Thing.fixture(fixture)) + [Thing.plate]
}

fn tile_of(thing: Thing, bodies: Bodies) -> Tile {
  match thing {
    :hands(person) => bodies[person].tile
    :plate => bodies[:you].tile
    :fixture(fixture) => Tile { x: fixture.x, y: fixture.y }
  }
}

fn expect_contact(a: Thing, b: Thing, bodies: Bodies) {
  (here, there) = (tile_of(a, bodies), tile_of(b, bodies))
  reach = if a is :fixture(_) or b is :fixture(_) { 1 } else { 0 }
  expect here.x == there.x and (here.y - there.y).abs() == reach
}

// Follows a speck of sesame through the whole log, and expects it to arrive by just these touches.
fn expect_unbroken(trail: [Link], log: [Event]) {
  var holder = jar, next = 0
  for position, event in log {
    expect event.action != :wash(holder)
    if trail.get(next) is some(link) and link.event == position {
      expect link.from == holder and link.time == event.time
      expect event.action == :touch(holder, link.to) or event.action == :touch(link.to, holder)
      holder = link.to
      next += 1
    }
  }

  expect next == trail.size and holder == :plate
}

fn fixture_by(tile: Tile) -> Fixture {
  Fixture.all.first_where(fixture => fixture.x == tile.x and (fixture.y - tile.y).abs() == 1)
    else panic("someone is working in an aisle")
}

table ticks_for(chore: Chore) -> Int {
  :handle     => 12
  :cook       => 15
  :wash_hands => 20
  :dry_hands  => 5
  :scrub      => 40
}

// An onlooker, who works out from what people are doing what must have been touched or washed.
// `cooked` has the kinds of fixture that the food on the plate has been through.
// `washes` has a count for each order so far, and `your_last_wash` is a position in the log.
type Audit {
  bodies: Bodies,
  began_at: Map<Person, Int> = Map(),
  cooked: List<Kind> = [],
  dirty: Set<Thing> = Set.of([jar]),
  events_seen: Size = 0,
  washes: List<Washes> = [Washes {}],
  your_last_wash: Int? = none,
}

// Returns what must have happened in the tick that has just ended. The player moves last.
fn Audit.watch(edit self, room: Room) -> List<Action> {
  var actions = List<Action>()
  for person in [Person.ana, :ben, :kit, :gus, :you] {
    before = @bodies.get(person) else continue
    after = room.bodies[person]
    @bodies[person] = after
    if after.tile != before.tile {
      expect (after.tile.x - before.tile.x).abs() + (after.tile.y - before.tile.y).abs() == 1
      expect before.job is none and after.job is none
      for other in Person.all {
        if other != person and @bodies.get(other)?.tile == after.tile {
          actions.push(:touch(:hands(person), :hands(other)))
        }
      }
    }

    match (before.job, after.job) {
      (none, some(job)) => {
        @began_at[person] = room.now()
        actions.append(begin_chore(person, job.chore, fixture_by(after.tile)))
      }
      (some(job), none) => {
        expect room.now() - @began_at[person] == ticks_for(job.chore)
        ending = @end_chore(person, job.chore, fixture_by(after.tile))
        if person is :you and ending is [:wash(_)] { @your_last_wash = @events_seen + actions.size }
        actions.append(ending)
      }
      else => expect after.job == before.job
    }
  }

  actions
}

fn begin_chore(person: Person, chore: Chore, fixture: Fixture) -> List<Action> {
  if chore is :scrub {
    expect person is :you | :gus
    return []
  }

  expect (chore is :wash_hands) == (fixture.kind is :sink)
  expect (chore is :dry_hands) == (fixture.kind is :towel)
  if fixture.kind is :sink { [] } else { [:touch(:hands(person), :fixture(fixture))] }
}

fn Audit.end_chore(edit self, person: Person, chore: Chore, fixture: Fixture) -> List<Action> {
  if chore is :scrub { return [:wash(:fixture(fixture))] }
  if fixture.kind is :sink { return [:wash(:hands(person))] }
  if person != :you or fixture.kind is :towel { return [] }

  @cooked.push(fixture.kind)
  is_by_hand = fixture is :top_fridge | :bottom_fridge | :oven
  [:touch(if is_by_hand { :hands(:you) } else { :fixture(fixture) }, :plate)]
}

// Expects the log to have gained just these actions, and the sesame to be where they'd leave it.
fn Audit.catch_up(edit self, kitchen: Kitchen, actions: [Action]) {
  room = kitchen.room
  expect room.traces.log[@events_seen..].map(event => event.action) == actions
  expect kitchen.steps_done == @cooked.size
    and @cooked == kitchen.order.dish.recipe()[..@cooked.size]
  for offset, event in room.traces.log[@events_seen..] {
    expect event.time == room.now()
    match event.action {
      :touch(a, b) => {
        expect_contact(a, b, room.bodies)
        if @dirty.has(a) or @dirty.has(b) { @dirty.extend([a, b]) }
      }
      :wash(thing) => {
        if thing is not :plate { expect_washer(thing, room.bodies) }
        if @your_last_wash == @events_seen + offset { @count_wash(thing) }
        _ = @dirty.swap_remove(thing)
      }
    }
  }

  @events_seen = room.traces.log.size
  for thing in all_things() { expect has_sesame(room, thing) == @dirty.has(thing) }

  expect kitchen.servings().map(serving => serving.washes) == @washes
}

fn Audit.count_wash(edit self, thing: Thing) {
  edit count = @washes[@washes.size - 1]
  count.total += 1
  if not @dirty.has(thing) { count.needless += 1 }
}

// Hands are washed at a sink, and a fixture by someone who is in front of it.
fn expect_washer(thing: Thing, bodies: Bodies) {
  tile = tile_of(thing, bodies)
  if thing is :hands(_) {
    expect tile == Tile { x: 11, y: 1 } or tile == Tile { x: 1, y: 7 }
  } else {
    expect bodies.any((_, body) => body.tile.x == tile.x and (body.tile.y - tile.y).abs() == 1)
  }
}

// `reaches_back` is whether the trail began during an earlier order.
data Rejection { length: Size, order_number: Int, reaches_back: Bool }

fn play_and_audit(night: Night, seed: Int) -> List<Rejection> {
  var kitchen = Kitchen.new(night, seed), player = Wanderer.new(seed)
  var audit = Audit { bodies: kitchen.room.bodies }
  var rejections = List<Rejection>(), last_served_at = 0
  loop {
    if player.choose(kitchen) is some(command) { kitchen.press(command) }
    outcome = kitchen.tick()
    actions = audit.watch(kitchen.room)
    audit.catch_up(kitchen, actions)
    match outcome else continue {
      :rejected(trail) => {
        expect audit.dirty.has(:plate)
        expect_unbroken(trail, kitchen.room.traces.log)
        for link in trail {
          expect_contact(link.from, link.to, kitchen.room.bodies_at(link.time))
        }

        rejections.push(Rejection {
          length: trail.size,
          order_number: kitchen.order_number(),
          reaches_back: trail[0].time < last_served_at,
        })

        kitchen.remake()
        audit.cooked.clear()
        audit.catch_up(kitchen, [:wash(:plate)])
      }
      :served => {
        expect not audit.dirty.has(:plate)
          and kitchen.steps_done == kitchen.order.dish.recipe().size
        if kitchen.orders_to_come.is_empty() { return rejections }

        last_served_at = kitchen.room.now()
        kitchen.take_next_order()
        audit.cooked.clear()
        audit.washes.push(Washes {})
        audit.catch_up(kitchen, [])
      }
      :guest_left => return rejections
    }
  }
}

test "any night keeps to the rules of contact" (night: Night, seed: Int) {
  expect play_and_audit(night, seed).all(rejection => rejection.length >= 3)
}

test "the audit meets many rejections, and long trails" {
  rejections = List.filled_by(200, seed => play_and_audit(:friday, seed)).flat_map(found => found)
  expect rejections.size >= 200 and rejections.any(rejection => rejection.length >= 7)
}

test "the audit follows trails back from each of Saturday's later orders" {
  rejections = List.filled_by(20, seed => play_and_audit(:saturday, seed)).flat_map(found => found)
  for number in 2..=8 {
    expect rejections.any(rejection => rejection.order_number == number and rejection.reaches_back)
  }
}

import ./floor { step_toward }
import ./glow { glows }
import ./nights { weeknights }
import ./orders { Dish }
import ./play { Wanderer, carry_on, has_sesame, perform, perform_at, wait }

// Monday's salad, which has just been ordered, with the kitchen to yourself.
fn alone() -> Kitchen {
  var kitchen = Kitchen {
    ..Kitchen.new(:monday, 0),
    cooks: [],
    room: Room.new([(:you, at_the_door)]),
  }

  wait(edit kitchen, order_time)
  kitchen
}

fn Kitchen.use_each(edit self, fixtures: [Fixture]) {
  for fixture in fixtures { expect perform_at(edit self, fixture, :use) is none }
}

test "a dish that's cooked in order is served" {
  var kitchen = alone()
  kitchen.use_each([each(Kind.fridge.fixtures()), each(Kind.board.fixtures()), :tongs])
  expect perform_at(edit kitchen, :door, :use) == :served
}

test "nothing can be cooked before the order comes in, and the guest isn't waiting yet" {
  var kitchen = Kitchen.new(:monday, 0)
  kitchen.use_each([:bottom_fridge])
  expect kitchen.notice() == :too_early and kitchen.steps_done == 0 and kitchen.ticks_waited() == 0
}

test "a clean plate that isn't finished is handed back as it is" {
  var kitchen = alone()
  kitchen.use_each([:top_fridge, :door])
  expect kitchen.notice() == :unfinished and kitchen.steps_done == 1 and kitchen.remakes == 0
}

test "a command that can't be done says why, and touches nothing" {
  (fixture, command, notice) = each(
    (Fixture.top_board, Command.use, Notice.not_next),
    (:jar, :use, :no_sesame),
    (:jar, :scrub, :cannot_scrub),
    (:door, :scrub, :cannot_scrub),
    (:top_sink, :scrub, :cannot_scrub),
  )
  var kitchen = alone()
  expect perform_at(edit kitchen, fixture, command) is none
  expect kitchen.notice() == notice and kitchen.room.traces.log.is_empty()
  wait(edit kitchen, 25)
  expect kitchen.notice() is none
}

// Whether what this notice tells the player is true at the moment.
fn Kitchen.bears_out(self, notice: Notice) -> Bool {
  here = @room.bodies[:you].tile.fixture()?.kind
  match notice {
    :nothing_here => here is none
    :too_early => @room.now() < 100
    :not_next => here is not none and here != @next_step()
    :wet_hands => @wet_ticks_left() > 0
    :no_sesame => here == :sesame
    :cannot_scrub => here is some(:sesame | :sink | :door)
    :unfinished => not has_sesame(@room, :plate) and @next_step() is not none
  }
}

test "a notice is true for as long as it's shown" {
  var shown = Set<Notice>()
  for seed in 0..200 {
    var kitchen = Kitchen.new(Night.all[seed % Night.all.size], seed), player = Wanderer.new(seed)
    loop {
      if player.choose(kitchen) is some(command) { kitchen.press(command) }
      if kitchen.room.now() % 100 == 50 { kitchen.press(:use) }  // Often this is in an aisle.
      if kitchen.tick() is some(outcome) and not carry_on(edit kitchen, outcome) { break }
      notice = kitchen.notice() else continue
      expect kitchen.bears_out(notice)
      shown.add(notice)
    }
  }

  expect shown == Set.of(Notice.all)
}

test "wet hands can't cook until they've dried in the air" {
  var kitchen = alone()
  kitchen.use_each([:bottom_sink, :top_fridge])
  expect kitchen.notice() == :wet_hands and kitchen.steps_done == 0
  wait(edit kitchen, kitchen.wet_ticks_left())
  kitchen.use_each([:top_fridge])
  expect kitchen.steps_done == 1
}

test "hands stay wet for just five seconds, at any kind of station" {
  step = each(0..Dish.banquet.recipe().size)
  station = Dish.banquet.recipe()[step].fixtures()[0]
  var kitchen = Kitchen { ..alone(), order: weeknights[:friday], steps_done: step }
  kitchen.use_each([:top_sink])
  dry_at = kitchen.room.now() + 50
  kitchen.use_each([station])
  expect kitchen.notice() == :wet_hands

  is_early = each(true, false)
  wait(edit kitchen, dry_at - kitchen.room.now() - if is_early { 2 } else { 1 })
  kitchen.use_each([station])
  expect kitchen.steps_done == if is_early { step } else { step + 1 }
}

test "you can wash and scrub before the order comes in" {
  (fixture, command, washed) = each(
    (Fixture.bottom_sink, Command.use, Thing.hands(:you)),
    (:bottom_towel, :scrub, :fixture(:bottom_towel)),
    (:bottom_pan, :scrub, :fixture(:bottom_pan)),
  )
  var kitchen = Kitchen { ..Kitchen.new(:monday, 0), cooks: [] }
  expect perform_at(edit kitchen, fixture, command) is none and kitchen.ticks_until_order() > 0
  expect kitchen.room.traces.log.map(event => event.action) == [:wash(washed)]
}

test "a towel dries them at once" {
  var kitchen = alone()
  kitchen.use_each([:bottom_sink, :bottom_towel])
  expect kitchen.wet_ticks_left() == 0
}

test "a held key takes one step, and quick different keys all count" {
  var kitchen = alone()
  for command in [Command.walk(:up), :walk(:up), :walk(:up), :walk(:left)] {
    kitchen.press(command)
  }

  wait(edit kitchen, 10)
  expect kitchen.room.bodies[:you].tile == Tile { x: 4, y: 6 }
}

test "a key that's pressed during a job counts only near its end" {
  (ticks, y) = each((37, 7), (38, 6))
  var kitchen = alone()
  for _ in 0..2 { _ = perform(edit kitchen, :walk(:right)) }
  kitchen.press(:scrub)
  wait(edit kitchen, ticks)
  kitchen.press(:walk(:up))
  wait(edit kitchen, 10)
  expect kitchen.room.bodies[:you].tile.y == y
}

test "a key that's waiting when a job begins doesn't act once the job is over" {
  var kitchen = alone()
  for _ in 0..2 { _ = perform(edit kitchen, :walk(:right)) }
  for command in [Command.scrub, :walk(:up)] { kitchen.press(command) }
  wait(edit kitchen, 50)
  expect kitchen.room.traces.log.size == 1 and kitchen.room.bodies[:you].tile.is_at(:bottom_pan)
}

test "whatever was pressed, you do nothing new half a second after the last key" (
  commands: List<Command>,
) {
  var kitchen = alone()
  goal = each(Fixture.all)
  while step_toward(kitchen.room.bodies[:you].tile, goal) is some(direction) {
    _ = perform(edit kitchen, :walk(direction))
  }

  for command in commands { kitchen.press(command) }
  wait(edit kitchen, 5)

  settled = copy kitchen.room.bodies[:you]
  for _ in 0..100 {
    wait(edit kitchen, 1)
    you = kitchen.room.bodies[:you]
    expect you.tile == settled.tile and (you.job is none or you.job == settled.job)
  }
}

test "the guest leaves when their patience runs out" {
  var kitchen = alone()
  wait(edit kitchen, kitchen.order.patience * 10)
  expect kitchen.tick() == :guest_left
}

// A night that has just begun, with W D W pressed at once.
fn running_to_the_jar(night: Night, seed: Int) -> Kitchen {
  var kitchen = Kitchen.new(night, seed)
  for direction in [Direction.up, :right, :up] { kitchen.press(:walk(direction)) }
  kitchen
}

const below_the_jar = Tile { x: 6, y: 5 }

fn Kitchen.is_glowing(self, thing: Thing) -> Bool {
  glows(@room.traces).get(thing) is some(:trace(_))
}

test "Ana reaches into the jar on time, though you stand across from her" (seed: Int) {
  var kitchen = running_to_the_jar(:monday, seed), idle = Kitchen.new(:monday, seed)
  wait(edit kitchen, 10)
  wait(edit idle, 10)
  expect kitchen.room.bodies[:you].tile == below_the_jar and kitchen.is_glowing(:hands(:ana))
  expect kitchen.room.traces.log == idle.room.traces.log
}

test "Kit steps onto your tile at the jar, stumbles, and then uses it" (seed: Int) {
  var kitchen = running_to_the_jar(:wednesday, seed)
  while kitchen.room.bodies[:kit].tile != below_the_jar { wait(edit kitchen, 1) }
  expect kitchen.room.traces.log.last()?.action == :touch(:hands(:kit), :hands(:you))
  expect not kitchen.room.is_free(:you) and not kitchen.room.is_free(:kit)

  while not kitchen.is_glowing(:hands(:kit)) { wait(edit kitchen, 1) }
  expect kitchen.room.now() <= 30 and kitchen.room.bodies[:you].tile == below_the_jar
  expect not has_sesame(kitchen.room, :hands(:you))
}

test "a dirty cook who runs into you at the jar can spoil the plate through your hands" {
  var brushed = 0
  for seed in 0..20 {
    var kitchen = running_to_the_jar(:wednesday, seed)
    while kitchen.room.now() < 600 and not kitchen.is_glowing(:hands(:you)) {
      wait(edit kitchen, 1)
    }

    // In some kitchens, the dirty cooks all come to the jar's other side.
    to_your_hands = kitchen.room.traces.trail(:hands(:you)) else continue
    brushed += 1
    expect kitchen.is_glowing(:hands(:you)) and not has_sesame(kitchen.room, :plate)
    expect to_your_hands[0].from == :fixture(:jar)
    expect to_your_hands.last()?.from is some(:hands(cook))
      and kitchen.room.bodies[cook].tile == below_the_jar

    kitchen.use_each([:bottom_fridge])
    expect perform_at(edit kitchen, :door, :use) is some(:rejected(trail))
      and trail[..trail.size - 1] == to_your_hands
      and trail.last() is some(Link { from: :hands(:you), to: :plate, .. })
  }

  expect brushed >= 10
}

// Waits for Ana to dirty a fridge, and then fetches the food from it. Returns that fridge.
fn Kitchen.spoil_plate(edit self) -> Fixture {
  wait(edit self, 150)
  fridge = Kind.fridge.fixtures().first_where(fixture => has_sesame(@room, :fixture(fixture)))
    else panic("Ana has been to a fridge")
  @use_each([fridge])
  fridge
}

test "no washing, drying or scrubbing gets a spoiled plate past the chef" {
  var kitchen = Kitchen.new(:monday, 0)
  _ = kitchen.spoil_plate()
  fixture = each(Fixture.all.filter(other => other != :door))
  expect perform_at(edit kitchen, fixture, each(Command.use, :scrub)) is none
  expect perform_at(edit kitchen, :door, :use) is some(:rejected(_))
}

test "a spoiled order is remade on a clean plate, in the same dirty kitchen" {
  var kitchen = Kitchen.new(:monday, 0)
  fridge = kitchen.spoil_plate()
  expect perform_at(edit kitchen, :door, :use) is some(:rejected(_))

  ticks_left = kitchen.ticks_left()
  kitchen.press(:walk(:up))
  kitchen.remake()
  expect kitchen.waiting_commands.is_empty()
  expect kitchen.steps_done == 0 and kitchen.remakes == 1 and kitchen.ticks_left() == ticks_left
  expect not has_sesame(kitchen.room, :plate)
  expect has_sesame(kitchen.room, :hands(:you))
  expect has_sesame(kitchen.room, :fixture(fridge))
}

test "a remake doesn't dry your hands" {
  var kitchen = Kitchen.new(:monday, 0)
  _ = kitchen.spoil_plate()
  kitchen.use_each([:bottom_sink])
  expect perform_at(edit kitchen, :door, :use) is some(:rejected(_))

  wet_ticks = kitchen.wet_ticks_left()
  kitchen.remake()
  expect wet_ticks > 0 and kitchen.wet_ticks_left() == wet_ticks
}

// Before the cooks begin, you go to the jar and then handle every fixture. So afterward either all
// of them are dirty, or none is.
fn handled_everything(night: Night, seed: Int, dips_into_jar: Bool) -> Kitchen {
  var kitchen = Kitchen.new(night, seed)
  edit room = kitchen.room
  for fixture in [Fixture.jar] + Fixture.all.filter(other => other.kind.can_be_scrubbed()) {
    while step_toward(room.bodies[:you].tile, fixture) is some(direction) {
      while not room.is_free(:you) { room.tick() }
      room.walk(:you, direction, 0)
    }

    if fixture != :jar or dips_into_jar { room.start_job(:you, :handle) }
    for _ in 0..12 { room.tick() }
    _ = room.finish_job(:you)
  }

  kitchen
}

test "the chef's praise is gone by the time that the plate is spoiled" {
  dirty = handled_everything(:tuesday, 0, dips_into_jar: true)
  var kitchen = Kitchen { ..dirty, cooks: [], steps_done: 2 }
  kitchen.use_each([:door])
  expect kitchen.notice() == :unfinished
  kitchen.use_each([:bottom_pan])
  expect has_sesame(kitchen.room, :plate) and kitchen.notice() is none
}

test "only the chef acts any differently in a dirty kitchen" (night: Night, seed: Int) {
  var clean = handled_everything(night, seed, dips_into_jar: false)
  var dirty = handled_everything(night, seed, dips_into_jar: true)
  expect not has_sesame(clean.room, :fixture(:oven))
  expect has_sesame(dirty.room, :fixture(:oven))

  var player = Wanderer.new(seed)
  loop {
    is_at_door = clean.room.bodies[:you].tile.is_at(:door)
    if player.choose(clean) is some(command) and not (is_at_door and command is :use) {
      clean.press(command)
      dirty.press(command)
    }

    outcome = clean.tick()
    expect dirty.tick() == outcome and dirty.room.bodies == clean.room.bodies
    expect dirty.notice() == clean.notice() and dirty.steps_done == clean.steps_done
    expect dirty.wet_ticks_left() == clean.wet_ticks_left()
    if outcome is not none { break }
  }

  expect dirty.room.traces.log[1..] == clean.room.traces.log  // The first touch was the jar's.
}

// The fixtures at which each cook works, in order, while you wander or else stand still.
fn rounds(night: Night, seed: Int, take player: Wanderer?) -> Map<Person, List<Fixture?>> {
  var kitchen = Kitchen.new(night, seed)
  var visited = Map.of(night.staff(), role => (role.person, List<Fixture?>()))
  while kitchen.ticks_left() > 0 {
    if edit player is some(wanderer) and wanderer.choose(kitchen) is some(command) {
      kitchen.press(command)
    }

    before = copy kitchen.room.bodies
    if kitchen.tick() is some(:rejected(_)) { kitchen.remake() }
    for person, edit fixtures in visited {
      body = kitchen.room.bodies[person]
      if before[person].job is none and body.job is not none { fixtures.push(body.tile.fixture()) }
    }
  }

  visited
}

test "you can delay a cook, but not change where they choose to go" (night: Night, seed: Int) {
  undisturbed = rounds(night, seed, none)
  for person, fixtures in rounds(night, seed, Wanderer.new(seed)) {
    both_reached = min(fixtures.size, undisturbed[person].size)
    expect both_reached >= 5
    expect fixtures[..both_reached] == undisturbed[person][..both_reached]
  }
}

test "the next order leaves wet hands wet, and the room and your waiting keys as they are" {
  var kitchen = Kitchen { ..alone(), orders_to_come: [weeknights[:tuesday]] }
  kitchen.use_each([:top_fridge, :top_board, :tongs, :bottom_sink])
  expect perform_at(edit kitchen, :door, :use) == :served and kitchen.wet_ticks_left() > 0
  kitchen.press(:walk(:up))

  before = copy kitchen
  kitchen.take_next_order()
  expect kitchen.room == before.room and kitchen.wet_ticks_left() == before.wet_ticks_left()
  expect kitchen.waiting_commands == [:walk(:up)]
}

test "each dish has the washes since the one before it was served" {
  var kitchen = Kitchen { ..alone(), orders_to_come: List.filled(2, weeknights[:monday]) }
  for count in [2, 0, 1] {
    for _ in 0..count { expect perform_at(edit kitchen, :top_pan, :scrub) is none }
    kitchen.use_each([:top_fridge, :top_board, :tongs])
    expect perform_at(edit kitchen, :door, :use) == :served
    _ = carry_on(edit kitchen, :served)
  }

  expect kitchen.servings().map(serving => serving.washes)
    == [Washes { total: 2, needless: 2 }, Washes {}, Washes { total: 1, needless: 1 }]
}

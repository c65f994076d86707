// Plays at random, and reads the glows back off the screen as a player would.
import ./nights { Night }
import ./play { Wanderer, carry_on }
import ./things { Person, sesame }

fn things_in(kitchen: Kitchen) -> List<Thing> {
  hands = kitchen.room.bodies.keys().map(person => Thing.hands(person))
  fixtures = Fixture.all.map(fixture => Thing.fixture(fixture))
  (hands + fixtures + [Thing.plate]).filter(thing => thing != sesame)
}

type Screen { rows: List<List<Char>> }

fn Screen.of(kitchen: Kitchen) -> Screen {
  var frame = Frame.new((80, 24))
  draw(edit frame, kitchen)
  Screen { rows: frame.text().lines().map(line => line.char_list()) }
}

// Returns one character of the thing's picture.
fn Screen.look_at(self, thing: Thing) -> Char {
  match thing {
    :fixture(fixture) => @rows[1 + 2 * fixture.y][2 + 4 * fixture.x]
    :hands(person) => @below_name(person, 0)
    :plate => @below_name(:you, 1)
  }
}

fn Screen.below_name(self, person: Person, letter: Int) -> Char {
  name = person.title.char_list()
  for row in 3..17 {
    for column in 0..=scene.columns - name.size {
      if @rows[row][column..column + name.size] == name { return @rows[row + 1][column + letter] }
    }
  }

  panic("{person.title} isn't on the screen")
}

fn Screen.just_now(self) -> List<Text> {
  @rows[14..19].map(row => row[min(56, row.size)..].map(char => "{char}").join("").trim_end())
}

// Remembers what the screen has shown to be dirty.
type Watcher { remembered: Set<Thing> = Set() }

fn Watcher.watch(edit self, kitchen: Kitchen) {
  screen = Screen.of(kitchen)
  now = kitchen.room.now()
  for thing in things_in(kitchen) {
    arrived_at = kitchen.room.traces.trail(thing)?.last()?.time
    shown = screen.look_at(thing)
    expect (shown == '∴') == (arrived_at is some(time) and now - time < 25)
    if arrived_at == now { expect screen.just_now().has("∴ {words.name(thing)}") }

    if shown == '∴' { @remembered.add(thing) }
    if shown == '°' { _ = @remembered.swap_remove(thing) }
    expect @remembered.has(thing) == (arrived_at is not none)
  }
}

// Returns how many plates were rejected.
fn play_and_watch(night: Night, seed: Int) -> Int {
  var kitchen = Kitchen.new(night, seed), player = Wanderer.new(seed), watcher = Watcher {}
  loop {
    if player.choose(kitchen) is some(command) { kitchen.press(command) }
    if kitchen.tick() is some(outcome) and not carry_on(edit kitchen, outcome) { break }
    watcher.watch(kitchen)
  }

  kitchen.remakes
}

test "each trace shows for 2.5 seconds, which is enough to know what's dirty" (
  night: Night,
  seed: Int,
) {
  set_time_limit(120s)
  expect play_and_watch(night, seed) succeeds
}

test "the watcher sees plates spoiled and washed" { expect play_and_watch(:friday, each(0..4)) > 0 }

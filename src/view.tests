// These tests type into the whole game, with no terminal.
import random
import system { FakeDisk }
import ./floor { Fixture, Tile }
import ./game { Game }
import ./nights { Night }
import ./play { has_sesame }

with Fs, Disk, FileInfo, FileControl = FakeDisk.new()

test "arrows and letters both walk" {
  var game = Game.new().cooking(:monday)
  game.press(each("\x1b[A\x1b[D", "wa", "WA"))
  game.wait(2)
  expect game.tile() == Tile { x: 4, y: 6 }
}

test "a trace shows while it's new, and then there's no sign of it" {
  var game = Game.new().cooking(:monday)
  game.wait(10)
  expect game.shows("∴ Ana's hands")
  game.wait(20)
  expect has_sesame(game.app.kitchen.room, :hands(:ana))
  expect not game.screen().replace("(∴∴∴)", "").contains("∴")
}

test "a faded trace doesn't change the hint at a fixture" {
  var game = Game.new().cooking(:monday)
  game.wait(200)
  (station, is_dirty) = each((Fixture.top_board, true), (Fixture.tongs, false))
  game.walk_to(station)
  expect has_sesame(game.app.kitchen.room, :fixture(station)) == is_dirty
  expect game.lines()[layout.message_row + 1] == "E: scrub the {station.title}"
}

test "the ticket and the clock follow the cooking" {
  var game = Game.new().cooking(:monday)
  expect game.shows("The order comes in 10s")
  game.wait(100)
  expect game.shows("▸ Fetch from a fridge") and game.shows("★★★ for 15s more")
  game.use(:bottom_fridge)
  expect game.shows("✓ Fetch from a fridge") and game.shows("▸board")
}

test "the clock doesn't reach zero early" {
  var game = Game.new().cooking(:monday)
  game.wait(249)
  expect game.shows("★★★ for 1s more")
  game.wait(2)
  expect game.shows("★★☆ for 10s more")
}

test "washing shows its progress, and leaves wet hands" {
  var game = Game.new().cooking(:monday)
  game.use(:bottom_sink)
  expect game.shows("Wet hands: 5s")
  game.press(" ")
  game.wait(11)
  expect game.shows("Washing your hands ━━━━━━━━━━··········")
}

test "you aren't told to wait for hands that have dried" {
  var game = Game.new().cooking(:monday)
  game.wait(100)
  game.use(:bottom_sink)
  game.walk_to(:bottom_fridge)
  game.wait(game.app.kitchen.wet_ticks_left() - 3)
  game.press(" ")
  game.wait(2)
  expect game.shows("Your hands are wet")
  game.wait(1)
  expect game.screen().lines()[layout.message_row + 1].contains("Space: fetch from a fridge")
}

test "E scrubs a trace away" {
  var game = Game.new().cooking(:monday)
  game.wait(200)
  game.walk_to(:top_board)
  expect has_sesame(game.app.kitchen.room, :fixture(:top_board))
  game.press(each("e", "E"))
  game.wait(41)
  expect not has_sesame(game.app.kitchen.room, :fixture(:top_board))
  expect game.shows("° top board")
}

test "the game waits while the terminal is too small" {
  var game = Game.new().cooking(:monday)
  game.resize(each((79, 24), (80, 23), (1, 1)))
  game.wait(20)
  expect game.app.kitchen.room.now() == 0
  game.resize((200, 60))
  game.wait(20)
  expect game.app.kitchen.room.now() == 20 and game.shows("Garden salad")
}

test "Enter doesn't start a night before the terminal is large enough for the instructions" {
  var game = Game.new(size: (60, 20))
  game.press("\r\r")
  game.resize((80, 24))
  expect game.shows("One guest can't have sesame")
}

test "Enter doesn't skip a replay that the terminal is too small to show" {
  var game = Game.new().cooking(:monday)
  game.get_rejected()
  game.resize((60, 20))
  game.press("\r")
  game.resize((80, 24))
  expect game.shows("REJECTED")
}

test "the chef replays a spoiled plate's touches while the clock waits, and then it's remade" {
  var game = Game.new().cooking(:monday), told = List<Text>()
  game.wait(200)
  expect has_sesame(game.app.kitchen.room, :fixture(:top_board))
  for fixture in [Fixture.bottom_fridge, :top_board, :door] { game.use(fixture) }

  time = game.app.kitchen.room.now()
  for _ in 0..100 {
    game.press(" ")  // The key that showed the plate may still be held.
    told.push_unique(game.lines()[layout.message_row + 1])
    game.wait(1)
  }

  expect told == [
    "1/3 at 0.5s  Ana reached into the sesame jar.",
    "2/3 at 3.8s  Ana left it on the top board.",
    "3/3 at 30.4s  It went from the top board onto the plate.",
  ]
  expect game.app.kitchen.room.now() == time
  game.press("\x1b[D")
  expect game.shows("2/3")
  game.press("\r")
  expect game.shows("take 2") and game.shows("▸ Fetch from a fridge")
}

test "a clean salad earns its stars, and leads on to Tuesday or another try" {
  var game = Game.new().cooking(:monday)
  game.wait(100)
  for fixture in [Fixture.bottom_fridge, :bottom_board, :tongs, :door] { game.use(fixture) }
  expect game.shows("Garden salad, served clean in 13s  ★★★")
  (key, night, step) = each(("\r", "Tuesday", "Pour with the ladle"), ("r", "Monday", "Dress with"))
  game.press(key)
  expect game.shows(night) and game.shows(step)
}

test "the guest goes home if nothing is served" {
  var game = Game.new().cooking(:monday)
  game.wait(701)
  expect game.shows("gone home hungry")
}

test "a step that's taken just after Enter is as early, however long the briefing was read" {
  var game = Game.new(seed: 7).at_briefing(:monday)
  game.wait_hundredths(each(100, 107))
  game.press("\r")
  game.wait_hundredths(5)
  game.press("w")
  game.wait_hundredths(20)
  expect game.app.kitchen.room.bodies_at(1)[:you].tile == Tile { x: 5, y: 6 }
}

// Presses random keys at random moments, and returns the screen as it was before each.
fn Game.fidget(edit self, seed: Int) -> List<Text> {
  var rng = random.new(seed), screens = List<Text>()
  keys = "wasd p\r".char_list()
  for _ in 0..20 {
    @wait_hundredths(rng.below(30))
    screens.push(@screen())
    @press("{keys[rng.below(keys.size)]}")
  }

  screens
}

test "the same keys at the same moments draw the same try, whenever it was begun" {
  set_time_limit(120s)
  var lost = Game.new().cooking(:monday)
  lost.wait(701)  // The beat has to have run until the very end of the last try.
  for original in [Game.new(), lost] {
    for delay in 0..10 {
      var prompt = copy original, reader = copy original, skipper = copy original
      for _ in 0..2 {
        prompt.press("\r")
        reader.wait_hundredths(delay)
        reader.press("\r")
      }

      // Keys that arrive together get past the briefing before it has been drawn.
      skipper.wait_hundredths(delay)
      skipper.press("\r\r")

      screens = prompt.fidget(delay)
      expect reader.fidget(delay) == screens and skipper.fidget(delay) == screens
    }
  }
}

// A game on each of the pages.
fn games_on_every_page() -> List<Game> {
  var game = Game.new()
  var games: List<Game> = [game]
  for key in ["\r", "\r", "p"] {
    game.press(key)
    games.push(game)
  }

  var rejected = Game.new().cooking(:monday)
  var served = Game.new().cooking(:monday)
  var abandoned = Game.new().cooking(:monday)
  rejected.get_rejected()
  served.serve_order()
  abandoned.let_guest_leave()
  games + [rejected, served, abandoned]
}

test "while the terminal is too small, every page waits, and only Q does anything" {
  for original in games_on_every_page() {
    var undisturbed = copy original
    undisturbed.wait(5)
    for key in "wasd e\rpr?\x1b3".chars {
      var game = copy original
      game.resize((79, 24))
      game.press("{key}")
      game.wait(5)
      game.resize((80, 24))
      game.wait(5)
      expect game.screen() == undisturbed.screen()
    }

    undisturbed.resize((79, 24))
    undisturbed.press("qq")
    expect undisturbed.session.has_quit()
  }
}

test "a digit chooses a night on a briefing or a result page, and does nothing elsewhere" {
  for original in games_on_every_page() {
    can_choose = original.app.page is :briefing | :served | :guest_left
    for digit in 0..=9 {
      var game = copy original
      expect game.shows("1-6 choose a night") == can_choose
      game.press("{digit}")
      if can_choose and Night.all.get(digit - 1) is some(night) {
        expect game.app.page is :briefing and game.screen().lines()[0].contains(night.title)
      } else {
        expect game.app.page == original.app.page
        expect game.app.kitchen.night == :monday
        expect game.app.kitchen.room == original.app.kitchen.room
      }
    }
  }
}

test "after a look at several briefings, Tuesday is still the first try at it" {
  var game = Game.new(seed: 7), glowed = List<Text>()
  game.press("\r32622\r")
  while glowed.size < 4 {
    game.wait(1)
    for line in game.screen().lines()[14..19] {
      beside = line.char_list()[layout.side_column - 2..].map(char => "{char}").join("").trim()
      if beside.strip_prefix("∴ ") is some(name) { glowed.push_unique(name) }
    }
  }

  expect glowed == ["Ana's hands", "bottom board", "top fridge handle", "top towel"]
}

test "a pause stops the clock, and hides the kitchen" {
  var game = Game.new().cooking(:monday)
  game.wait(10)
  game.press(each("p", "q", "?", "\x1b"))
  game.wait(50)
  expect game.shows("paused") and not game.shows("Ana")
  game.press("\r")
  expect game.app.kitchen.room.now() == 10 and game.shows("∴ Ana's hands")
}

test "it takes two presses of Q to leave in the middle of a night" {
  var game = Game.new().cooking(:monday)
  game.press("q")
  expect not game.session.has_quit()
  game.press("q")
  expect game.session.has_quit()
}

test "it takes two presses of Q to leave a replay too" {
  var game = Game.new().cooking(:monday)
  game.get_rejected()
  game.press("q")
  expect not game.session.has_quit()
  game.press("q")
  expect game.session.has_quit()
}

test "a replay can be paused, and carries on where it was" {
  var game = Game.new().cooking(:monday)
  game.get_rejected()
  game.wait(25)
  shown = game.screen()
  expect shown.contains("REJECTED")
  game.press(each("p", "q", "?", "\x1b"))
  game.wait(50)
  expect game.shows("paused")
  game.press(each("\r", "p"))
  expect game.screen() == shown
}

test "the game keeps drawing, whatever is pressed" {
  set_time_limit(120s)
  var rng = random.new(each(0..3)), app = App.new(rng.next()), pages = Set<Text>()
  inputs = "wasd  e\rpr".char_list().map(key => if key == '\r' {
    Input.confirm
  } else {
    input_for(:char(key)) else panic("it's one of the game's keys")
  })

  for _ in 0..6000 {
    app.handle(inputs[rng.below(inputs.size)])
    app.tick()
    pages.add(draw_page(app).text().lines()[layout.rows - 1])
  }

  expect pages.size >= 4
}

test "Friday alone isn't a whole week, and leads on to Saturday" {
  var game = Game.new(seed: 7).cooking(:friday)
  game.serve_order()
  expect game.shows("Enter on to Saturday") and not game.shows("week")
  game.press("\r")
  expect game.app.page is :briefing and game.app.kitchen.night == :saturday
}

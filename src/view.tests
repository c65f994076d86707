// The keys and the clock's beat. The tests of what the pages show are in on_screen/, by topic.
import random
import system { FakeDisk }
import ./floor { Tile }
import ./game { Game }

with Fs, Disk, FileInfo, FileControl = FakeDisk.new()

test "arrows and letters both walk" {
  var game = Game.new().cooking(:monday)
  game.press(each("\x1b[A\x1b[D", "wa", "WA"))
  game.wait(2)
  expect game.tile() == Tile { x: 4, y: 6 }
}

test "only three keys can wait their turn" {
  var game = Game.new(seed: 7).cooking(:monday)
  start = game.tile()
  game.press("wawa")
  game.wait(10)
  expect game.tile() == Tile { x: start.x - 1, y: start.y - 2 }
}

test "a step that's taken just after Enter is as early, however long the briefing was read" {
  var game = Game.new(seed: 7).at_briefing(:monday)
  game.wait_hundredths(each(100, 107))
  game.press("\r")
  game.wait_hundredths(5)
  game.press("w")
  game.wait_hundredths(20)
  expect game.app.kitchen.room.bodies_at(1)[:you].tile == Tile { x: 5, y: 6 }
}

// Presses random keys at random moments, and returns the screen as it was before each.
fn Game.fidget(edit self, seed: Int) -> List<Text> {
  var rng = random.new(seed), screens = List<Text>()
  keys = "wasd p\r".char_list()
  for _ in 0..20 {
    @wait_hundredths(rng.below(30))
    screens.push(@screen())
    @press("{keys[rng.below(keys.size)]}")
  }

  screens
}

test "the same keys at the same moments draw the same try, whenever it was begun" {
  set_time_limit(120s)
  var lost = Game.new().cooking(:monday)
  lost.wait(701)  // The beat has to have run until the very end of the last try.
  for original in [Game.new(), lost] {
    for delay in 0..10 {
      var prompt = copy original, reader = copy original, skipper = copy original
      for _ in 0..2 {
        prompt.press("\r")
        reader.wait_hundredths(delay)
        reader.press("\r")
      }

      // Keys that arrive together get past the briefing before it has been drawn.
      skipper.wait_hundredths(delay)
      skipper.press("\r\r")

      screens = prompt.fidget(delay)
      expect reader.fidget(delay) == screens and skipper.fidget(delay) == screens
    }
  }
}

test "the game keeps drawing, whatever is pressed" {
  set_time_limit(120s)
  var rng = random.new(each(0..3)), app = App.new(rng.next()), pages = Set<Text>()
  inputs = "wasd  e\rpr".char_list().map(key => if key == '\r' {
    Input.confirm
  } else {
    input_for(:char(key)) else panic("it's one of the game's keys")
  })

  for _ in 0..6000 {
    app.handle(inputs[rng.below(inputs.size)])
    app.tick()
    pages.add(draw_page(app).text().lines()[layout.rows - 1])
  }

  expect pages.size >= 4
}

// The chef's replay of a spoiled plate.
import system { FakeDisk }
import ../floor { Fixture }
import ../game { Game }
import ../layout
import ../play { has_sesame }

with Fs, Disk, FileInfo, FileControl = FakeDisk.new()

test "the chef replays a spoiled plate's touches while the clock waits, and then it's remade" {
  var game = Game.new().cooking(:monday), told = List<Text>()
  game.wait(200)
  expect has_sesame(game.app.kitchen.room, :fixture(:top_board))
  for fixture in [Fixture.bottom_fridge, :top_board, :door] { game.use(fixture) }

  time = game.app.kitchen.room.now()
  for _ in 0..100 {
    game.press(" ")  // The key that showed the plate may still be held.
    told.push_unique(game.lines()[layout.message_row + 1])
    game.wait(1)
  }

  expect told == [
    "1/3 at 0.5s  Ana reached into the sesame jar.",
    "2/3 at 3.8s  Ana left it on the top board.",
    "3/3 at 30.4s  It went from the top board onto the plate.",
  ]
  expect game.app.kitchen.room.now() == time
  game.press("\x1b[D")
  expect game.shows("2/3")
  game.press("\r")
  expect game.shows("take 2") and game.shows("▸ Fetch from a fridge")
}

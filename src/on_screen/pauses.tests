// Pausing, and quitting by way of a pause.
import system { FakeDisk }
import ../game { Game }

with Fs, Disk, FileInfo, FileControl = FakeDisk.new()

test "a pause stops the clock, and hides the kitchen" {
  var game = Game.new().cooking(:monday)
  game.wait(10)
  game.press(each("p", "q", "?", "\x1b"))
  game.wait(50)
  expect game.shows("paused") and not game.shows("Ana")
  game.press("\r")
  expect game.app.kitchen.room.now() == 10 and game.shows("∴ Ana's hands")
}

test "a replay can be paused, and carries on where it was" {
  var game = Game.new().cooking(:monday)
  game.get_rejected()
  game.wait(25)
  shown = game.screen()
  expect shown.contains("REJECTED")
  game.press(each("p", "q", "?", "\x1b"))
  game.wait(50)
  expect game.shows("paused")
  game.press(each("\r", "p"))
  expect game.screen() == shown
}

test "it takes two presses of Q to leave in the middle of a night" {
  var game = Game.new().cooking(:monday)
  game.press("q")
  expect not game.session.has_quit()
  game.press("q")
  expect game.session.has_quit()
}

test "it takes two presses of Q to leave a replay too" {
  var game = Game.new().cooking(:monday)
  game.get_rejected()
  game.press("q")
  expect not game.session.has_quit()
  game.press("q")
  expect game.session.has_quit()
}

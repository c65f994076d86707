// What you see while you cook: glows, hints, the ticket and the clock.
import system { FakeDisk }
import ../floor { Fixture }
import ../game { Game }
import ../layout
import ../play { has_sesame }

with Fs, Disk, FileInfo, FileControl = FakeDisk.new()

test "a trace shows while it's new, and then there's no sign of it" {
  var game = Game.new().cooking(:monday)
  game.wait(10)
  expect game.shows("∴ Ana's hands")
  game.wait(20)
  expect has_sesame(game.app.kitchen.room, :hands(:ana))
  expect not game.screen().replace("(∴∴∴)", "").contains("∴")
}

test "a faded trace doesn't change the hint at a fixture" {
  var game = Game.new().cooking(:monday)
  game.wait(200)
  (station, is_dirty) = each((Fixture.top_board, true), (Fixture.tongs, false))
  game.walk_to(station)
  expect has_sesame(game.app.kitchen.room, :fixture(station)) == is_dirty
  expect game.lines()[layout.message_row + 1] == "E: scrub the {station.title}"
}

test "E scrubs a trace away" {
  var game = Game.new().cooking(:monday)
  game.wait(200)
  game.walk_to(:top_board)
  expect has_sesame(game.app.kitchen.room, :fixture(:top_board))
  game.press(each("e", "E"))
  game.wait(41)
  expect not has_sesame(game.app.kitchen.room, :fixture(:top_board))
  expect game.shows("° top board")
}

test "washing shows its progress, and leaves wet hands" {
  var game = Game.new().cooking(:monday)
  game.use(:bottom_sink)
  expect game.shows("Wet hands: 5s")
  game.press(" ")
  game.wait(11)
  expect game.shows("Washing your hands ━━━━━━━━━━··········")
}

test "you aren't told to wait for hands that have dried" {
  var game = Game.new().cooking(:monday)
  game.wait(100)
  game.use(:bottom_sink)
  game.walk_to(:bottom_fridge)
  game.wait(game.app.kitchen.wet_ticks_left() - 3)
  game.press(" ")
  game.wait(2)
  expect game.shows("Your hands are wet")
  game.wait(1)
  expect game.screen().lines()[layout.message_row + 1].contains("Space: fetch from a fridge")
}

test "the ticket and the clock follow the cooking" {
  var game = Game.new().cooking(:monday)
  expect game.shows("The order comes in 10s")
  game.wait(100)
  expect game.shows("▸ Fetch from a fridge") and game.shows("★★★ for 15s more")
  game.use(:bottom_fridge)
  expect game.shows("✓ Fetch from a fridge") and game.shows("▸board")
}

test "the clock doesn't reach zero early" {
  var game = Game.new().cooking(:monday)
  game.wait(249)
  expect game.shows("★★★ for 1s more")
  game.wait(2)
  expect game.shows("★★☆ for 10s more")
}

test "the guest's clock turns from green to red at 15 seconds" {
  var game = Game.new().skipping_view().cooking(:monday)
  (green, red): (u8, u8) = (120, 203)
  (ticks, left, color) = each((540, "16s", green), (549, "16s", green), (550, "15s", red))
  game.wait(ticks)
  runs = game.frame().runs()[layout.message_row]
  clock = runs.first_where(run => run.text.starts_with("Guest")) else panic("there's no clock")
  expect clock.text.ends_with(" {left}") and clock.style.color == :numbered(color)
}

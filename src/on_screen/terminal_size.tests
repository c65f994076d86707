// Terminals that aren't 80 by 24.
import system { FakeDisk }
import ../game { Game, games_on_every_page }

with Fs, Disk, FileInfo, FileControl = FakeDisk.new()

test "a larger terminal has the same page in its middle" {
  var game = Game.new().at_briefing(:monday)
  page = game.screen().lines().map(line => if line.is_empty() { "" } else { " ".repeat(10) + line })
  game.resize((101, 31))
  rows = game.screen().lines().map(line => copy line)
  expect rows[3..27] == page and (rows[..3] + rows[27..]).all(row => row.is_empty())
}

test "a terminal that's too small only asks for more room" {
  var game = Game.new().at_briefing(:monday)
  game.resize((79, 24))
  expect game.screen().trim() == "Please make the terminal at least 80 by 24."
}

test "the game waits while the terminal is too small" {
  var game = Game.new().cooking(:monday)
  game.resize(each((79, 24), (80, 23), (1, 1)))
  game.wait(20)
  expect game.app.kitchen.room.now() == 0
  game.resize((200, 60))
  game.wait(20)
  expect game.app.kitchen.room.now() == 20 and game.shows("Garden salad")
}

test "Enter doesn't start a night before the terminal is large enough for the instructions" {
  var game = Game.new(size: (60, 20))
  game.press("\r\r")
  game.resize((80, 24))
  expect game.shows("One guest can't have sesame")
}

test "Enter doesn't skip a replay that the terminal is too small to show" {
  var game = Game.new().cooking(:monday)
  game.get_rejected()
  game.resize((60, 20))
  game.press("\r")
  game.resize((80, 24))
  expect game.shows("REJECTED")
}

test "while the terminal is too small, every page waits, and only Q does anything" {
  for original in games_on_every_page() {
    var undisturbed = copy original
    undisturbed.wait(5)
    for key in "wasd e\rpr?\x1b3".chars {
      var game = copy original
      game.resize((79, 24))
      game.press("{key}")
      game.wait(5)
      game.resize((80, 24))
      game.wait(5)
      expect game.screen() == undisturbed.screen()
    }

    undisturbed.resize((79, 24))
    undisturbed.press("qq")
    expect undisturbed.session.has_quit()
  }
}

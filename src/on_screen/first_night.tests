// The example in README.md. If this has to change, so does that.
import system { FakeDisk }
import ../game { Game }

with Fs, Disk, FileInfo, FileControl = FakeDisk.new()

test "the first night goes as README.md shows" {
  var game = Game.new(seed: 1).cooking(:monday)
  game.wait(40)
  expect game.screen().trim_end() == """
     ONE CLEAN PLATE  Monday
    ░░░[▌ ·  ]░∴∴∴∴∴∴∴░ ╰──╯━━░[░░░░░]░ ▒▒▒▒▒ ░╰~~~~~╯░░░░   NO SESAME!
    ░░░fridge ░ board ░  pan  ░ oven  ░ towel ░ sink  ░░░░   Garden salad
    ░            Ana                                     ░   ▸ Fetch from a fridge
    ░            ╭ ╮                                     ░     Chop on a board
    ░                                                    ░     Dress with the tongs
    ░                                                    ░     Show the chef
    ░                                                    ░
    ░                                                    ░
    ░    ░░ ╰╯──╮ ░░░    ░░ (∴∴∴) ░░░    ░░ >═══o ░░░    ░
    ░    ░░ ladle ░░░    ░░SESAME ░░░    ░░ tongs ░░░    ░
    ░                                                    ░
    ░                                                    ░
    ░                                                    ░  Just now
    ░                                                    ░  ∴ top board
    ░                    You                             ░
    ░                    ╰●╯                             ░
    ░░░╰~~~~~╯░ ▒▒▒▒▒ ░║(o_o)║░ ╰──╯━━░ ▄▄▄▄o ░[▌ ·  ]░░░░
    ░░░ sink  ░ towel ░ chef  ░  pan  ░ board ░fridge ░░░░

     The order comes in 6s. Watch the cooks!
     Space: show the chef

     Arrows/WASD walk   Space use   E scrub   P pause and help
    """

  for walk in ["dddddd", "aa", "dww", "ssaaaaa"] {
    for key in walk.chars {
      game.press("{key}")
      game.wait(3)
    }

    game.wait(game.app.kitchen.ticks_until_order())
    game.press(" ")
    game.wait(20)
  }

  expect game.shows("Garden salad, served clean in 10s  ★★★")
}

// Saturday's eight orders, and the page that lists them.
import system { FakeDisk }
import ../floor { Fixture }
import ../game { DishRow, Game }
import ../glow { glows }
import ../words

with Fs, Disk, FileInfo, FileControl = FakeDisk.new()

test "Saturday's orders come one after another, and are listed with their own times and stars" {
  var game = Game.new(seed: 7).cooking(:saturday), expected = List<DishRow>()
  game.wait(99)
  expect game.shows("The order comes in 1s")
  game.wait(1)
  for number in 1..=8 {
    (order, ordered_at) = (game.app.kitchen.order, game.app.kitchen.room.now())
    expect game.shows("Order {number} of 8") and game.shows(order.dish.title)
    expect game.shows("━ 90s") and game.shows("★★★ for {order.par}s more") and not game.shows("✓")
    game.serve_order()
    seconds = (game.app.kitchen.room.now() - ordered_at).ceil_div(10)
    washing = words.washing(game.app.kitchen.servings()[number - 1].washes)
    expected.push(DishRow { dish: order.dish.title, seconds, stars: order.stars(seconds), washing })
  }

  expect game.dish_rows() == expected
  expect game.shows("Enter start a new week   R retry   1-6 choose a night   Q quit")
}

test "Saturday's dishes come in the same sequence, however slowly or badly you play" {
  var quick = Game.new(seed: 7).cooking(:saturday), slow = Game.new(seed: 7).cooking(:saturday)
  slow.wait(100)
  slow.get_rejected()
  expect slow.shows("REJECTED")
  slow.press("\r")
  for _ in 0..8 {
    quick.serve_order()
    slow.wait(17)
    slow.serve_order()
  }

  expect slow.dish_rows().map(row => row.dish) == quick.dish_rows().map(row => row.dish)
}

test "a served dish's time and stars show for four seconds, even if Space is still held" {
  var game = Game.new(seed: 7).cooking(:saturday)
  game.serve_order()
  served = game.app.kitchen.served_earlier[0]
  stars = "★".repeat(served.stars) + "☆".repeat(3 - served.stars)
  for _ in 0..40 {
    expect game.shows("{served.dish.title}, served clean in {served.seconds}s  {stars}")
    game.press(" ")
    game.wait(1)
  }

  expect not game.shows("served clean")
}

test "a board that was dirtied during order 1 spoils order 2, and only that order is remade" {
  var game = Game.new(seed: 163).cooking(:saturday)
  game.serve_order()
  first = copy game.app.kitchen.served_earlier[0]
  expect game.app.kitchen.room.now() == 314 and first.stars == 3

  // The board's glow has faded, and the one on the tongs has 1.8 seconds to run.
  glowing = glows(game.app.kitchen.room.traces)
  expect glowing.size == 1 and glowing[:fixture(:tongs)] == :trace(7)
  game.wait(17)
  expect game.shows("∴ tongs") and not game.shows("∴ top board")
  game.wait(1)
  expect not game.shows("∴ tongs")

  for fixture in [Fixture.top_board, :door] { game.use(fixture) }
  expect game.shows("22s Ana's hands") and game.shows("24s top board")
  game.press("d")
  game.wait(10)
  expect game.shows("2/3 at 24.8s  Ana left it on the top board.")
  expect game.screen().lines()[3].char_list()[13..16] == "Ana".char_list()

  game.press("\r")
  seconds_left = 90 - (game.app.kitchen.room.now() - 314) / 10
  expect game.shows("Order 2 of 8") and game.shows("take 2") and game.shows("· {seconds_left}s")
  game.serve_order()
  expect game.shows("Order 3 of 8") and not game.shows("take") and game.shows("━ 90s")
  expect game.app.kitchen.served_earlier[0] == first
}

test "Saturday is lost when any guest leaves, and its page lists what was served" {
  var game = Game.new(seed: 7).cooking(:saturday)
  count = each(0, 2, 7)
  for _ in 0..count { game.serve_order() }
  game.wait(game.app.kitchen.ticks_until_order() + 900)
  expect game.app.page is :cooking
  game.wait(1)
  expect game.shows("gone home hungry") and game.dish_rows().size == count

  game.press("\r")
  expect game.shows("Saturday") and game.shows("Order 1 of 8") and game.shows("and no break.")
  expect game.shows("Each will wait 90s. Every star: salad 19s, soup 24s, salmon 30s, noodles 38s.")
  expect game.app.page is :briefing and game.app.kitchen.room.traces.log.is_empty()
}

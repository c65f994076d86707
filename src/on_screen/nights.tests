// How a weeknight ends, and how you get to another night.
import system { FakeDisk }
import ../floor { Fixture }
import ../game { Game, games_on_every_page }
import ../layout
import ../nights { Night }

with Fs, Disk, FileInfo, FileControl = FakeDisk.new()

test "a clean salad earns its stars, and leads on to Tuesday or another try" {
  var game = Game.new().cooking(:monday)
  game.wait(100)
  for fixture in [Fixture.bottom_fridge, :bottom_board, :tongs, :door] { game.use(fixture) }
  expect game.shows("Garden salad, served clean in 13s  ★★★")
  (key, night, step) = each(("\r", "Tuesday", "Pour with the ladle"), ("r", "Monday", "Dress with"))
  game.press(key)
  expect game.shows(night) and game.shows(step)
}

test "the guest's remark goes with the stars" {
  (seconds, stars, remark) = each(
    (15, "★★★", "Served with everyone else, and I didn't have to worry once."),
    (16, "★★☆", "Lovely. Thank you for taking such care."),
    (26, "★☆☆", "Everyone else had finished, but it was safe."),
  )
  var game = Game.new(seed: 1).at_briefing(:monday)
  game.win_night(seconds: seconds)
  expect game.shows("Garden salad, served clean in {seconds}s  {stars}") and game.shows(remark)
}

test "the guest goes home if nothing is served" {
  var game = Game.new().cooking(:monday)
  game.wait(701)
  expect game.shows("gone home hungry")
}

test "Friday alone isn't a whole week, and leads on to Saturday" {
  var game = Game.new(seed: 7).cooking(:friday)
  game.serve_order()
  expect game.shows("Enter on to Saturday") and not game.shows("week")
  game.press("\r")
  expect game.app.page is :briefing and game.app.kitchen.night == :saturday
}

test "a digit chooses a night on a briefing or a result page, and does nothing elsewhere" {
  for original in games_on_every_page() {
    can_choose = original.app.page is :briefing | :served(_) | :guest_left
    for digit in 0..=9 {
      var game = copy original
      expect game.shows("1-6 choose a night") == can_choose
      game.press("{digit}")
      if can_choose and Night.all.get(digit - 1) is some(night) {
        expect game.app.page is :briefing and game.screen().lines()[0].contains(night.title)
      } else {
        expect game.app.page == original.app.page
        expect game.app.kitchen.night == :monday
        expect game.app.kitchen.room == original.app.kitchen.room
      }
    }
  }
}

test "after a look at several briefings, Tuesday is still the first try at it" {
  var game = Game.new(seed: 7), glowed = List<Text>()
  game.press("\r32622\r")
  while glowed.size < 4 {
    game.wait(1)
    for line in game.screen().lines()[14..19] {
      beside = line.char_list()[layout.side_column - 2..].map(char => "{char}").join("").trim()
      if beside.strip_prefix("∴ ") is some(name) { glowed.push_unique(name) }
    }
  }

  expect glowed == ["Ana's hands", "bottom board", "top fridge handle", "top towel"]
}

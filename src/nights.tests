import ./bots { Bot }
import ./kitchen { Kitchen }
import ./orders { Dish }
import ./play { wait }

const seeds = 40

// The stars that a bot earns for each order. It stops, with a 0, at a dish that isn't served.
fn play_night(bot: Bot, night: Night, seed: i128) -> List<Int> {
  var kitchen = Kitchen.new(night, seed), stars = List<Int>()
  while bot.play(edit kitchen) is :served {
    stars.push(kitchen.serving().stars)
    if kitchen.orders_to_come.is_empty() { return stars }
    kitchen.take_next_order()
  }

  stars + [0]
}

// The same, for many kitchens.
fn stars_earned(bot: Bot, night: Night) -> List<Int> {
  List.filled_by(seeds, seed => play_night(bot, night, seed)).flat_map(stars => stars)
}

test "a Saturday dish has its own par, and 90 seconds of patience" {
  (dish, par) = each((Dish.salad, 19), (:soup, 24), (:salmon, 30), (:noodles, 38))
  order = family_menu.first_where(other => other.dish == dish) else panic("it's on the menu")
  expect [par, par + 1, par + 10, par + 11].map(seconds => order.stars(seconds)) == [3, 2, 2, 1]
  expect order.patience == 90 and weeknights[:monday].stars(19) == 2
}

test "Saturday has four dishes twice each, and none twice running" (seed: Int) {
  var rng = random.new(seed)
  dishes = Night.saturday.orders(edit rng).map(order => order.dish)
  expect dishes.size == 8
  for dish in [Dish.salad, :soup, :salmon, :noodles] {
    expect dishes.count(other => other == dish) == 2
  }

  for i in 1..8 { expect dishes[i] != dishes[i - 1] }
}

test "Saturday has Friday's cooks, at Friday's pace" (seed: Int) {
  var friday = Kitchen.new(:friday, seed), saturday = Kitchen.new(:saturday, seed)
  wait(edit friday, 300)
  wait(edit saturday, 300)
  expect saturday.room == friday.room
}

test "a dish loses a star just after par, and another ten seconds later" {
  salad = Kitchen.new(:monday, 0).order
  expect [0, 15, 16, 25, 26, 60].map(seconds => salad.stars(seconds)) == [3, 3, 2, 2, 1, 1]
}

test "a player who remembers always serves the dish, mostly for every star" {
  stars = stars_earned(:attentive, each(Night.all))
  expect not stars.has(0) and stars.count(earned => earned == 3) > stars.size / 2
}

test "a player who remembers serves the dish in time, whatever the cooks' habits" (seed: u64) {
  expect not play_night(:attentive, each(Night.all), seed).has(0)
}

test "scrubbing everything instead of remembering never earns every star" {
  expect not stars_earned(:anxious, each(Night.all)).has(3)
}

test "a careless player is often caught, and by midweek nearly always" {
  night = each(Night.all)
  caught = stars_earned(:careless, night).count(earned => earned == 0)
  expect caught * 100 >= seeds * if night is :monday | :tuesday { 30 } else { 90 }
}

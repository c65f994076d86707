import ./bots { Bot }
import ./kitchen { Kitchen }

const seeds = 40

// The stars that a bot earns in each of many kitchens, with 0 for a dish that isn't served.
fn stars_earned(bot: Bot, night: Night) -> List<Int> {
  List.filled_by(seeds, seed => {
    var kitchen = Kitchen.new(night, seed)
    if bot.play(edit kitchen) is :served {
      kitchen.order.stars(kitchen.seconds_waited())
    } else {
      0
    }
  })
}

test "a dish loses a star just after par, and another ten seconds later" {
  salad = Kitchen.new(:monday, 0).order
  expect [0, 15, 16, 25, 26, 60].map(seconds => salad.stars(seconds)) == [3, 3, 2, 2, 1, 1]
}

test "a player who remembers always serves the dish, mostly for every star" {
  stars = stars_earned(:attentive, each(Night.all))
  expect not stars.has(0) and stars.count(earned => earned == 3) > seeds / 2
}

test "a player who remembers serves the dish in time, whatever the cooks' habits" (seed: u64) {
  var kitchen = Kitchen.new(each(Night.all), seed)
  expect Bot.attentive.play(edit kitchen) == :served
}

test "scrubbing everything instead of remembering never earns every star" {
  expect not stars_earned(:anxious, each(Night.all)).has(3)
}

test "a careless player is often caught, and by midweek nearly always" {
  night = each(Night.all)
  caught = stars_earned(:careless, night).count(earned => earned == 0)
  expect caught * 100 >= seeds * if night is :monday | :tuesday { 30 } else { 90 }
}

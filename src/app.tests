import random
import system { FakeDisk }
import ./bots { Bot }
import ./game { Game }
import ./orders { Dish }
import ./play { Wanderer }
import ./room { Room }
import ./traces { Event }

with Fs, Disk, FileInfo, FileControl = FakeDisk.new()

fn before_first_try(seed: Int = 1, night: Night = :monday) -> Game {
  Game.new(seed).skipping_view().at_human_speed().at_briefing(night)
}

test "a week runs from Monday to Saturday, with stars for five nights, and then starts afresh" {
  var game = before_first_try()
  for night in Night.all {
    expect game.app.page is :briefing and game.app.kitchen.night == night
    game.win_night()
    expect game.app.page is :served(_) and game.app.best_stars.size == min(Int(night) + 1, 5)
    game.handle(:confirm)
  }

  expect game.app.kitchen.night == :monday and game.app.best_stars.is_empty()
}

test "retrying a night keeps its best stars" {
  var game = before_first_try(), best = List<Int>()
  for bot in [Bot.anxious, :attentive, :anxious] {
    game.win_night(bot)
    best.push(game.app.best_stars[:monday])
    game.handle(:retry)
  }

  expect best == [2, 3, 3]
}

test "a night that's lost is played again, in a fresh kitchen" {
  var game = before_first_try()
  game.lose_night()
  expect game.app.page is :guest_left and game.app.best_stars.is_empty()
  game.handle(:confirm)
  expect game.app.page is :briefing
    and game.app.kitchen.night == :monday
    and game.app.kitchen.room.now() == 0
}

// Plays Monday five times without moving, and returns all that the cooks did in each try.
fn five_tries(seed: Int) -> List<List<Event>> {
  var game = before_first_try(seed), logs = List<List<Event>>()
  for _ in 0..5 {
    expect game.app.kitchen.room.traces.log.is_empty()
    game.lose_night()
    logs.push(game.app.kitchen.room.traces.log)
    game.handle(:retry)
  }

  logs
}

test "every try has new habits, which only the same seed repeats" {
  logs = five_tries(7)
  expect logs.all(log => logs.count(other => other == log) == 1)
  expect five_tries(7) == logs and five_tries(8) != logs
}

// The room, with its log and its film, after 25 seconds of the try that's about to begin.
fn Game.preview(self) -> Room {
  expect @app.page is :briefing
  var game = copy self
  game.handle(:confirm)
  game.wait(250)
  game.app.kitchen.room
}

test "Tuesday is the same, however many tries Monday took" {
  var once = before_first_try(7), twice = before_first_try(7), after_a_loss = before_first_try(7)
  twice.win_night()
  twice.handle(:retry)
  after_a_loss.lose_night()
  after_a_loss.handle(:confirm)

  var runs = [once, twice, after_a_loss]
  for edit game in runs {
    game.win_night()
    game.handle(:confirm)
    expect game.app.kitchen.night == :tuesday
  }

  expect runs.all(game => game.preview() == runs[0].preview())
}

test "the second week's Monday is the second try at Monday, which is seldom like the first" {
  var fresh = 0
  for seed in 0..20 {
    var retried = before_first_try(seed), next_week = before_first_try(seed)
    retried.win_night()
    retried.handle(:retry)
    for _ in Night.all {
      next_week.win_night()
      next_week.handle(:confirm)
    }

    expect next_week.preview() == retried.preview()
    if retried.preview() != before_first_try(seed).preview() { fresh += 1 }
  }

  expect fresh > 10
}

// Starts from a briefing, and presses keys at random until the try is over, remakes and all.
fn Game.wander(edit self, keys: Int) {
  var player = Wanderer.new(keys)
  while @app.page is not (:served(_) | :guest_left) {
    if @app.page is not :cooking { @handle(:confirm) }
    if player.choose(@app.kitchen) is some(command) { @handle(:play(command)) }
    @tick()
  }
}

// Gets to the briefing for a try by the shortest way, which stays in the first week.
fn straight_to(seed: Int, night: Night, earlier_tries: Int) -> Game {
  var game = before_first_try(seed)
  for input in List.filled(Int(night), Input.confirm) + List.filled(earlier_tries, Input.retry) {
    game.win_night()
    game.handle(input)
  }

  game
}

test "a try goes the same way for the same keys, whatever came before it" {
  set_time_limit(120s)
  var remakes = 0, losses = 0, weeks = 0
  for seed in [Int.min_value(), -1, 0, 1, 2, 3, 7, Int.max_value()] {
    var game = before_first_try(seed), history = List<Night>(), rng = random.new(seed)
    for _ in 0..25 {
      night = game.app.kitchen.night
      var direct = straight_to(seed, night, history.count(earlier => earlier == night))
      var roundabout = copy game
      keys = rng.below(1000)
      direct.wander(keys)
      roundabout.wander(keys)
      expect roundabout.app.kitchen.room == direct.app.kitchen.room
        and roundabout.app.page == direct.app.page

      history.push(night)
      if rng.chance(0.3) { game = roundabout } else { game.win_night() }
      remakes += game.app.kitchen.remakes
      if game.app.page is :guest_left { losses += 1 }
      game.handle(if rng.chance(0.3) { :retry } else { :confirm })
      if night is :saturday and game.app.kitchen.night is :monday { weeks += 1 }
    }
  }

  expect remakes >= 8 and losses >= 8 and weeks >= 8
}

// The next two tests pin down what seed 7 gives, since a player's seed has to keep its tries. If a
// number changes, look for what moved: a random draw, a time, a routine or a recipe. Undo that,
// unless the owner has agreed that seeds may change. Only copy in the new numbers then, or when all
// that you changed is how the tests' own bots and Wanderer play.

// A number that changes if anything is touched or washed at another time, or in another order.
fn fingerprint(log: [Event]) -> u64 {
  var hash: u64 = 0
  for byte in "{log}".bytes { hash = (hash * 31 + u64(byte)) % 1_000_000_007 }
  hash
}

test "a seed keeps its first three tries at each weeknight" {
  found = weeknights.keys().map(night => {
    List.filled_by(3, earlier_tries => {
      var game = straight_to(7, night, earlier_tries)
      game.wander(earlier_tries)
      fingerprint(game.app.kitchen.room.traces.log)
    })
  })

  expect found == [
    [485827765, 665110078, 423603390],
    [472620593, 856771505, 346980388],
    [715963725, 764164030, 446039322],
    [271444832, 500402667, 19478065],
    [337787212, 29305659, 453196097],
  ]
}

test "a seed keeps its touches, times and stars, on every night" {
  var touches = List<u64>(), earned = List<List<(Int, Int)>>()
  for night in Night.all {
    var game = before_first_try(7, night)
    game.win_night(if night is :saturday { :attentive } else { :anxious })
    expect game.app.page is :served(_)
    touches.push(fingerprint(game.app.kitchen.room.traces.log))
    earned.push(game.app.kitchen.servings().map(serving => (serving.seconds, serving.stars)))
  }

  expect touches == [283978316, 297909031, 459724896, 351627997, 165788676, 117387978]
  expect earned == [
    [(20, 2)],
    [(27, 2)],
    [(38, 1)],
    [(48, 1)],
    [(60, 1)],
    [(21, 3), (28, 3), (17, 3), (21, 3), (35, 3), (22, 2), (28, 2), (41, 2)],
  ]
}

test "keys that are pressed during a pause do nothing afterward" {
  var game = before_first_try()
  start = game.tile()
  for input in [Input.confirm, :pause, :play(:walk(:up)), :retry, :pause] { game.handle(input) }
  game.tick()
  expect game.app.page is :cooking and game.tile() == start
}

test "looking at a briefing uses up no try, and starting its kitchen does" {
  var game = before_first_try(7)
  night = each(Night.all)
  for earlier_tries in 0..3 {
    for chosen in Night.all[..] + [night, night] { game.handle(:choose(chosen)) }
    expect game.preview() == straight_to(7, night, earlier_tries).preview()
    game.lose_night()
  }
}

test "choosing a night keeps the week's stars" {
  var game = straight_to(1, :wednesday, 0)
  game.handle(:choose(each(Night.all)))
  expect game.app.best_stars == Map.of_pairs([(Night.monday, 3), (:tuesday, 3)])
}

test "Saturday's dishes come in a sequence that changes with the seed and the try" {
  var by_seed = Set<List<Dish>>(), by_try = Set<List<Dish>>(), game = before_first_try(7, :saturday)
  for seed in 0..20 {
    by_seed.add(before_first_try(seed, :saturday).dishes())
    by_try.add(game.dishes())
    game.lose_night()
    game.handle(:confirm)
  }

  expect by_seed.size > 15 and by_try.size > 15
}

// The dishes of the try that's about to begin.
fn Game.dishes(self) -> List<Dish> {
  [@app.kitchen.order.dish] + @app.kitchen.orders_to_come.map(order => order.dish)
}

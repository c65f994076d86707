import random
import system { FakeDisk }
import ./bots { Bot }
import ./orders { Dish }
import ./play { Wanderer }
import ./room { Room }
import ./traces { Event }

with Fs, Disk, FileInfo, FileControl = FakeDisk.new()

fn at_first_briefing(seed: Int = 1) -> App {
  var app = App.new(seed)
  app.handle(:confirm)
  app
}

// Has a bot play the night, which must have begun.
fn App.play(edit self, bot: Bot) {
  while @page is :cooking { @conclude(bot.play(edit @kitchen)) }
}

test "a week runs from Monday to Saturday, with stars for five nights, and then starts afresh" {
  var app = at_first_briefing()
  for night in Night.all {
    expect app.page is :briefing and app.kitchen.night == night
    app.handle(:confirm)
    app.play(:attentive)
    expect app.page is :served and app.best_stars.size == min(Int(night) + 1, 5)
    app.handle(:confirm)
  }

  expect app.kitchen.night == :monday and app.best_stars.is_empty()
}

test "retrying a night keeps its best stars" {
  var app = at_first_briefing(), best = List<Int>()
  for bot in [Bot.anxious, :attentive, :anxious] {
    app.handle(:confirm)
    app.play(bot)
    best.push(app.best_stars[:monday])
    app.handle(:retry)
  }

  expect best == [2, 3, 3]
}

test "a night that's lost is played again, in a fresh kitchen" {
  var app = at_first_briefing()
  app.handle(:confirm)
  while app.page is :cooking { app.tick() }
  expect app.page is :guest_left and app.best_stars.is_empty()
  app.handle(:confirm)
  expect app.page is :briefing and app.kitchen.night == :monday and app.kitchen.room.now() == 0
}

// Plays Monday five times without moving, and returns all that the cooks did in each try.
fn five_tries(seed: Int) -> List<List<Event>> {
  var app = App.new(seed), logs = List<List<Event>>()
  app.handle(:confirm)
  for _ in 0..5 {
    expect app.kitchen.room.traces.log.is_empty()
    app.handle(:confirm)
    while app.page is :cooking { app.tick() }
    logs.push(app.kitchen.room.traces.log)
    app.handle(:retry)
  }

  logs
}

test "every try has new habits, which only the same seed repeats" {
  logs = five_tries(7)
  expect logs.all(log => logs.count(other => other == log) == 1)
  expect five_tries(7) == logs and five_tries(8) != logs
}

// Starts from a briefing, and has the dish served.
fn App.serve(edit self) {
  @handle(:confirm)
  @play(:attentive)
  expect @page is :served
}

// Starts from a briefing, and presses nothing until the guest has left.
fn App.let_guest_leave(edit self) {
  @handle(:confirm)
  while @page is :cooking { @tick() }
  expect @page is :guest_left
}

// The room, with its log and its film, after 25 seconds of the try that's about to begin.
fn App.preview(self) -> Room {
  expect @page is :briefing
  var app = copy self
  app.handle(:confirm)
  for _ in 0..250 { app.tick() }
  app.kitchen.room
}

test "Tuesday is the same, however many tries Monday took" {
  var once = at_first_briefing(7), twice = at_first_briefing(7), after_a_loss = at_first_briefing(7)
  twice.serve()
  twice.handle(:retry)
  after_a_loss.let_guest_leave()
  after_a_loss.handle(:confirm)

  var runs = [once, twice, after_a_loss]
  for edit app in runs {
    app.serve()
    app.handle(:confirm)
    expect app.kitchen.night == :tuesday
  }

  expect runs.all(app => app.preview() == runs[0].preview())
}

test "the second week's Monday is the second try at Monday, which is seldom like the first" {
  var fresh = 0
  for seed in 0..20 {
    var retried = at_first_briefing(seed), next_week = at_first_briefing(seed)
    retried.serve()
    retried.handle(:retry)
    for _ in Night.all {
      next_week.serve()
      next_week.handle(:confirm)
    }

    expect next_week.preview() == retried.preview()
    if retried.preview() != at_first_briefing(seed).preview() { fresh += 1 }
  }

  expect fresh > 10
}

// Starts from a briefing, and presses keys at random until the try is over, remakes and all.
fn App.wander(edit self, keys: Int) {
  var player = Wanderer.new(keys)
  while @page is not (:served | :guest_left) {
    if @page is not :cooking { @handle(:confirm) }
    if player.choose(@kitchen) is some(command) { @handle(:play(command)) }
    @tick()
  }
}

// Gets to the briefing for a try by the shortest way, which stays in the first week.
fn straight_to(seed: Int, night: Night, earlier_tries: Int) -> App {
  var app = at_first_briefing(seed)
  for input in List.filled(Int(night), Input.confirm) + List.filled(earlier_tries, Input.retry) {
    app.serve()
    app.handle(input)
  }

  app
}

test "a try goes the same way for the same keys, whatever came before it" {
  var remakes = 0, losses = 0, weeks = 0
  for seed in [Int.min_value(), -1, 0, 1, 2, 3, 7, Int.max_value()] {
    var app = at_first_briefing(seed), history = List<Night>(), rng = random.new(seed)
    for _ in 0..25 {
      night = app.kitchen.night
      var direct = straight_to(seed, night, history.count(earlier => earlier == night))
      var roundabout = copy app
      keys = rng.below(1000)
      direct.wander(keys)
      roundabout.wander(keys)
      expect roundabout.kitchen.room == direct.kitchen.room and roundabout.page == direct.page

      history.push(night)
      if rng.chance(0.3) { app = roundabout } else { app.serve() }
      remakes += app.kitchen.remakes
      if app.page is :guest_left { losses += 1 }
      app.handle(if rng.chance(0.3) { :retry } else { :confirm })
      if night is :saturday and app.kitchen.night is :monday { weeks += 1 }
    }
  }

  expect remakes >= 8 and losses >= 8 and weeks >= 8
}

// A number that changes if anything is touched or washed at another time, or in another order.
fn fingerprint(log: [Event]) -> u64 {
  var hash: u64 = 0
  for byte in "{log}".bytes { hash = (hash * 31 + u64(byte)) % 1_000_000_007 }
  hash
}

test "a seed keeps its first three tries at each weeknight" {
  found = [Night.monday, :tuesday, :wednesday, :thursday, :friday].map(night => {
    List.filled_by(3, earlier_tries => {
      var app = straight_to(7, night, earlier_tries)
      app.wander(earlier_tries)
      fingerprint(app.kitchen.room.traces.log)
    })
  })

  // These were taken when the week ended on Friday.
  expect found == [
    [485827765, 665110078, 423603390],
    [472620593, 856771505, 346980388],
    [715963725, 764164030, 446039322],
    [271444832, 500402667, 19478065],
    [337787212, 29305659, 453196097],
  ]
}

test "a seed keeps its touches, times and stars, on every night" {
  var touches = List<u64>(), earned = List<List<(Int, Int)>>()
  for night in Night.all {
    var app = at_first_briefing(7)
    app.handle(:choose(night))
    app.handle(:confirm)
    app.play(if night is :saturday { :attentive } else { :anxious })
    expect app.page is :served
    touches.push(fingerprint(app.kitchen.room.traces.log))
    earned.push(app.kitchen.servings().map(serving => (serving.seconds, serving.stars)))
  }

  // These were taken before washes were counted.
  expect touches == [283978316, 297909031, 459724896, 351627997, 165788676, 117387978]
  expect earned == [
    [(20, 2)],
    [(27, 2)],
    [(38, 1)],
    [(48, 1)],
    [(60, 1)],
    [(21, 3), (28, 3), (17, 3), (21, 3), (35, 3), (22, 2), (28, 2), (41, 2)],
  ]
}

test "keys that are pressed during a pause do nothing afterward" {
  var app = at_first_briefing()
  start = app.kitchen.room.bodies[:you].tile
  for input in [Input.confirm, :pause, :play(:walk(:up)), :retry, :pause] { app.handle(input) }
  app.tick()
  expect app.page is :cooking and app.kitchen.room.bodies[:you].tile == start
}

test "looking at a briefing uses up no try, and starting its kitchen does" {
  var app = at_first_briefing(7)
  night = each(Night.all)
  for earlier_tries in 0..3 {
    for chosen in Night.all[..] + [night, night] { app.handle(:choose(chosen)) }
    expect app.preview() == straight_to(7, night, earlier_tries).preview()
    app.let_guest_leave()
  }
}

test "choosing a night keeps the week's stars" {
  var app = straight_to(1, :wednesday, 0)
  app.handle(:choose(each(Night.all)))
  expect app.best_stars == Map.of_pairs([(Night.monday, 3), (:tuesday, 3)])
}

test "Saturday's dishes come in a sequence that changes with the seed and the try" {
  var by_seed = Set<List<Dish>>(), by_try = Set<List<Dish>>(), app = at_saturday(7)
  for seed in 0..20 {
    by_seed.add(at_saturday(seed).dishes())
    by_try.add(app.dishes())
    app.let_guest_leave()
    app.handle(:confirm)
  }

  expect by_seed.size > 15 and by_try.size > 15
}

fn at_saturday(seed: Int) -> App {
  var app = at_first_briefing(seed)
  app.handle(:choose(:saturday))
  app
}

// The dishes of the try that's about to begin.
fn App.dishes(self) -> List<Dish> {
  [@kitchen.order.dish] + @kitchen.orders_to_come.map(order => order.dish)
}

// The one way for a test to play the whole game. It types keys and reads the screen, with no
// terminal. To play a bare kitchen, see play.tests.
import extra/term_ui as ui
import extra/tui { Frame }
import ./app { App, Input }
import ./bots { Bot, go_and_use }
import ./floor { Fixture, Kind, Tile, step_toward }
import ./kitchen { Command }
import ./layout
import ./nights { Night }
import ./play { has_sesame, human_ticks_per_key }
import ./record_book { RecordBook }
import ./record_rows
import ./view

// These stations make a clean salad in the first try at Monday, if the seed is 1 or 7.
pub const salad_route: [Fixture; 3] = [:bottom_fridge, :bottom_board, :tongs]

// `typed` has every key so far with its `time`, so that main.tests can give main the same ones.
pub type Game {
  pub readonly app: App,
  pub readonly session: ui.Session,
  pub readonly time: Duration = 0s,
  pub readonly typed: List<(Duration, Text)> = [],
  skips_view: Bool = false,
  ticks_per_key: Int = 1,
}

// --- Starting, as in `Game.new(seed: 7).cooking(:saturday)` ---

// Begins on the welcome page.
pub fn Game.new(
  seed: Int = 1,
  take book: RecordBook = RecordBook.new(none),
  size: (Int, Int) = (80, 24),
) -> Game {
  Game { app: App.new(seed, book), session: ui.Session.new(size) }
}

// Has `handle` and `wait` go straight to the app, for a long test that seldom looks at the screen.
pub fn Game.skipping_view(take self) -> Game { Game { ..self, skips_view: true } }

// Has the bots type at a person's speed, and not at every tick.
pub fn Game.at_human_speed(take self) -> Game {
  Game { ..self, ticks_per_key: human_ticks_per_key }
}

// Goes from the welcome page to a night's briefing.
pub fn Game.at_briefing(take self, night: Night) -> Game {
  @handle(:confirm)
  if night is not :monday { @handle(:choose(night)) }
  self
}

// Goes from the welcome page to the first moment of a night.
pub fn Game.cooking(take self, night: Night) -> Game {
  var game = @at_briefing(night)
  game.handle(:confirm)
  game
}

// Begins on Monday's briefing, with records that are kept in state/ on the fake disk.
pub fn Game.with_records(is_read_only: Bool = false) -> Game {
  Game.new(book: RecordBook.new("state", is_read_only)).at_briefing(:monday)
}

pub fn games_on_every_page() -> List<Game> {
  var game = Game.new()
  var games: List<Game> = [game]
  for key in ["\r", "\r", "p"] {
    game.press(key)
    games.push(game)
  }

  var rejected = Game.new().cooking(:monday)
  var served = Game.new().cooking(:monday)
  var abandoned = Game.new().cooking(:monday)
  rejected.get_rejected()
  served.serve_order()
  abandoned.let_guest_leave()
  games + [rejected, served, abandoned]
}

// --- Keys and time ---

pub fn Game.press(edit self, keys: Str) {
  @typed.push((@time, keys))
  @session.send_keys(keys)
  _ = @frame()
}

// Presses the key for an input.
pub fn Game.handle(edit self, input: Input) {
  if not @skips_view { return @press(key_for(input)) }
  @typed.push((@time, key_for(input)))
  @app.handle(input)
}

fn key_for(input: Input) -> Text {
  match input {
    :play(:walk(:left)) => "a"
    :play(:walk(:right)) => "d"
    :play(:walk(:up)) => "w"
    :play(:walk(:down)) => "s"
    :play(:use) => " "
    :play(:scrub) => "e"
    :choose(night) => "{Int(night) + 1}"
    :confirm => "\r"
    :pause => "p"
    :retry => "r"
    :quit => "q"
  }
}

pub fn Game.resize(edit self, size: (Int, Int)) {
  @session.resize(size)
  _ = @frame()
}

// Lets the view's own timer run, and draws every tick.
pub fn Game.wait(edit self, ticks: Int) {
  for _ in 0..ticks {
    if @skips_view { @tick() } else { @advance(100ms) }
  }
}

// Unlike `wait`, this can stop between two ticks.
pub fn Game.wait_hundredths(edit self, count: Int) {
  for _ in 0..count { @advance(10ms) }
}

fn Game.advance(edit self, time: Duration) {
  @time += time
  @session.advance(time)
  _ = @frame()
}

// Runs a tick without the view. That's much quicker than `wait`, since nothing is drawn.
pub fn Game.tick(edit self) {
  @time += 100ms
  @app.tick()
}

// --- Looking ---

pub fn Game.frame(edit self) -> Frame {
  @session.render((edit provider) => with ui.View = edit provider { view.show(edit @app) })
}

pub fn Game.screen(edit self) -> Text { @frame().text() }

pub fn Game.shows(edit self, text: Str) -> Bool { @screen().contains(text) }

// The screen's rows, without their margins.
pub fn Game.lines(edit self) -> List<Text> { @screen().lines().map(line => line.trim()) }

// All that the page says of the records, with " / " between its rows.
pub fn Game.record_text(edit self) -> Text {
  top_row = record_rows.top_row(@app.book)
  @lines()[top_row..=layout.score_row].join(" / ")
}

// A row of Saturday's result, as a player would read it.
pub data DishRow { dish: Text, seconds: Int, stars: Int, washing: Text }

// Reads the list of served orders, and expects the line below it to add them up.
pub fn Game.dish_rows(edit self) -> List<DishRow> {
  var rows = List<DishRow>()
  lines = @lines()[12..].map(line => line.words().list().join(" "))
  while lines[rows.size].words().list() is [number, adjective, noun, time, stars, ..] {
    expect number == "{rows.size + 1}"
    seconds = time.trim_suffix("s").to_int() else panic("{time} isn't a time")
    washing = lines[rows.size].words().list()[5..].join(" ")
    rows.push(DishRow { dish: "{adjective} {noun}", seconds, stars: stars.count("★"), washing })
  }

  total_stars = rows.sum(row => row.stars).with_noun("star", "stars")
  expect lines[rows.size] == "Total {rows.sum(row => row.seconds)}s {total_stars}"
  rows
}

pub fn Game.tile(self) -> Tile { @app.kitchen.room.bodies[:you].tile }

fn Game.is_free(self) -> Bool { @app.kitchen.room.is_free(:you) }

// --- Playing by hand ---

// Whether the order with this number is still being cooked.
fn Game.is_cooking(self, order_number: Int) -> Bool {
  @app.page is :cooking and @app.kitchen.order_number() == order_number
}

// Gives one command, and ticks until it's time for the next.
fn Game.perform(edit self, command: Command) {
  number = @app.kitchen.order_number()
  @handle(:play(command))
  var ticks = 0
  while @is_cooking(number) and (ticks < @ticks_per_key or not @is_free()) {
    @tick()
    ticks += 1
  }
}

// Strolls straight to a fixture, whoever is in the way.
pub fn Game.walk_to(edit self, goal: Fixture) {
  while step_toward(@tile(), goal) is some(direction) {
    @handle(:play(:walk(direction)))
    @wait(3)
  }
}

// Gets to a fixture as quickly as it can without running into anyone.
pub fn Game.hurry_to(edit self, goal: Fixture) {
  while not @tile().is_at(goal) or not @is_free() {
    expect @app.page is :cooking
    if @is_free() and go_and_use(@app.kitchen, goal) is some(step) {
      @perform(step)
    } else {
      @tick()
    }
  }
}

pub fn Game.use(edit self, goal: Fixture) {
  @walk_to(goal)
  @handle(:play(:use))
  @wait(if goal is :door { 1 } else { 22 })
}

pub fn Game.scrub(edit self, goal: Fixture) {
  @walk_to(goal)
  @handle(:play(:scrub))
  @wait(41)
}

// Cooks at just these stations, dirty or not, and shows the chef, in no less than `seconds`.
pub fn Game.follow_route(edit self, route: [Fixture], seconds: Int = 0) {
  for station in route {
    @hurry_to(station)
    @wait(max(@app.kitchen.ticks_until_order(), @app.kitchen.wet_ticks_left()))
    @handle(:play(:use))
    @wait(16)
  }

  @hurry_to(:door)
  while @app.kitchen.seconds_waited() < seconds { @wait(1) }
  @use(:door)
}

// --- Getting to an outcome, when it doesn't matter how ---

// Has a bot serve the order in hand. With `seconds`, it dawdles at the door to take just that long.
pub fn Game.serve_order(edit self, bot: Bot = :attentive, seconds: Int? = none) {
  @let_bot_play(bot, seconds else 0)
  expect @app.page is :cooking | :served(_)
  if seconds is some(wanted) { expect @shows("served clean") and @shows(" {wanted}s  ★") }
}

// Starts from a briefing, and serves each of the night's orders in that way.
pub fn Game.win_night(edit self, bot: Bot = :attentive, seconds: Int? = none) {
  expect @app.page is :briefing
  @handle(:confirm)
  while @app.page is :cooking { @serve_order(bot, seconds) }
}

// Presses nothing for the rest of a night that's under way.
pub fn Game.let_guest_leave(edit self) {
  while @app.page is :cooking { @tick() }
  expect @app.page is :guest_left
}

// Starts from a briefing, and presses nothing once the night has begun.
pub fn Game.lose_night(edit self) {
  expect @app.page is :briefing
  @handle(:confirm)
  @let_guest_leave()
}

// Goes from towel to towel until your hands are dirty, and then cooks and shows the chef.
pub fn Game.get_rejected(edit self) {
  while not has_sesame(@app.kitchen.room, :hands(:you)) {
    for towel in Kind.towel.fixtures() {
      @hurry_to(towel)
      @perform(:use)
    }
  }

  @let_bot_play(:careless)
  expect @app.page is :replay(_)
}

// Plays until the order in hand is served or rejected, or the guest leaves. The plate isn't shown
// before the guest has waited `seconds`.
fn Game.let_bot_play(edit self, bot: Bot, seconds: Int = 0) {
  number = @app.kitchen.order_number()
  var just_scrubbed = false
  while @is_cooking(number) {
    is_early = @app.kitchen.seconds_waited() < seconds
      and @app.kitchen.next_step() is none
      and @tile().is_at(:door)
    if @is_free() and not is_early and bot.choose(@app.kitchen, just_scrubbed) is some(command) {
      @perform(command)
      just_scrubbed = command is :scrub
    } else {
      @tick()
    }
  }
}

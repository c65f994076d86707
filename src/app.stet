// Which page the game is on, and what each input does there. It knows nothing of the screen.
import random
import ./kitchen { Command, Kitchen, Outcome }
import ./nights { Night, weeknights }
import ./orders { Serving }
import ./record_book { RecordBook }
import ./replay { Replay }

pub type Input = play(Command) | choose(Night) | confirm | pause | retry | quit

// `paused` holds the replay that it interrupted, if there was one.
pub type Page =
  | welcome
  | briefing
  | cooking
  | paused(Replay?)
  | replay(Replay)
  | served(is_new_record: Bool)
  | guest_left

// A briefing or a result page.
fn Page.is_between_tries(self) -> Bool { self is :briefing | :served(_) | :guest_left }

pub fn Page.is_during_try(self) -> Bool { self is :cooking | :paused(_) | :replay(_) }

// `tries` counts the kitchens started for each night since the program began, through every week.
pub type App {
  pub readonly page: Page = :welcome,
  pub readonly kitchen: Kitchen,
  pub readonly best_stars: Map<Night, Int> = Map(),
  pub readonly book: RecordBook,
  pub readonly has_quit: Bool = false,
  seed: i128,
  tries: Map<Night, Int> = Map(),
}
  // Whatever is pressed, the page that the player sees is true of the plate that they're holding.
  claim if @page is :served(_) {
    @kitchen.warrants(:served) and @kitchen.orders_to_come.is_empty()
  }
  claim if @page is :replay(replay) | :paused(some(replay)) {
    @kitchen.warrants(:rejected(replay.trail))
  }
  claim if @page is :guest_left { @kitchen.warrants(:guest_left) }

pub fn App.new(seed: i128, take book: RecordBook = RecordBook.new(none)) -> App {
  App { kitchen: kitchen_for(seed, :monday, 1), book, seed }
}

pub fn App.handle(edit self, input: Input) {
  // One stray key can't end the game in the middle of a night.
  claim if @has_quit and not old @has_quit {
    input is :quit and (old @page) is :paused(_) | :welcome | :briefing | :served(_) | :guest_left
  }

  claim RecordBook.submit never called

  match (@page, input) {
    // The key for quitting is among the keys for walking, so at first it only pauses.
    (:cooking, :pause | :quit) => @page = :paused(none)
    (:replay(replay), :pause | :quit) => @page = :paused(replay)
    (_, :quit) => {
      @book.save_before_quitting()
      @has_quit = true
    }
    (:welcome, :confirm) => @begin(:monday)
    (:briefing, :confirm) => {
      @tries.increment(@kitchen.night)
      @page = :cooking
    }
    (:paused(none), :confirm | :pause) => @page = :cooking
    (:paused(some(replay)), :confirm | :pause) => @page = :replay(replay)
    (:cooking, :play(command)) => @kitchen.press(command)
    (:replay(_), :play(:walk(direction))) => if edit @page is :replay(replay) {
      replay.skip(direction.dx + direction.dy)
    }
    (:replay(_), :confirm) => {
      @kitchen.remake()
      @page = :cooking
    }
    (:served(_), :confirm) => @move_on()
    (:served(_), :retry) | (:guest_left, :confirm | :retry) => @begin(@kitchen.night)
    (_, :choose(night)) if @page.is_between_tries() => @begin(night)
    else => {}
  }
}

pub fn App.tick(edit self) {
  if edit @page is :replay(replay) { replay.tick() }
  if @page is :cooking and @kitchen.tick() is some(outcome) { @conclude(outcome) }
}

// The dishes that were served in a night that hasn't got to its result page.
pub fn App.unlisted_servings(self) -> [Serving] {
  if @page is :served(_) | :guest_left { [] } else { @kitchen.served_earlier }
}

fn App.conclude(edit self, outcome: Outcome) {
  proved require @page is :cooking and @kitchen.warrants(outcome)

  // A score is only put up for a record once every order of its night has been served.
  claim before RecordBook.submit(_, night, _) {
    night == (old @kitchen).night
      and (old @kitchen).warrants(:served)
      and (old @kitchen).orders_to_come.is_empty()
  }

  match outcome {
    :served if not @kitchen.orders_to_come.is_empty() => @kitchen.take_next_order()
    :served => {
      if not @kitchen.night.is_family_night() {
        edit best = @best_stars.get_or_insert(@kitchen.night, 0)
        best = max(best, @kitchen.serving().stars)
      }

      is_new_record = @book.submit(@kitchen.night, orders.total(@kitchen.servings()))
      @page = :served(is_new_record)
    }
    :guest_left => {
      @book.reload_and_save_held()
      @page = :guest_left
    }
    :rejected(trail) => @page = :replay(Replay.new(trail))
  }
}

fn App.move_on(edit self) {
  if @kitchen.night.next() is some(night) { return @begin(night) }
  @best_stars.clear()
  @begin(:monday)
}

fn App.begin(edit self, night: Night) {
  @kitchen = kitchen_for(@seed, night, (@tries.get(night) else 0) + 1)
  @book.reload_and_save_held()
  @page = :briefing
}

// Each try at each night has a stream of its own. So a night can't be learned by heart, and doesn't
// depend on what was played before it. The weeknights share the streams from 0 up, so Saturday
// has those below.
fn kitchen_for(seed: i128, night: Night, try_number: Int) -> Kitchen {
  stream = if night.is_family_night() {
    -try_number
  } else {
    (try_number - 1) * weeknights.size + Int(night)
  }

  var rng = random.stream(seed, stream)
  Kitchen.new(night, rng.next())
}

// These tests type into the whole game, with no terminal.
import file_details
import io
import random
import system
import system { FakeDisk }
import ./floor { Fixture, Tile }
import ./game { Game }
import ./nights { Night }
import ./orders { Score }
import ./play { has_sesame }
import ./record_book { RecordBook }

with Fs, Disk, FileInfo, FileControl = FakeDisk.new()

test "arrows and letters both walk" {
  var game = Game.new().cooking(:monday)
  game.press(each("\x1b[A\x1b[D", "wa", "WA"))
  game.wait(2)
  expect game.tile() == Tile { x: 4, y: 6 }
}

test "a trace shows while it's new, and then there's no sign of it" {
  var game = Game.new().cooking(:monday)
  game.wait(10)
  expect game.shows("∴ Ana's hands")
  game.wait(20)
  expect has_sesame(game.app.kitchen.room, :hands(:ana))
  expect not game.screen().replace("(∴∴∴)", "").contains("∴")
}

test "a faded trace doesn't change the hint at a fixture" {
  var game = Game.new().cooking(:monday)
  game.wait(200)
  (station, is_dirty) = each((Fixture.top_board, true), (Fixture.tongs, false))
  game.walk_to(station)
  expect has_sesame(game.app.kitchen.room, :fixture(station)) == is_dirty
  expect game.lines()[layout.message_row + 1] == "E: scrub the {station.title}"
}

test "the ticket and the clock follow the cooking" {
  var game = Game.new().cooking(:monday)
  expect game.shows("The order comes in 10s")
  game.wait(100)
  expect game.shows("▸ Fetch from a fridge") and game.shows("★★★ for 15s more")
  game.use(:bottom_fridge)
  expect game.shows("✓ Fetch from a fridge") and game.shows("▸board")
}

test "the clock doesn't reach zero early" {
  var game = Game.new().cooking(:monday)
  game.wait(249)
  expect game.shows("★★★ for 1s more")
  game.wait(2)
  expect game.shows("★★☆ for 10s more")
}

test "washing shows its progress, and leaves wet hands" {
  var game = Game.new().cooking(:monday)
  game.use(:bottom_sink)
  expect game.shows("Wet hands: 5s")
  game.press(" ")
  game.wait(11)
  expect game.shows("Washing your hands ━━━━━━━━━━··········")
}

test "you aren't told to wait for hands that have dried" {
  var game = Game.new().cooking(:monday)
  game.wait(100)
  game.use(:bottom_sink)
  game.walk_to(:bottom_fridge)
  game.wait(game.app.kitchen.wet_ticks_left() - 3)
  game.press(" ")
  game.wait(2)
  expect game.shows("Your hands are wet")
  game.wait(1)
  expect game.screen().lines()[layout.message_row + 1].contains("Space: fetch from a fridge")
}

test "E scrubs a trace away" {
  var game = Game.new().cooking(:monday)
  game.wait(200)
  game.walk_to(:top_board)
  expect has_sesame(game.app.kitchen.room, :fixture(:top_board))
  game.press(each("e", "E"))
  game.wait(41)
  expect not has_sesame(game.app.kitchen.room, :fixture(:top_board))
  expect game.shows("° top board")
}

test "the game waits while the terminal is too small" {
  var game = Game.new().cooking(:monday)
  game.resize(each((79, 24), (80, 23), (1, 1)))
  game.wait(20)
  expect game.app.kitchen.room.now() == 0
  game.resize((200, 60))
  game.wait(20)
  expect game.app.kitchen.room.now() == 20 and game.shows("Garden salad")
}

test "Enter doesn't start a night before the terminal is large enough for the instructions" {
  var game = Game.new(size: (60, 20))
  game.press("\r\r")
  game.resize((80, 24))
  expect game.shows("One guest can't have sesame")
}

test "Enter doesn't skip a replay that the terminal is too small to show" {
  var game = Game.new().cooking(:monday)
  game.get_rejected()
  game.resize((60, 20))
  game.press("\r")
  game.resize((80, 24))
  expect game.shows("REJECTED")
}

test "the chef replays a spoiled plate's touches while the clock waits, and then it's remade" {
  var game = Game.new().cooking(:monday), told = List<Text>()
  game.wait(200)
  expect has_sesame(game.app.kitchen.room, :fixture(:top_board))
  for fixture in [Fixture.bottom_fridge, :top_board, :door] { game.use(fixture) }

  time = game.app.kitchen.room.now()
  for _ in 0..100 {
    game.press(" ")  // The key that showed the plate may still be held.
    told.push_unique(game.lines()[layout.message_row + 1])
    game.wait(1)
  }

  expect told == [
    "1/3 at 0.5s  Ana reached into the sesame jar.",
    "2/3 at 3.8s  Ana left it on the top board.",
    "3/3 at 30.4s  It went from the top board onto the plate.",
  ]
  expect game.app.kitchen.room.now() == time
  game.press("\x1b[D")
  expect game.shows("2/3")
  game.press("\r")
  expect game.shows("take 2") and game.shows("▸ Fetch from a fridge")
}

test "a clean salad earns its stars, and leads on to Tuesday or another try" {
  var game = Game.new().cooking(:monday)
  game.wait(100)
  for fixture in [Fixture.bottom_fridge, :bottom_board, :tongs, :door] { game.use(fixture) }
  expect game.shows("Garden salad, served clean in 13s  ★★★")
  (key, night, step) = each(("\r", "Tuesday", "Pour with the ladle"), ("r", "Monday", "Dress with"))
  game.press(key)
  expect game.shows(night) and game.shows(step)
}

test "the guest goes home if nothing is served" {
  var game = Game.new().cooking(:monday)
  game.wait(701)
  expect game.shows("gone home hungry")
}

test "a step that's taken just after Enter is as early, however long the briefing was read" {
  var game = Game.new(seed: 7).at_briefing(:monday)
  game.wait_hundredths(each(100, 107))
  game.press("\r")
  game.wait_hundredths(5)
  game.press("w")
  game.wait_hundredths(20)
  expect game.app.kitchen.room.bodies_at(1)[:you].tile == Tile { x: 5, y: 6 }
}

// Presses random keys at random moments, and returns the screen as it was before each.
fn Game.fidget(edit self, seed: Int) -> List<Text> {
  var rng = random.new(seed), screens = List<Text>()
  keys = "wasd p\r".char_list()
  for _ in 0..20 {
    @wait_hundredths(rng.below(30))
    screens.push(@screen())
    @press("{keys[rng.below(keys.size)]}")
  }

  screens
}

test "the same keys at the same moments draw the same try, whenever it was begun" {
  set_time_limit(120s)
  var lost = Game.new().cooking(:monday)
  lost.wait(701)  // The beat has to have run until the very end of the last try.
  for original in [Game.new(), lost] {
    for delay in 0..10 {
      var prompt = copy original, reader = copy original, skipper = copy original
      for _ in 0..2 {
        prompt.press("\r")
        reader.wait_hundredths(delay)
        reader.press("\r")
      }

      // Keys that arrive together get past the briefing before it has been drawn.
      skipper.wait_hundredths(delay)
      skipper.press("\r\r")

      screens = prompt.fidget(delay)
      expect reader.fidget(delay) == screens and skipper.fidget(delay) == screens
    }
  }
}

// A game on each of the pages.
fn games_on_every_page() -> List<Game> {
  var game = Game.new()
  var games: List<Game> = [game]
  for key in ["\r", "\r", "p"] {
    game.press(key)
    games.push(game)
  }

  var rejected = Game.new().cooking(:monday)
  var served = Game.new().cooking(:monday)
  var abandoned = Game.new().cooking(:monday)
  rejected.get_rejected()
  served.serve_order()
  abandoned.let_guest_leave()
  games + [rejected, served, abandoned]
}

test "while the terminal is too small, every page waits, and only Q does anything" {
  for original in games_on_every_page() {
    var undisturbed = copy original
    undisturbed.wait(5)
    for key in "wasd e\rpr?\x1b3".chars {
      var game = copy original
      game.resize((79, 24))
      game.press("{key}")
      game.wait(5)
      game.resize((80, 24))
      game.wait(5)
      expect game.screen() == undisturbed.screen()
    }

    undisturbed.resize((79, 24))
    undisturbed.press("qq")
    expect undisturbed.session.has_quit()
  }
}

test "a digit chooses a night on a briefing or a result page, and does nothing elsewhere" {
  for original in games_on_every_page() {
    can_choose = original.app.page is :briefing | :served | :guest_left
    for digit in 0..=9 {
      var game = copy original
      expect game.shows("1-6 choose a night") == can_choose
      game.press("{digit}")
      if can_choose and Night.all.get(digit - 1) is some(night) {
        expect game.app.page is :briefing and game.screen().lines()[0].contains(night.title)
      } else {
        expect game.app.page == original.app.page
        expect game.app.kitchen.night == :monday
        expect game.app.kitchen.room == original.app.kitchen.room
      }
    }
  }
}

test "after a look at several briefings, Tuesday is still the first try at it" {
  var game = Game.new(seed: 7), glowed = List<Text>()
  game.press("\r32622\r")
  while glowed.size < 4 {
    game.wait(1)
    for line in game.screen().lines()[14..19] {
      beside = line.char_list()[layout.side_column - 2..].map(char => "{char}").join("").trim()
      if beside.strip_prefix("∴ ") is some(name) { glowed.push_unique(name) }
    }
  }

  expect glowed == ["Ana's hands", "bottom board", "top fridge handle", "top towel"]
}

test "a pause stops the clock, and hides the kitchen" {
  var game = Game.new().cooking(:monday)
  game.wait(10)
  game.press(each("p", "q", "?", "\x1b"))
  game.wait(50)
  expect game.shows("paused") and not game.shows("Ana")
  game.press("\r")
  expect game.app.kitchen.room.now() == 10 and game.shows("∴ Ana's hands")
}

test "it takes two presses of Q to leave in the middle of a night" {
  var game = Game.new().cooking(:monday)
  game.press("q")
  expect not game.session.has_quit()
  game.press("q")
  expect game.session.has_quit()
}

test "it takes two presses of Q to leave a replay too" {
  var game = Game.new().cooking(:monday)
  game.get_rejected()
  game.press("q")
  expect not game.session.has_quit()
  game.press("q")
  expect game.session.has_quit()
}

test "a replay can be paused, and carries on where it was" {
  var game = Game.new().cooking(:monday)
  game.get_rejected()
  game.wait(25)
  shown = game.screen()
  expect shown.contains("REJECTED")
  game.press(each("p", "q", "?", "\x1b"))
  game.wait(50)
  expect game.shows("paused")
  game.press(each("\r", "p"))
  expect game.screen() == shown
}

test "the game keeps drawing, whatever is pressed" {
  set_time_limit(120s)
  var rng = random.new(each(0..3)), app = App.new(rng.next()), pages = Set<Text>()
  inputs = "wasd  e\rpr".char_list().map(key => if key == '\r' {
    Input.confirm
  } else {
    input_for(:char(key)) else panic("it's one of the game's keys")
  })

  for _ in 0..6000 {
    app.handle(inputs[rng.below(inputs.size)])
    app.tick()
    pages.add(draw_page(app).text().lines()[layout.rows - 1])
  }

  expect pages.size >= 4
}

test "Friday alone isn't a whole week, and leads on to Saturday" {
  var game = Game.new(seed: 7).cooking(:friday)
  game.serve_order()
  expect game.shows("Enter on to Saturday") and not game.shows("week")
  game.press("\r")
  expect game.app.page is :briefing and game.app.kitchen.night == :saturday
}

const not_understood = "Records aren't being kept. / state/records.json: not understood."
const not_a_folder = "Records aren't being kept. / state: not a folder."

test "a record is saved as it's set, and lasts until it's beaten" {
  var first = Game.with_records()
  expect first.record_text() == "No record yet."
  first.win_night(seconds: 14)
  expect first.record_text() == "New record: 14s!"

  for (seconds, line) in [(14, "Record: 14s."), (20, "Record: 14s."), (12, "New record: 12s!")] {
    var later = Game.with_records()
    expect later.record_text() == "Record: 14s."
    later.win_night(seconds: seconds)
    expect later.record_text() == line
  }

  first.press("r")
  expect first.record_text() == "Record: 12s."
}

test "a run with a seed shows the record, sets none, and says so" {
  var fair = Game.with_records()
  fair.win_night(seconds: 14)
  var seeded = Game.with_records(is_read_only: true)
  expect seeded.record_text() == "Record: 14s.  --seed sets no records."
  seeded.win_night(seconds: 12)
  expect seeded.record_text() == "Record: 14s.  --seed sets no records."
}

test "two games that are open at once keep the best of both" {
  var first = Game.with_records(), second = Game.with_records()
  first.win_night(seconds: 12)
  second.win_night(seconds: 14)
  expect second.record_text() == "Record: 12s."
  second.press("\r\r")
  second.serve_order()

  var third = Game.with_records()
  expect third.record_text() == "Record: 12s."
  third.press("2")
  expect third.record_text() == "Record: {second.app.kitchen.seconds_waited()}s."
}

test "Saturday's record is its page's totals, which a lost night and a new week leave alone" {
  var game = Game.with_records()
  game.press("6\r")
  for _ in 0..2 { game.serve_order() }
  game.let_guest_leave()
  expect game.record_text() == "No record yet."

  game.press("\r\r")
  for _ in 0..8 { game.serve_order() }
  rows = game.dish_rows()
  record = "{rows.sum(row => row.stars)} stars in {rows.sum(row => row.seconds)}s"
  expect game.record_text() == "New record: {record}!"
  game.press("\r")
  expect game.shows("Monday") and game.record_text() == "No record yet."
  game.press("6")
  expect game.record_text() == "Record: {record}."
}

test "the game plays on over records that it can't understand, and leaves them as they are" {
  var rng = random.new(8)
  noise = List.filled_by(64, _ => u8(rng.below(256)))
  Fs.write_file("state/records.json", noise)
  var game = Game.with_records()
  expect game.record_text() == not_understood
  game.win_night(seconds: 14)
  expect game.record_text() == "Not saved yet: 14s.  {not_understood}"
  game.press("\r")
  expect game.shows("Tuesday") and Fs.files["state/records.json"] == noise
}

test "the game plays on if the folder for records can't be made" {
  var game = Game.with_records()
  Fs.write_file("state", "a file")
  game.win_night(seconds: 14)
  expect game.record_text() == "Not saved yet: 14s.  {not_a_folder}"
  game.press("\r")
  expect game.shows("Tuesday") and game.record_text() == not_a_folder
}

test "the first briefing warns of a file, or a link to nothing, in the folder's place" {
  if each(true, false) {
    Fs.write_file("state", "a file")
  } else {
    file_details.make_symlink("nothing", "state")
  }

  var game = Game.with_records()
  expect game.record_text() == not_a_folder

  io.remove("state")
  game.press("2")
  expect game.record_text() == "No record yet." and not io.exists("state")
}

test "the warning about empty records gives their path, and says that they aren't understood" {
  Fs.write_file("state/records.json", "")
  var game = Game.with_records()
  expect game.shows("Records aren't being kept.")
  expect game.shows("state/records.json: not understood.")
}

fn monday_in(seconds: Int) -> Text {
  `{"best":[["monday",{"stars":3,"seconds":` + "{seconds}" + "}]]}"
}

// Serves Monday in 12 seconds, after its record of 59 has been damaged.
fn Game.with_unsaved_monday() -> Game {
  Fs.write_file("state/records.json", monday_in(59))
  var game = Game.with_records()
  Fs.write_file("state/records.json", `{`)
  game.win_night(seconds: 12)
  game
}

test "a best time that can't be saved is held, and saved once the records are back" {
  var game = Game.with_unsaved_monday()
  result_line = game.record_text()
  expect Fs.files["state/records.json"] == `{`.bytes

  Fs.write_file("state/records.json", monday_in(59))
  game.press("r")
  expect game.record_text() == "Record: 12s."
  expect result_line == "Record: 59s.  Not saved yet: 12s.  {not_understood}"
  var later = Game.with_records()
  expect later.record_text() == "Record: 12s."
}

test "each night's best is held, and Q tries once more to save them" {
  Fs.write_file("state/records.json", "")
  var game = Game.with_records()
  for (digit, seconds) in [(1, 14), (1, 12), (1, 13), (2, 20)] {
    game.press("{digit}\r")
    game.serve_order(seconds: seconds)
  }

  game.press("3")
  expect game.record_text() == not_understood
  game.press("1")
  expect game.record_text() == "Not saved yet: 12s.  {not_understood}"
  expect Fs.files["state/records.json"].is_empty()

  is_removed = each(true, false)
  if is_removed { io.remove("state/records.json") }
  game.press(each("q", "\rqq"))
  expect game.session.has_quit()

  var later = Game.with_records()
  if is_removed {
    expect later.record_text() == "Record: 12s."
    later.press("2")
    expect later.record_text() == "Record: 20s."
  } else {
    expect Fs.files["state/records.json"].is_empty()
  }
}

test "a held result is dropped if what's saved by then is as good" {
  var game = Game.with_unsaved_monday()
  seconds = each(10, 12)
  Fs.write_file("state/records.json", monday_in(seconds))
  Fs.free_bytes = each(0, 1_000_000)
  game.press("r")
  expect game.record_text() == "Record: {seconds}s." and game.app.book.held.is_empty()
}

test "a held result is saved before a new one is judged" {
  var game = Game.with_unsaved_monday()
  game.press("r\r")
  Fs.write_file("state/records.json", monday_in(59))
  (seconds, line) = each((12, "Record: 12s."), (14, "Record: 12s."), (11, "New record: 11s!"))
  game.serve_order(seconds: seconds)
  expect game.record_text() == line
}

test "a held result is saved when a lost night's page opens" {
  var game = Game.with_unsaved_monday()
  game.press("r\r")
  Fs.write_file("state/records.json", monday_in(59))
  game.let_guest_leave()
  expect game.record_text() == "Record: 12s."
}

test "a result that doesn't beat the records last read isn't held" {
  Fs.write_file("state/records.json", monday_in(12))
  var game = Game.with_records()
  Fs.write_file("state/records.json", `{`)
  game.win_night(seconds: each(12, 14))
  expect game.record_text() == "Record: 12s.  {not_understood}"
}

test "a run with a seed gives the reason and the path, and holds nothing" {
  Fs.write_file("state/records.json", "")
  var game = Game.with_records(is_read_only: true)
  game.win_night(seconds: 12)
  expect game.record_text() == "--seed sets no records.  {not_understood}"

  io.remove("state/records.json")
  changes = Fs.changes_tried
  game.press("rq")
  expect game.session.has_quit() and Fs.changes_tried == changes
}

test "Saturday's page has room for its rows, its record, a held result and a long path" {
  var book = RecordBook.new(system.any_path("/{"x".repeat(133)}/one-clean-plate"))
  expect book.submit(:saturday, Score { stars: 20, seconds: 230 })
  var game = Game.new(seed: 10, book: book).cooking(:saturday)
  Fs.free_bytes = 0
  for _ in 0..7 { game.serve_order() }
  game.serve_order(seconds: 240 - game.app.kitchen.served_earlier.sum(serving => serving.seconds))

  expect game.dish_rows().size == 8 and game.shows("Total")
  expect game.lines()[21..] == [
    "Record: 20 stars in 230s.  Not saved yet: 21 stars in 240s.",
    "Records aren't being kept.  …xxx/one-clean-plate/records.json: can't be saved.",
    "Enter start a new week   R retry   1-6 choose a night   Q quit",
  ]
}

test "the longest line about records fits the screen" {
  var book = RecordBook.new("state")
  expect book.submit(:saturday, Score { stars: 20, seconds: 230 })
  var game = Game.with_records(is_read_only: true)
  Fs.write_file("state/records.json", "")
  game.press("6")
  expect game.record_text()
    == "Record: 20 stars in 230s.  --seed sets no records.  {not_understood}"
}

// The count of needless washes that each served dish gets.
import system { FakeDisk }
import ../floor { Fixture }
import ../game { Game, salad_route }
import ../play { has_sesame }

with Fs, Disk, FileInfo, FileControl = FakeDisk.new()

test "a dish that's served with no wash says so, beside its time and stars" {
  var game = Game.new(seed: 7).cooking(:monday)
  game.follow_route(salad_route, seconds: 12)
  expect game.shows("Garden salad, served clean in 12s  ★★★  No washing")
}

test "a wash before the order counts, costs no stars, and isn't carried into the next try" {
  var game = Game.new(seed: 7).cooking(:monday)
  game.use(:bottom_sink)
  expect game.app.kitchen.ticks_until_order() > 0
  game.follow_route(salad_route, seconds: 10)
  expect game.shows("served clean in 10s  ★★★  Needless washes: 1 of 1")
  game.press("r\r")
  game.serve_order()
  expect game.shows("No washing")
}

test "the second scrub of a board is needless, whichever board is then used" {
  var game = Game.new(seed: 7).cooking(:tuesday)
  while not has_sesame(game.app.kitchen.room, :fixture(:bottom_board)) { game.wait(1) }
  game.wait(30)
  for _ in 0..2 { game.scrub(:bottom_board) }
  game.follow_route([:bottom_fridge, each(Fixture.bottom_board, :top_board), :bottom_pan, :ladle])
  expect game.shows("Needless washes: 1 of 2")
}

test "washing off what a towel gave you is needed, and drying isn't a wash" {
  var game = Game.new(seed: 7).cooking(:tuesday)
  while not has_sesame(game.app.kitchen.room, :fixture(:top_towel)) { game.wait(1) }
  for fixture in [Fixture.top_towel, :top_sink, :bottom_towel] { game.use(fixture) }
  game.serve_order()
  expect game.shows("Needless washes: 0 of 1")
}

test "a dish has the washes of every take, but not the remade plate's" {
  var game = Game.new(seed: 7).cooking(:monday)
  game.scrub(:bottom_pan)
  game.follow_route([:bottom_fridge, :top_board])
  expect game.shows("REJECTED") and has_sesame(game.app.kitchen.room, :hands(:you))
  game.press("\r")
  game.use(:bottom_sink)
  game.follow_route([:top_fridge, :bottom_board, :tongs])
  expect game.shows("Needless washes: 1 of 2")
}

test "a refused scrub isn't a wash, and nor is anyone else's" {
  var game = Game.new(seed: 7).cooking(:thursday)
  game.walk_to(:bottom_sink)
  game.press("e")
  game.wait(1)
  expect game.shows("That can't be scrubbed.")
  game.wait(380)  // By now, Gus has scrubbed a clean way through.
  game.follow_route([:bottom_board, :top_fridge, :bottom_pan, :ladle, :bottom_board, :tongs])
  log = game.app.kitchen.room.traces.log
  expect log.any(event => event.action is :wash(:fixture(_)))
  expect log.any(event => event.action is :wash(:hands(_)))
  expect game.shows("No washing")
}

test "a dish that's never served gets no count, and leaves none for the next try" {
  var game = Game.new(seed: 7).cooking(:monday)
  for _ in 0..2 { game.use(:bottom_sink) }
  game.let_guest_leave()
  expect game.shows("gone home hungry") and not game.shows("wash")
  game.press("\r\r")
  game.serve_order()
  expect game.shows("No washing")
}

test "washes play no part in a record, and aren't saved with it" {
  Fs.write_file("state/records.json", `{"best":[["monday",{"stars":3,"seconds":14}]]}`)
  var game = Game.with_records()
  game.press("\r")
  game.use(:bottom_sink)
  game.follow_route(salad_route, seconds: 12)
  expect game.shows("Needless washes: 1 of 1") and game.record_text() == "New record: 12s!"
  game.press("r\r")
  game.follow_route(salad_route, seconds: 12)
  expect game.shows("in 12s  ★★★  No washing") and game.record_text() == "Record: 12s."
  expect Fs.files["state/records.json"] == `{"best":[["monday",{"stars":3,"seconds":12}]]}`.bytes
}

test "each of Saturday's dishes has its own count, which waits for the result page" {
  var game = Game.new(seed: 6).cooking(:saturday)
  counts: List<Text> = ["Needless washes: 2 of 5", "No washing", "Needless washes: 0 of 2"]
  for _ in 0..2 { game.use(:bottom_sink) }
  for count in counts {
    game.serve_order()
    expect game.shows("served clean") and not game.shows("Needless")
    expect game.shows("No washing") == (count == "No washing")
  }

  is_won = each(true, false)
  game.use(:bottom_sink)
  if is_won {
    for _ in 0..5 { game.serve_order() }
  } else {
    game.let_guest_leave()
  }

  rows = game.dish_rows()
  expect rows.size == (if is_won { 8 } else { 3 }) and rows[..3].map(row => row.washing) == counts
}

test "the longest dish fits the screen, with a count of two digits" {
  var game = Game.new(seed: 7).cooking(:friday)
  for _ in 0..10 { game.use(:bottom_sink) }
  game.serve_order()
  serving = game.app.kitchen.serving()
  expect serving.washes.needless >= 10
    and game.lines()[8]
      == "Birthday banquet, served clean in {serving.seconds}s  ★☆☆  Needless washes: "
        + "{serving.washes.needless} of {serving.washes.total}"
}

test "a Saturday row fits the screen, with a count of two digits" {
  var game = Game.new(seed: 7).cooking(:saturday)
  game.hurry_to(:bottom_sink)
  for _ in 0..30 { game.use(:bottom_sink) }
  game.serve_order()
  game.let_guest_leave()
  expect game.shows("1  Tomato soup      81s  ★☆☆     Needless washes: 30 of 32")
}

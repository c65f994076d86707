// Setting records and showing them, while nothing is wrong.
import system { FakeDisk }
import ../game { Game }

with Fs, Disk, FileInfo, FileControl = FakeDisk.new()

test "a record is saved as it's set, and lasts until it's beaten" {
  var first = Game.with_records()
  expect first.record_text() == "No record yet."
  first.win_night(seconds: 14)
  expect first.record_text() == "New record: 14s!"

  for (seconds, line) in [(14, "Record: 14s."), (20, "Record: 14s."), (12, "New record: 12s!")] {
    var later = Game.with_records()
    expect later.record_text() == "Record: 14s."
    later.win_night(seconds: seconds)
    expect later.record_text() == line
  }

  first.press("r")
  expect first.record_text() == "Record: 12s."
}

test "a run with a seed shows the record, sets none, and says so" {
  var fair = Game.with_records()
  fair.win_night(seconds: 14)
  var seeded = Game.with_records(is_read_only: true)
  expect seeded.record_text() == "Record: 14s.  --seed sets no records."
  seeded.win_night(seconds: 12)
  expect seeded.record_text() == "Record: 14s.  --seed sets no records."
}

test "two games that are open at once keep the best of both" {
  var first = Game.with_records(), second = Game.with_records()
  first.win_night(seconds: 12)
  second.win_night(seconds: 14)
  expect second.record_text() == "Record: 12s."
  second.press("\r\r")
  second.serve_order()

  var third = Game.with_records()
  expect third.record_text() == "Record: 12s."
  third.press("2")
  expect third.record_text() == "Record: {second.app.kitchen.seconds_waited()}s."
}

test "Saturday's record is its page's totals, which a lost night and a new week leave alone" {
  var game = Game.with_records()
  game.press("6\r")
  for _ in 0..2 { game.serve_order() }
  game.let_guest_leave()
  expect game.record_text() == "No record yet."

  game.press("\r\r")
  for _ in 0..8 { game.serve_order() }
  rows = game.dish_rows()
  record = "{rows.sum(row => row.stars)} stars in {rows.sum(row => row.seconds)}s"
  expect game.record_text() == "New record: {record}!"
  game.press("\r")
  expect game.shows("Monday") and game.record_text() == "No record yet."
  game.press("6")
  expect game.record_text() == "Record: {record}."
}

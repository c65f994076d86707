// A best time that can't be saved is held, and tried again.
import io
import system { FakeDisk }
import ../game { Game }
import ./record_warnings { not_understood }

with Fs, Disk, FileInfo, FileControl = FakeDisk.new()

fn monday_in(seconds: Int) -> Text {
  `{"best":[["monday",{"stars":3,"seconds":` + "{seconds}" + "}]]}"
}

// Serves Monday in 12 seconds, after its record of 59 has been damaged.
fn Game.with_unsaved_monday() -> Game {
  Fs.write_file("state/records.json", monday_in(59))
  var game = Game.with_records()
  Fs.write_file("state/records.json", `{`)
  game.win_night(seconds: 12)
  game
}

test "a best time that can't be saved is held, and saved once the records are back" {
  var game = Game.with_unsaved_monday()
  result_line = game.record_text()
  expect Fs.files["state/records.json"] == `{`.bytes

  Fs.write_file("state/records.json", monday_in(59))
  game.press("r")
  expect game.record_text() == "Record: 12s."
  expect result_line == "Record: 59s.  Not saved yet: 12s.  {not_understood}"
  var later = Game.with_records()
  expect later.record_text() == "Record: 12s."
}

test "each night's best is held, and Q tries once more to save them" {
  Fs.write_file("state/records.json", "")
  var game = Game.with_records()
  for (digit, seconds) in [(1, 14), (1, 12), (1, 13), (2, 20)] {
    game.press("{digit}\r")
    game.serve_order(seconds: seconds)
  }

  game.press("3")
  expect game.record_text() == not_understood
  game.press("1")
  expect game.record_text() == "Not saved yet: 12s.  {not_understood}"
  expect Fs.files["state/records.json"].is_empty()

  is_removed = each(true, false)
  if is_removed { io.remove("state/records.json") }
  game.press(each("q", "\rqq"))
  expect game.session.has_quit()

  var later = Game.with_records()
  if is_removed {
    expect later.record_text() == "Record: 12s."
    later.press("2")
    expect later.record_text() == "Record: 20s."
  } else {
    expect Fs.files["state/records.json"].is_empty()
  }
}

test "a held result is dropped if what's saved by then is as good" {
  var game = Game.with_unsaved_monday()
  seconds = each(10, 12)
  Fs.write_file("state/records.json", monday_in(seconds))
  Fs.free_bytes = each(0, 1_000_000)
  game.press("r")
  expect game.record_text() == "Record: {seconds}s." and game.app.book.held.is_empty()
}

test "a held result is saved before a new one is judged" {
  var game = Game.with_unsaved_monday()
  game.press("r\r")
  Fs.write_file("state/records.json", monday_in(59))
  (seconds, line) = each((12, "Record: 12s."), (14, "Record: 12s."), (11, "New record: 11s!"))
  game.serve_order(seconds: seconds)
  expect game.record_text() == line
}

test "a held result is saved when a lost night's page opens" {
  var game = Game.with_unsaved_monday()
  game.press("r\r")
  Fs.write_file("state/records.json", monday_in(59))
  game.let_guest_leave()
  expect game.record_text() == "Record: 12s."
}

test "a result that doesn't beat the records last read isn't held" {
  Fs.write_file("state/records.json", monday_in(12))
  var game = Game.with_records()
  Fs.write_file("state/records.json", `{`)
  game.win_night(seconds: each(12, 14))
  expect game.record_text() == "Record: 12s.  {not_understood}"
}

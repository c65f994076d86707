// What the pages say when records can't be kept.
import file_details
import io
import random
import system
import system { FakeDisk }
import ../game { Game }
import ../orders { Score }
import ../record_book { RecordBook }

with Fs, Disk, FileInfo, FileControl = FakeDisk.new()

pub const not_understood = "Records aren't being kept. / state/records.json: not understood."
const not_a_folder = "Records aren't being kept. / state: not a folder."

test "the game plays on over records that it can't understand, and leaves them as they are" {
  var rng = random.new(8)
  noise = List.filled_by(64, _ => u8(rng.below(256)))
  Fs.write_file("state/records.json", noise)
  var game = Game.with_records()
  expect game.record_text() == not_understood
  game.win_night(seconds: 14)
  expect game.record_text() == "Not saved yet: 14s.  {not_understood}"
  game.press("\r")
  expect game.shows("Tuesday") and Fs.files["state/records.json"] == noise
}

test "the game plays on if the folder for records can't be made" {
  var game = Game.with_records()
  Fs.write_file("state", "a file")
  game.win_night(seconds: 14)
  expect game.record_text() == "Not saved yet: 14s.  {not_a_folder}"
  game.press("\r")
  expect game.shows("Tuesday") and game.record_text() == not_a_folder
}

test "the first briefing warns of a file, or a link to nothing, in the folder's place" {
  if each(true, false) {
    Fs.write_file("state", "a file")
  } else {
    file_details.make_symlink("nothing", "state")
  }

  var game = Game.with_records()
  expect game.record_text() == not_a_folder

  io.remove("state")
  game.press("2")
  expect game.record_text() == "No record yet." and not io.exists("state")
}

test "the warning about empty records gives their path, and says that they aren't understood" {
  Fs.write_file("state/records.json", "")
  var game = Game.with_records()
  expect game.shows("Records aren't being kept.")
  expect game.shows("state/records.json: not understood.")
}

test "a run with a seed gives the reason and the path, and holds nothing" {
  Fs.write_file("state/records.json", "")
  var game = Game.with_records(is_read_only: true)
  game.win_night(seconds: 12)
  expect game.record_text() == "--seed sets no records.  {not_understood}"

  io.remove("state/records.json")
  changes = Fs.changes_tried
  game.press("rq")
  expect game.session.has_quit() and Fs.changes_tried == changes
}

test "Saturday's page has room for its rows, its record, a held result and a long path" {
  var book = RecordBook.new(system.any_path("/{"x".repeat(133)}/one-clean-plate"))
  expect book.submit(:saturday, Score { stars: 20, seconds: 230 })
  var game = Game.new(seed: 10, book: book).cooking(:saturday)
  Fs.free_bytes = 0
  for _ in 0..7 { game.serve_order() }
  game.serve_order(seconds: 240 - game.app.kitchen.served_earlier.sum(serving => serving.seconds))

  expect game.dish_rows().size == 8 and game.shows("Total")
  expect game.lines()[21..] == [
    "Record: 20 stars in 230s.  Not saved yet: 21 stars in 240s.",
    "Records aren't being kept.  …xxx/one-clean-plate/records.json: can't be saved.",
    "Enter start a new week   R retry   1-6 choose a night   Q quit",
  ]
}

test "the longest line about records fits the screen" {
  var book = RecordBook.new("state")
  expect book.submit(:saturday, Score { stars: 20, seconds: 230 })
  var game = Game.with_records(is_read_only: true)
  Fs.write_file("state/records.json", "")
  game.press("6")
  expect game.record_text()
    == "Record: 20 stars in 230s.  --seed sets no records.  {not_understood}"
}

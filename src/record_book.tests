import file_details
import sim
import system { FakeDisk }
import tasks

with Fs, Disk, FileInfo, FileControl = FakeDisk.new()

const file = "state/game/records.json"

fn open_book(is_read_only: Bool = false) -> RecordBook {
  var book = RecordBook.new("state/game", is_read_only)
  book.reload_and_save_held()
  book
}

fn RecordBook.serve(edit self, night: Night, seconds: Size) -> Bool {
  @submit(night, Score { stars: 3, seconds })
}

fn RecordBook.seconds(self, night: Night) -> Int? { @records.get(night)?.seconds }

// A book in which Monday has been served in 14 seconds.
fn book_with_monday() -> RecordBook {
  var book = open_book()
  expect book.serve(:monday, 14)
  book
}

test "having no records yet is no failure, and looking makes no folder" {
  book = open_book()
  expect book.is_working() and book.seconds(:monday) is none and not Fs.is_folder("state")
}

test "a record lasts until it's beaten" {
  var book = book_with_monday()
  seconds = each(12, 14, 20)
  expect book.serve(:monday, seconds) == (seconds < 14) and book.is_working()
  expect open_book().seconds(:monday) == min(seconds, 14)
}

test "a book that's read-only shows the records, and sets none" {
  _ = book_with_monday()
  var book = open_book(is_read_only: true)
  changes = Fs.changes_tried
  expect not book.serve(:monday, 9) and book.seconds(:monday) == 14
  expect Fs.changes_tried == changes
}

test "a game that was opened earlier doesn't undo another's record" {
  var first = open_book(), second = open_book()
  expect first.serve(:monday, 12)
  expect not second.serve(:monday, 14) and second.seconds(:monday) == 12
  expect second.serve(:tuesday, 20)
  expect open_book().seconds(:monday) == 12 and open_book().seconds(:tuesday) == 20
}

test "bytes that aren't understood are left as they are" (noise: List<u8>) {
  var book = book_with_monday()
  good = copy Fs.files[file]
  Fs.write_file(file, noise)
  expect not open_book().is_working()
  expect not book.serve(:monday, 12) and not book.is_working()
  expect Fs.files[file] == noise and Fs.files.size == 1

  Fs.write_file(file, good)
  book.reload_and_save_held()
  expect book.is_working()
}

test "a save that fails changes nothing, and its result is held until one succeeds" {
  var book = book_with_monday()
  before = copy Fs.files
  if each(true, false) { Fs.free_bytes = 0 } else { Fs.failing_syncs = 100 }
  expect not book.serve(:monday, 12) and Fs.files == before
  book.reload_and_save_held()
  expect not book.is_working() and book.seconds(:monday) == 14

  (Fs.free_bytes, Fs.failing_syncs) = (1_000_000, 0)
  expect not book.serve(:monday, 13) and book.is_working() and book.seconds(:monday) == 12
}

test "records aren't kept if their folder can't be made" {
  if each(true, false) { Fs.write_file("state", "a file") } else { Fs.denied = ["state"] }
  var book = open_book()
  expect not book.serve(:monday, 14) and not book.is_working()
}

// What may be found under a name.
type Occupant =
  | nothing
  | good_records
  | empty_file
  | pipe
  | folder
  | link_to_folder
  | link_to_records
  | link_to_nothing
  | link_to_itself

fn Occupant.put_at(self, path: Path) {
  match self {
    :nothing => {}
    :good_records => io.save(path, Records.new().encode())
    :empty_file => io.save(path, "")
    :pipe => file_details.make_pipe(path, 0o644)
    :folder => io.make_folders(path)
    :link_to_folder | :link_to_records | :link_to_nothing => {
      target: Path = "{path}.real"
      if self is :link_to_folder { Occupant.folder.put_at(target) }
      if self is :link_to_records { Occupant.good_records.put_at(target) }
      file_details.make_symlink(target, path)
    }
    :link_to_itself => file_details.make_symlink(path, path)
  }
}

test "on a sound disk, the first look tells whether a save will work, and writes nothing" {
  (above, path): (Path, Path) =
    each(("/", "/state"), ("/state", "/state/game"), ("/state/game", "/state/game/records.json"))
  occupant = each(Occupant.all)
  io.make_folders(above)
  occupant.put_at(path)

  changes = Fs.changes_tried
  var book = RecordBook.new("/state/game")
  book.reload_and_save_held()
  was_working = book.is_working()
  expect Fs.changes_tried == changes

  // A link to nothing above the game's folder looks like a folder that hasn't been made yet. Only a
  // look outside the game's folder could tell them apart.
  is_out_of_sight = path.display() == "/state" and occupant is :link_to_nothing
  expect book.serve(:monday, 14) == (was_working and not is_out_of_sight)
}

test "a power cut during a save loses no record" {
  var book = book_with_monday()
  expect book.serve(:tuesday, 20)
  Disk.power_loss_after = each(0..16)
  is_new = book.serve(:monday, 12)
  Disk.restart(each(0..10))

  after = open_book()
  expect after.is_working() and after.seconds(:tuesday) == 20
  expect after.seconds(:monday) == 12 or (not is_new and after.seconds(:monday) == 14)
}

test "a save that fails at any sync isn't shown as a record until it would survive a power cut" {
  var book = book_with_monday()
  Fs.syncs_before_failure = each(0..6)
  _ = book.serve(:monday, 12)
  if each(true, false) { Fs.syncs_before_failure = none }
  book.reload_and_save_held()
  expect book.seconds(:monday) == 12 or book.held.get(:monday)?.seconds == 12

  Fs.syncs_before_failure = none
  Disk.restart(each(0..10))
  expect open_book().seconds(:monday) == 12 or book.seconds(:monday) == 14
}

test "a held result is saved if the folder has gone, or if the disk can't sync a folder" {
  var book = book_with_monday()
  Fs.free_bytes = 0
  expect not book.serve(:monday, 12)

  Fs.free_bytes = 1_000_000
  Fs.can_sync_folders = each(true, false)
  removed: Path = each("state", "state/game", file)
  io.remove_tree(removed)
  book.reload_and_save_held()
  expect book.is_working() and open_book().seconds(:monday) == 12
}

const rivals: List<(Night, Size)> = [(:monday, 12), (:monday, 13), (:tuesday, 20), (:monday, 11)]

test "games that save at the same moment all have their say" {
  run_as_written()
  _ = tasks.map(rivals, ((night, seconds)) => {
    var book = open_book()
    book.serve(night, seconds)
  })

  expect open_book().seconds(:monday) == 11 and open_book().seconds(:tuesday) == 20
}

test "no record is lost among games that save at once, whatever fails or is killed" {
  _ = book_with_monday()
  were_new = simulate(() => tasks.map(rivals, ((night, seconds)) => sim.with_crashes(() => {
    var book = open_book()
    book.serve(night, seconds)
  })))

  after = open_book()
  expect after.is_working() and after.seconds(:monday) is some(11..=14)
  for i, (night, seconds) in rivals {
    if were_new[i] {
      expect after.seconds(night) is some(record) and record <= seconds
    }
  }
}

test "games that hold results lose no record as they all save them, whatever fails" {
  _ = book_with_monday()
  Fs.free_bytes = 0
  books = rivals.map(((night, seconds)) => {
    var book = open_book()
    expect not book.serve(night, seconds)
    book
  })

  Fs.free_bytes = 1_000_000
  are_done = simulate(() => tasks.map(books, book => sim.with_crashes(() => {
    var retrying = copy book
    retrying.reload_and_save_held()
    retrying.held.is_empty()
  })))

  after = open_book()
  expect after.is_working() and after.seconds(:monday) is some(11..=14)
  for i, (night, seconds) in rivals {
    if are_done[i] {
      expect after.seconds(night) is some(record) and record <= seconds
    }
  }
}

// With only a few nights and scores, random steps often meet and tie.
type Few = Size where it <= 3
data Attempt { is_saturday: Bool, stars: Few, seconds: Few }

fn Attempt.night(self) -> Night {
  if @is_saturday { :saturday } else { :monday }
}

fn Attempt.score(self) -> Score { Score { stars: @stars, seconds: @seconds } }

// Lower is better.
fn rank(night: Night, score: Score) -> (Int, Int) {
  (if night is :saturday { -score.stars } else { 0 }, score.seconds)
}

fn best_rank(attempts: [Attempt], night: Night) -> (Int, Int)? {
  attempts.filter(one => one.night() == night).map(one => rank(night, one.score())).min()
}

fn rank_in(records: Records, night: Night) -> (Int, Int)? { rank(night, try records.get(night)) }

type Mishap = damaged | denied | full_disk | failing_disk | file_as_folder

// What's done while things are wrong, or while they aren't.
type Step = serve(Attempt) | look

fn Mishap.strike(self) {
  match self {
    :damaged => {
      io.rename(file, "aside")
      io.save(file, `{`)
    }
    :denied => Fs.denied = [file]
    :full_disk => Fs.free_bytes = 0
    :failing_disk => Fs.failing_syncs = 1_000_000
    :file_as_folder => {
      io.rename("state/game", "aside")
      io.save("state/game", "")
    }
  }
}

fn Mishap.mend(self) {
  match self {
    :damaged => io.rename("aside", file)
    :denied => Fs.denied = []
    :full_disk => Fs.free_bytes = 1_000_000
    :failing_disk => Fs.failing_syncs = 0
    :file_as_folder => {
      io.remove("state/game")
      io.rename("aside", "state/game")
    }
  }
}

// Another game may serve a night first, and then something may be wrong until the steps are done.
data Spell { rival: Attempt?, mishap: Mishap?, steps: List<Step> }

test "whatever went wrong meanwhile, the best that was played ends up saved" (spells: List<Spell>) {
  var book = open_book(), played = List<Attempt>()
  expect book.serve(:friday, 40)
  for spell in spells {
    if spell.rival is some(attempt) {
      var rival = open_book()
      _ = rival.submit(attempt.night(), attempt.score())
      played.push(attempt)
    }

    if spell.mishap is some(mishap) { mishap.strike() }
    before = copy Fs.files
    for step in spell.steps {
      match step {
        :look => book.reload_and_save_held()
        :serve(attempt) => {
          (night, score) = (attempt.night(), attempt.score())
          is_best = best_rank(played + [attempt], night) != best_rank(played, night)
          expect book.submit(night, score) == (is_best and spell.mishap is none)
          played.push(attempt)
        }
      }
    }

    if spell.mishap is some(mishap) {
      expect Fs.files == before
      mishap.mend()
    }
  }

  book.reload_and_save_held()
  saved = open_book()
  expect book.is_working() and book.records == saved.records and saved.seconds(:friday) == 40
  for night in [Night.monday, :saturday] {
    expect rank_in(saved.records, night) == best_rank(played, night)
  }
}

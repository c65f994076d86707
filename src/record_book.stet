// Keeps the records on disk, where other games may be changing them. Nothing here fails, since the
// game plays on without them.
import io
import ./nights { Night }
import ./orders { Score }
import ./records { Records }

// The screen waits for a save, so it mustn't wait long for a game that's stuck in its own.
const time_to_wait_for_turn = 2s

// Why records aren't being kept, with the path that's at fault.
pub type Trouble =
  | no_home
  | not_folder(Path)
  | cannot_read(Path)
  | not_understood(Path)
  | cannot_save(Path)

// `records` are the ones that were last seen on disk. They're only shown, and never written back.
// `held` are the results that would be records, but couldn't be saved yet.
pub type RecordBook {
  pub readonly records: Records = Records.new(),
  pub readonly held: Records = Records.new(),
  pub readonly trouble: Trouble?,
  pub readonly is_read_only: Bool,
  folder: Path?,
}
  claim if @is_read_only { @held.is_empty() }
  claim if @folder is none { @trouble is not none }
  // A held result is only let go for a better one, or once the disk has one that's as good.
  claim every method {
    every night: Night {
      if (old @held).get(night) is some(score) and not @held.covers(night, score) {
        (any load returned found { found.covers(night, score) })
          or (any merge_and_save returned saved { saved.0.covers(night, score) })
      }
    }
  }

// `folder` is none if there's nowhere to keep records.
pub fn RecordBook.new(folder: Path?, is_read_only: Bool = false) -> RecordBook {
  RecordBook { folder, is_read_only, trouble: if folder is none { :no_home } else { none } }
}

pub fn RecordBook.is_working(self) -> Bool { @trouble is none }

// Reads the records again. Then it drops the held results that no longer beat them, and tries to
// save the rest.
pub fn RecordBook.reload_and_save_held(edit self) {
  claim if (old @held).is_empty() { merge_and_save never called and io.sync never called }
  claim never uses files except [files.read, merge_and_save, io.sync]
  claim if not @held.is_empty() { @trouble is not none }

  // This never adds a held result, or changes one.
  claim every night: Night {
    @held.get(night) is none or @held.get(night) == (old @held).get(night)
  }

  @reload()
  if not @is_working() { return }
  @held.keep_better_than(@records)
  if @held.is_empty() { return }

  outcome = @save(@held)
  if outcome is not :failed { @held = Records.new() }
}

// What's held is lost when the game ends, so it gets one more try. With nothing held, quitting
// needn't wait for the disk.
pub fn RecordBook.save_before_quitting(edit self) {
  if not @held.is_empty() { @reload_and_save_held() }
}

// Returns whether this score has been saved as a new record. If it would be one but can't be saved,
// it's held.
pub fn RecordBook.submit(edit self, night: Night, score: Score) -> Bool {
  claim if @is_read_only { merge_and_save never called and io.sync never called }
  claim never uses files except [files.read, merge_and_save, io.sync]
  claim if not @held.is_empty() { @trouble is not none }

  // The harm: a result is thrown away, or is called a record though it wasn't saved.
  claim @is_read_only or @records.covers(night, score) or @held.covers(night, score)
  claim if result { @records.get(night) == score and merge_and_save returned _ }

  @reload_and_save_held()  // Those were played first, so this score has to beat them.
  if @is_read_only or not @records.is_beaten_by(night, score) { return false }

  outcome = @save(Records.of(night, score))
  if outcome is :failed { _ = @held.offer(night, score) }
  outcome is :new_record
}

// `no_better` means that another game has just saved records that are as good.
type SaveOutcome = new_record | no_better | failed

// Once there's trouble, this leaves the disk alone until a reload has worked.
fn RecordBook.save(edit self, results: Records) -> SaveOutcome {
  folder = @folder else return :failed
  if not @is_working() { return :failed }
  (records, is_new) = merge_and_save(folder, results) catch trouble {
    @trouble = trouble
    return :failed
  }

  @records = records
  if is_new { :new_record } else { :no_better }
}

// Reads the records, or else keeps the old ones and notes the trouble.
fn RecordBook.reload(edit self) {
  folder = @folder else return
  records = load(folder) catch trouble {
    @trouble = trouble
    return
  }

  // A save that failed at its very end can be read back, though a power cut would still undo it.
  if not @held.is_empty() and records != @records {
    io.sync(folder) catch _ {
      @trouble = :cannot_save(file_in(folder))
      return
    }
  }

  @records = records
  @trouble = none
}

fn file_in(folder: Path) -> Path { "{folder}/records.json" }

fn load(folder: Path) -> Records fails Trouble {
  is_there = has_folder(folder) catch e {
    if e.reason is :not_folder { fail Trouble.not_folder(folder) }
    fail Trouble.cannot_read(folder)
  }

  if not is_there { return Records.new() }
  file = file_in(folder)
  contents = read_if_there(file) catch _ { fail Trouble.cannot_read(file) }
  understand(file, contents)
}

// Returns false if the name is free, and fails if something else is in the way.
fn has_folder(folder: Path) -> Bool {
  // `stat` alone would take a link to nothing, or a file above the folder, for a free name.
  if io.stat_no_follow(folder) is none { return false }
  if io.stat(folder)?.kind != :folder { fail io.error(folder, :not_folder) }
  true
}

fn read_if_there(file: Path) -> List<u8>? {
  details = try io.stat(file)
  if details.kind is not :file { fail io.error(file, :not_file) }  // A pipe would hang the game.
  io.read(file)
}

fn understand(file: Path, contents: [u8]?) -> Records {
  saved = contents else return Records.new()
  Records.decode(saved) catch _ { fail Trouble.not_understood(file) }
}

// Saves the best of the file's records and these results. Returns what's now saved, and whether any
// of it is new. Another game may have saved since the last read, so this reads the file again while
// the others wait. If nothing is new, it saves the same records again.
fn merge_and_save(folder: Path, results: Records) -> (Records, Bool) fails Trouble {
  claim if succeeds {
    every night: Night {
      if results.get(night) is some(score) { result.0.covers(night, score) }
    }
  }

  file = file_in(folder)
  var records = Records.new(), is_new = false
  {
    io.make_folders(folder)
    io.update(file, wait: time_to_wait_for_turn, contents => {
      records = understand(file, contents)
      is_new = records.offer_all(results)
      records.encode()
    })
  } catch io.Error(_) {
    fail Trouble.cannot_save(file)
  }

  (records, is_new)
}

// Keeps the records on disk, where other games may be changing them. Nothing here fails, since the
// game plays on without them.
import io
import ./nights { Night }
import ./orders { Score }
import ./records { Records }

// The screen waits for a save, so it mustn't wait long for a game that's stuck in its own.
const time_to_wait_for_turn = 2s

// `records` are the ones that were last seen on disk. They're only shown, and never written back.
pub type RecordBook {
  pub readonly records: Records = Records.new(),
  pub readonly is_read_only: Bool,
  folder: Path?,
  last_read_failed: Bool = false,
  last_save_failed: Bool = false,
}

// `folder` is none if there's nowhere to keep records.
pub fn RecordBook.new(folder: Path?, is_read_only: Bool = false) -> RecordBook {
  RecordBook { folder, is_read_only }
}

pub fn RecordBook.is_working(self) -> Bool {
  @folder is not none and not @last_read_failed and not @last_save_failed
}

pub fn RecordBook.refresh(edit self) {
  claim never uses files except [files.read]

  folder = @folder else return
  @records = load(folder) catch _ {
    @last_read_failed = true
    return
  }

  @last_read_failed = false
}

// Returns whether this score has been saved as a new record.
pub fn RecordBook.submit(edit self, night: Night, score: Score) -> Bool {
  claim if @is_read_only { save_if_better never called }
  claim never uses files except [files.read, save_if_better]

  @refresh()
  if @is_read_only or @last_read_failed or not @records.is_beaten_by(night, score) { return false }

  folder = @folder else return false
  (records, is_new) = save_if_better(folder, night, score) catch _ {
    @last_save_failed = true
    return false
  }

  @records = records
  @last_save_failed = false
  is_new
}

fn file_in(folder: Path) -> Path { "{folder}/records.json" }

fn load(folder: Path) -> Records {
  // `stat` alone would take a link to nothing, or a file above the folder, for a free name.
  if io.stat_no_follow(folder) is none { return Records.new() }
  if io.stat(folder)?.kind != :folder { fail io.error(folder, :not_folder) }

  path = file_in(folder)
  details = io.stat(path) else return Records.new()
  if details.kind is not :file { fail io.error(path, :not_file) }  // A pipe would hang the game.
  Records.decode(io.read(path))
}

// Another game may have saved since the last read, so this compares again while the others wait.
fn save_if_better(folder: Path, night: Night, score: Score) -> (Records, Bool) {
  var records = Records.new(), is_new = false
  io.make_folders(folder)
  io.update(file_in(folder), wait: time_to_wait_for_turn, contents => {
    records = if contents is some(saved) { Records.decode(saved) } else { Records.new() }
    is_new = records.offer(night, score)
    records.encode()
  })

  (records, is_new)
}

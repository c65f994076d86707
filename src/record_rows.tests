// Whatever is wrong with the records, the whole page has to say what, and where.
import file_details
import io
import system
import system { FakeDisk }
import ./game { Game }

with Fs, Disk, FileInfo, FileControl = FakeDisk.new()

table Fault      | culprit: Str        | reason: Str {
  empty          | "game/records.json" | "not understood"
  unknown_night  | "game/records.json" | "not understood"
  denied         | "game/records.json" | "can't be read"
  pipe           | "game/records.json" | "can't be read"
  folder_as_file | "game/records.json" | "can't be read"
  denied_folder  | "game"              | "can't be read"
  file_as_folder | "game"              | "not a folder"
  broken_link    | "game"              | "not a folder"
  full_disk      | "game/records.json" | "can't be saved"
  failing_disk   | "game/records.json" | "can't be saved"
}

fn Fault.strike(self, folder: Path) {
  file: Path = "{folder}/records.json"
  if self is :pipe | :folder_as_file { io.remove(file) }
  if self is :file_as_folder | :broken_link { io.remove_tree(folder) }
  match self {
    :empty => io.save(file, "")
    :unknown_night => io.save(file, `{"best":[["sunday",{"stars":3,"seconds":14}]]}`)
    :denied => Fs.denied = [file.display()]
    :pipe => file_details.make_pipe(file, 0o644)
    :folder_as_file => io.make_folders(file)
    :denied_folder => Fs.denied = [folder.display()]
    :file_as_folder => io.save(folder, "")
    :broken_link => file_details.make_symlink("nothing", folder)
    :full_disk => Fs.free_bytes = 0
    :failing_disk => Fs.failing_syncs = 100
  }
}

// Begins on the briefing of a night whose record is easy to beat.
fn with_slow_record(night: Night, folder: Path) -> Game {
  var book = RecordBook.new(folder)
  expect book.submit(night, Score { stars: 10, seconds: 600 })
  Game.new(7, book).skipping_view().at_briefing(night)
}

// Starts from a briefing. Returns the pages of a win, of the briefing after it, and of a loss.
fn Game.pages_with_record(edit self) -> List<List<Text>> {
  @win_night()
  won = @lines()
  @handle(:retry)
  briefing = @lines()
  @lose_night()
  [won, briefing, @lines()]
}

test "every warning gives the end of the path at fault and the reason, and covers nothing" {
  night = each(Night.monday, :saturday)
  var untroubled = with_slow_record(night, "fine/game")
  usual_pages = untroubled.pages_with_record()

  (name, fault) =
    (each("short", "x".repeat(150), "厨".repeat(60), "a\tb\n".repeat(30)), each(Fault.all))
  folder = system.any_path("/{name}/game")
  var game = with_slow_record(night, folder)
  fault.strike(folder)
  for i, page in game.pages_with_record() {
    expect page.any(line => line.contains("Records aren't being kept."))
    expect page.any(line => line.ends_with("{fault.culprit}: {fault.reason}."))
    expect page.any(line => line.starts_with("Record: ") and line.contains("Not saved yet: "))
    expect page.any(line => line.contains("…")) == (name != "short")
    for line in usual_pages[i] {
      expect page.has(line) or line.is_empty() or line.lower_ascii().contains("record: ")
    }
  }
}

// Whatever is wrong with the records, the whole page has to say what, and where.
import file_details
import io
import system
import system { FakeDisk }
import extra/term_ui as ui
import ./app { App }
import ./bots { Bot }
import ./view

with Fs, Disk, FileInfo, FileControl = FakeDisk.new()

table Fault      | culprit: Str        | reason: Str {
  empty          | "game/records.json" | "not understood"
  unknown_night  | "game/records.json" | "not understood"
  denied         | "game/records.json" | "can't be read"
  pipe           | "game/records.json" | "can't be read"
  folder_as_file | "game/records.json" | "can't be read"
  denied_folder  | "game"              | "can't be read"
  file_as_folder | "game"              | "not a folder"
  broken_link    | "game"              | "not a folder"
  full_disk      | "game/records.json" | "can't be saved"
  failing_disk   | "game/records.json" | "can't be saved"
}

fn Fault.strike(self, folder: Path) {
  file: Path = "{folder}/records.json"
  if self is :pipe | :folder_as_file { io.remove(file) }
  if self is :file_as_folder | :broken_link { io.remove_tree(folder) }
  match self {
    :empty => io.save(file, "")
    :unknown_night => io.save(file, `{"best":[["sunday",{"stars":3,"seconds":14}]]}`)
    :denied => Fs.denied = [file.display()]
    :pipe => file_details.make_pipe(file, 0o644)
    :folder_as_file => io.make_folders(file)
    :denied_folder => Fs.denied = [folder.display()]
    :file_as_folder => io.save(folder, "")
    :broken_link => file_details.make_symlink("nothing", folder)
    :full_disk => Fs.free_bytes = 0
    :failing_disk => Fs.failing_syncs = 100
  }
}

fn lines_of(app: App) -> List<Text> {
  var session = ui.Session.new((80, 24)), shown = copy app
  frame = session.render((edit provider) => with ui.View = edit provider { view.show(edit shown) })
  frame.text().lines().map(line => line.trim())
}

fn at_briefing(night: Night, folder: Path) -> App {
  var book = RecordBook.new(folder)
  expect book.submit(night, Score { stars: 10, seconds: 600 })
  var app = App.new(7, book)
  app.handle(:confirm)
  app.handle(:choose(night))
  app
}

// Starts from a briefing. Returns the pages of a win, of the briefing after it, and of a loss.
fn tour(edit app: App) -> List<List<Text>> {
  app.handle(:confirm)
  while app.page is :cooking {
    if app.kitchen.room.is_free(:you) and Bot.attentive.choose(app.kitchen) is some(command) {
      app.handle(:play(command))
    }

    app.tick()
  }

  expect app.page is :served
  var pages: List<List<Text>> = [lines_of(app)]
  app.handle(:retry)
  pages.push(lines_of(app))
  app.handle(:confirm)
  while app.page is :cooking { app.tick() }
  pages + [lines_of(app)]
}

test "every warning gives the end of the path at fault and the reason, and covers nothing" {
  night = each(Night.monday, :saturday)
  var untroubled = at_briefing(night, "fine/game")
  usual_pages = tour(edit untroubled)

  (name, fault) =
    (each("short", "x".repeat(150), "厨".repeat(60), "a\tb\n".repeat(30)), each(Fault.all))
  folder = system.any_path("/{name}/game")
  var app = at_briefing(night, folder)
  fault.strike(folder)
  for i, page in tour(edit app) {
    expect page.any(line => line.contains("Records aren't being kept."))
    expect page.any(line => line.ends_with("{fault.culprit}: {fault.reason}."))
    expect page.any(line => line.starts_with("Record: ") and line.contains("Not saved yet: "))
    expect page.any(line => line.contains("…")) == (name != "short")
    for line in usual_pages[i] {
      expect page.has(line) or line.is_empty() or line.lower_ascii().contains("record: ")
    }
  }
}

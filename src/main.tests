// These tests run the real main on a fake terminal. Time is simulated, so waiting takes no time.
import io
import sockets { FakeSignals }
import system { FakeDisk, FakeEnv, FakeLog, FakeStdin, FakeStdout }
import tasks
import unix { FakeTerminal }
import ./game { Game }
import ./nights { Night }

with Env = FakeEnv.new(),
  Fs, Disk, FileInfo, FileControl = FakeDisk.new(),
  Log = FakeLog.new(),
  Signals = FakeSignals.new(),
  Stdin = FakeStdin { input: [], stays_open: true },
  Stdout, Console = FakeStdout.new(),
  Terminal = FakeTerminal.new()

test "q quits, and the terminal is put back" {
  // If the q were lost, the program would rightly keep running.
  run_as_written()
  Stdin.after(2s, "q")
  expect main() == 0 and Terminal.mode is :normal
  expect Stdout.out.contains("ONE CLEAN PLATE")
}

test "Ctrl-C isn't a success" {
  run_as_written()
  Stdin.after(1s, "\x03")
  expect main() == 130
}

test "the terminal is put back after SIGTERM" {
  run_as_written()  // If the signal were lost, the program would rightly keep running.
  Signals.after(1s, :term)
  _ = main()
  expect Terminal.mode is :normal and Signals.exit_signal == :term
}

test "it says so if there's no terminal" {
  Terminal.attached = false
  expect main() == 1 and Log.lines.any(line => line.contains("can't use the terminal"))
}

test "a bad option is refused, even with no terminal" {
  run_as_written()
  (option, value, complaint) =
    each(("--seed", "x", "--seed has to be an integer"), ("--night", "2", "unknown option --night"))
  (Terminal.attached, Env.trusts_arguments) = (false, true)
  Env.arguments = [option, value]
  expect main() == 2 and Stdout.out.is_empty() and Log.lines.any(line => line.contains(complaint))
}

test "--help tells of --seed, even with no terminal" {
  run_as_written()
  (Terminal.attached, Env.trusts_arguments) = (false, true)
  Env.arguments = ["--help"]
  tasks.each_index(1, _ => { _ = main() })  // It quits without returning, so it needs its own task.
  expect tasks.Exit.quit.calls.map(call => call.args.code) == [0]
    and Stdout.out.contains("--seed N")
}

test "--seed repeats what the cooks do" {
  run_as_written()
  Env.trusts_arguments = true
  var drawn = List<List<u8>>()
  for seed in ["7", "7", "8"] {
    Env.arguments = ["--seed", seed]
    Stdout.out.clear()
    Stdin.after(1s, "\r\r")
    Stdin.after(30s, "qq")
    expect main() == 0
    drawn.push(Stdout.out)
  }

  expect drawn[0] == drawn[1] and drawn[0] != drawn[2]
}

test "without --seed, runs differ" {
  run_as_written()
  var drawn = Set<List<u8>>()
  for _ in 0..4 {
    Stdout.out.clear()
    Stdin.after(1s, "\r\r")
    Stdin.after(30s, "qq")
    expect main() == 0
    drawn.add(Stdout.out)
  }

  expect drawn.size > 1
}

// Runs the game, and serves the first try at Monday. The route is clean if the seed is 1.
fn serve_monday() {
  Stdin.after(1s, "\r\r")
  var time = 11s
  for key in "dddddd aa dww ssaaaaa q".chars {
    Stdin.after(time, "{key}")
    time += if key == ' ' { 2s } else { 300ms }
  }

  expect main() == 0 and Stdout.out.contains("served clean")
}

test "records go under XDG_STATE_HOME, or else the home folder" {
  run_as_written()
  (state_home, folder) =
    each((some("/state"), "/state"), (some(""), "/home/.local/state"), (none, "/home/.local/state"))
  Env.vars["HOME"] = "/home"
  if state_home is some(path) { Env.vars["XDG_STATE_HOME"] = path }
  Random.below.answer_next(1)
  serve_monday()
  expect Stdout.out.contains("New record")
  expect Fs.files.keys() == ["{folder}/one-clean-plate/records.json"]
}

test "with no home folder, the game plays on and keeps no records" {
  run_as_written()
  Random.below.answer_next(1)
  serve_monday()
  expect Stdout.out.contains("Records aren't being kept") and Fs.files.is_empty()
  expect Stdout.out.contains("There's no home folder and no XDG_STATE_HOME.")
}

test "the first briefing warns if XDG_STATE_HOME is a plain file" {
  run_as_written()
  Env.vars["XDG_STATE_HOME"] = "/state"
  Fs.write_file("/state", "a file")
  Stdin.after(1s, "\r")
  Stdin.after(2s, "q")
  expect main() == 0 and Stdout.out.contains("Records aren't being kept.")
  expect Stdout.out.contains("/state/one-clean-plate: not a folder.")
}

test "--seed sets no records" {
  run_as_written()
  Env.trusts_arguments = true
  Env.arguments = ["--seed", "1"]
  Env.vars["HOME"] = "/home"
  serve_monday()
  expect Stdout.out.contains("--seed sets no records") and Fs.files.is_empty()
}

// Begins a try with seed 7. A test plays it in advance, and then has `run_main` repeat it.
fn rehearse(night: Night) -> Game {
  run_as_written()
  Env.trusts_arguments = true
  Env.arguments = ["--seed", "7"]
  Game.new(seed: 7).skipping_view().cooking(night)
}

// When main gets to a moment of the rehearsal. It has a second to start, and the keys of that first
// moment start its clock. Later ones come halfway between ticks.
fn in_main(time: Duration) -> Duration {
  if time == 0s { 1s } else { time + 1050ms }
}

// Gives main this game's keys at the same moments, and then `last_keys`. Returns its status, and
// what it printed after leaving its screen.
fn Game.run_main(self, last_keys: Str) -> (u8, Text) {
  for (time, keys) in @typed { Stdin.after(in_main(time), keys) }
  Stdin.after(in_main(@time), last_keys)
  status = main()
  (_, some(printed)) = Stdout.out.cut_bytes("\x1b[?1049l") else panic("it never left its screen")
  expect Terminal.mode is :normal
  (status, printed.utf8_lossy())
}

test "quitting a Saturday prints the dish that was served, with its count" {
  var game = rehearse(:saturday)
  game.use(:bottom_sink)
  game.serve_order(:careless, seconds: 12)
  expect game.app.kitchen.order_number() == 2
  expect game.run_main("qq") == (0, "1  Tomato soup      12s  ★★★     Needless washes: 1 of 1\n")
}

test "the served dish is printed in full, though the terminal has become too small" {
  var game = rehearse(:saturday)
  game.use(:bottom_sink)
  game.serve_order(:careless, seconds: 12)
  Terminal.after(in_main(game.time), 60, 20)
  Signals.after(in_main(game.time), :winch)
  game.wait(10)
  expect game.run_main("qq") == (0, "1  Tomato soup      12s  ★★★     Needless washes: 1 of 1\n")
  expect Stdout.out.contains("Please")  // The request for more room is drawn a word at a time.
}

// The rows of dishes on the result page, if the guest were now left to wait.
fn Game.rows_if_lost(self) -> Text {
  var game = copy self
  if game.app.page is :replay(_) { game.handle(:confirm) }
  game.let_guest_leave()
  game.lines().filter(line => line.contains("★")).map(line => "{line}\n").join("")
}

type Stage = cooking | washed | replay

test "wherever a Saturday is quit, the rows that its result page would have had are printed" {
  set_time_limit(120s)
  var game = rehearse(:saturday)
  served = each(0, 1, 3, 7)
  for _ in 0..served { game.serve_order() }

  match each(Stage.all) {
    :cooking => {}
    :washed => game.use(:bottom_sink)
    :replay => game.get_rejected()
  }

  rows = game.rows_if_lost()
  expect rows.count("\n") == served and game.run_main(each("qq", "pq")) == (0, rows)
}

test "nothing is printed on quitting a weeknight, a result page or the briefing after it" {
  var game = rehearse(each(Night.monday, :saturday))
  (is_won, keys) = each((true, "q"), (false, "q"), (false, "rq"), (false, "r\rqq"))
  if game.app.kitchen.night is :saturday { game.serve_order() }
  while game.app.page is :cooking {
    if is_won { game.serve_order() } else { game.let_guest_leave() }
  }

  expect (game.app.page is :served(_)) == is_won and game.run_main(keys) == (0, "")
}

test "quitting a Saturday sets no record" {
  var game = rehearse(:saturday)
  game.serve_order()
  (Env.arguments, Env.vars["HOME"]) = ([], "/home")
  Random.below.answer_next(7)
  (status, printed) = game.run_main("qq")
  expect status == 0 and printed.contains("Tomato soup") and Fs.files.is_empty()
}

test "nothing is printed if Ctrl-C or a signal ends a Saturday" {
  var game = rehearse(:saturday)
  game.serve_order()
  Signals.after(in_main(game.time) + 1s, :term)
  expect game.run_main(each("\x03", "q\x03", "q")) == (130, "")
}

test "Q saves a held result, but Ctrl-C and SIGTERM don't" {
  var game = rehearse(:monday)
  game.serve_order()
  (Env.arguments, Env.vars["XDG_STATE_HOME"]) = ([], "/state")
  Random.below.answer_next(7)
  Fs.write_file("/state/one-clean-plate/records.json", "")

  // The records are removed once the result page is up, and a second before the game is ended.
  removed_at = in_main(game.time) + 1s
  game.wait(20)
  (keys, status) = each(("q", u8(0)), ("\x03", u8(130)), ("", u8(130)))
  if keys.is_empty() { Signals.after(in_main(game.time), :term) }
  (ending, _) = tasks.all(
    () => game.run_main(keys),
    () => {
      _ = tasks.sleep(removed_at)
      io.remove("/state/one-clean-plate/records.json")
    },
  )

  expect Stdout.out.contains("Not saved yet") and ending == (status, "")
  expect Fs.files.is_empty() == (keys != "q")
}

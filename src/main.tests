// These tests run the real main on a fake terminal. Time is simulated, so waiting takes no time.
import sockets { FakeSignals }
import system { FakeDisk, FakeEnv, FakeLog, FakeStdin, FakeStdout }
import unix { FakeTerminal }

with Env = FakeEnv.new(),
  Fs, Disk, FileInfo, FileControl = FakeDisk.new(),
  Log = FakeLog.new(),
  Signals = FakeSignals.new(),
  Stdin = FakeStdin { input: [], stays_open: true },
  Stdout, Console = FakeStdout.new(),
  Terminal = FakeTerminal.new()

test "q quits, and the terminal is put back" {
  // If the q were lost, the program would rightly keep running.
  run_as_written()
  Stdin.after(2s, "q")
  expect main() == 0 and Terminal.mode is :normal
  expect Stdout.out.contains("ONE CLEAN PLATE")
}

test "Ctrl-C isn't a success" {
  run_as_written()
  Stdin.after(1s, "\x03")
  expect main() == 130
}

test "the terminal is put back after SIGTERM" {
  run_as_written()  // If the signal were lost, the program would rightly keep running.
  Signals.after(1s, :term)
  _ = main()
  expect Terminal.mode is :normal and Signals.exit_signal == :term
}

test "it says so if there's no terminal" {
  Terminal.attached = false
  expect main() == 1 and Log.lines.any(line => line.contains("can't use the terminal"))
}

test "--seed repeats what the cooks do" {
  run_as_written()
  Env.trusts_arguments = true
  var drawn = List<List<u8>>()
  for seed in ["7", "7", "8"] {
    Env.arguments = ["--seed", seed]
    Stdout.out.clear()
    Stdin.after(1s, "\r\r")
    Stdin.after(30s, "qq")
    expect main() == 0
    drawn.push(Stdout.out)
  }

  expect drawn[0] == drawn[1] and drawn[0] != drawn[2]
}

test "without --seed, runs differ" {
  run_as_written()
  var drawn = Set<List<u8>>()
  for _ in 0..4 {
    Stdout.out.clear()
    Stdin.after(1s, "\r\r")
    Stdin.after(30s, "qq")
    expect main() == 0
    drawn.add(Stdout.out)
  }

  expect drawn.size > 1
}

// Runs the game, and serves the first try at Monday. The route is clean if the seed is 1.
fn serve_monday() {
  Stdin.after(1s, "\r\r")
  var time = 11s
  for key in "dddddd aa dww ssaaaaa q".chars {
    Stdin.after(time, "{key}")
    time += if key == ' ' { 2s } else { 300ms }
  }

  expect main() == 0 and Stdout.out.contains("served clean")
}

test "records go under XDG_STATE_HOME, or else the home folder" {
  run_as_written()
  (state_home, folder) =
    each((some("/state"), "/state"), (some(""), "/home/.local/state"), (none, "/home/.local/state"))
  Env.vars["HOME"] = "/home"
  if state_home is some(path) { Env.vars["XDG_STATE_HOME"] = path }
  Random.below.answer_next(1)
  serve_monday()
  expect Stdout.out.contains("New record")
  expect Fs.files.keys() == ["{folder}/one-clean-plate/records.json"]
}

test "with no home folder, the game plays on and keeps no records" {
  run_as_written()
  Random.below.answer_next(1)
  serve_monday()
  expect Stdout.out.contains("Records aren't being kept") and Fs.files.is_empty()
  expect Stdout.out.contains("There's no home folder and no XDG_STATE_HOME.")
}

test "--seed sets no records" {
  run_as_written()
  Env.trusts_arguments = true
  Env.arguments = ["--seed", "1"]
  Env.vars["HOME"] = "/home"
  serve_monday()
  expect Stdout.out.contains("--seed sets no records") and Fs.files.is_empty()
}

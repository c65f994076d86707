// These tests run the real main on a fake terminal. Time is simulated, so waiting takes no time.
import sockets { FakeSignals }
import system { FakeEnv, FakeLog, FakeStdin, FakeStdout }
import unix { FakeTerminal }

with Env = FakeEnv.new(),
  Log = FakeLog.new(),
  Signals = FakeSignals.new(),
  Stdin = FakeStdin { input: [], stays_open: true },
  Stdout, Console = FakeStdout.new(),
  Terminal = FakeTerminal.new()

test "q quits, and the terminal is put back" {
  // If the q were lost, the program would rightly keep running.
  run_as_written()
  Stdin.after(2s, "q")
  expect main() == 0 and Terminal.mode is :normal
  expect Stdout.out.contains("ONE CLEAN PLATE")
}

test "Ctrl-C isn't a success" {
  run_as_written()
  Stdin.after(1s, "\x03")
  expect main() == 130
}

test "the terminal is put back after SIGTERM" {
  run_as_written()  // If the signal were lost, the program would rightly keep running.
  Signals.after(1s, :term)
  _ = main()
  expect Terminal.mode is :normal and Signals.exit_signal == :term
}

test "it says so if there's no terminal" {
  Terminal.attached = false
  expect main() == 1 and Log.lines.any(line => line.contains("can't use the terminal"))
}

test "--seed repeats what the cooks do" {
  run_as_written()
  Env.trusts_arguments = true
  var drawn = List<List<u8>>()
  for seed in ["7", "7", "8"] {
    Env.arguments = ["--seed", seed]
    Stdout.out.clear()
    Stdin.after(1s, "\r\r")
    Stdin.after(30s, "qq")
    expect main() == 0
    drawn.push(Stdout.out)
  }

  expect drawn[0] == drawn[1] and drawn[0] != drawn[2]
}

test "without --seed, runs differ" {
  run_as_written()
  var drawn = Set<List<u8>>()
  for _ in 0..4 {
    Stdout.out.clear()
    Stdin.after(1s, "\r\r")
    Stdin.after(30s, "qq")
    expect main() == 0
    drawn.add(Stdout.out)
  }

  expect drawn.size > 1
}

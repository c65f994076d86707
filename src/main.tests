// These tests run the real main on a fake terminal. Time is simulated, so waiting takes no time.
import sockets { FakeSignals }
import system { FakeDisk, FakeEnv, FakeLog, FakeStdin, FakeStdout }
import unix { FakeTerminal }
import ./app { Input }
import ./bots { Bot }
import ./floor { Fixture, Kind, step_toward }
import ./kitchen { Command }
import ./nights { Night }
import ./play { has_sesame, key_for }

with Env = FakeEnv.new(),
  Fs, Disk, FileInfo, FileControl = FakeDisk.new(),
  Log = FakeLog.new(),
  Signals = FakeSignals.new(),
  Stdin = FakeStdin { input: [], stays_open: true },
  Stdout, Console = FakeStdout.new(),
  Terminal = FakeTerminal.new()

test "q quits, and the terminal is put back" {
  // If the q were lost, the program would rightly keep running.
  run_as_written()
  Stdin.after(2s, "q")
  expect main() == 0 and Terminal.mode is :normal
  expect Stdout.out.contains("ONE CLEAN PLATE")
}

test "Ctrl-C isn't a success" {
  run_as_written()
  Stdin.after(1s, "\x03")
  expect main() == 130
}

test "the terminal is put back after SIGTERM" {
  run_as_written()  // If the signal were lost, the program would rightly keep running.
  Signals.after(1s, :term)
  _ = main()
  expect Terminal.mode is :normal and Signals.exit_signal == :term
}

test "it says so if there's no terminal" {
  Terminal.attached = false
  expect main() == 1 and Log.lines.any(line => line.contains("can't use the terminal"))
}

test "--seed repeats what the cooks do" {
  run_as_written()
  Env.trusts_arguments = true
  var drawn = List<List<u8>>()
  for seed in ["7", "7", "8"] {
    Env.arguments = ["--seed", seed]
    Stdout.out.clear()
    Stdin.after(1s, "\r\r")
    Stdin.after(30s, "qq")
    expect main() == 0
    drawn.push(Stdout.out)
  }

  expect drawn[0] == drawn[1] and drawn[0] != drawn[2]
}

test "without --seed, runs differ" {
  run_as_written()
  var drawn = Set<List<u8>>()
  for _ in 0..4 {
    Stdout.out.clear()
    Stdin.after(1s, "\r\r")
    Stdin.after(30s, "qq")
    expect main() == 0
    drawn.add(Stdout.out)
  }

  expect drawn.size > 1
}

// Runs the game, and serves the first try at Monday. The route is clean if the seed is 1.
fn serve_monday() {
  Stdin.after(1s, "\r\r")
  var time = 11s
  for key in "dddddd aa dww ssaaaaa q".chars {
    Stdin.after(time, "{key}")
    time += if key == ' ' { 2s } else { 300ms }
  }

  expect main() == 0 and Stdout.out.contains("served clean")
}

test "records go under XDG_STATE_HOME, or else the home folder" {
  run_as_written()
  (state_home, folder) =
    each((some("/state"), "/state"), (some(""), "/home/.local/state"), (none, "/home/.local/state"))
  Env.vars["HOME"] = "/home"
  if state_home is some(path) { Env.vars["XDG_STATE_HOME"] = path }
  Random.below.answer_next(1)
  serve_monday()
  expect Stdout.out.contains("New record")
  expect Fs.files.keys() == ["{folder}/one-clean-plate/records.json"]
}

test "with no home folder, the game plays on and keeps no records" {
  run_as_written()
  Random.below.answer_next(1)
  serve_monday()
  expect Stdout.out.contains("Records aren't being kept") and Fs.files.is_empty()
  expect Stdout.out.contains("There's no home folder and no XDG_STATE_HOME.")
}

test "--seed sets no records" {
  run_as_written()
  Env.trusts_arguments = true
  Env.arguments = ["--seed", "1"]
  Env.vars["HOME"] = "/home"
  serve_monday()
  expect Stdout.out.contains("--seed sets no records") and Fs.files.is_empty()
}

// Plays a try with seed 7 in advance, and queues the same keys at the same moments for main.
type Rehearsal { app: App, time: Duration }

fn Rehearsal.new(night: Night) -> Rehearsal {
  run_as_written()
  Env.trusts_arguments = true
  Env.arguments = ["--seed", "7"]
  Stdin.after(1s, "\r{Int(night) + 1}\r")
  var app = App.new(7)
  for input in [Input.confirm, :choose(night), :confirm] { app.handle(input) }
  Rehearsal { app, time: 1050ms }  // Keys come halfway between ticks.
}

fn Rehearsal.tick(edit self) {
  @app.tick()
  @time += 100ms
}

fn Rehearsal.perform(edit self, command: Command) {
  Stdin.after(@time, key_for(command))
  @app.handle(:play(command))
  @tick()
  while not @app.kitchen.room.is_free(:you) and @app.page is :cooking { @tick() }
}

fn Rehearsal.use(edit self, goal: Fixture) {
  while step_toward(@app.kitchen.room.bodies[:you].tile, goal) is some(direction) {
    @perform(:walk(direction))
  }

  @perform(:use)
}

// Has the bot play until the order in hand is served or rejected, in no less than `seconds`.
fn Rehearsal.cook(edit self, bot: Bot, seconds: Int = 0) {
  number = @app.kitchen.order_number()
  while @app.page is :cooking and @app.kitchen.order_number() == number {
    is_early = @app.kitchen.next_step() is none
      and @app.kitchen.room.bodies[:you].tile.is_at(:door)
      and @app.kitchen.seconds_waited() < seconds
    if not is_early and bot.choose(@app.kitchen) is some(command) {
      @perform(command)
    } else {
      @tick()
    }
  }
}

// Runs main, with these keys last. Returns its status, and what it printed after leaving its
// screen.
fn Rehearsal.end_with(self, keys: Str) -> (u8, Text) {
  Stdin.after(@time, keys)
  status = main()
  (_, some(printed)) = Stdout.out.cut_bytes("\x1b[?1049l") else panic("it never left its screen")
  expect Terminal.mode is :normal
  (status, printed.utf8_lossy())
}

test "quitting a Saturday prints the dish that was served, with its count" {
  var rehearsal = Rehearsal.new(:saturday)
  rehearsal.use(:bottom_sink)
  rehearsal.cook(:careless, seconds: 12)
  expect rehearsal.app.kitchen.order_number() == 2
  expect rehearsal.end_with("qq")
    == (0, "1  Tomato soup      12s  ★★★     Needless washes: 1 of 1\n")
}

// The rows of dishes on the result page, if the guest were now left to wait.
fn Rehearsal.result_rows(self) -> Text {
  var app = copy @app, session = ui.Session.new((80, 24))
  if app.page is :replay(_) { app.handle(:confirm) }
  while app.page is :cooking { app.tick() }
  frame = session.render((edit provider) => with ui.View = edit provider { view.show(edit app) })
  frame.text().lines().filter(line => line.contains("★")).map(line => "{line.trim()}\n").join("")
}

type Stage = cooking | washed | replay

test "wherever a Saturday is quit, the rows that its result page would have had are printed" {
  set_time_limit(120s)
  var rehearsal = Rehearsal.new(:saturday)
  served = each(0, 1, 3, 7)
  for _ in 0..served { rehearsal.cook(:attentive) }

  match each(Stage.all) {
    :cooking => {}
    :washed => rehearsal.use(:bottom_sink)
    :replay => rehearsal.get_rejected()
  }

  rows = rehearsal.result_rows()
  expect rows.count("\n") == served and rehearsal.end_with(each("qq", "pq")) == (0, rows)
}

// Goes from towel to towel until your hands are dirty, and then cooks.
fn Rehearsal.get_rejected(edit self) {
  while not has_sesame(@app.kitchen.room, :hands(:you)) {
    for towel in Kind.towel.fixtures() { @use(towel) }
  }

  @cook(:careless)
  expect @app.page is :replay(_)
}

test "nothing is printed on quitting a weeknight, a result page or the briefing after it" {
  var rehearsal = Rehearsal.new(each(Night.monday, :saturday))
  (is_won, keys) = each((true, "q"), (false, "q"), (false, "rq"), (false, "r\rqq"))
  if rehearsal.app.kitchen.night is :saturday { rehearsal.cook(:attentive) }
  while rehearsal.app.page is :cooking {
    if is_won { rehearsal.cook(:attentive) } else { rehearsal.tick() }
  }

  expect (rehearsal.app.page is :served) == is_won and rehearsal.end_with(keys) == (0, "")
}

test "quitting a Saturday sets no record" {
  var rehearsal = Rehearsal.new(:saturday)
  rehearsal.cook(:attentive)
  (Env.arguments, Env.vars["HOME"]) = ([], "/home")
  Random.below.answer_next(7)
  (status, printed) = rehearsal.end_with("qq")
  expect status == 0 and printed.contains("Tomato soup") and Fs.files.is_empty()
}

test "nothing is printed if Ctrl-C or a signal ends a Saturday" {
  var rehearsal = Rehearsal.new(:saturday)
  rehearsal.cook(:attentive)
  Signals.after(rehearsal.time + 1s, :term)
  expect rehearsal.end_with(each("\x03", "q\x03", "q")) == (130, "")
}

// one-clean-plate [--seed N]
//
// Runs the game on the terminal until the player quits.
import cli
import io
import screen_io { ScreenIo }
import settings
import terminal
import extra/term_ui as ui
import ./app { App }
import ./record_book { RecordBook }
import ./tally
import ./view

// Carry an allergy order through a kitchen full of sesame.
data Options {
  seed: Int?,  // replay the nights that this number gave last time, and set no records
}

Options is cli.Cli { seed as "--seed N" }

// How long the program has to finish after a signal such as SIGTERM.
const time_to_stop = 5s

fn records_folder() -> Path? {
  settings.path("XDG_STATE_HOME/one-clean-plate")
    else settings.path("HOME/.local/state/one-clean-plate")
}

// Takes over the terminal, runs the view until it ends, and then puts the terminal back.
fn run_on_screen(edit app: App) -> ui.Ending {
  (ending, received) = terminal.full_screen(time_to_stop, screen => with ScreenIo = screen.io() {
    ui.run(
      edit app,
      ui.Options { uses_mouse: false },
      (edit draft, edit provider) => with ui.View = edit provider { view.show(edit draft) },
    )
  })

  // If a signal stopped the program, it exits by that signal once main has returned.
  if received is some(signal) { Signals.exit_with_signal(signal) }
  ending
}

fn main() -> u8 {
  options = cli.read<Options>("one-clean-plate") catch e { return cli.report(e) }

  // A run with a seed can be learned by heart, so it sets no records.
  book = RecordBook.new(records_folder() catch _ { none }, is_read_only: options.seed is not none)
  var app = App.new(options.seed else Random.below(Int.max_value()), book)
  ending = run_on_screen(edit app) catch e {
    return io.report(1, "one-clean-plate: can't use the terminal: {e}")
  }

  match ending {
    :quit => {
      for line in tally.dish_lines(app.unlisted_servings()) { Console.print(line) }
      0
    }
    :interrupted => 130  // as a shell reports Ctrl-C
  }
}

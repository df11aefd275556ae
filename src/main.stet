// dam-release [--river NUMBER]
//
// Plays the game on the terminal until the player quits.
import cli
import io
import screen_io { ScreenIo }
import terminal
import extra/term_ui as ui
import ./app { App, random_river_number }
import ./view

// Guide a raft down a river, on the water that a dam releases for a few hours.
data Options {
  river: Int?,  // the river to run, or else a random one
}

Options is cli.Cli { river as "--river NUMBER" }

// How long the program has to finish after a signal such as SIGTERM.
const time_to_stop = 5s

// Takes over the terminal, runs the view until it ends, and then puts the terminal back.
fn run_on_screen(edit app: App) -> ui.Ending {
  (ending, received) = terminal.full_screen(time_to_stop, screen => with ScreenIo = screen.io() {
    ui.run(
      edit app,
      // Nothing listens to the mouse. But unless it's asked for, many terminals send arrow keys for
      // the wheel.
      ui.Options { uses_mouse: true },
      (edit draft, edit provider) => with ui.View = edit provider { view.show(edit draft) },
    )
  })

  // If a signal stopped the program, it exits by that signal once main has returned.
  if received is some(signal) { Signals.exit_with_signal(signal) }
  ending
}

fn main() -> u8 {
  options = cli.read<Options>("dam-release") catch e { return cli.report(e) }
  var app = App.new(options.river else random_river_number())
  ending = run_on_screen(edit app) catch e {
    return io.report(1, "dam-release: can't use the terminal: {e}")
  }

  match ending {
    :quit => 0
    :interrupted => 130  // as a shell reports Ctrl-C
  }
}

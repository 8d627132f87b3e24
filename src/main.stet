// drips [--tower N]
//
// Drips on the Tower, a game about washing a skyscraper's windows.
import cli
import io
import screen_io { ScreenIo }
import terminal
import extra/term_ui as ui
import ./app { App }
import ./view

// Wash one side of a tower before the offices open.
data Options {
  tower: u32?,  // play tower number N, and not a random one
}

Options is cli.Cli { tower as "--tower N" }

// How long the program has to finish after a signal such as SIGTERM.
const time_to_stop = 5s

// Takes over the terminal, runs the view until it ends, and then puts the terminal back.
fn run_on_screen(edit app: App) -> ui.Ending {
  (ending, received) = terminal.full_screen(time_to_stop, screen => with ScreenIo = screen.io() {
    ui.run(edit app, (edit draft, edit provider) => with ui.View = edit provider {
      view.show(edit draft)
    })
  })

  // If a signal stopped the program, it exits by that signal once main has returned.
  if received is some(signal) { Signals.exit_with_signal(signal) }
  ending
}

fn main() -> u8 {
  options = cli.read<Options>("drips") catch e { return cli.report(e) }
  var app = App.new(options.tower else u32(Random.below(10_000)))
  ending = run_on_screen(edit app) catch e {
    return io.report(1, "drips: can't use the terminal: {e}")
  }

  match ending {
    :quit => 0
    :interrupted => 130  // as a shell reports Ctrl-C
  }
}

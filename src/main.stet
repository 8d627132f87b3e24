// drips [--tower N | --week [--save FILE]]
//
// Drips on the Tower, a game about washing a skyscraper's windows.
import cli
import io
import screen_io { ScreenIo }
import terminal
import extra/term_ui as ui
import ./app { App }
import ./record_file { RecordFile }
import ./view
import ./week { Week }

// Nothing but a save of the record changes a file.
claim never uses files except [files.read, RecordFile.save]

// Wash one side of a tower before the offices open.
data Options {
  tower: u32?,      // play tower number N, and not a random one
  week: Bool,       // play a week of five harder and harder mornings
  save: cli.File?,  // keep the week's record in FILE, and not under the home folder
}
  where not (week and tower is not none), "--week can't be used with --tower",
    week or save is none, "--save needs --week"

Options is cli.Cli { tower as "--tower N", save as "--save FILE" }

// How long the program has to finish after a signal such as SIGTERM.
const time_to_stop = 5s

// Takes over the terminal, runs the view until it ends, and then puts the terminal back.
fn run_on_screen(edit app: App) -> ui.Ending {
  (ending, received) = terminal.full_screen(time_to_stop, screen => with ScreenIo = screen.io() {
    ui.run(edit app, (edit draft, edit provider) => with ui.View = edit provider {
      view.show(edit draft)
    })
  })

  // If a signal stopped the program, it exits by that signal once main has returned.
  if received is some(signal) { Signals.exit_with_signal(signal) }
  ending
}

data CannotStart { message: LogLine }

fn open_week(save: cli.File?) -> Week {
  file = if save is some(chosen) {
    RecordFile.at(chosen.path())
  } else {
    RecordFile.in_home()
      else fail CannotStart { message: "HOME isn't set, so name the record with --save" }
  }

  Week.open(file) catch e {
    message: LogLine = match e {
      io.Error(failure) => "can't read the record {failure}"
      record_file.Damaged(_) => "the record {file.path} is damaged"
    }

    fail CannotStart { message }
  }
}

fn main() -> u8 {
  options = cli.read<Options>("drips") catch e { return cli.report(e) }
  var app = if options.week {
    App.at_board(open_week(options.save) catch e { return io.report(1, "drips: {e.message}") })
  } else {
    App.new(options.tower else u32(Random.below(10_000)))
  }

  ending = run_on_screen(edit app) catch e {
    return io.report(1, "drips: can't use the terminal: {e}")
  }

  match ending {
    :quit => 0
    :interrupted => 130  // as a shell reports Ctrl-C
  }
}

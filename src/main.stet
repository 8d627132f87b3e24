// drips [--tower N | --week [--save FILE]]
//
// Drips on the Tower, a game about washing a skyscraper's windows.
import cli
import io
import screen_io { ScreenIo }
import system
import terminal
import extra/term_ui as ui
import ./app { App }
import ./record_file { RecordFile }
import ./view
import ./week { Week }

// Nothing but a save of the record changes a file.
claim never uses files except [files.read, RecordFile.save]

// Wash one side of a tower before the offices open.
data Options {
  tower: u32?,      // play tower number N, and not a random one
  week: Bool,       // play a week of five harder and harder mornings
  save: cli.File?,  // keep the week's record in FILE, and not under the home folder
}
  where not (week and tower is not none), "--week can't be used with --tower",
    week or save is none, "--save needs --week"

Options is cli.Cli { tower as "--tower N", save as "--save FILE" }

data CannotStart { message: LogLine }

fn open_week(save: cli.File?) -> Week {
  file = if save is some(chosen) {
    RecordFile.at(chosen.path())
  } else {
    RecordFile.in_home()
      else fail CannotStart { message: "HOME isn't set, so name the record with --save" }
  }

  Week.open(file) catch e {
    message: LogLine = match e {
      io.Error(failure) if failure.reason == :link => {
        "the record {file.path} is a link out of its folder, so give the real file to --save"
      }
      io.Error(failure) => "can't read the record {failure}"
      record_file.Damaged(_) => "the record {file.path} is damaged"
    }

    fail CannotStart { message }
  }
}

// How long the program has to finish after a signal such as SIGTERM. A save that's under way and
// the last try may both have to wait.
const time_to_stop = record_file.longest_wait * 2 + 2s

table exit_code_for(ending: ui.Ending) -> u8 {
  :quit        => 0
  :interrupted => 130  // as a shell reports Ctrl-C
}

fn run_view(edit app: App, screen: terminal.Screen) -> ui.Ending {
  options = ui.Options { uses_alt: view.uses_alt }
  with ScreenIo = screen.io() {
    ui.run(edit app, options, (edit draft, edit provider) => with ui.View = edit provider {
      view.show(edit draft)
    })
  }
}

// Runs the game until the player leaves, and returns the exit code. Leaving tries a failed save
// once more, puts the terminal back, and then says so if the record still isn't saved.
fn play(edit app: App) -> u8 {
  exit_code = {
    (ending, received) = terminal.full_screen(time_to_stop, screen => {
      how = run_view(edit app, screen)

      // This comes before the terminal is put back, after which Ctrl-C or a signal would kill it.
      app.retry_save()
      how
    })

    // If a signal stopped the program, it exits by that signal once main has returned.
    if received is some(signal) { Signals.exit_with_signal(signal) }
    exit_code_for(ending)
  } catch e {
    io.report(1, "drips: can't use the terminal: {e}")
  }

  contract = app.week else return exit_code
  reason = contract.why_not_saved else return exit_code
  Log.line("drips: the record {contract.file.path} was not saved: {system.unquoted_line(reason)}")
  if exit_code == 0 { 1 } else { exit_code }
}

fn main() -> u8 {
  options = cli.read<Options>("drips") catch e { return cli.report(e) }
  var app = if options.week {
    App.at_board(open_week(options.save) catch e { return io.report(1, "drips: {e.message}") })
  } else {
    App.new(options.tower else u32(Random.below(10_000)))
  }

  play(edit app)
}
